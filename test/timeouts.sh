#!/bin/sh
# Checks long histories in which calls time out, with the built program, $PROGRAM.
exec python3 -B "$(dirname "$0")/timeouts.py" "$PROGRAM"
