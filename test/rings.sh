#!/bin/sh
# Checks long histories of small rings with the built program, $PROGRAM.
exec python3 -B "$(dirname "$0")/rings.py" "$PROGRAM"
