#!/bin/sh
# Checks that the built program, $PROGRAM, finds a stale read however busy its register is.
exec python3 -B "$(dirname "$0")/stale.py" "$PROGRAM"
