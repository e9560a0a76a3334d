#!/bin/sh
# Checks that objects after a fault don't hold up its verdict, with the built program, $PROGRAM.
exec python3 -B "$(dirname "$0")/objects.py" "$PROGRAM"
