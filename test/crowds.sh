#!/bin/sh
# Checks that a crowd of open calls can't hold up the built program, $PROGRAM.
exec python3 -B "$(dirname "$0")/crowds.py" "$PROGRAM"
