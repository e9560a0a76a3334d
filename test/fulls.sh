#!/bin/sh
# Checks that a plainly wrong `full` is always reported, with the built program, $PROGRAM.
exec python3 -B "$(dirname "$0")/fulls.py" "$PROGRAM"
