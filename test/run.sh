#!/bin/sh
# Tries the built program, $PROGRAM, in an empty folder.
set -eu

printf 'ann call jobs enqueue 1\nann return ok\n' > history
test "$("$PROGRAM" check -q history)" = "linearizable: 1 call"
