#!/bin/sh
# Empties a correct log while the built program, $PROGRAM, reads it on real cores.
set -eu
python3 -B "$(dirname "$0")/simulate.py" queue 1000000 2 0 0 > good

for delay in 0.002 0.005 0.01 0.02; do
  for _ in $(seq 15); do
    cp good log
    "$PROGRAM" check -q log > out 2>&1 &
    sleep $delay
    : > log
    code=0
    wait $! || code=$?

    # It can also be emptied before reading begins, or after it ends.
    case "$code $(cat out)" in
      '2 behave: "log": the file changed while it was read') ;;
      '0 linearizable: 0 calls' | '0 linearizable: 1,000,000 calls') ;;
      *) echo "exit $code: $(cat out)"; exit 1 ;;
    esac
  done
done
