#!/bin/sh
# Times a night's worth of maintainers' runs, and prints the best of five for each.
#
# usage: PROGRAM=tmp/main slow/night.sh [FOLDER]
#
# The histories take about 750 MB in FOLDER, and are kept there for the next run.
set -eu
simulate="python3 $(dirname "$0")/../test/simulate.py"
folder=${1:-tmp/night}
mkdir -p "$folder"

# Runs the program, with its output in a file, and checks how its verdict starts.
measure() {
  expected=$1
  shift
  for _ in 1 2 3 4 5; do
    rm -f "$folder/out"
    start=$(date +%s%N)
    /usr/bin/time -q -f %M -o "$folder/memory" "$PROGRAM" "$@" > "$folder/out" || true
    echo "$((($(date +%s%N) - start) / 1000000)) ms $(($(cat "$folder/memory") / 1024)) MB: $*"
  done | sort -n | head -n 1
  tail -n 1 "$folder/out" | grep -q "^$expected" || { tail -n 1 "$folder/out"; exit 1; }
}

check() {
  expected=$1 history=$folder/$2
  shift 2
  [ -f "$history" ] || { $simulate "$@" > "$history.new" && mv "$history.new" "$history"; }
  measure "$expected" check "$history"
}

check linearizable queue queue 2000000 16 0 0
check linearizable register register 2000000 16 0 0
check linearizable set set 2000000 16 1000 0
check linearizable mixed queue,register,set,queue,register 2000000 16 1000 0.0001
check "not linearizable" queue-bad queue 2000000 16 0 0 1800000
check "not linearizable" set-bad set 2000000 16 1000 0 1800000
for example in queue register set; do
  measure linearizable stress $example --threads 8 --calls 2500 --rounds 100
done

# A capacity that's never reached, and a small one that often is.
[ -f "$folder/roomy" ] || { echo queue capacity 1000000; cat "$folder/queue"; } > "$folder/roomy"
measure linearizable check "$folder/roomy"
ring="python3 -B $(dirname "$0")/../test/ring_history.py 8 100000 8 busy any"
$ring > "$folder/ring"
measure linearizable check "$folder/ring"
$ring false-full 90000 > "$folder/ring-bad"
measure "not linearizable" check "$folder/ring-bad"

check "not linearizable" register-bad register 2000000 16 0 0 1800000
