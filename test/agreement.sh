#!/bin/sh
# Checks that the quick searches print what the general one does, with the built program, $PROGRAM.
# A budget that's below 100 million leaves only the general search.
set -eu
simulate="python3 $(dirname "$0")/simulate.py"

compare() {
  verdict=$1
  shift
  $simulate "$@" > history
  "$PROGRAM" check history > quick || true
  cat history | "$PROGRAM" check --budget 99999999 > general || true
  cmp quick general
  tail -n 1 quick | grep -q "^$verdict" || { echo "$*: $(tail -n 1 quick)"; exit 1; }
}

compare "linearizable: 2,000,000 calls" queue,register,set,queue,register 2000000 16 1000 0.0001
compare linearizable queue 200000 16 0 0
compare linearizable register 200000 16 0 0
compare linearizable set 200000 16 1000 0
compare "not linearizable" queue 200000 16 0 0 180000
compare "not linearizable" register 20000 16 0 0 18000
compare "not linearizable" set 200000 16 1000 0 180000

# A capacity that's never reached changes nothing but the line above a timeline.
check_with_room() {
  { echo; $simulate queue "$@"; } > history
  sed '1s/.*/queue capacity 1000000/' history > roomy
  "$PROGRAM" check history > unbounded || true
  "$PROGRAM" check roomy | sed 's/ (capacity 1000000)//' > bounded
}

for run in '1000000 16 0 0.0001' '200000 16 0 0 180000'; do
  check_with_room $run
  cmp bounded unbounded
done

# But a timeline that's cut short has 12 more rows, which move the bars of the others.
check_with_room 1000000 16 0 0.0001 900000
sed -E 's/ +(├|╞).*(running|┤|impossible)$/ \2/; s/  +/  /g' unbounded > fewer
sed -E 's/ +(├|╞).*(running|┤|impossible)$/ \2/; s/  +/  /g; s/24 are drawn/12 are drawn/' bounded > more
grep -Fxf fewer more | cmp - fewer
[ "$(wc -l < more)" -eq "$(($(wc -l < fewer) + 12))" ]

# The general search is too slow to compare on a long register's fault. But the prefix that's a line
# shorter has to pass, with an ordering that's checked.
$simulate register 1000000 16 0 0 900000 > history
line=$("$PROGRAM" check history | sed -n 's/^No order explains lines 1 to \([0-9]*\)\. No sh.*/\1/p')
head -n "$((line - 1))" history | "$PROGRAM" check -q | grep -q '^linearizable'

# A large budget keeps the quick searches, even where the default would be larger.
"$PROGRAM" check history > quick || true
"$PROGRAM" check --budget 100000000 history > budgeted || true
cmp quick budgeted || { echo "with a large budget: $(tail -n 1 budgeted)"; exit 1; }
