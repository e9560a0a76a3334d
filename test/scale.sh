#!/bin/sh
# Checks long and wide histories with the built program, $PROGRAM, within its default budget.
set -eu
simulate="python3 $(dirname "$0")/simulate.py"

expect_verdict() {
  verdict=$("$PROGRAM" check history | tail -n 1)
  case $verdict in
    "$1"*) ;;
    *) echo "expected '$1', but got '$verdict'"; exit 1 ;;
  esac
}

# Adds some events whose last is impossible.
expect_fault() {
  printf '%s\n' "$@" >> history
  expect_verdict "not linearizable"
  [ "${verdict##* at line }" -eq "$(wc -l < history)" ]
}

$simulate queue 300000 64 0 0 > history
expect_verdict "linearizable: 300,000 calls"
expect_fault 'z call queue enqueue -1' 'z return ok' 'z call queue dequeue' 'z return empty'

$simulate register 200000 8 0 0 > history
expect_verdict "linearizable: 200,000 calls"
expect_fault 'z call register write -1' 'z return ok' 'z call register cas -1 -2' 'z return false'

$simulate set 200000 64 1000 0 > history
expect_verdict "linearizable: 200,000 calls"
expect_fault 'z call set add -1' 'z return true' 'z call set contains -1' 'z return false'

# Values repeat, and some calls never return.
for kind in queue register set; do
  $simulate $kind 50000 8 5 0.001 > history
  expect_verdict "linearizable: 50,000 calls, of which"
done

# One thread carries on while 8,192 writers crash, and long after.
awk 'BEGIN {
  for (n = 1; n <= 30000; n++) {
    if (n <= 8192) print "w" n, "call r write", -n
    print "b call r write", n "\nb return ok\nb call r read\nb return", n
  }
}' > history
expect_verdict "linearizable: 68,192 calls"

# With 100,000 calls at once, the budget has to stop the search.
awk 'BEGIN {
  for (n = 0; n < 50000; n++) print "w" n, "call r write", n "\nr" n, "call r read"
  for (n = 0; n < 50000; n++) print "w" n, "return ok\nr" n, "return", n
}' > history
expect_verdict undecided
