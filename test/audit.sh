#!/bin/sh
# Holds what the built program, $PROGRAM, prints against the text that it read. The proofs stop short
# of reading in pieces and writing in pages, so these histories take many of both.
set -eu
simulate="python3 $(dirname "$0")/simulate.py"
audit="python3 $(dirname "$0")/audit.py"

check() {
  "$PROGRAM" check "$1" > out
  $audit "$1" out
  cat "$1" | "$PROGRAM" check | cmp - out
}

$simulate queue,register,set,queue,register 300000 16 1000 0.0001 > history
check history

# The audit has to notice a line that's lost, repeated, moved or changed.
for damage in '/-> false/d' 500p '500{h;d};900G' 's/-> false/-> true/'; do
  sed "$damage" out > damaged
  if $audit history damaged 2> /dev/null; then echo "the audit missed $damage"; exit 1; fi
done

# Partway through, the values outgrow 32 bits, and some lines get comments.
sed -E 's/ ([0-9]{6})/ -\1000007/g; /^t7 /s/$/ # 12/' history > wide
check wide

for kind in queue register set; do
  $simulate $kind 50000 8 5 0.001 > history
  check history
  "$PROGRAM" stress $kind --threads 8 --calls 5000 --rounds 1 --save round > out
  $audit round out
done

"$PROGRAM" stress ring --threads 8 --calls 5000 --rounds 1 --save round > out
$audit round out

# A fault in one of several objects is where it's said to be.
$simulate queue,register,set,queue,register 100000 8 1000 0.0001 90000 > history
line=$("$PROGRAM" check history | sed -n 's/^No order explains lines 1 to \([0-9]*\)\. No sh.*/\1/p')
head -n "$((line - 1))" history > prefix
check prefix
head -n "$line" history | "$PROGRAM" check -q | grep -q "^not linearizable.* at line $line\$"
