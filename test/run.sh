#!/bin/sh
# Hammers every example on real threads, with the built program, $PROGRAM.
set -eu

# Runs the program, saves what it prints in the file out, and checks its exit code.
expect_exit() {
  expected=$1
  shift
  code=0
  "$PROGRAM" "$@" > out || code=$?
  [ "$code" = "$expected" ] || { echo "$*: exit $code, not $expected: $(tail -n 20 out)"; exit 1; }
}

for example in queue ring set register; do
  expect_exit 0 stress "$example"
  if grep -q 'of which 0 overlapped' out; then echo "$example: no calls overlapped"; exit 1; fi

  expect_exit 0 stress "$example" --threads 16 --rounds 1 --save round
  sed '$d' out > ordering
  [ "$(wc -l < ordering)" -eq 4000 ]
  expect_exit 0 check round
  sed '$d' out | cmp - ordering
done

expect_exit 0 stress queue --threads 256 --calls 20 --rounds 1

# The prefix that's reported fails, and one that's a line shorter passes.
for example in racy-queue hasty-queue racy-set racy-register overfull-ring hasty-ring; do
  expect_exit 1 stress "$example" --save round
  line=$(sed -n 's/^No order explains lines 1 to \([0-9]*\)\. No shorter.*/\1/p' out)
  head -n "$line" round > prefix
  expect_exit 1 check prefix
  head -n "$((line - 1))" round > prefix
  expect_exit 0 check prefix
done

# Even a short run shows each fault about 75% of the time or more. The limit leaves room for chance.
for example in racy-queue hasty-queue racy-set racy-register; do
  caught=$(for _ in $(seq 200); do
    "$PROGRAM" stress -q "$example" --threads 2 --calls 5 --rounds 40 || true
  done | grep -c '^not linearizable')
  [ "$caught" -ge 110 ] || { echo "$example: caught in only $caught of 200 short runs"; exit 1; }
done

# With default options, nearly every run catches a faulty ring.
for example in overfull-ring hasty-ring; do
  caught=$(for _ in $(seq 50); do "$PROGRAM" stress -q "$example" || true; done | grep -c '^not lin')
  [ "$caught" -ge 49 ] || { echo "$example: caught in only $caught of 50 runs"; exit 1; }
done

# Every command notices if its output is lost, even a long ordering that several cores write.
expect_exit 0 stress -q set --calls 5000 --threads 4 --rounds 1 --save round
if [ -w /dev/full ]; then
  for command in 'check round' 'check -q round' 'stress racy-set' examples; do
    code=0
    "$PROGRAM" $command > /dev/full 2> out || code=$?
    [ "$code" = 2 ] && grep -q 'the disk is full' out ||
      { echo "$command: exit $code for lost output"; exit 1; }
  done
fi
