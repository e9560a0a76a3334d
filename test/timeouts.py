"""Checks that long logs with many timeouts pass, or are blamed at just the line that's wrong.

usage: timeouts.py PROGRAM

Each takes a second or two at most, but the limit leaves room for a slow machine.
"""
import functools

import harness
from harness import audit, in_turn
from timeout_history import EFFECTS, FAULTS, make

check = functools.partial(harness.check, seconds=40, use_files=True)


def expect_pass(kind, calls, chance, effects):
    lines, _ = make(kind, calls, 8, chance, effects)
    timeouts = sum(line.endswith("timeout") for line in lines)
    verdict = check(lines).verdict
    assert verdict == f"linearizable: {calls:,} calls, of which {timeouts:,} timed out", (kind, verdict)
    audit()


def expect_blame(kind, calls, chance, fault):
    lines, wrong_line = make(kind, calls, 8, chance, EFFECTS, fault, calls * 9 // 10)
    verdict = check(lines).verdict
    assert verdict == f"not linearizable: x misbehaved at line {wrong_line}", (kind, fault, verdict)


for kind, faults in FAULTS.items():
    expect_pass(kind, 100_000, 0.01, EFFECTS)
    for fault in faults:
        expect_blame(kind, 100_000, 0.01, fault)

# A search that looked at every timed-out call for each of its moves would run out of budget here.
expect_pass("ring", 200_000, 0.05, ["never"])
expect_pass("flag", 200_000, 0.05, ["never"])
expect_blame("ring", 200_000, 0.05, "repeat")

# A fault in another object has nothing to do with them either.
lines, _ = make("ring", 200_000, 8, 0.05)
lines += in_turn("s", ("add 1", "true"), ("contains 1", "false"), thread="t0")
verdict = check(lines).verdict
assert verdict == f"not linearizable: element 1 of s misbehaved at line {len(lines)}", verdict
