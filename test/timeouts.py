"""Checks that long logs with many timeouts pass, or are blamed at just the line that's wrong.

usage: timeouts.py PROGRAM

Each takes a second or two at most, but the limit leaves room for a slow machine.
"""
import os
import subprocess
import sys

from timeout_history import EFFECTS, FAULTS, make

SECONDS = 40
AUDIT = os.path.join(os.path.dirname(__file__), "audit.py")


def verdict_on(lines):
    with open("history", "w") as history:
        history.write("\n".join(lines) + "\n")
    with open("out", "w") as out:
        subprocess.run([sys.argv[1], "check", "history"], stdout=out, timeout=SECONDS)
    return open("out").read().splitlines()[-1]


def expect_pass(kind, calls, chance, effects):
    lines, _ = make(kind, calls, 8, chance, effects)
    timeouts = sum(line.endswith("timeout") for line in lines)
    verdict = verdict_on(lines)
    assert verdict == f"linearizable: {calls:,} calls, of which {timeouts:,} timed out", (kind, verdict)
    subprocess.run([sys.executable, AUDIT, "history", "out"], check=True)


def expect_blame(kind, calls, chance, fault):
    lines, wrong_line = make(kind, calls, 8, chance, EFFECTS, fault, calls * 9 // 10)
    verdict = verdict_on(lines)
    assert verdict == f"not linearizable: x misbehaved at line {wrong_line}", (kind, fault, verdict)


for kind, faults in FAULTS.items():
    expect_pass(kind, 100_000, 0.01, EFFECTS)
    for fault in faults:
        expect_blame(kind, 100_000, 0.01, fault)

# A search that looked at every timed-out call for each of its moves would run out of budget here.
expect_pass("ring", 200_000, 0.05, ["never"])
expect_pass("flag", 200_000, 0.05, ["never"])
expect_blame("ring", 200_000, 0.05, "repeat")

# A fault in another object has nothing to do with them either.
lines, _ = make("ring", 200_000, 8, 0.05)
lines += ["t0 call s add 1", "t0 return true", "t0 call s contains 1", "t0 return false"]
verdict = verdict_on(lines)
assert verdict == f"not linearizable: element 1 of s misbehaved at line {len(lines)}", verdict
