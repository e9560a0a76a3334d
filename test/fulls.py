"""Puts a plainly wrong `full` in correct logs that are hard to search, and checks the verdicts.

usage: fulls.py PROGRAM

Each takes a few seconds at most, but the limit leaves room for a slow machine.
"""
import functools
import re

import harness
import ring_history
import timeout_history
from harness import HUGE_BUDGET

check = functools.partial(harness.check, seconds=60)


def expect_found(name, before, after, is_clear=True):
    """`is_clear` says whether the log passes until the `full` returns."""
    before = before + ["z call q enqueue 0"]
    assert check(before, ["-q"]).verdict.startswith("linearizable" if is_clear else "undecided"), name

    exact = f"not linearizable: q misbehaved at line {len(before) + 1}"
    for options in [[], HUGE_BUDGET] if is_clear else [[]]:
        run = check(before + ["z return full"] + after, options)
        assert run.verdict == (exact if is_clear else f"{exact} or earlier"), (name, run.verdict)
        [row] = [row for row in run.output.splitlines() if " z " in row]
        assert "enqueue 0 -> full" in row and row.endswith("impossible") == is_clear, (name, row)


def roomy(calls, threads, pace="busy", seed=1):
    return ring_history.make(10**6, calls, threads, pace, "any", seed=seed)[0]


def repeating(lines, values):
    return lines[:1] + [re.sub(r" (\d+)$", lambda n: f" {int(n[1]) % values}", line) for line in lines[1:]]


for seed in range(1, 21):
    lines = roomy(1000, 32, seed=seed)
    expect_found(f"32 threads, seed {seed}", lines[:1000], lines[1000:])

    lines, _ = timeout_history.make("queue", 1000, 8, 0.06, ["never"], seed=seed)
    expect_found(f"timeouts, seed {seed}", ["q capacity 1000000"] + [line.replace(" x ", " q ") for line in lines], [])

for name, lines in [
    ("1,000 threads", roomy(6000, 1000)),
    ("crashes", roomy(200_000, 64, "crashing")),
    ("repeated values", repeating(roomy(6000, 32), 500)),
]:
    cut = len(lines) * 9 // 10
    expect_found(name, lines[:cut], lines[cut:])

# This ring is correct, but too hard to decide.
hard = [line.replace("q ", "r ") for line in repeating(ring_history.make(64, 1000, 32, "busy", "any")[0], 5)]
expect_found("a ring that's only hard later", ["q capacity 1"] + hard[:4], hard[4:])
expect_found("a hard ring before it", ["q capacity 1"] + hard, [], is_clear=False)
