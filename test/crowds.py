"""Checks correct histories in which a crowd of calls stays open while one thread carries on.

usage: crowds.py PROGRAM

Each takes about a second, unless some search looks at the whole crowd for each of that thread's
calls without counting that against its limit. Then it takes minutes.
"""
import subprocess
import sys

from harness import PASSED, UNDECIDED, check, in_turn, repeat

SECONDS = 25


def by_worker(*calls):
    return in_turn("x", *calls, thread="b")


def expect_exit(name, lines, codes):
    try:
        run = check(lines, ["-q"], seconds=SECONDS)
    except subprocess.TimeoutExpired:
        sys.exit(f"{name}: no verdict in {SECONDS} s")
    if run.code not in codes:
        sys.exit(f"{name}: {run.output}")


# For each kind: a round of work, the ways to poll, and each crowd's call and how that ends.
QUEUE = (
    by_worker(("enqueue -N", "ok"), ("dequeue", "-N")),
    [by_worker(("dequeue", "empty"))],
    [
        ("dequeue", by_worker(("enqueue N", "ok")) + ["aN return N"]),
        ("dequeue", ["aN return empty"]),
        ("dequeue", []),
        ("enqueue N", ["aN return ok"] + by_worker(("dequeue", "N"))),
        ("enqueue N", []),
    ],
)
REGISTER = (
    by_worker(("write -N", "ok"), ("read", "-N")),
    [by_worker(("read", -1)), by_worker(("cas -2 -3", "false"))],
    [
        ("read", by_worker(("write N", "ok")) + ["aN return N"]),
        ("write N", ["aN return ok"] + by_worker(("read", "N"))),
        ("write N", []),
        ("cas 0 N", []),
    ],
)
SET = (
    [],
    [by_worker(("contains 1", "false"))],
    [
        ("contains 1", by_worker(("add 1", "true")) + ["aN return true"] + by_worker(("remove 1", "true"))),
        ("add 1", []),
    ],
)

# A huge crowd may be too much to decide, but polling mustn't make that slow.
crowd = range(1, 200_001)
for work, polls, crowds in [QUEUE, REGISTER, SET]:
    for request, ending in crowds:
        before = repeat([f"aN call x {request}"], crowd) + repeat(work, [1])
        for poll in polls:
            history = before + poll * 1_000_000 + repeat(ending, crowd)
            expect_exit(f"a huge crowd that calls {request}", history, [PASSED, UNDECIDED])

# A smaller one gathers while the thread works. No value is stored twice, so it has to be decided.
for (work, _, crowds), size, rounds in [(QUEUE, 1800, 100_000), (REGISTER, 6000, 30_000)]:
    crowd, later = range(1, size + 1), range(size + 1, rounds + 1)
    for request, ending in crowds:
        gathering = repeat([f"aN call x {request}"] + work, crowd)
        history = gathering + repeat(work, later) + repeat(ending, crowd)
        expect_exit(f"a crowd that calls {request}", history, [PASSED])
