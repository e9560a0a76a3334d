"""Checks correct histories in which a crowd of calls stays open while one thread carries on.

usage: crowds.py PROGRAM

Each takes about a second, unless some search looks at the whole crowd for each of that thread's
calls without counting that against its limit. Then it takes minutes.
"""
import subprocess
import sys

SECONDS = 25
PASSED, UNDECIDED = 0, 3


def call(request, result):
    return f"b call x {request}\nb return {result}\n"


def repeat(lines, numbers):
    return "".join(lines.replace("N", str(n)) for n in numbers)


def check(name, history, codes):
    try:
        run = subprocess.run(
            [sys.argv[1], "check", "-q"], input=history.encode(), capture_output=True, timeout=SECONDS
        )
    except subprocess.TimeoutExpired:
        sys.exit(f"{name}: no verdict in {SECONDS} s")
    if run.returncode not in codes:
        sys.exit(f"{name}: {(run.stdout + run.stderr).decode()}")


# For each kind: a round of work, the ways to poll, and each crowd's call and how that ends.
QUEUE = (
    call("enqueue -N", "ok") + call("dequeue", "-N"),
    [call("dequeue", "empty")],
    [
        ("dequeue", call("enqueue N", "ok") + "aN return N\n"),
        ("dequeue", "aN return empty\n"),
        ("dequeue", ""),
        ("enqueue N", "aN return ok\n" + call("dequeue", "N")),
        ("enqueue N", ""),
    ],
)
REGISTER = (
    call("write -N", "ok") + call("read", "-N"),
    [call("read", -1), call("cas -2 -3", "false")],
    [
        ("read", call("write N", "ok") + "aN return N\n"),
        ("write N", "aN return ok\n" + call("read", "N")),
        ("write N", ""),
        ("cas 0 N", ""),
    ],
)
SET = (
    "",
    [call("contains 1", "false")],
    [
        ("contains 1", call("add 1", "true") + "aN return true\n" + call("remove 1", "true")),
        ("add 1", ""),
    ],
)

# A huge crowd may be too much to decide, but polling mustn't make that slow.
crowd = range(1, 200_001)
for work, polls, crowds in [QUEUE, REGISTER, SET]:
    for request, ending in crowds:
        before = repeat(f"aN call x {request}\n", crowd) + repeat(work, [1])
        for poll in polls:
            history = before + poll * 1_000_000 + repeat(ending, crowd)
            check(f"a huge crowd that calls {request}", history, [PASSED, UNDECIDED])

# A smaller one gathers while the thread works. No value is stored twice, so it has to be decided.
for (work, _, crowds), size, rounds in [(QUEUE, 1800, 100_000), (REGISTER, 6000, 30_000)]:
    crowd, later = range(1, size + 1), range(size + 1, rounds + 1)
    for request, ending in crowds:
        gathering = repeat(f"aN call x {request}\n" + work, crowd)
        history = gathering + repeat(work, later) + repeat(ending, crowd)
        check(f"a crowd that calls {request}", history, [PASSED])
