"""Checks correct histories in which a crowd of calls stays open while one thread polls.

usage: crowds.py PROGRAM

Each has to pass or be undecided. That takes about a second, unless some search looks at the whole
crowd for each poll without counting that against its limit. Then it takes minutes.
"""
import subprocess
import sys

CROWD, POLLS, SECONDS = 200_000, 1_000_000, 25


def call(request, result):
    return f"b call x {request}\nb return {result}\n"


def check(opening, ending, first, poll):
    """Each of the crowd makes its call at the start, and has its ending after the polls."""
    crowd = range(1, CROWD + 1)
    history = "".join(f"a{n} call x {opening}\n".replace("N", str(n)) for n in crowd)
    history += first + poll * POLLS + "".join(ending.replace("N", str(n)) for n in crowd)
    try:
        run = subprocess.run(
            [sys.argv[1], "check", "-q"], input=history.encode(), capture_output=True, timeout=SECONDS
        )
    except subprocess.TimeoutExpired:
        sys.exit(f"a crowd that calls {opening}: no verdict in {SECONDS} s")
    assert run.returncode in (0, 3), (opening, ending, poll, run.stdout, run.stderr)


# For each kind: the first calls, the ways to poll, and the crowds. Some never return.
KINDS = [
    (
        call("enqueue 0", "ok") + call("dequeue", 0),
        [call("dequeue", "empty")],
        [
            ("dequeue", call("enqueue N", "ok") + "aN return N\n"),
            ("dequeue", "aN return empty\n"),
            ("dequeue", ""),
            ("enqueue N", "aN return ok\n" + call("dequeue", "N")),
            ("enqueue N", ""),
        ],
    ),
    (
        call("write -1", "ok"),
        [call("read", -1), call("cas -2 -3", "false")],
        [
            ("read", call("write N", "ok") + "aN return N\n"),
            ("write N", "aN return ok\n" + call("read", "N")),
            ("write N", ""),
            ("cas 0 N", ""),
        ],
    ),
    (
        "",
        [call("contains 1", "false")],
        [
            ("contains 1", call("add 1", "true") + "aN return true\n" + call("remove 1", "true")),
            ("add 1", ""),
        ],
    ),
]

for first, polls, crowds in KINDS:
    for poll in polls:
        for opening, ending in crowds:
            check(opening, ending, first, poll)
