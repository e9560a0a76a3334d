"""Puts each sort of fault ahead of objects that are slow to search, and checks the verdicts.

usage: objects.py PROGRAM

Each takes well under a second, unless the later objects are searched. Then it takes minutes.
"""
import os
import subprocess
import sys

from ring_history import make

SECONDS = 15


def in_turn(name, *pairs):
    return "".join(f"a call {name} {asked}\na return {got}\n" for asked, got in pairs)


def rings(prefix, count, capacity, threads):
    """Correct rings of 1,000 calls, one after another."""
    logs = ["\n".join(make(capacity, 1000, threads, "busy", "any", seed=seed)[0]) + "\n" for seed in range(20)]
    return "".join(logs[n % 20].replace("q ", f"{prefix}{n} ") for n in range(count))


def crowds(count):
    """Correct registers that keep even a quick search busy."""
    lines = ["wN call R write N", "rN call R read", "wN return ok", "rN return N"]
    log = "".join(line.replace("N", str(n)) + "\n" for line in lines for n in range(1, 5000))
    return "".join(log.replace("R", f"r{n}") for n in range(count))


# The last line of each is wrong. A quick search, a scan or the general search finds that out.
FAULTS = [
    in_turn("x", ("enqueue 1", "ok"), ("dequeue", "empty")),
    in_turn("x", ("write 1", "ok"), ("write 2", "ok"), ("read", 1)),
    "x capacity 2\n" + in_turn("x", ("enqueue 1", "full")),
    "x capacity 1\n" + in_turn("x", ("enqueue 1", "ok"), ("enqueue 2", "ok")),
    in_turn("x", ("remove 1", "true")),
    in_turn("x", *[("contains 1", "false")] * 100, ("remove 1", "true")),
    "x capacity 1\n"
    + "".join(in_turn("x", (f"enqueue {n}", "ok"), ("dequeue", n)) for n in range(3, 20_000))
    + in_turn("x", ("enqueue 1", "ok"), ("enqueue 2", "ok")),
]


def expect_line(before, after, options=(), cores=None):
    with open("history", "w") as history:
        history.write(before + after)
    environment = {**os.environ, "STET_CORES": str(cores)} if cores else None
    command = [sys.argv[1], "check", *options, "history"]
    run = subprocess.run(command, text=True, capture_output=True, timeout=SECONDS, env=environment)
    line = before.count("\n")
    assert run.stdout.endswith(f" impossible\n\nnot linearizable: {blamed(before)} misbehaved at line {line}\n"), run


def blamed(log):
    return "element 1 of x" if log.endswith("true\n") else "x"


hard, easy, crowded = rings("hard", 1000, 64, 32), rings("easy", 300, 4, 4), crowds(300)
for fault in FAULTS:
    for options in [[], ["--budget", "99999999"], ["--budget", str(10**15)]]:
        expect_line(fault, hard, options)
    expect_line(fault, hard, cores=1)
    expect_line(easy + fault, hard)
    expect_line(fault, crowded)
    expect_line(easy + fault, crowded)

    # The faulty object is called again at the very end.
    expect_line(fault, hard + fault.splitlines()[-2] + "\n")

# An object that's called before a quick fault only has to be searched that far.
capacity, rest = hard.split("\n", 1)
expect_line(f"{capacity}\n" + in_turn("hard0", ("dequeue", "empty")) + FAULTS[0], rest)
