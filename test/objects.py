"""Puts each sort of fault ahead of objects that are slow to search, and checks the verdicts.

usage: objects.py PROGRAM

Each takes well under a second, unless the later objects are searched. Then it takes minutes.
"""
from harness import HUGE_BUDGET, check, in_step, in_turn
from ring_history import make

SECONDS = 15


def rings(prefix, count, capacity, threads):
    """Correct rings of 1,000 calls, one after another."""
    logs = [make(capacity, 1000, threads, "busy", "any", seed=seed)[0] for seed in range(20)]
    return [line.replace("q ", f"{prefix}{n} ") for n in range(count) for line in logs[n % 20]]


def crowds(count):
    """Correct registers that keep even a quick search busy."""
    log = in_step(["wN call R write N", "rN call R read", "wN return ok", "rN return N"], range(1, 5000))
    return [line.replace("R", f"r{n}") for n in range(count) for line in log]


# The last line of each is wrong. A quick search, a scan or the general search finds that out.
FAULTS = [
    in_turn("x", ("enqueue 1", "ok"), ("dequeue", "empty")),
    in_turn("x", ("write 1", "ok"), ("write 2", "ok"), ("read", 1)),
    ["x capacity 2"] + in_turn("x", ("enqueue 1", "full")),
    ["x capacity 1"] + in_turn("x", ("enqueue 1", "ok"), ("enqueue 2", "ok")),
    in_turn("x", ("remove 1", "true")),
    in_turn("x", *[("contains 1", "false")] * 100, ("remove 1", "true")),
    ["x capacity 1"]
    + [line for n in range(3, 20_000) for line in in_turn("x", (f"enqueue {n}", "ok"), ("dequeue", n))]
    + in_turn("x", ("enqueue 1", "ok"), ("enqueue 2", "ok")),
]


def expect_line(before, after, options=(), cores=None):
    run = check(before + after, options, seconds=SECONDS, use_files=True, cores=cores)
    verdict = f"not linearizable: {blamed(before)} misbehaved at line {len(before)}"
    assert run.output.endswith(f" impossible\n\n{verdict}\n"), run


def blamed(lines):
    return "element 1 of x" if lines[-1].endswith("true") else "x"


hard, easy, crowded = rings("hard", 1000, 64, 32), rings("easy", 300, 4, 4), crowds(300)
for fault in FAULTS:
    for options in [[], ["--budget", "99999999"], HUGE_BUDGET]:
        expect_line(fault, hard, options)
    expect_line(fault, hard, cores=1)
    expect_line(easy + fault, hard)
    expect_line(fault, crowded)
    expect_line(easy + fault, crowded)

    # The faulty object is called again at the very end.
    expect_line(fault, hard + [fault[-2]])

# An object that's called before a quick fault only has to be searched that far.
expect_line(hard[:1] + in_turn("hard0", ("dequeue", "empty")) + FAULTS[0], hard[1:])
