"""Checks that long histories of small rings are decided, and that the line that's blamed is the first.

usage: rings.py PROGRAM

Each takes under a second, but the limit leaves room for a slow machine.
"""
import itertools

from harness import FAILED, PASSED, audit, check
from ring_history import FAULTS, PACES, ROLES, make

SECONDS = 20


def blamed_line(name, lines):
    """Returns None for a history that passes, once its ordering has been audited."""
    run = check(lines, seconds=SECONDS, use_files=True)
    if run.code == PASSED:
        audit()
        return None
    assert run.code == FAILED and "or earlier" not in run.verdict, f"{name}: {run.verdict}"
    return int(run.verdict.split()[-1])


def is_caught(*settings):
    lines, clean = make(*settings)
    line = blamed_line(settings, lines)
    if line is not None:
        assert clean is not None and line > clean, f"{settings}: blamed too soon, at {line}"
        assert blamed_line(settings, lines[: line - 1]) is None, f"{settings}: not the shortest"
    return line is not None


for capacity, pace, roles in zip(itertools.cycle([8, 1, 4]), PACES, itertools.cycle(ROLES)):
    assert not is_caught(capacity, 100_000, 8, pace, roles)

# Other calls can excuse one wrong result, so each fault gets a few tries.
paces, roles = itertools.cycle(PACES), itertools.cycle(ROLES)
for fault in FAULTS:
    tries = ((8, 100_000, 8, next(paces), next(roles), fault, 90_000, seed) for seed in range(20))
    assert any(is_caught(*settings) for settings in tries), f"{fault} was never caught"
