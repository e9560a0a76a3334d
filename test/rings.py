"""Checks that long histories of small rings are decided, and that the line that's blamed is the first.

usage: rings.py PROGRAM

Each takes under a second, but the limit leaves room for a slow machine.
"""
import itertools
import os
import subprocess
import sys

from ring_history import FAULTS, PACES, ROLES, make

SECONDS = 20
AUDIT = os.path.join(os.path.dirname(__file__), "audit.py")


def blamed_line(name, lines):
    """Returns None for a history that passes, once its ordering has been audited."""
    with open("history", "w") as history:
        history.write("\n".join(lines) + "\n")
    with open("out", "w") as out:
        code = subprocess.run([sys.argv[1], "check", "history"], stdout=out, timeout=SECONDS).returncode
    if code == 0:
        subprocess.run([sys.executable, AUDIT, "history", "out"], check=True)
        return None
    verdict = open("out").read().splitlines()[-1]
    assert code == 1 and "or earlier" not in verdict, f"{name}: {verdict}"
    return int(verdict.split()[-1])


def is_caught(*settings):
    lines, clean = make(*settings)
    line = blamed_line(settings, lines)
    if line is not None:
        assert clean is not None and line > clean, f"{settings}: blamed too soon, at {line}"
        assert blamed_line(settings, lines[: line - 1]) is None, f"{settings}: not the shortest"
    return line is not None


for capacity, pace, roles in zip(itertools.cycle([8, 1, 4]), PACES, itertools.cycle(ROLES)):
    assert not is_caught(capacity, 100_000, 8, pace, roles)

# Other calls can excuse one wrong result, so each fault gets a few tries.
paces, roles = itertools.cycle(PACES), itertools.cycle(ROLES)
for fault in FAULTS:
    tries = ((8, 100_000, 8, next(paces), next(roles), fault, 90_000, seed) for seed in range(20))
    assert any(is_caught(*settings) for settings in tries), f"{fault} was never caught"
