"""Spoils correct histories of busy registers with a stale read, and checks the verdicts.

usage: stale.py PROGRAM
"""
import functools
import random
import sys

import harness
import simulate
from harness import HUGE_BUDGET, in_step, in_turn

check = functools.partial(harness.check, seconds=60)
rng = random.Random(1)


def expect_found(name, lines, line, register="r"):
    """The stale read returns at this line, and nothing before that is wrong."""
    exact = f"not linearizable: {register} misbehaved at line {line}"
    passes = check(lines[: line - 1], ["-q"]).verdict.startswith("linearizable")
    for options in [[], HUGE_BUDGET] if passes else [[]]:
        verdict = check(lines, options).verdict
        if verdict != (exact if passes else f"{exact} or earlier"):
            sys.exit(f"{name}, stale at line {line}: {verdict}")


def spoil(lines, register):
    """Makes a read return a value that was surely overwritten, and returns that line's number."""
    running, stores, reads = {}, [(0, 0, "0")], []
    for end, line in enumerate(lines, 1):
        thread, event, *words = line.split()
        if event == "call":
            running[thread] = (end, words)
            continue
        start, (name, verb, *arguments) = running.pop(thread)
        if name == register and verb == "read":
            reads.append((start, end, thread))
        elif name == register and words != ["false"]:
            stores.append((start, end, arguments[-1]))

    began, line, thread = rng.choice(reads[len(reads) // 2 :])
    overwritten_at = max(start for start, end, _ in stores if end < began)
    values = [value for _, end, value in stores if end < overwritten_at]
    lines[line - 1] = f"{thread} return {rng.choice([values[0], rng.choice(values), values[-1]])}"
    return line


for kinds, register, calls, threads, crash_chance, tries in [
    ("register", "register", 6000, 64, 0, 10),
    ("register", "register", 6000, 16, 0.03, 4),
    ("register", "register", 6000, 64, 0.2, 1),
    ("register", "register", 6000, 1000, 0, 1),
    ("register", "register", 300_000, 64, 0, 1),
    ("queue,register,set,register", "register3", 20_000, 200, 0.001, 3),
]:
    correct = list(simulate.make(kinds.split(","), calls, threads, 0, crash_chance))
    for _ in range(tries):
        lines = list(correct)
        expect_found(f"{kinds} with {threads} threads", lines, spoil(lines, register), register)


def crowd(register):
    """Calls that are correct, but have too many orders to try."""
    lines = [f"wN call {register} write 9N", f"rN call {register} read", "wN return ok", "rN return 9N"]
    return in_step(lines, range(30))


def stale_read(register):
    return in_turn(register, ("write 1", "ok"), ("write 2", "ok"), ("read", 1))


# The stale value came down a long chain of swaps, which overlap, or never return.
links = range(1, 20_001)
for returns in [[f"c{n} return true" for n in links], []]:
    lines = crowd("r") + in_turn("r", ("write -1", "ok"))
    lines += [f"c{n} call r cas {-n} {-n - 1}" for n in links] + returns
    lines += in_turn("r", ("cas -20001 1", "true"), ("cas 1 2", "true"), ("read", 1))
    expect_found("a chain of swaps", lines, len(lines))


def expect_verdict(lines, ending, options=()):
    verdict = check(lines, options).verdict
    if verdict != f"not linearizable: {ending}":
        sys.exit(f"expected '{ending}', but got '{verdict}'")


# A quick search finds this one, but cutting its short prefix down for a timeline is too hard.
swaps = ["wN call r write 9N", "cN call r cas 9N 8N", "wN return ok", "cN return true"]
lines = in_turn("r", ("read", 0)) + in_step(swaps, range(30))
lines += in_turn("r", *[(f"write {-n}", "ok") for n in range(1, 400)]) + stale_read("r")
expect_found("a crowd of swaps", lines, len(lines))

# Another key is too hard to decide, but only after the read.
too_hard = crowd("x") + in_turn("x", ("write 1", "ok"), ("cas 1 2", "false"))
for before in [stale_read("r"), crowd("r") + stale_read("r")]:
    expect_found("a hard key later", before + too_hard, len(before))

# Another key fails sooner.
lines = in_turn("s", ("remove 1", "true")) + crowd("r") + stale_read("r")
expect_verdict(lines, "element 1 of s misbehaved at line 2", HUGE_BUDGET)

# An earlier fault is too hard to find. An object that's only called after the read changes nothing.
lines = too_hard + stale_read("x")
for later in [[], in_turn("s", ("remove 1", "true"))]:
    expect_verdict(lines + later, f"x misbehaved at line {len(lines)} or earlier")

# A cas that's still running could have stored the 0, so the prefix only fails once that has.
lines = crowd("r") + in_turn("r", ("write 2", "ok")) + ["c call r cas 2 0"] + in_turn("r", ("read", 0))
assert check(lines).verdict.startswith("linearizable")
expect_verdict(lines + ["c return false"], f"r misbehaved at line {len(lines) + 1}", HUGE_BUDGET)

# But it's no excuse if the value that it expects was never stored, or is surely gone too.
for expected in [1, 7]:
    lines = crowd("r") + [f"c call r cas {expected} 0"]
    lines += in_turn("r", ("write 1", "ok"), ("write 2", "ok"), ("read", 0))
    for rest in [[], ["c return false"]]:
        expect_found("a hopeless cas", lines + rest, len(lines))
