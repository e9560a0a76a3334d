"""What the scripts share: running the built program, and writing calls. A log is a list of lines.

The program's path is each script's first argument.
"""
import os
import subprocess
import sys
import typing

PASSED, FAILED, UNDECIDED = 0, 1, 3
HUGE_BUDGET = ["--budget", str(10**15)]


class Run(typing.NamedTuple):
    code: int
    output: str  # standard output, and then standard error

    @property
    def verdict(self):
        return self.output.removesuffix("\n").rpartition("\n")[2]


def check(lines, options=(), *, seconds, use_files=False, cores=None):
    """Runs `check` on a log, and raises TimeoutExpired if that takes more than `seconds`.

    The program reads a file in another way than a pipe. With `use_files`, it reads the file
    "history" and writes the file "out".
    """
    text = "\n".join([*lines, ""])
    command = [sys.argv[1], "check", *options]
    environment = {**os.environ, "STET_CORES": str(cores)} if cores else None
    settings = dict(text=True, stderr=subprocess.PIPE, timeout=seconds, env=environment)
    if not use_files:
        run = subprocess.run(command, input=text, stdout=subprocess.PIPE, **settings)
        return Run(run.returncode, run.stdout + run.stderr)

    with open("history", "w") as history:
        history.write(text)
    with open("out", "w+") as out:
        run = subprocess.run([*command, "history"], stdout=out, **settings)
        out.seek(0)
        return Run(run.returncode, out.read() + run.stderr)


def audit():
    """Holds the ordering from the last check that used files against its log."""
    script = os.path.join(os.path.dirname(__file__), "audit.py")
    subprocess.run([sys.executable, script, "history", "out"], check=True)


def in_turn(name, *calls, thread="a"):
    """One thread's calls on an object. Each is a pair of a request and its result."""
    return [line for asked, got in calls for line in [f"{thread} call {name} {asked}", f"{thread} return {got}"]]


def repeat(lines, numbers):
    """All of the lines for each number in turn, which takes the place of N."""
    return [line.replace("N", str(n)) for n in numbers for line in lines]


def in_step(lines, numbers):
    """Each line for all of the numbers before the next line, so that the calls overlap."""
    return [repeated for line in lines for repeated in repeat([line], numbers)]
