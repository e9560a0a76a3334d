"""Makes the history of correct structures, for the scripts that need a long one.

usage: simulate.py KIND[,KIND...] CALLS THREADS VALUES CRASH_CHANCE [LIE_AT]

There's an object for each KIND, which is queue, set or register. Values are drawn from 0..VALUES,
or never repeat if VALUES is 0. Among several objects, VALUES is only for the sets. Now and then a
thread stalls, and its call overlaps many others. With LIE_AT, one result is wrong soon after that
many calls.
"""
import collections
import random
import sys


class Object:
    def __init__(self, kind, name, values):
        self.kind, self.name, self.values = kind, name, values
        self.queue, self.members, self.register = collections.deque(), set(), 0
        self.recent = collections.deque(maxlen=200)

    def choose_request(self, rng, number, grows):
        stored = rng.randrange(self.values) if self.values else number
        if self.kind == "queue":
            is_enqueue = rng.random() < (0.6 if grows else 0.35)
            return ("enqueue", stored) if is_enqueue else ("dequeue",)
        if self.kind == "set":
            return (rng.choice(["add", "remove", "contains"]), stored)
        return rng.choice([("read",), ("write", stored), ("cas", self.register, stored)])

    def take_effect(self, request):
        self.recent.append(self.register)
        match request:
            case ("enqueue", value):
                self.queue.append(value)
                return "ok"
            case ("dequeue",):
                return self.queue.popleft() if self.queue else "empty"
            case ("read",):
                return self.register
            case ("write", value):
                self.register = value
                return "ok"
            case ("cas", expected, new):
                answer = self.register == expected
                self.register = new if answer else self.register
            case (operation, element):
                answer = (element in self.members) != (operation == "add")
                if operation == "add":
                    self.members.add(element)
                elif operation == "remove":
                    self.members.discard(element)
        return "true" if answer else "false"

    def lie(self, request, answer, threads):
        match request[0]:
            case "dequeue" if len(self.queue) > 2 * threads:
                return "empty"
            case "read":
                return self.recent[0]
            case "add":
                return "false" if answer == "true" else "true"
        return answer


def make(kinds, calls, threads, values, crash_chance, lie_at=None):
    """Yields the lines. `kinds` is a list."""
    rng, started = random.Random(1), 0
    if len(kinds) == 1:
        objects = [Object(kinds[0], kinds[0], values)]
    else:
        objects = [Object(kind, f"{kind}{at}", values if kind == "set" else 0) for at, kind in enumerate(kinds)]

    def run_thread(name):
        """Yields a line, or None, for each of the thread's turns."""
        nonlocal started, lie_at
        while started < calls:
            started += 1
            target = objects[0] if len(objects) == 1 else rng.choice(objects)

            # A queue grows deep in the first half of the run, and drains in the second. It also
            # grows until it's too full for "empty" to be explained, when it's time to lie.
            grows = started < calls / 2 or (lie_at is not None and started >= lie_at)
            request = target.choose_request(rng, started, grows)
            yield " ".join(map(str, [name, "call", target.name, *request]))
            crashes = rng.random() < crash_chance
            answer = None if crashes and rng.random() < 0.5 else target.take_effect(request)
            if lie_at is not None and started >= lie_at and target.lie(request, answer, threads) != answer:
                answer, lie_at = target.lie(request, answer, threads), None
            for _ in range(50 if rng.random() < 0.002 else 1):
                yield None
            if crashes:
                name = f"after{started}-{name.split('-')[-1]}"
            yield None if crashes else f"{name} return {answer}"

    running = [run_thread(f"t{number}") for number in range(threads)]
    while running:
        at = rng.randrange(len(running))
        line = next(running[at], "done")
        if line == "done":
            running.pop(at)
        elif line:
            yield line


if __name__ == "__main__":
    kinds, calls, threads, values, crash_chance, *lie_at = sys.argv[1:]
    lines = make(kinds.split(","), int(calls), int(threads), int(values), float(crash_chance), *map(int, lie_at))

    # This has its own buffer. If PYTHONUNBUFFERED is set, sys.stdout makes a system call for each line.
    with open(sys.stdout.fileno(), "w", closefd=False) as out:
        out.writelines(f"{line}\n" for line in lines)
