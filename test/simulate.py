"""Prints the history of correct structures, for the scripts that time the checker.

usage: simulate.py KIND[,KIND...] CALLS THREADS VALUES CRASH_CHANCE [LIE_AT]

There's an object for each KIND, which is queue, set or register. Values are drawn from 0..VALUES,
or never repeat if VALUES is 0. Among several objects, VALUES is only for the sets. Now and then a
thread stalls, and its call overlaps many others. With LIE_AT, one result is wrong soon after that
many calls.
"""
import collections
import random
import sys

kinds = sys.argv[1].split(",")
calls, threads, values = map(int, sys.argv[2:5])
crash_chance = float(sys.argv[5])
lie_at = int(sys.argv[6]) if len(sys.argv) > 6 else None
rng = random.Random(1)


class Object:
    def __init__(self, kind, name):
        self.kind, self.name = kind, name
        self.queue, self.members, self.register = collections.deque(), set(), 0
        self.recent = collections.deque(maxlen=200)

    def choose_request(self, number):
        is_drawn = values and (len(kinds) == 1 or self.kind == "set")
        stored = rng.randrange(values) if is_drawn else number
        if self.kind == "queue":
            # The queue grows deep in the first half of the run, and drains in the second. It also
            # grows until it's too full for "empty" to be explained, when it's time to lie.
            grows = number < calls / 2 or (lie_at is not None and number >= lie_at)
            is_enqueue = rng.random() < (0.6 if grows else 0.35)
            return ("enqueue", stored) if is_enqueue else ("dequeue",)
        if self.kind == "set":
            return (rng.choice(["add", "remove", "contains"]), stored)
        return rng.choice([("read",), ("write", stored), ("cas", self.register, stored)])

    def take_effect(self, request):
        self.recent.append(self.register)
        match request:
            case ("enqueue", value):
                self.queue.append(value)
                return "ok"
            case ("dequeue",):
                return self.queue.popleft() if self.queue else "empty"
            case ("read",):
                return self.register
            case ("write", value):
                self.register = value
                return "ok"
            case ("cas", expected, new):
                answer = self.register == expected
                self.register = new if answer else self.register
            case (operation, element):
                answer = (element in self.members) != (operation == "add")
                if operation == "add":
                    self.members.add(element)
                elif operation == "remove":
                    self.members.discard(element)
        return "true" if answer else "false"

    def lie(self, request, answer):
        match request[0]:
            case "dequeue" if len(self.queue) > 2 * threads:
                return "empty"
            case "read":
                return self.recent[0]
            case "add":
                return "false" if answer == "true" else "true"
        return answer


names = kinds if len(kinds) == 1 else [f"{kind}{at}" for at, kind in enumerate(kinds)]
objects = [Object(kind, name) for kind, name in zip(kinds, names)]
started = 0


def run_thread(name):
    global started, lie_at
    while started < calls:
        started += 1
        target = objects[0] if len(objects) == 1 else rng.choice(objects)
        request = target.choose_request(started)
        print(name, "call", target.name, *request)
        yield
        crashes = rng.random() < crash_chance
        answer = None if crashes and rng.random() < 0.5 else target.take_effect(request)
        if lie_at is not None and started >= lie_at and target.lie(request, answer) != answer:
            answer, lie_at = target.lie(request, answer), None
        for _ in range(50 if rng.random() < 0.002 else 1):
            yield
        if crashes:
            name = f"after{started}-{name.split('-')[-1]}"
        else:
            print(name, "return", answer)
        yield


running = [run_thread(f"t{number}") for number in range(threads)]
while running:
    at = rng.randrange(len(running))
    if next(running[at], "done") == "done":
        running.pop(at)
