"""Prints the history of a correct structure, for the scripts that time the checker.

usage: simulate.py queue|set|register CALLS THREADS VALUES CRASH_CHANCE

Values are drawn from 0..VALUES, or never repeat if VALUES is 0. Now and then a thread stalls, and
its call overlaps many others.
"""
import collections
import random
import sys

kind = sys.argv[1]
calls, threads, values = map(int, sys.argv[2:5])
crash_chance = float(sys.argv[5])
rng = random.Random(1)
queue, members, register = collections.deque(), set(), 0


def choose_request(number):
    stored = rng.randrange(values) if values else number
    if kind == "queue":
        # The queue grows deep in the first half of the run, and drains in the second.
        is_enqueue = rng.random() < (0.6 if number < calls / 2 else 0.35)
        return ("enqueue", stored) if is_enqueue else ("dequeue",)
    if kind == "set":
        return (rng.choice(["add", "remove", "contains"]), stored)
    return rng.choice([("read",), ("write", stored), ("cas", register, stored)])


def take_effect(request):
    global register
    match request:
        case ("enqueue", value):
            queue.append(value)
            return "ok"
        case ("dequeue",):
            return queue.popleft() if queue else "empty"
        case ("read",):
            return register
        case ("write", register):
            return "ok"
        case ("cas", expected, new):
            answer = register == expected
            register = new if answer else register
        case (operation, element):
            answer = (element in members) != (operation == "add")
            if operation == "add":
                members.add(element)
            elif operation == "remove":
                members.discard(element)
    return "true" if answer else "false"


started = 0


def run_thread(name):
    global started
    while started < calls:
        started += 1
        request = choose_request(started)
        print(name, "call", kind, *request)
        yield
        crashes = rng.random() < crash_chance
        answer = None if crashes and rng.random() < 0.5 else take_effect(request)
        for _ in range(50 if rng.random() < 0.002 else 1):
            yield
        if crashes:
            name = f"after{started}-{name.split('-')[-1]}"
        else:
            print(name, "return", answer)
        yield


running = [run_thread(f"t{number}") for number in range(threads)]
while running:
    at = rng.randrange(len(running))
    if next(running[at], "done") == "done":
        running.pop(at)
