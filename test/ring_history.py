"""Makes the history of a queue with a capacity, into which no value goes twice.

usage: ring_history.py CAPACITY CALLS THREADS PACE ROLES [FAULT AT]

PACE and ROLES are from the lists below, and so is FAULT, which is made once, after AT calls.
"""
import collections
import random
import sys

# How threads take turns: at random, never idle, all in step, with long stalls, or a few at a time as
# on a machine with fewer cores. Or else most of them die, or they keep crashing and being replaced.
PACES = ["random", "busy", "lockstep", "stalling", "sliced", "dying", "crashing"]

# Who enqueues: any thread, half of them, all but two, all and then none, or most and then few.
ROLES = ["any", "half", "most", "waves", "tides"]
FAULTS = ["overfill", "hasty", "false-full", "false-ok", "false-empty", "loss", "swap", "repeat"]


def make(capacity, calls, threads, pace, roles, fault=None, fault_at=0, seed=1):
    """Returns the lines, and how many there were when the fault was made."""
    rng, queue, lines = random.Random(seed), collections.deque(), [f"q capacity {capacity}"]
    started, clean = 0, None

    def is_faulty(name):
        nonlocal clean
        if fault != name or started < fault_at or clean is not None:
            return False
        clean = len(lines)
        return True

    def enqueue(value):
        if len(queue) >= capacity and not is_faulty("overfill"):
            return "ok" if is_faulty("false-ok") else "full"
        if len(queue) < capacity and is_faulty("hasty"):
            return "full"
        queue.append(value)
        return "full" if is_faulty("false-full") else "ok"

    def dequeue():
        if not queue or is_faulty("false-empty"):
            return "empty"
        if len(queue) > 1 and is_faulty("swap"):
            return queue.pop()
        value = queue[0] if is_faulty("repeat") else queue.popleft()
        return "empty" if is_faulty("loss") else value

    def produces(number):
        if roles == "any":
            return rng.random() < 0.6
        if roles == "tides":
            return rng.random() < (0.7 if started // 3000 % 2 else 0.35)
        if roles == "waves":
            return (started - 1) // max(threads, 2 * capacity) % 2 == 0
        return number < (threads / 2 if roles == "half" else threads - 2)

    def run_thread(number):
        nonlocal started
        name, refused = f"t{number}", None
        while started < calls:
            started += 1
            value = (refused or started) if produces(number) else None
            lines.append(f"{name} call q enqueue {value}" if value else f"{name} call q dequeue")
            yield
            yield from stall()
            dies = pace == "dying" and 0 < number < threads - 1 and rng.random() < 20 / calls
            crashes = dies or (pace == "crashing" and rng.random() < 0.0005)
            is_lost = crashes and rng.random() < 0.5
            answer = None if is_lost else enqueue(value) if value else dequeue()
            refused = (value if answer == "full" else None) if value else refused
            yield
            yield from stall()
            if dies:
                return
            if crashes:
                name = f"t{number}-{started}"
            else:
                lines.append(f"{name} return {answer}")
            if pace != "busy":
                yield

    def stall():
        if pace == "stalling" and rng.random() < 0.002:
            yield from range(int(10 ** rng.uniform(1, 3.5)))

    running = [run_thread(number) for number in range(threads)]
    while running:
        if pace == "sliced":
            cores = rng.sample(running, min(len(running), 4))
            turns = rng.choices(cores, k=int(10 ** rng.uniform(1, 4)))
        else:
            turns = rng.sample(running, len(running) if pace == "lockstep" else 1)
        for thread in turns:
            if next(thread, "done") == "done" and thread in running:
                running.remove(thread)
    return lines, clean


if __name__ == "__main__":
    print("\n".join(make(*[int(word) if word.isdigit() else word for word in sys.argv[1:]])[0]))
