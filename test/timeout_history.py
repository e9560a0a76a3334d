"""Makes the log of a harness that gives up on some calls. No value is stored twice."""
import collections
import heapq
import random

# For each kind, the faults that no timed-out call could excuse.
# The ring has room for 4 values. The set has 1,000 elements, and the flag is a set with just one.
FAULTS = {
    "queue": ["repeat", "invent"],
    "ring": ["repeat", "invent"],
    "register": ["stale", "invent"],
    "set": [],
    "flag": [],
}

# When a call that timed out takes effect. An early one does before its timeout.
EFFECTS = ["early", "late", "never"]


def make(kind, calls, threads, chance, effects=EFFECTS, fault=None, fault_at=0, seed=1):
    """Each call times out by `chance`. Returns the lines, and the one that has the wrong result."""
    rng, lines = random.Random(seed), ["x capacity 4"] if kind == "ring" else []
    queue, members, stored, late = collections.deque(), set(), [0], []
    started, is_spoiled, wrong_line, gone = 0, False, None, None

    def choose():
        if kind == "register":
            return rng.choice([("read",), ("write", started), ("cas", stored[-1], started)])
        if kind in ("set", "flag"):
            element = rng.randrange(1000) if kind == "set" else 0
            return rng.choice(["add", "remove", "contains"]), element
        return ("enqueue", started) if rng.random() < 0.5 else ("dequeue",)

    def perform(request, has_result=False):
        def is_faulty(name):
            nonlocal is_spoiled
            if not has_result or fault != name or started < fault_at or is_spoiled:
                return False
            is_spoiled = True
            return True

        match request:
            case ("dequeue" | "read",) if is_faulty("invent"):
                return -1
            case ("enqueue", value):
                if kind == "ring" and len(queue) == 4:
                    return "full"
                queue.append(value)
            case ("dequeue",):
                if gone and is_faulty("repeat"):
                    return gone
                return queue.popleft() if queue else "empty"
            case ("read",):
                return 0 if is_faulty("stale") else stored[-1]
            case ("write", value):
                stored.append(value)
            case ("cas", expected, new):
                if expected != stored[-1]:
                    return "false"
                stored.append(new)
                return "true"
            case (verb, element):
                answer = (element in members) != (verb == "add")
                if verb != "contains":
                    (members.add if verb == "add" else members.discard)(element)
                return "true" if answer else "false"
        return "ok"

    def run_thread(name):
        nonlocal started, wrong_line, gone
        while started < calls:
            started += 1
            request = choose()
            lines.append(" ".join(map(str, [name, "call x", *request])))
            yield
            when = rng.random() < chance and rng.choice(effects)
            if when == "late":
                heapq.heappush(late, (started + int(10 ** rng.uniform(1, 3.5)), request))
            was_spoiled = is_spoiled
            answer = None if when in ("late", "never") else perform(request, has_result=not when)
            is_wrong = is_spoiled != was_spoiled
            yield
            lines.append(f"{name} return {'timeout' if when else answer}")
            if request == ("dequeue",) and not when and answer != "empty":
                gone = answer
            if is_wrong:
                wrong_line = len(lines)
            yield

    running = [run_thread(f"t{number}") for number in range(threads)]
    while running:
        while late and late[0][0] <= started:
            perform(heapq.heappop(late)[1])
        at = rng.randrange(len(running))
        if next(running[at], "done") == "done":
            running.pop(at)
    return lines, wrong_line
