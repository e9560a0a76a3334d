"""Checks a printed ordering against a history's text, with none of the program's code.

usage: audit.py HISTORY OUTPUT
"""
import collections
import math
import sys


def read_calls(lines):
    """Returns each call's words, result and line of return, by the line that it starts on."""
    calls, running = {}, {}
    for number, line in enumerate(lines, 1):
        match line.partition("#")[0].split():
            case [thread, "call", *rest]:
                calls[number] = (" ".join([thread, *rest]), None, math.inf)
                running[thread] = number
            case [name, "capacity", capacity]:
                capacities[name] = int(capacity)
            case [thread, "return", "timeout"]:
                timed_out.add(running.pop(thread))
            case [thread, "return", result]:
                start = running.pop(thread)
                calls[start] = (calls[start][0], result, number)
    return calls


queues, members, registers = collections.defaultdict(collections.deque), set(), {}
capacities, timed_out = {}, set()


def perform(name, verb, first=None, second=None):
    held, is_in = registers.get(name, "0"), (name, first) in members
    match verb:
        case "enqueue" if len(queues[name]) == capacities.get(name):
            return "full"
        case "enqueue":
            queues[name].append(first)
            return "ok"
        case "dequeue":
            return queues[name].popleft() if queues[name] else "empty"
        case "add":
            members.add((name, first))
            return not is_in
        case "remove":
            members.discard((name, first))
            return is_in
        case "contains":
            return is_in
        case "read":
            return held
        case "write":
            registers[name] = first
            return "ok"
        case "cas":
            registers[name] = second if held == first else held
            return held == first


calls = read_calls(open(sys.argv[1]))
*ordering, verdict = open(sys.argv[2]).read().splitlines()
assert verdict.startswith(f"linearizable: {len(calls):,} call"), verdict

latest_start = 0
for line in ordering:
    start = int(line.partition(":")[0].removeprefix("line "))
    assert start in calls, f"repeated or made up: {line}"
    words, result, end = calls.pop(start)
    ending = f"-> {result}" if result else "(timed out)" if start in timed_out else "(never returned)"
    assert line == f"line {start}: {words} {ending}", f"not as recorded: {line}"
    assert latest_start < end, f"returned before line {latest_start}: {line}"
    latest_start = max(latest_start, start)
    answer = str(perform(*words.split()[1:])).lower()
    assert result in (None, answer), f"would get {answer}: {line}"

missing = [start for start, (_, result, _) in calls.items() if result]
assert not missing, f"the call on line {missing[0]} is missing"
