# Did the Queue Behave

`behave` gives you evidence that a queue, set or register works when many threads use it at once.
It's for people who maintain or review such structures.

You give it a *history*, which is a log of the calls that the threads made and the results that they
got. It searches for an *ordering*: a way to make the same calls one at a time, so that they get the
same results, and so that a call which returned before another began still comes first. A history
that has an ordering is *linearizable*, and `behave` prints that ordering. If there's none, the
structure misbehaved. Then `behave` finds the shortest *prefix* of the log that fails, and draws the
calls that show the fault as a timeline.

A pass is evidence about the interleavings that happened, and not about all that could.

## Trying it

Build the program, and have it hammer some of its built-in examples on real threads:

```sh
stet build -o tmp/behave
tmp/behave examples                              # lists four correct structures and six faulty ones
tmp/behave stress -q queue --threads 8           # passes, and -q prints only the verdict
tmp/behave stress hasty-queue --save tmp/round   # fails, and draws why
tmp/behave check tmp/round                       # finds the same fault in the saved history
tmp/behave stress hasty-ring --capacity 2        # a ring has room for 4 values unless you say
```

The last line of output is the verdict.

| Exit code | Verdict | Printed above it |
|-|-|-|
| 0 | linearizable | a valid ordering, with one call on each line |
| 1 | not linearizable | where the shortest failing prefix ends, and a timeline of its fault |
| 3 | [undecided](#when-the-answer-is-undecided) | nothing |
| 2 | none | a message on standard error, about a bad option, line or file |

## Recording and checking a history

`stress` only runs the built-in examples. To check your own structure, in any language, have each
thread log a line just before each call and just after each return. The lines have to be in the order
that they happened, so write them under a lock, or sort them by a shared atomic counter. Don't hold
that lock during the call, or no calls would overlap.

This records four threads that use Python's own queue, and then checks the history:

```sh
python3 - > tmp/jobs.log <<END
import queue, threading

jobs, lock = queue.Queue(), threading.Lock()

def log(line):
    with lock:
        print(threading.current_thread().name, line)

def work(first):
    for value in range(first, first + 100):
        log(f"call jobs enqueue {value}")
        jobs.put(value)
        log("return ok")
        log("call jobs dequeue")
        log(f"return {jobs.get()}")

for n in range(4):
    threading.Thread(target=work, args=[100 * n], name=f"t{n}").start()
END
tmp/behave check -q tmp/jobs.log
```

That prints:

```
linearizable: 800 calls
```

With no file, `check` reads standard input. In this history, a queue gives out its second value
before its first:

```sh
tmp/behave check <<END
ann call jobs enqueue 1
ann return ok
ann call jobs enqueue 2
bo call jobs dequeue   # this overlaps the second enqueue, but not the first
ann return ok
bo return 2
END
```

That prints:

```
No order explains lines 1 to 6. No shorter prefix fails.
They have 3 calls on jobs:

  lines  thread  call             time →
  1-2    ann     enqueue 1 -> ok  ├─┤
  3-5    ann     enqueue 2 -> ok      ├───┤
  4-6    bo      dequeue -> 2           ╞═══╡ impossible

not linearizable: jobs misbehaved at line 6
```

A timeline draws up to 12 calls, or up to 24 on a queue with a capacity.

### The lines of a history

A line is `THREAD call OBJECT OPERATION`, `THREAD return RESULT` or `OBJECT capacity N`, and `#`
starts a comment. Names are printable ASCII, and each N is a signed 64-bit integer. One history can
have many objects, of the three kinds below. A queue answers `empty` or `full` in place of blocking.

| Object | Starts | Operation | Result |
|-|-|-|-|
| queue | empty | `enqueue N` | `ok`, or `full` if it has a capacity and holds that many |
| | | `dequeue` | the oldest N, or `empty` |
| set | empty | `add N`, `remove N` | `true` if that changed the set, or else `false` |
| | | `contains N` | `true` or `false` |
| register | at 0 | `read` | N |
| | | `write N` | `ok` |
| | | `cas EXPECTED NEW` | `true` if it swapped, or else `false` |

### Queues with a capacity

A line such as `jobs capacity 2` makes `jobs` a queue with room for 2 values, which this page also
calls a *ring*. The number is at least 1, and the line comes once, before that queue's first call. An
enqueue is then right to return `full`, and change nothing, exactly when the queue holds that many
values. A queue with no such line is unbounded, and `full` from it is a bad line.

```sh
tmp/behave check -q <<END
jobs capacity 2
ann call jobs enqueue 1
ann return ok
ann call jobs enqueue 2
ann return full   # there was room, so this is blamed
END
```

That prints:

```
not linearizable: jobs misbehaved at line 5
```

Test with a small capacity, such as 4. The queue is then often full, which is when these faults show,
and the search stays quick. A capacity that the queue never comes near changes no verdict.

### Calls that time out or never return

A call that never returned may have happened or not. A thread makes one call at a time, so to carry
on after such a call, it has to log a timeout for it, or take a new name.

If your harness stops waiting for a call, log `THREAD return timeout`. That thread is then free to
make its next call, and a second return for the same call is a bad line. The call has no result to
check, and it may have taken effect at any time after it began, even after its timeout, or never. So
it can excuse a wrong result much later, as a dequeue that timed out does for a value that's lost.

```sh
tmp/behave check <<END
ann call jobs enqueue 1
ann return timeout
ann call jobs enqueue 2
ann return ok
bo call jobs dequeue
bo return 2
bo call jobs dequeue
bo return 1   # the first enqueue was only slow
END
```

That prints:

```
line 3: ann jobs enqueue 2 -> ok
line 1: ann jobs enqueue 1 (timed out)
line 5: bo jobs dequeue -> 2
line 7: bo jobs dequeue -> 1
linearizable: 4 calls, of which 1 timed out
```

An ordering needn't list such a call, and a timeline that draws one labels it `timed out`. Calls that
never returned are counted apart, as in `4 calls, of which 2 timed out and 1 never returned`.
`stress` logs no timeouts.

### Logs that are cut off or still changing

A crash can cut `return 12` to `return 1`, which would look like a wrong answer. So if the input's
very last byte is a digit of a returned number, that line is refused, with exit code 2. Add a
newline if the line is whole, or else remove it. Any other last line needs no newline.

If a file turns out shorter than it was when reading began, as when your harness restarts, there's no
verdict: the exit code is 2, and the message says that the file changed while it was read. A file
that only grows is judged as far as it was read. Two changes can go unnoticed: bytes that are
overwritten in place, and a file that's cut and then refilled so fast that no read finds it short.
Either can mix two runs, so give each run a new file, or check a copy.

## Two faults that are always reported

With no `--budget`, or one of 100,000,000 or more, a stale read or a plainly wrong `full` always gives
"not linearizable", however many calls overlap, time out, never return or follow it. If `check` passes
the history up to just before that call's return, the verdict names that return's line, without "or
earlier".

### A stale read

Take a register in which no two calls try to store the same value, and none stores 0. A *store* is a
write, or a cas that returned `true`, and the starting 0 counts as stored before line 1. A read is
*stale* if its value was surely overwritten: that value's store returned before another store began,
and that one returned before the read began. A call that timed out doesn't count as having returned.

There's one exception, which is a read of 0 while a cas that might really have stored 0 is still
running, or has timed out. That read only counts once the cas has failed.

### A plainly wrong `full`

Count the queue's other enqueues that began before a `full` returned, except those that had returned
`full` by then. Take away its dequeues that returned a value before that call began. The `full` is
*plainly wrong* if the result is below the capacity. It doesn't matter if values repeat.

## What's proved, and what's only tested

`behave` has a *general search*, which can take any history, and quick searches and scans that it
tries first. None of them is proved. But what they find has to pass checks that are, and if one of
those ever failed, the program would panic, with exit code 101, in place of giving a verdict. The
proofs are in terms of src/definition.stet, which says what an ordering is.

Two gaps apply to all of this. The proofs are about the calls as they were read or recorded, and that
those match your file is only tested. And no proof says that a history is ever decided, so none says
that a fault is found, with timeouts or without.

### Checked on every run

These checks are proved, and `is_justified` in src/checker.stet states what they guarantee.

- An ordering has every completed call exactly once, never reverses calls that didn't overlap, and
  gets the recorded results when its calls are made one at a time. So at no point in it does a queue
  hold more than its capacity, or say `full` while it has room (`capacity_is_kept`).
- Unless the verdict says "or earlier", every prefix that's shorter than the failing one has an
  ordering.
- "Not linearizable" rests on some calls to the queue, register or element that's named, and no
  other call could excuse them. If a scan for stale reads or plainly wrong `full`s found them, they
  have no ordering. Otherwise the general search finished, and found no order for them. That it
  missed none is only tested, unless the fault shows in 8 calls or fewer, as below.

### Checked whenever a timeline is printed

These checks are proved too, but `-q` skips them.

- If the calls that "the fault shows in" have no ordering, nor has the prefix. So a `full` is never
  made to look wrong by leaving out the values that filled the queue. If only some of those calls
  are drawn, the drawn ones may not show the fault.
- If there are 8 of them or fewer, every order of them is tried, so the prefix really fails whether
  or not the general search is right. That covers most faults in the examples, but only about half of
  `racy-set`'s, and few of `overfull-ring`'s. Every earlier dequeue that timed out counts among the
  8, so on a queue that has had several, this check seldom runs.

### Proved, with no check

- Each line of an ordering gives its call's line, names, arguments and result, or else says whether
  it timed out or never returned. Lines are made a batch at a time, and each batch is in order.
- A history that has an ordering still has one if a call's return is taken away, as it is by a
  timeout (`giving_up_spoils_nothing`).
- The plain reader, which takes one line at a time, stores each line that it accepts as below. But
  nearly all lines go through a faster reader, which is only tested against it. Working out a line's
  operation, numbers and result from its text is only tested too.
  - A call adds just that call, and a return completes just the one that its thread is in.
  - A timeout frees its thread, marks just that call, and gives it no result.
  - A call gets its object's capacity, which is only accepted once, before that object's first call.

### Only tested

- Thousands of small random histories are compared with a plain search of every order. That tests
  that the general search is right when it says "impossible", that a small budget never gives a wrong
  verdict, that the checks let right answers through, and that a timeline marks the right call.
- On random inputs, the quick searches give the general one's orderings and prefixes, and reading in
  pieces gives what reading by lines does.
- No stale read or plainly wrong `full` is missed. Each is tested against its definition on small
  histories. On busy ones, test/stale.sh and test/fulls.sh also check the line that's named, with up
  to 1,000 threads and with crashes, and for a `full`, with timeouts and repeated values.
- Objects that are first called after the line that's blamed don't blur that line, on random
  histories, or hold up the verdict, in test/objects.sh.
- Long histories of small rings are decided, with no "or earlier", in test/rings.sh. A capacity that's
  never reached changes no verdict.
- Timeouts are judged as a plain search judges calls that never return. In test/timeouts.sh, long logs
  with thousands of them pass, or are blamed at the line of a value that's repeated, made up or stale.
  A `full` that's wrong, but not plainly, isn't tested in such a log.
- A timeline keeps every value that may have been in the queue during a `full` that it shows, even one
  that couldn't excuse it, and leaves out those that came and went.
- A correct log isn't blamed when it's cut off, which is tested by cutting random ones at every byte.
  A log that changes while it's read has no gap or else is refused, which is tested by changing it
  between any two reads, and by test/emptied.sh.
- The built program's orderings match the text that it read, from the first byte read to the last
  printed. test/audit.sh checks that with none of the program's code.
- Examples test recording, the drawing of timelines, which round `stress` reports, and the verdict's
  wording and exit code. The scripts in test/ catch each faulty example on real threads, even in short
  runs, and check histories of up to 2 million calls, some with 200,000 open at once.

## When the answer is "undecided"

The general problem is NP-complete, so each search has a budget of steps. If that runs out, the
verdict is "undecided", and never a guess. It can happen to any structure, even a correct one. If a
fault has been found, but the budget runs out on whether a shorter prefix fails, the verdict is "not
linearizable", and ends in "or earlier".

You can try a larger `--budget`. But it often helps more to store each value only once, keep runs
short, use fewer threads, and give a ring a small capacity.

### The budget

`--budget` is a limit on each search of one queue, register or set element, and not on the whole
run, which can make dozens of searches. The default is 100,000,000 steps, plus 100 for each call in
that search, so a register with 2 million calls gets 300,000,000. A budget below 100,000,000 also
turns off the quick searches. Memory has no limit: a hard search takes some 3 to 7 bytes for each
step, so a huge `--budget` can use it all up, as can a huge `--calls`.

### What makes a history hard

**Overlapping calls and repeated values.** "Undecided" is likeliest for a register whose fault isn't a
stale read, or where values are stored twice, once a dozen or more calls overlap or never return. A
correct register with 64 threads and about 1,000 calls that never return is often undecided.

**Large rings.** These figures are for simulated histories of up to 100,000 calls from 8 threads
(test/ring_history.py), with and without a wrong result, in which no value goes in twice:

| Capacity of a queue that fills | Histories | Undecided, or "or earlier" | Longest run |
|-|-|-|-|
| 8 or less | 4,000 | none | 1.5 s |
| 16 | 122 | none | 1 s |
| 32 | 122 | 4% | 1 s |
| 64 | 122 | 20% | 20 s |
| 256 | 122 | 29% | 25 s |
| 1,024 | 122 | 48% | 11 s |

Dozens of calls that never return make even a small ring harder, and so do hundreds of threads.
Repeated values can leave a correct ring with room for 256 or more undecided, with just 2 threads.

**Many timeouts.** These figures are for simulated logs of one queue, small ring, register or set
element, from 8 threads, with and without a wrong result, in which no value is stored twice:

| Calls | Timeouts | Logs | Undecided, or "or earlier" | Longest run |
|-|-|-|-|-|
| 100,000 | 100 | 400 | 1 | 3 s |
| 100,000 | 1,000 | 400 | 5 | 3 s |
| 2,000,000 | 3,000 | 80 | none | 4 s |

Four of those six were a register whose cas wrongly failed, and two were rings. A register with
10,000 timeouts in a million calls can be undecided even if it's correct. Where values are stored
twice, 30 timeouts left about 1 log in 15 undecided, and 300 left a third of the queues so. A harness
that retries after a timeout stores values twice. A correct ring with about 1,000 timeouts can be
undecided if threads take a new name after each, so keep their names.

## How long it takes

`slow/night.sh` times these runs. Each has 2 million calls, and writes its full output to a file.
On four cores, whose speed varies by up to twice from day to day, they took about:

| Run | Passing | With a fault near the end |
|-|-|-|
| `check`, a queue | 155 ms, 75 MB | 140 ms, 70 MB |
| `check`, a register | 155 ms, 65 MB | 140 ms, 65 MB |
| `check`, a set of 1,000 elements | 125 ms, 70 MB | 105 ms, 65 MB |
| `check`, five objects, with some calls that never return | 200 ms, 80 MB | |
| `stress`, 8 threads and 100 rounds | 120 to 210 ms, 50 to 60 MB | |

Values beyond 32 bits take about five times as long. A queue that's given a value twice needs the
general search, which takes ten times as long or more, and so does a register's fault that rests on
a failed cas.

With a capacity of 8, 2 million calls took 2 s and 430 MB to pass, and 23 s and 660 MB to fail near
the end. A capacity that the queue never comes near adds a tenth or so to the time, or a third if it's
beyond 32 bits. A wrong `full` among 2 million such calls takes 1 s to find.

## How the searches work

Each queue, register and set element is a *key*, and is searched by itself (src/separation.stet). The
general search is backtracking that remembers its dead ends (src/backtrack.stet). For registers and
set elements, it places one call at a time (src/cell.stet). For queues, it pairs each dequeue with its
enqueue, so a deep queue costs no more than a shallow one (src/queue.stet). If a queue's capacity
matters, its calls are placed one at a time (src/ring.stet), and where that gets stuck, just the calls
nearby are searched for a fault (src/ring_search.stet). Of the timed-out calls that would do the same
thing, a search only looks at the next (src/window.stet).

A key gets the general search last (src/finding.stet). A *quick search* goes first (src/quick.stet),
which makes the same choices where no value is stored twice, and nearly always otherwise. It runs a
long key's calls as a relay of short legs on all cores (src/relay.stet). If it gets stuck, it finds
the first prefix that it can't order, and the general search has to refute that from its last calls
(src/tail.stet). Failing that, a register is scanned for a stale read (src/stale.stet), and a queue
for a plainly wrong `full` (src/room.stet). Neither takes a search. Each fault keeps the calls that
show it, and how it was found (src/fault.stet).

Keys are taken in the order that they're first called (src/schedule.stet). One that's first called
after a fault can't have failed sooner, so its search is skipped, or dropped if it has begun. So a
fault in a night's first round is reported at its line in about the time that it takes to read the
log. What the searches find is checked before it becomes a verdict (src/checker.stet). Reading and
printing use all cores too, and `stress` records many rounds at once.
