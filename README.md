# Did the Queue Behave

`behave` checks whether overlapping calls on queues, sets and registers are *linearizable*: whether
each could have taken effect at one instant while it ran. It hammers a built-in example on real
threads, or reads a history that you recorded from any program.

    stet build -o tmp/behave
    tmp/behave examples                              # three correct structures, four faulty ones
    tmp/behave stress -q queue --threads 8           # passes; without -q, prints the last round's order
    tmp/behave stress hasty-queue --save tmp/round   # fails, and draws why
    tmp/behave check tmp/round                       # the same fault, from the saved history

The last line of output is the verdict.

| Exit code | Verdict | Printed above it |
|-|-|-|
| 0 | linearizable | a valid ordering, with one call on each line |
| 1 | not linearizable | where the shortest failing prefix ends, and a timeline of its fault |
| 3 | undecided | nothing: the search ran out of steps, so try a larger `--budget` |
| 2 | none | a message on standard error, about a bad option, line or file |

## Checking your own structure

Log a line just before each call and just after each return, in the order that they happen. A
shared atomic counter is a good way to get that order.

    tmp/behave check <<END
    ann call jobs enqueue 1
    ann return ok
    ann call jobs enqueue 2
    bo call jobs dequeue   # this overlaps the second enqueue, but not the first
    ann return ok
    bo return 2
    END

That prints:

    No order explains lines 1 to 6. No shorter prefix fails.
    They have 3 calls on jobs:

      lines  thread  call             time →
      1-2    ann     enqueue 1 -> ok  ├─┤
      3-5    ann     enqueue 2 -> ok      ├───┤
      4-6    bo      dequeue -> 2           ╞═══╡ impossible

    not linearizable: jobs misbehaved at line 6

A line is `THREAD call OBJECT OPERATION` or `THREAD return RESULT`, and `#` starts a comment. Names
are printable ASCII, and each N is a signed 64-bit integer. A call with no return may have happened
or not.

| Object | Starts | Operation | Result |
|-|-|-|-|
| queue | empty | `enqueue N` | `ok` |
| | | `dequeue` | the oldest N, or `empty` |
| set | empty | `add N`, `remove N` | `true` if that changed the set, or else `false` |
| | | `contains N` | `true` or `false` |
| register | at 0 | `read` | N |
| | | `write N` | `ok` |
| | | `cas EXPECTED NEW` | `true` if it swapped, or else `false` |

## How it stays quick

Each queue, register and set element is searched by itself (src/separation.stet), by backtracking
that remembers its dead ends (src/backtrack.stet). Registers and set elements place one call at a
time (src/cell.stet). Queues pair each dequeue with its enqueue, so a deep queue costs no more than
a shallow one (src/queue.stet).

That general search is tried second. A quick form of it goes first (src/quick.stet), which makes the
same choices where no value is stored twice, and nearly always otherwise. It runs a long key's calls
as a relay of short legs on all cores (src/relay.stet). If it gets stuck, it finds the first prefix
that it can't order, and the general search has to refute that from its last calls (src/tail.stet).
Reading and printing use all cores too, and `stress` records many rounds at once.

`slow/night.sh` times these runs. Each has 2 million calls, and writes its full output to a file.
On four cores they took about:

| Run | Passing | With a fault near the end |
|-|-|-|
| `check`, a queue | 70 ms, 75 MB | 45 ms, 70 MB |
| `check`, a register | 70 ms, 65 MB | 45 ms, 60 MB |
| `check`, a set of 1,000 elements | 60 ms, 70 MB | 30 ms, 60 MB |
| `check`, five objects, with some calls that never return | 100 ms, 80 MB | |
| `stress`, 8 threads and 100 rounds | 75 to 150 ms, 50 to 60 MB | |

Values beyond 32 bits take about five times as long. A queue that's given a value twice needs the
general search, which takes ten times as long or more, and so does a register's fault that rests on
a failed cas. The general problem is NP-complete, so expect "undecided" for some of those, if they
have dozens of calls overlapping or never returning. Storing each value only once, and keeping runs
short, both help.

## What's proved, and what isn't

- **Checked on every run, by a check that's proved:** an ordering has every completed call exactly
  once, and never reverses calls that didn't overlap. It's also proved that the checker returns no
  ordering that breaks those rules. If the search ever found one, the program would panic. Both
  rules are about the calls as they're stored, and storing them is only tested.
- **Checked on every run:** replaying the ordering one call at a time gives the recorded results.
- **Only tested,** against a plain search of every order on thousands of small random histories:
  that "not linearizable" is right, that the prefix is the shortest, that the calls picked for the
  timeline still fail, and that a small budget gives "undecided" and never a wrong verdict.
- **Only tested,** against plain versions on random inputs: that the quick searches give the general
  one's orderings and prefixes, and that reading, replaying and printing orderings are right.
- **Only tested,** on examples: recording and timelines. The scripts in test/ catch each faulty
  example on real threads, and check histories of up to 2 million calls.

A stress run that passes is evidence about the interleavings that happened, and not about all.
