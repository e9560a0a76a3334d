# Did the Queue Behave

`behave` checks whether overlapping calls on queues, sets and registers are *linearizable*: whether
each could have taken effect at one instant while it ran. It hammers a built-in example on real
threads, or reads a history that you recorded from any program.

    stet build -o tmp/behave
    tmp/behave examples                              # three correct structures, four faulty ones
    tmp/behave stress -q queue --threads 8           # passes; without -q, prints the last round's order
    tmp/behave stress hasty-queue --save tmp/round   # fails, and draws why
    tmp/behave check tmp/round                       # the same fault, from the saved history

The last line of output is the verdict.

| Exit code | Verdict | Printed above it |
|-|-|-|
| 0 | linearizable | a valid ordering, with one call on each line |
| 1 | not linearizable | where the shortest failing prefix ends, and a timeline of its fault |
| 3 | undecided | nothing: the search ran out of steps, so try a larger `--budget` |
| 2 | none | a message on standard error, about a bad option, line or file |

## Checking your own structure

Log a line just before each call and just after each return, in the order that they happen. A
shared atomic counter is a good way to get that order.

    tmp/behave check <<END
    ann call jobs enqueue 1
    ann return ok
    ann call jobs enqueue 2
    bo call jobs dequeue   # this overlaps the second enqueue, but not the first
    ann return ok
    bo return 2
    END

That prints:

    No order explains lines 1 to 6. No shorter prefix fails.
    They have 3 calls on jobs:

      lines  thread  call             time →
      1-2    ann     enqueue 1 -> ok  ├─┤
      3-5    ann     enqueue 2 -> ok      ├───┤
      4-6    bo      dequeue -> 2           ╞═══╡ impossible

    not linearizable: jobs misbehaved at line 6

A line is `THREAD call OBJECT OPERATION` or `THREAD return RESULT`, and `#` starts a comment. Names
are printable ASCII, and each N is a signed 64-bit integer. A call with no return may have happened
or not.

| Object | Starts | Operation | Result |
|-|-|-|-|
| queue | empty | `enqueue N` | `ok` |
| | | `dequeue` | the oldest N, or `empty` |
| set | empty | `add N`, `remove N` | `true` if that changed the set, or else `false` |
| | | `contains N` | `true` or `false` |
| register | at 0 | `read` | N |
| | | `write N` | `ok` |
| | | `cas EXPECTED NEW` | `true` if it swapped, or else `false` |

## How it stays quick

Each queue, register and set element is searched by itself (src/parts.stet), by backtracking that
remembers its dead ends (src/backtrack.stet). Registers and set elements place one call at a time
(src/cell.stet). Queues pair each dequeue with its enqueue, so a deep queue costs no more than a
shallow one (src/queue.stet).

Three million calls from 8 threads took about 2.5 seconds and 600 MB to pass, and 5 to 25 seconds
and 1 GB to pin down a fault at their end. The general problem is NP-complete, though. Expect
"undecided" for some registers, and queues with repeated values, that have dozens of calls
overlapping or never returning. Storing each value only once, and keeping runs short, both help.

## What's proved, and what isn't

- **Checked on every run, by a check that's proved:** an ordering has every completed call exactly
  once, and never reverses calls that didn't overlap. It's also proved that the checker returns no
  ordering that breaks those rules. If the search ever found one, the program would panic.
- **Checked on every run:** replaying the ordering one call at a time gives the recorded results.
- **Only tested,** against a plain search of every order on thousands of small random histories:
  that "not linearizable" is right, that the prefix is the shortest, that the calls picked for the
  timeline still fail, and that a small budget gives "undecided" and never a wrong verdict.
- **Only tested,** on examples: reading, recording and printing. The scripts in test/ catch each
  faulty example on real threads, and check histories of up to 300,000 calls.

A stress run that passes is evidence about the interleavings that happened, and not about all.
