# Notes

## Rules that must always hold

1. An ordering that I'm shown has every completed call exactly once, and never reverses two calls
   that didn't overlap.
2. Made one at a time in that order, the calls get the results that were recorded. So no queue in it
   ever holds more than its capacity, or says `full` while it has room.
3. A structure that behaved, with a capacity or without, is never blamed, even if its log is cut off
   at any byte, or is emptied or cut short while it's read.
4. A failing prefix really fails, and unless I'm told otherwise, no shorter one does.
5. If the search runs out of budget, I'm told "undecided", and never given a guess.
6. A call that timed out is judged just like one that never returned. It isn't a completed call, it
   overlaps every later one, and it may have happened or not. So such an enqueue may have gone in at
   any instant when there was room. A fault that has nothing to do with a timed-out call is still
   reported, at its line in my file. Where timeouts make a search too hard, "undecided" is
   acceptable, unless a rule promises a verdict.
7. With no `--budget`, or one of 100,000,000 or more, a stale read or a plainly wrong `full`, as
   README.md defines them, is "not linearizable", and gets a timeline unless I give `-q`. If `check`
   passes the history until that call returns, I'm given that line, without "or earlier". Rules 3
   and 4 come first.
8. An object that's first called after the line that's blamed never causes "or earlier", and all
   such objects together add little to the time beyond reading them. There's one accepted limit. If
   only the general search finds the fault, and that object or an earlier one that needs the general
   search is still in use, the later objects each get a quick search. That's only slow if thousands
   of their calls are open at once.

## Other rules that a user would notice

### Reading a history

- An object's capacity or first operation fixes its kind, and a result of the wrong sort, such as
  `true` from a dequeue, is bad input and not a fault. One bad line means no verdict.
- A last line that may have been cut off in its number is reported as that, whatever else is wrong
  with it.
- A file that has shrunk is reported as changed, even if it has a bad line too. If it's redirected to
  standard input, the message says that it's busy. In a file that grows, a line that's found half
  written is the last to be read.
- A history can have up to 2^32 calls, and one with no calls is linearizable. A lone CR doesn't end
  a line, so a log that has only those, and begins with a comment, has no calls.

### Searches and the budget

- A step of the budget is one look at a call that could go next. Timed-out calls that would do the
  same thing can share one. Shortening a failing prefix can take dozens of searches, each with the
  whole budget, so a hard history of 6,000 calls can take a minute.
- The quick searches don't count against the budget. Their own limits grow with the calls and with
  how many are open at once, and 10,000 of those can keep them busy for about a minute. A `--budget`
  of 100,000,000 or more runs them however long the history is. The checks of a verdict run whatever
  the budget.
- A key that fails makes the history fail, even if others are undecided. If one of those was called
  before that line, the verdict says "or earlier". With any such verdict, the timeline marks no call
  as impossible, and the fault may lie before the calls that it draws.
- Once a quick search or a scan has found a fault, the keys that are still in doubt are searched up
  to that line. If that leaves "or earlier", they're searched whole as well, which can double the
  time. The earliest line that anything blames is the one that's reported.
- A cas that tries to store 0 could explain a stale read of 0 that it overlaps. So unless the value
  that it expects was never stored, or was surely overwritten too, the read only counts once the cas
  has failed, and the line that's named may be the one where it did.
- With no `--budget`, a queue with a capacity of 8 or less, up to 8 threads and 100,000 calls, into
  which no value goes twice, is decided within a few seconds, and without "or earlier", unless
  hundreds of its calls time out. A capacity that a queue never comes near at most doubles the time.

### Orderings and timelines

- An ordering includes a call with no result only where the search used it, and marks it.
- Where several orderings or timelines would do, `--budget` may change which is shown, but the
  number of cores never does.
- A timeline has only the failing key's calls, less those that are shown not to matter. The line
  above it says how many were left out. For a stale read, a plainly wrong `full` or a fault that a
  quick search found, a `--budget` above 100,000,000 leaves out no more.
- In a timeline, a call with no result has no last line, and its bar runs on past the others. One
  that timed out is labeled so even if its timeout comes after the failing prefix. Every earlier
  dequeue with no result counts among the calls that a queue's fault shows in, but only gets a row
  once the others all have one. Spare rows go to the earliest.
- A timeline that shows a `full` keeps each value that may have been in the queue during that call.
  That includes one that only a call with no result could have taken out, and all the calls of a
  value that's used more than once, if it may have been there before and after.
- If output can't be written, the exit code is 2, except that `--help` then exits with 101.

### `stress`

- It stops at the first round that fails. It reports and saves that round, or else the first
  undecided one, or else the last. Later rounds may have run beside it, and aren't counted.
- Its runs differ, so `--save` is the only way to see a round again. If `--save` fails, the verdict
  is still printed, and the exit code is 2.
- It makes threads stall at random between memory accesses, so faults show even on one core. They
  stall more often in rounds of under 100 calls a thread, unless there are thousands of rounds. A
  recorded call lasts from its first access or stall to its last.
- On a ring, each thread mostly enqueues until it's told `full`, and then mostly dequeues until it's
  told `empty`. A capacity above about a sixth of a round's calls may not be reached.
- It holds as many rounds in memory as come to about 2 million calls, which is 60 MB. A round that's
  longer is held whole, at about 60 bytes a call, so prefer more rounds to longer ones.
