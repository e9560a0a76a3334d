# Notes

## Open questions about the spec

- **What does a supplied history look like?** The spec gives no format. It's plain text with one
  call or return on each line, and the order of the lines is the order in time. Values are whole
  numbers.
- **Can `stress` run a contributor's own code?** The spec names only built-in examples and supplied
  histories, so it can't. A contributor records a history, and `check` reads it.
- **How do the objects start?** A queue and a set start empty, and a register starts at 0. A queue
  is first in, first out, has no capacity, and answers `empty` in place of blocking.
- **Should `--budget` cover a whole run?** It's for each search, and shortening a failing prefix can
  take dozens. So a hard history of 6,000 calls has taken 47 s, where one search takes under 2. A
  shared budget would be quicker, but would say "or earlier" more often.
- **Is "undecided" good enough for a plain fault in a busy register?** With 64 threads, or over a
  hundred calls that never return, even a stale read can get it. Searching again without each cas
  that failed would settle most of those.
- **Should memory be limited?** It isn't. A hard search takes some 3 bytes for each step of its
  budget, so a huge `--budget` can use it all up, as can a huge `--calls`.

## Rules that must always hold

1. An ordering that I'm shown has every completed call exactly once.
2. It never reverses two calls that didn't overlap.
3. Made one at a time in that order, the calls get the results that were recorded.
4. A structure that behaved is never blamed, even if its log is cut off at any byte. In particular,
   a call that never returned may have happened or not.
5. If the search runs out of budget, I'm told "undecided", and never given a guess.
6. A failing prefix really fails, and unless I'm told otherwise, no shorter one does.

## Other rules that a user would notice

- A thread makes one call at a time. To carry on after a call that never returned, use a new name.
- An object's first operation fixes its kind, and a result of the wrong sort, such as `true` from a
  dequeue, is bad input and not a fault. One bad line means no verdict.
- A last line that may have been cut off in its number is reported as that, whatever else is wrong
  with it.
- A file that shrinks while it's read gets no warning: the verdict is on what was read.
- A history with no calls is linearizable.
- An ordering includes a call that never returned only where the search used it, and marks it.
- A step of the budget is one look at a call that could go next.
- The quick searches don't count against the budget. Their own limits grow with the calls and with
  how many are open at once, and 10,000 of those can keep them busy for about a minute. A `--budget`
  of 100,000,000 or more runs them as the default does, however long the history is. The checks of a
  verdict run whatever the budget.
- Where several orderings or timelines would do, `--budget` may change which is shown, but the
  number of cores never does.
- A history can have up to 2^32 calls.
- A key that fails makes the history fail, even if other keys are undecided. The verdict then says
  "or earlier", as it does if the budget runs out while the prefix is being shortened. Then the
  timeline marks no call as impossible, and the fault may lie before the calls that it draws.
- A timeline has only the failing key's calls, less those that are shown not to matter, and at most
  12 of them. The line above it says how many were left out.
- `stress` stops at the first round that fails. It reports and saves that round, or else the first
  undecided one, or else the last. Later rounds may have run beside it, and aren't counted.
- Runs of `stress` differ, so `--save` is the only way to see a round again.
- `stress` makes threads stall at random between memory accesses, so faults show even on one core.
  They stall more often in rounds of under 100 calls a thread, unless there are thousands of rounds.
  A recorded call lasts from its first access or stall to its last.
- If `--save` fails, the verdict is still printed, and the exit code is 2. It's also 2 if output
  can't be written, except that `--help` then exits with 101.
- `stress` holds as many rounds in memory as come to about 2 million calls, which is 60 MB. A round
  that's longer is held whole, at about 60 bytes a call, so prefer more rounds to longer ones.
