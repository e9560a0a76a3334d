# Reviews

## 2027-01-09, at f513353

No wrong verdict, wrong line or panic turned up. Three lesser bugs did, all with timeouts.

**Tried:**

- About 58,000 small histories, most with timeouts, against a separate search of every order. Each
  got the same verdict and line.
- About 20,000 of 300 to 20,000 calls, and 1,200 longer ones with up to three objects, CRLF, tabs,
  comments, long names and wide values. The longer ones were read from a file and from standard input,
  and with the quick searches off, and their orderings were audited.
- Logs of 500,000 calls in which the structure hangs, only its readers time out, or the harness
  retries. Also 300,000 objects, threads or timeouts, odd numbers and bytes, keywords as names, and
  `stress` at the ends of its options.

### Bugs, worst first

Run these from the project's top, after `stet build -o tmp/behave` and `export PYTHONPATH=test`.

**1. A few dozen timeouts hide a plainly wrong `full`.**

    python3 -c 'from timeout_history import make
    lines, _ = make("queue", 1000, 8, 0.06, ["never"], seed=4)
    print("x capacity 1000000", *lines, "t0 call x enqueue 0", "t0 return full", sep="\n")' |
      tmp/behave check -q

- Right: `not linearizable: x misbehaved at line 2003`. The log has 1,001 calls, so a queue with room
  for a million can't be full, whatever its 50 timed-out calls did. The ticket says that such a fault
  is still reported at its line. With those calls blanked out by hand, it is, in 5 ms.
- Got: `undecided: the search ran out of budget on x`, and the same after 20 s with
  `--budget 2000000000`. So did 11 of the seeds from 1 to 20. I also saw it with 28 timeouts, and with
  capacities of 32 and 1,024.
- NOTES.md lets "undecided" come first where a search is too hard, and points to README.md for how
  often. That says 1 log in 400 with 100 timeouts, and doesn't measure a queue with room to spare.

**2. Old timed-out dequeues push a call that the fault is about out of its timeline.**

    { for i in $(seq 10); do printf 'ann call jobs dequeue\nann return timeout\n'; done
      printf '%s\n' 'bo call jobs enqueue 5' 'bo return timeout' \
        'cy call jobs dequeue' 'cy return 5' 'cy call jobs dequeue' 'cy return 5'
    } | tmp/behave check

- Right: the timeline has bo's `enqueue 5`, since the fault is that 5 went in once and came out
  twice. NOTES.md says that an earlier timed-out dequeue "only gets a row that's to spare".
- Got: the right verdict, but ten rows of ann's dequeues, cy's two, and no enqueue. So the first
  `dequeue -> 5` looks as impossible as the second.

**3. A correct ring is undecided if a thread takes a new name after each timeout,** as when a harness
replaces a stuck worker.

    python3 -c 'from timeout_history import make
    print(*make("ring", 500000, 8, 0.002)[0], sep="\n")' |
      awk '$2 != "capacity" { t = $1; $1 = t "_" (n[t] + 0); n[t] += ($3 == "timeout") } 1' |
      tmp/behave check -q

- Right: `linearizable: 500,000 calls, of which 1,025 timed out`, which it prints in a second without
  the `awk`. Only the threads' names differ, and those have no bearing on an ordering.
- Got: `undecided: the search ran out of budget on x`. So did the four other such logs that I tried,
  of 500,000 or 2 million calls and about 1,000 timeouts. Two of 100,000 calls passed.

### Known gaps, for the owner to decide

- **One timed-out dequeue excuses a lost value, however much later.** After one on line 1, and 2,000
  good calls, `enqueue -1 -> ok` and then `dequeue -> empty` is linearizable. That's right by
  NOTES.md's first open question. But each dequeue that timed out and took nothing can hide one lost
  value, and the verdict doesn't say that a pass needed it. An ordering does list the call.
- **A harness that retries after a timeout stores values twice,** which README.md says is hard. In
  queues of 20,000 calls with a wrong `empty`, about 100 retried timeouts left 8 logs of 20
  undecided. With 30 or fewer, all were decided.
- **The built-in `ring`, which is correct, can be undecided:** with `--threads 256`, after 31 s, and
  with `--capacity 64 --threads 16 --calls 2000`. README.md warns of both sizes.

## 2027-01-09, again, at 60ae95d

This looked mostly away from timeouts. A correct log was blamed, but only when it was emptied while
being read. There are two lesser bugs too. I saw no panic, and no wrong verdict on a file at rest.

**Tried:**

- About 3,300 rings with room for 8 or less, of up to 100,000 calls from 4 or 8 threads, with long
  stalls, crashes and eight sorts of fault. Each was decided within 5 s, as NOTES.md says.
- About 8,200 queues, registers and sets with no fault, one or many. They include locks, counters,
  producers apart from consumers, and repeated values. None without a fault was blamed.
- Rings with room for up to 65,536 that are off by one, and logs with 100,000 faulty keys.
- Logs that grow or are emptied while they're read, come through a link, are doubled or compressed,
  or are piped in a few bytes at a time. One core gave the same output as four.
- `--save` through links, and to a pipe, a device and a folder. Each example with 2, 16 and 64
  threads, for which `check` printed the same ordering or timeline from the saved round.

### Bugs, worst first

Run these from the project's top, after `stet build -o tmp/behave` and `export PYTHONPATH=test`. They're
numbered on from the last review's.

**4. A correct queue is blamed if its log is emptied while `check` reads it,** as when the harness is
started again with `> log`, or the log is rotated by truncating it.

    python3 -c 'from timeout_history import make
    print(*make("queue", 1000000, 2, 0)[0], sep="\n")' > tmp/good
    for i in $(seq 100); do
      cp tmp/good tmp/log
      tmp/behave check -q tmp/log & sleep 0.01; : > tmp/log; wait
    done 2>&1 | cut -d: -f1 | sort | uniq -c

- Right: "linearizable" or exit code 2, every time. The whole log passes, and NOTES.md's rule 4 says
  that such a log is never blamed, "even if its log is cut off at any byte". With `< tmp/log`, all
  100 runs gave an error and no verdict.
- Got: "not linearizable" in 26 runs of 100, on four cores. One said `No order explains lines 1 to
  271824. No shorter prefix fails.`, and marked a good `dequeue -> 145598` as impossible. It's a
  race, and rarer with more threads in the log: 2 runs of 100 with 4, and none with 8.
- NOTES.md says that a file that shrinks "gets no warning: the verdict is on what was read". But no
  prefix of this file fails.

**5. A fault in the first of many objects takes minutes to report, and then as "or earlier".** This is
a night's log of 2 million calls, with a new queue for each round, and a wrong `full` in each.

    python3 -c 'from ring_history import make
    for n in range(1, 2001):
      lines, _ = make(1000000, 1000, 16, "busy", "any", seed=n)
      lines[1000:1000] = ["z call q enqueue 0", "z return full"]
      print("\n".join(lines).replace("q ", f"q{n} "))' | tmp/behave check

- Right: `not linearizable: q1 misbehaved at line 1002`, in about the time that it takes to read the
  log. No other queue appears until line 2004, so none can fail sooner. With `head -2003`, it says
  just that in 0.1 s.
- Got: `q1 misbehaved at line 1002 or earlier`, after 4 min 25 s on four cores, with no call marked.
- It needs later objects that are hard, here by bug 6. But the first fault can be as plain as
  `enqueue 1 -> ok` and then `dequeue -> empty`. Before 1,000 correct rings, that gave "line 4 or
  earlier" after 4.6 s, while a stale read in its place gave "line 4" in 0.1 s. NOTES.md allows
  "or earlier" when other keys are undecided, but says nothing of the wait.

**6. Good calls after a plainly wrong `full` hide it,** with no timeouts, no call left running and no
value stored twice. Unlike bug 1, it only needs a dozen or more threads.

    python3 -c 'from ring_history import make
    lines, _ = make(1000000, 1000, 16, "busy", "any", seed=3)
    lines[1000:1000] = ["z call q enqueue 0", "z return full"]
    print(*lines, sep="\n")' | tmp/behave check -q

- Right: `not linearizable: q misbehaved at line 1002`, since 1,001 calls can't fill a queue with room
  for a million. With `head -1002`, it says that in 16 ms. README.md says that a wrong `full` on a
  queue with room to spare takes 3 s to find among 2 million calls.
- Got: `undecided: the search ran out of budget on q`. Of 20 seeds, that's none with 8 threads, 2 with
  12, 9 with 16 and all with 32. This seed is decided with `--budget 2000000000`, in 5 s.

### Known gaps, for the owner to decide

- **Repeated values can leave a queue with a capacity undecided with just 2 threads,** though
  README.md speaks of a dozen or more calls that overlap. Each thread enqueued 1, 2, 3 and so on, or
  else its own number. Of 10 correct rings of 20,000 calls that filled, 9 were undecided with room for
  256, and all with 1,024. With unique values, all passed.
- **A log with no calls passes, with exit code 0,** as NOTES.md says. So a script takes a harness that
  died before its first line for a pass. A faulty log also counts as having no calls if its lines
  end in a lone CR and the first is a comment.
