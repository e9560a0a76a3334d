# Reviews

## 2027-01-09, at f513353

No wrong verdict, wrong line or panic turned up. Three lesser bugs did, all with timeouts.

**Tried:**

- About 58,000 small histories, most with timeouts, against a separate search of every order. Each
  got the same verdict and line.
- About 20,000 of 300 to 20,000 calls, and 1,200 longer ones with up to three objects, CRLF, tabs,
  comments, long names and wide values. The longer ones were read from a file and from standard input,
  and with the quick searches off, and their orderings were audited.
- Logs of 500,000 calls in which the structure hangs, only its readers time out, or the harness
  retries. Also 300,000 objects, threads or timeouts, odd numbers and bytes, keywords as names, and
  `stress` at the ends of its options.

### Bugs, worst first

Run these from the project's top, after `stet build -o tmp/behave` and `export PYTHONPATH=test`.

**1. A few dozen timeouts hide a plainly wrong `full`.**

    python3 -c 'from timeout_history import make
    lines, _ = make("queue", 1000, 8, 0.06, ["never"], seed=4)
    print("x capacity 1000000", *lines, "t0 call x enqueue 0", "t0 return full", sep="\n")' |
      tmp/behave check -q

- Right: `not linearizable: x misbehaved at line 2003`. The log has 1,001 calls, so a queue with room
  for a million can't be full, whatever its 50 timed-out calls did. The ticket says that such a fault
  is still reported at its line. With those calls blanked out by hand, it is, in 5 ms.
- Got: `undecided: the search ran out of budget on x`, and the same after 20 s with
  `--budget 2000000000`. So did 11 of the seeds from 1 to 20. I also saw it with 28 timeouts, and with
  capacities of 32 and 1,024.
- NOTES.md lets "undecided" come first where a search is too hard, and points to README.md for how
  often. That says 1 log in 400 with 100 timeouts, and doesn't measure a queue with room to spare.

**2. Old timed-out dequeues push a call that the fault is about out of its timeline.**

    { for i in $(seq 10); do printf 'ann call jobs dequeue\nann return timeout\n'; done
      printf '%s\n' 'bo call jobs enqueue 5' 'bo return timeout' \
        'cy call jobs dequeue' 'cy return 5' 'cy call jobs dequeue' 'cy return 5'
    } | tmp/behave check

- Right: the timeline has bo's `enqueue 5`, since the fault is that 5 went in once and came out
  twice. NOTES.md says that an earlier timed-out dequeue "only gets a row that's to spare".
- Got: the right verdict, but ten rows of ann's dequeues, cy's two, and no enqueue. So the first
  `dequeue -> 5` looks as impossible as the second.

**3. A correct ring is undecided if a thread takes a new name after each timeout,** as when a harness
replaces a stuck worker.

    python3 -c 'from timeout_history import make
    print(*make("ring", 500000, 8, 0.002)[0], sep="\n")' |
      awk '$2 != "capacity" { t = $1; $1 = t "_" (n[t] + 0); n[t] += ($3 == "timeout") } 1' |
      tmp/behave check -q

- Right: `linearizable: 500,000 calls, of which 1,025 timed out`, which it prints in a second without
  the `awk`. Only the threads' names differ, and those have no bearing on an ordering.
- Got: `undecided: the search ran out of budget on x`. So did the four other such logs that I tried,
  of 500,000 or 2 million calls and about 1,000 timeouts. Two of 100,000 calls passed.

### Known gaps, for the owner to decide

- **One timed-out dequeue excuses a lost value, however much later.** After one on line 1, and 2,000
  good calls, `enqueue -1 -> ok` and then `dequeue -> empty` is linearizable. That's right by
  NOTES.md's first open question. But each dequeue that timed out and took nothing can hide one lost
  value, and the verdict doesn't say that a pass needed it. An ordering does list the call.
- **A harness that retries after a timeout stores values twice,** which README.md says is hard. In
  queues of 20,000 calls with a wrong `empty`, about 100 retried timeouts left 8 logs of 20
  undecided. With 30 or fewer, all were decided.
- **The built-in `ring`, which is correct, can be undecided:** with `--threads 256`, after 31 s, and
  with `--capacity 64 --threads 16 --calls 2000`. README.md warns of both sizes.
