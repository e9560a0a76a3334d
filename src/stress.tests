import ./examples { Example }
import ./history { Call, Capacity }
import ./samples { history_of }

// With a budget of 1, these are linearizable, undecided and not linearizable.
const good = "a call q enqueue 1; a return ok"
const hard = "a call r write 1; b call r read; a return ok; b return 1"
const bad = "a call q dequeue; a return 1"

// Returns the number of the round that's reported, and the count of calls.
fn outcome_of(rounds: [Str]) -> (Size, Size) {
  var next = 0
  summary = summarize(
    rounds.size,
    each(1, 2, 9),
    1,
    count => List.filled_by(count, _ => replace(edit next, next + 1)),
    at => history_of(rounds[at]) catch _ { panic("the sample is well formed") },
  )

  (summary.reported.number, summary.calls)
}

test "a failure ends the run, and no later pass hides an undecided round" {
  expect outcome_of([good, good]) == (2, 2)
  expect outcome_of([good, hard, hard, good]) == (2, 6)
  expect outcome_of([hard, bad, good]) == (2, 3)
}

expect count_overlapping(history_of("{good}; {hard}; {good}").calls) == 2

// Short rounds have to be able to fill a ring. But with one slot, losing a race does mean it's
// full.
fn capacity_for(example: Example) -> Capacity? {
  if example.is_ring() { 2 } else { none }
}

test "a correct example passes however its threads interleave" {
  example = each(Example.queue, Example.ring, Example.set, Example.register)
  simulate(only: [], () => {
    summary = run(
      Workload { example, threads: 3, calls: 8, rounds: 2, capacity: capacity_for(example) },
      none,
    )
    expect summary.reported.verdict is :linearizable(_) and summary.calls == 48
  })
}

test "even a short run shows each fault more often than not" {
  example = each(Example.all.filter(example => example.summary.starts_with("faulty")))
  var caught = 0
  for _ in 0..60 {
    summary = run(
      Workload { example, threads: 2, calls: 5, rounds: 20, capacity: capacity_for(example) },
      none,
    )
    caught += Int(summary.reported.verdict is :not_linearizable(_))
  }

  expect caught > 30
}

test "a ring's rounds reach full and empty, and only the capacity can be at fault" {
  example = each(Example.all.filter(example => example.is_ring()))
  workload = Workload { example, threads: 4, calls: 250, rounds: 3, capacity: each(1, 4, 32) }
  for recording in recorder.record(workload, 3) {
    calls = recording.history(workload).calls.list()
    expect calls.any(call => call.is_refused()) and calls.any(call => call.reply?.answer == :empty)
    unbounded =
      calls.filter(call => not call.is_refused()).map(call => Call { ..call, capacity: none })
    expect checker.check(Rows.of(unbounded)) is :linearizable(_)
  }
}
