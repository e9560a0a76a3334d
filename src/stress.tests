import ./examples { Example }
import ./samples { history_of }

// With a budget of 1, these are linearizable, undecided and not linearizable.
const good = "a call q enqueue 1; a return ok"
const hard = "a call r write 1; b call r read; a return ok; b return 1"
const bad = "a call q dequeue; a return 1"

// Returns the number of the round that's reported, and the count of calls.
fn outcome_of(rounds: [Str]) -> (Size, Size) {
  var next = 0
  summary = summarize(
    rounds.size,
    each(1, 2, 9),
    1,
    count => List.filled_by(count, _ => replace(edit next, next + 1)),
    at => history_of(rounds[at]) catch _ { panic("the sample is well formed") },
  )

  (summary.reported.number, summary.calls)
}

test "a failure ends the run, and no later pass hides an undecided round" {
  expect outcome_of([good, good]) == (2, 2)
  expect outcome_of([good, hard, hard, good]) == (2, 6)
  expect outcome_of([hard, bad, good]) == (2, 3)
}

expect count_overlapping(history_of("{good}; {hard}; {good}").calls) == 2

test "a correct example passes however its threads interleave" {
  example = each(Example.queue, Example.set, Example.register)
  simulate(only: [], () => {
    summary = run(Workload { example, threads: 3, calls: 8, rounds: 2 }, none)
    expect summary.reported.verdict is :linearizable(_) and summary.calls == 48
  })
}

test "even a short run shows each fault more often than not" {
  example = each(Example.all.filter(example => example.summary.starts_with("faulty")))
  var caught = 0
  for _ in 0..60 {
    summary = run(Workload { example, threads: 2, calls: 5, rounds: 20 }, none)
    caught += Int(summary.reported.verdict is :not_linearizable(_))
  }

  expect caught > 30
}
