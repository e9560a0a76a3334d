import random
import ./general { finds_order, passes }
import ./history { Kind }
import ./plain
import ./samples { Shape, calls_of, simulated_history, small_history }

fn enqueued(value: Int) -> Text { "e call q enqueue {value}; e return ok" }

fn dequeued(result: Str) -> Text { "d call q dequeue; d return {result}" }

test "values come out in order, unless their enqueues overlapped" {
  expect not passes("{enqueued(1)}; {enqueued(2)}; {dequeued("2")}")
  expect passes("a call q enqueue 1; {enqueued(2)}; a return ok; {dequeued("2")}")
}

test "a value isn't lost, repeated, made up or taken before it's given" {
  expect not passes("{enqueued(1)}; {dequeued("empty")}")
  expect not passes("{enqueued(1)}; {dequeued("1")}; {dequeued("1")}")
  expect not passes(dequeued("1"))
  expect not passes("{dequeued("1")}; {enqueued(1)}")
}

test "a queue that changes its contents may still never be empty" {
  start = "{enqueued(1)}; a call q dequeue"
  expect not passes("{start}; {enqueued(2)}; {dequeued("1")}; a return empty")
  expect passes("{start}; {dequeued("1")}; {enqueued(2)}; a return empty")
}

test "a pending dequeue may take one value, or none" {
  start = "{enqueued(1)}; {enqueued(2)}; a call q dequeue"
  expect passes("{start}; {dequeued("1")}") and passes("{start}; {dequeued("2")}")
  expect not passes("{start}; {dequeued("empty")}")
}

test "a pending enqueue may happen late or never" {
  expect passes("a call q enqueue 1; {dequeued("empty")}")
  expect passes("a call q enqueue 1; {dequeued("empty")}; {dequeued("1")}")
}

test "a deep queue of overlapping pairs takes a few steps for each call" {
  var events = ""
  for n in 0..200 by 2 {
    events += "a call q enqueue {n}; {enqueued(n + 1)}; a return ok;"
  }

  for n in 0..200 by 2 {
    events += "a call q dequeue; {dequeued("{n + 1}")}; a return {n};"
  }

  expect finds_order(calls_of(events), budget: 1000)
  expect not finds_order(calls_of(events + dequeued("0")), budget: 1000)
  events += "{enqueued(-1)}; {dequeued("empty")}"
  expect not finds_order(calls_of(events), budget: 1000)
}

test "a value that comes out more often than it went in needs no search" {
  expect not finds_order(calls_of("{enqueued(1)}; {dequeued("1")}; {dequeued("1")}"), budget: 0)
}

test "the search of a queue agrees with trying every order" (seed: u64) {
  var rng = random.new(seed)
  for _ in 0..50 {
    calls = small_history(edit rng, [:queue])
    expect finds_order(calls) == plain.is_linearizable(calls)
  }
}

test "the search finds an order for a long run of a correct queue" (seed: u64, has_repeats: Bool) {
  var rng = random.new(seed)
  values: Size? = if has_repeats { 5 } else { none }
  shape = Shape { kinds: [Kind.queue], calls: 300, threads: 8, values, crash_chance: 0.01 }
  expect finds_order(simulated_history(edit rng, shape))
}
