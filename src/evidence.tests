import random
import ./history { Kind }
import ./plain
import ./prefix
import ./samples { history_of, small_history, small_ring_history }

fn may_pick(events: Str, positions: [Int], time: Time = end_of_time) -> Bool {
  calls = history_of(events).calls
  is_fair(Rows.of(positions.map(position => calls.at(position).call().as_of(time))), calls, time)
}

const enqueues = "a call q enqueue 1; a return ok; a call q enqueue 2; a return ok"

test "a value's calls stay or go together" {
  events = "{enqueues}; a call q dequeue; a return 1"
  expect may_pick(events, [0, 2]) and may_pick(events, [1])
  expect not may_pick(events, [1, 2]) and not may_pick(events, [0, 1])
}

test "a dequeue has to stay for as long as it could have taken anything" {
  events = "{enqueues}; b call q dequeue; a call q dequeue; a return 2; b return empty"
  expect not may_pick(events, [0, 1, 3], 7) and may_pick(events, [0, 1, 3], 8)
}

test "a full needs each value that may have been in the queue while it ran, and no other" {
  start = "q capacity 1; a call q enqueue 1; a return ok; a call q dequeue"
  expect may_pick("{start}; a return 1; b call q enqueue 2; b return full", [2])
  expect not may_pick("{start}; b call q enqueue 2; a return 1; b return full", [2])
  expect may_pick("q capacity 1; b call q enqueue 1; b return full; a call q enqueue 1", [0])
  expect not may_pick("q capacity 1; b call q enqueue 1; a call q enqueue 2; b return full", [0])
}

test "a cas that failed needs every write, and no read" {
  events =
    "a call r write 1; a return ok; a call r read; a return 1; a call r cas 0 2; a return false"
  expect may_pick(events, [0, 2]) and not may_pick(events, [2])
}

test "a set's element needs all of its changes, and nothing of other elements or sets" {
  events = "a call s add 1; b call s add 2; c call other add 1; d call s contains 1; d return true"
  expect may_pick(events, [0, 3]) and not may_pick(events, [3])
}

test "a sample can't repeat, reorder or alter calls" {
  expect not may_pick(enqueues, [0, 0]) and not may_pick(enqueues, [1, 0])
  altered = history_of("a call q enqueue 3; a return ok").calls
  expect not is_fair(altered, history_of(enqueues).calls, end_of_time)
}

// This also holds the definition that the proof uses up against the plain search.
test "of all the samples of an innocent prefix, none that's fair fails" (seed: u64, kind: Kind) {
  var rng = random.new(seed)
  expect_fair_samples_to_pass(small_history(edit rng, [kind]).first_items(7))
}

test "no fair sample of an innocent prefix fails, on a queue with a capacity" (seed: u64) {
  var rng = random.new(seed)
  expect_fair_samples_to_pass(small_ring_history(edit rng).first_items(7))
}

fn expect_fair_samples_to_pass(calls: [Call]) {
  var time = 2 * calls.size
  while not plain.is_linearizable_at(calls, time) { time -= 1 }

  var samples: List<List<Call>> = [[]]
  for call in prefix.up_to(calls, time) { samples.append(samples.map(sample => sample + [call])) }
  fair = samples.filter(sample => is_fair(Rows.of(sample), Rows.of(calls), time))
  expect fair.last() == samples.last() and fair.all(sample => plain.is_linearizable(sample))
}
