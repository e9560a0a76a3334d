import random { Rng }
import ./history { Call }
import ./interleaving
import ./reference
import ./rows { Rows }
import ./samples { Shape, calls_of, simulated_history }

fn order_on(course: Course, calls: [Call], period: Size = 50) -> List<Index>? {
  rows = Rows.of(calls)
  pairing = Pairing.of(Part.whole(rows)) else panic("no value is repeated")
  search = Search.new(Part.whole(rows), pairing)
  race = search.run(course)
  if not race.is_finished() { return none }
  interleaving.order_of(search.handovers(race), calls.size, period)
}

fn sample(edit rng: Rng, calls: Size, lie_chance: F64) -> List<Call> {
  shape = Shape {
    kinds: [:queue],
    calls,
    threads: 1 + rng.below(8),
    values: none,
    crash_chance: 0.05 * F64(rng.below(3)),
    lie_chance,
  }

  simulated_history(edit rng, shape)
}

test "in one stretch, a queue gets the general search's order exactly when that has one" (
  seed: u64,
) {
  var rng = random.new(seed)
  for _ in 0..20 {
    calls = sample(edit rng, 1 + rng.below(50), 0.03)
    expect order_on(Course {}, calls, 1 + rng.below(60)) == reference.order_of(calls)
  }
}

test "a relay finds the general search's order for a queue" (seed: u64) {
  var rng = random.new(seed)
  calls = sample(edit rng, 500, 0.0)
  course = Course { stretch: 5 + rng.below(40), margin: 40, lanes: 1 + rng.below(4) }
  expect order_on(course, calls, 1 + rng.below(300)) == reference.order_of(calls)
}

test "any order that a relay finds for a queue is valid, even with too short a margin" (seed: u64) {
  var rng = random.new(seed)
  for _ in 0..3 {
    calls = sample(edit rng, 1 + rng.below(300), 0.003)
    course = Course { stretch: 1 + rng.below(20), margin: 1 + rng.below(4), lanes: 3 }
    expect order_on(course, calls).map(order => reference.is_valid(calls, order)) != false
  }
}

test "the quick search goes back to let a pending dequeue empty the queue first" {
  calls = calls_of("""
    a call q enqueue 1; b call q enqueue 2; a return ok; p call q dequeue; c call q dequeue
    b return ok; d call q enqueue 3; d return ok; a call q dequeue; c return empty; a return 2
    """)
  expect order_on(Course {}, calls) is not none
  expect order_on(Course {}, calls) == reference.order_of(calls)
}
