import random { Rng }
import ./reference
import ./rows { Rows }
import ./samples { Shape, calls_of, simulated_history }

fn order_on(course: Course, calls: [Call]) -> List<Index>? {
  race = search(Part.whole(Rows.of(calls)), course)
  if race.is_finished() { race.moves.flatten() } else { none }
}

fn sample(edit rng: Rng, calls: Size, lie_chance: F64) -> List<Call> {
  shape = Shape {
    kinds: [:register],
    calls,
    threads: 1 + rng.below(8),
    values: if rng.chance(0.8) { none } else { 1 + rng.below(60) },
    crash_chance: 0.02 * F64(rng.below(3)),
    lie_chance,
  }

  simulated_history(edit rng, shape)
}

test "in one stretch, a register gets the general search's order exactly when that has one" (
  seed: u64,
) {
  var rng = random.new(seed)
  for _ in 0..20 {
    calls = sample(edit rng, 1 + rng.below(50), 0.03)
    expect order_on(Course {}, calls) == reference.order_of(calls)
  }
}

test "a relay finds the general search's order for a register" (seed: u64) {
  var rng = random.new(seed)
  calls = sample(edit rng, 400, 0.0)
  course = Course { stretch: 10 + rng.below(60), margin: 80, lanes: 1 + rng.below(4) }
  order = order_on(course, calls)

  // If a value is stored again just beyond the margin, a call may be given the wrong source.
  stored = calls.filter_map(call => stored_by(Row.of(call)))
  if order is none and Set.of(stored).size < stored.size { return }
  expect order == reference.order_of(calls)
}

test "any order that a relay finds for a register is valid, even with too short a margin" (
  seed: u64,
) {
  var rng = random.new(seed)
  for _ in 0..5 {
    calls = sample(edit rng, 1 + rng.below(80), 0.01)
    course = Course { stretch: 1 + rng.below(20), margin: 1 + rng.below(9), lanes: 3 }
    expect order_on(course, calls).map(order => reference.is_valid(calls, order)) != false
  }
}

test "a register may be given the 0 that it starts with" {
  events = "a call r read; a return 0; a call r write 1; a return ok; a call r write 0; a return ok"
  expect order_on(Course {}, calls_of("{events}; a call r read; a return 0")) == [0, 1, 2, 3]
}

test "a stale read is noticed, and one that overlaps the later write isn't" {
  writes = "a call r write 1; a return ok; a call r write 2"
  for (rest, is_stale) in [
    ("a return ok; b call r read", true),
    ("b call r read; a return ok", false),
  ] {
    rows = Rows.of(calls_of("{writes}; {rest}; b return 1"))
    expect Stretch.of(Part.whole(rows), State {}, 3) is :ready(stretch)
      and stretch.has_stale_read() == is_stale
  }
}
