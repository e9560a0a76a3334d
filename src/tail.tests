import random
import ./reference
import ./rows { Rows }
import ./samples { Shape, history_of, simulated_history }

test "no tail of a linearizable history fails" (seed: u64, is_queue: Bool) {
  var rng = random.new(seed)
  shape = Shape {
    kinds: [if is_queue { :queue } else { :register }],
    calls: 60,
    threads: 1 + rng.below(6),
    values: if rng.chance(0.5) { none } else { 1 + rng.below(30) },
    crash_chance: 0.05,
  }

  rows = Rows.of(simulated_history(edit rng, shape))
  for _ in 0..10 {
    part = Part.whole(rows).up_to(rng.below(120))
    tail = closed_tail(part, rng.below(part.size + 1), [rng.below(30)]) else continue
    expect reference.order_of(tail.map(sampled => sampled.call)) is not none
  }
}

test "a tail has the calls that its values came through, and counts the changers before each" {
  rows = history_of("""
    a call r write 1; a return ok; a call r cas 1 2; a return true; a call r read; a return 2
    a call r write 3; a return ok; a call r cas 2 9; a return false; a call r write 4; a return ok
    a call r read; a return 2
    """).calls
  tail = failing(Part.whole(rows), [], first_size: 2) else panic("the read is stale")
  expect tail.map(sampled => (sampled.index, sampled.changers))
    == [(0, 0), (1, 1), (2, 2), (5, 3), (6, 4)]
}
