import random
import ./reference
import ./rows { Rows }
import ./samples { Shape, calls_of, simulated_history }

test "a set element gets the general search's order exactly when that has one" (seed: u64) {
  var rng = random.new(seed)
  for _ in 0..20 {
    shape = Shape {
      kinds: [:set],
      calls: 1 + rng.below(60),
      threads: 1 + rng.below(8),
      values: 1,
      crash_chance: 0.05 * F64(rng.below(3)),
      lie_chance: 0.03,
    }

    calls = simulated_history(edit rng, shape)
    expect search(Part.whole(Rows.of(calls)), 10_000) == reference.order_of(calls)
  }
}

test "the quick search of a set element stops when its steps run out" {
  calls = Rows.of(calls_of("a call s add 1; b call s remove 1; a return true; b return true"))
  expect search(Part.whole(calls), 3) == [0, 1] and search(Part.whole(calls), 1) is none
}
