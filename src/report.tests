import random
import ./history { Kind }
import ./samples { Shape, simulated_history }

test "every fault's excerpt passes its checks, whatever the budget" (seed: u64, kinds: [Kind; 2]) {
  var rng = random.new(seed)
  for _ in 0..5 {
    shape = Shape {
      kinds,
      calls: 1 + rng.below(80),
      threads: 1 + rng.below(8),
      values: if rng.chance(0.5) { none } else { 1 + rng.below(20) },
      crash_chance: 0.04 * F64(rng.below(3)),
      lie_chance: 0.05,
    }

    history = History { calls: Rows.of(simulated_history(edit rng, shape)) }
    budget: Budget = if rng.chance(0.5) { none } else { rng.below(1000) }
    :not_linearizable(violation) = checker.check(history.calls, budget) else continue
    (count, kept) = checked_excerpt(history, violation, budget)
    expect kept.size <= count and latest(kept).any(call => call.end() == violation.end)
  }
}
