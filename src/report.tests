import random
import ./history { Kind }
import ./plain
import ./samples { Shape, simulated_history, small_history, with_timeouts }

test "every fault's excerpt passes its checks, whatever the budget" (seed: u64, kinds: [Kind; 2]) {
  var rng = random.new(seed)
  for _ in 0..5 {
    shape = Shape {
      kinds,
      calls: 1 + rng.below(80),
      threads: 1 + rng.below(8),
      values: if rng.chance(0.5) { none } else { 1 + rng.below(20) },
      crash_chance: 0.04 * F64(rng.below(3)),
      lie_chance: 0.05,
    }

    history = History { calls: Rows.of(simulated_history(edit rng, shape)) }
    budget: Budget = if rng.chance(0.5) { none } else { rng.below(1000) }
    :not_linearizable(violation) = checker.check(history.calls, budget) else continue
    (count, kept) = checked_excerpt(history, violation.fault, budget)
    expect kept.size <= count and latest(kept).any(call => call.end() == violation.fault.end)
  }
}

test "the excerpt of a queue with a capacity passes its checks, whatever the budget" (seed: u64) {
  var rng = random.new(seed)
  for _ in 0..5 {
    shape = Shape {
      kinds: [:queue],
      calls: 1 + rng.below(120),
      threads: 1 + rng.below(6),
      values: if rng.chance(0.7) { none } else { 1 + rng.below(20) },
      crash_chance: 0.02 * F64(rng.below(2)),
      lie_chance: 0.04,
      capacity: 1 + rng.below(5),
    }

    history = History { calls: Rows.of(simulated_history(edit rng, shape)) }
    budget: Budget = if rng.chance(0.7) { none } else { rng.below(5000) }
    :not_linearizable(violation) = checker.check(history.calls, budget) else continue
    (count, kept) = checked_excerpt(history, violation.fault, budget)
    expect kept.size <= count and latest(kept).any(call => call.end() == violation.fault.end)
  }
}

test "a call is only marked impossible if all was well until it returned" (seed: u64, kind: Kind) {
  var rng = random.new(seed)
  for _ in 0..20 {
    calls = small_history(edit rng, [kind])
    threads = List.filled_by((calls.map(call => call.thread).max() else 0) + 1, at => "t{at}")
    history = History { threads, objects: ["x"], calls: Rows.of(calls) }
    budget: Budget = if rng.chance(0.2) { none } else { rng.below(30) }
    :not_linearizable(violation) = checker.check(history.calls, budget) else continue
    marked = describe(history, violation, budget).lines().filter(row => row.ends_with("impossible"))
    if budget is none { expect marked.size == 1 }
    for row in marked {
      (lines, _) = row.trim().cut(' ')
      end = lines.cut('-').1?.to_int() else panic("a marked call has returned")
      expect plain.is_linearizable_at(calls, end - 1) and not plain.is_linearizable_at(calls, end)
    }
  }
}

fn is_idle_dequeue(call: Call) -> Bool { call.request is :dequeue and call.reply is none }

test "dequeues with no result only get spare rows, and the earliest get those" (seed: u64) {
  var rng = random.new(seed)
  for _ in 0..5 {
    shape = Shape {
      kinds: [:queue],
      calls: 1 + rng.below(150),
      threads: 1 + rng.below(3),
      values: none,
      crash_chance: 0.2 * F64(rng.below(2)),
      lie_chance: 0.03,
      capacity: if rng.chance(0.5) { none } else { 1000 },
    }

    calls = with_timeouts(edit rng, simulated_history(edit rng, shape), 0.5)
    history = History { calls: Rows.of(calls) }
    :not_linearizable(violation) = checker.check(history.calls, 100_000) else continue
    (_, kept) = checked_excerpt(history, violation.fault, 100_000)
    drawn = latest(kept)
    rows = if shape.capacity is none { 12 } else { 24 }
    others = kept.filter(call => not is_idle_dequeue(call))
    expect drawn.count(call => others.has(call)) == min(others.size, rows)
    expect drawn.filter(call => is_idle_dequeue(call))
      == kept.filter(call => is_idle_dequeue(call)).first_items(max(rows - others.size, 0))
  }
}
