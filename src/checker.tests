import random { Rng }
import ./history { Call, Kind, Reply }
import ./plain
import ./reference { Blame, conclusion_of }
import ./rows { Row }
import ./samples {
  Shape, history_of, simulated_history, small_history, small_ring_history, with_timeouts,
}
import ./prefix

fn verdict_on(events: Str, budget: Budget = none) -> Verdict {
  check(history_of(events).calls, budget)
}

expect verdict_on("") == :linearizable([])

test "the orders of several keys are merged" {
  events = "a call r write 1; b call s add 1; b return true; b call r read; b return 0; a return ok"
  expect verdict_on(events) == :linearizable([1, 2, 0])
}

fn is_true(violation: Violation, calls: [Call]) -> Bool {
  not plain.is_linearizable_at(calls, violation.fault.end)
    and (not violation.is_shortest or plain.is_linearizable_at(calls, violation.fault.end - 1))
}

// Whether trying every order bears out all that the verdict says.
fn is_right(verdict: Verdict, calls: [Call]) -> Bool {
  match verdict {
    :linearizable(_) => plain.is_linearizable(calls)
    :not_linearizable(violation) => is_true(violation, calls)
    :undecided(_) => true
  }
}

// Whether it says neither "undecided" nor "or earlier".
fn is_exact(verdict: Verdict) -> Bool {
  verdict is :linearizable(_) or (verdict is :not_linearizable(violation) and violation.is_shortest)
}

fn is_decided_rightly(calls: [Call], budget: Budget = none) -> Bool {
  verdict = check(Rows.of(calls), budget)
  is_exact(verdict) and is_right(verdict, calls)
}

test "the verdict on several objects agrees with trying every order" (seed: u64, kinds: [Kind; 2]) {
  var rng = random.new(seed)
  for _ in 0..30 { expect is_decided_rightly(small_history(edit rng, kinds)) }
}

test "the verdict on a ring agrees with trying every order" (seed: u64) {
  var rng = random.new(seed)
  for _ in 0..50 {
    calls = small_ring_history(edit rng)
    budget: Budget = if rng.chance(0.7) { none } else { rng.below(100) }
    verdict = check(Rows.of(calls), budget)
    expect is_right(verdict, calls) and (is_exact(verdict) or budget is not none)
  }
}

test "the verdict on a ring and another object agrees with trying every order" (
  seed: u64,
  other: Kind,
) {
  var rng = random.new(seed)
  for _ in 0..30 {
    shape = Shape {
      kinds: [:queue, other],
      calls: 1 + rng.below(10),
      threads: 1 + rng.below(4),
      values: 1 + rng.below(6),
      crash_chance: 0.1,
      lie_chance: 0.2,
      capacity: 1 + rng.below(2),
    }

    expect is_decided_rightly(simulated_history(edit rng, shape))
  }
}

test "the verdict on calls that time out agrees with trying every order" (seed: u64, kind: Kind) {
  var rng = random.new(seed)
  for _ in 0..30 {
    run = if rng.chance(0.4) {
      small_ring_history(edit rng)
    } else {
      small_history(edit rng, [kind])
    }

    calls = with_timeouts(edit rng, run, 0.3)

    // The smaller budget leaves only the general search.
    budget: Budget = if rng.chance(0.3) { none } else { 1_000_000 }
    expect is_decided_rightly(calls, budget)
  }
}

fn medium_shape(edit rng: Rng, kind: Kind) -> Shape {
  Shape {
    kinds: [kind],
    calls: 1 + rng.below(40),
    threads: 1 + rng.below(4),
    values: if rng.chance(0.5) { none } else { 1 + rng.below(4) },
    capacity: if rng.chance(0.7) { 1 + rng.below(3) } else { none },
  }
}

test "a structure that's only slow is never blamed" (seed: u64, kind: Kind) {
  var rng = random.new(seed)
  for _ in 0..10 {
    run = simulated_history(edit rng, medium_shape(edit rng, kind))
    calls = Rows.of(with_timeouts(edit rng, run, 0.3))
    expect check(calls) is :linearizable(_) and check(calls, 10_000_000) is :linearizable(_)
  }
}

test "calls that timed out are judged as if they had never returned" (seed: u64, kind: Kind) {
  var rng = random.new(seed)
  for _ in 0..10 {
    run = simulated_history(edit rng, Shape { ..medium_shape(edit rng, kind), lie_chance: 0.1 })
    calls = with_timeouts(edit rng, run, 0.3)
    renamed = calls.map(call => Call { ..call, thread: u32(call.start) })
    expect reference.check(calls) == reference.check(renamed)
  }
}

// Adds an enqueue that says `full` at a random time. The other calls are spread out to make room.
fn with_full(edit rng: Rng, calls: [Call]) -> (List<Call>, Call) {
  start = 3 * rng.below(2 * calls.size) + 1
  reply = Reply { time: start + 3 * rng.below(3) + 1, answer: :full }
  full = Call { ..calls[0], thread: 9999, request: :enqueue(0), start, reply }
  spread = calls.map(call => Call {
    ..call,
    start: 3 * call.start,
    reply: call.reply.map(given => Reply { ..given, time: 3 * given.time }),
  })

  ((spread + [full]).sorted_by(call => call.start), full)
}

test "a plainly wrong full is blamed, however the calls around it overlap, repeat or hang" (
  seed: u64,
) {
  var rng = random.new(seed)
  for _ in 0..5 {
    is_roomy = rng.chance(0.5)
    shape = Shape {
      kinds: [:queue],
      calls: 1 + rng.below(if is_roomy { 200 } else { 30 }),
      threads: 1 + rng.below(if is_roomy { 40 } else { 4 }),
      values: if rng.chance(0.7) { none } else { 1 + rng.below(200) },
      crash_chance: 0.03 * F64(rng.below(2)),
      capacity: if is_roomy { 1000 } else { 1 + rng.below(6) },
    }

    run = with_timeouts(edit rng, simulated_history(edit rng, shape), 0.1 * F64(rng.below(2)))
    (calls, full) = with_full(edit rng, run)
    if not plain.is_plainly_wrong(full, calls) { continue }
    is_clear = check(Rows.of(prefix.up_to(calls, full.end() - 1))) is :linearizable(_)
    expect check(Rows.of(calls)) is :not_linearizable(violation)
      and violation.fault.end == full.end()
      and violation.is_shortest == is_clear
  }
}

test "the verdict and the order are those of the reference checker" (seed: u64, kinds: [Kind; 3]) {
  var rng = random.new(seed)
  for _ in 0..5 {
    shape = Shape {
      kinds: kinds[..1 + rng.below(3)],
      calls: rng.below(120),
      threads: 1 + rng.below(6),
      values: if rng.chance(0.7) { none } else { 1 + rng.below(20) },
      crash_chance: 0.02 * F64(rng.below(2)),
      lie_chance: 0.01 * F64(rng.below(2)),
    }

    calls = simulated_history(edit rng, shape)
    expect conclusion_of(check(Rows.of(calls))) == reference.check(calls)
  }
}

test "a capacity that's never reached changes no verdict or order, with any budget" (seed: u64) {
  var rng = random.new(seed)
  for _ in 0..10 {
    shape = Shape {
      kinds: [:queue],
      calls: rng.below(120),
      threads: 1 + rng.below(8),
      values: if rng.chance(0.7) { none } else { 1 + rng.below(20) },
      crash_chance: 0.02 * F64(rng.below(2)),
      lie_chance: 0.02 * F64(rng.below(2)),
    }

    calls = simulated_history(edit rng, shape)
    roomy = calls.map(call => Call { ..call, capacity: 1024 })
    budget: Budget = if rng.chance(0.5) { none } else { rng.below(1000) }
    expect conclusion_of(check(Rows.of(roomy), budget))
      == conclusion_of(check(Rows.of(calls), budget))
  }
}

test "a small budget gives the right answer or none" (seed: u64, kind: Kind) {
  var rng = random.new(seed)
  calls = small_history(edit rng, [kind])
  is_linearizable = plain.is_linearizable(calls)
  for budget in 0..60 {
    verdict = check(Rows.of(calls), budget)
    expect verdict is :undecided(_) or (verdict is :linearizable(_)) == is_linearizable
    if verdict is :not_linearizable(violation) { expect is_true(violation, calls) }
  }
}

// A fault says which search found it, so this also compares that.
test "a budget of 100 million or more changes nothing for an easy history" (
  seed: u64,
  kinds: [Kind; 2],
  extra: u32,
) {
  var rng = random.new(seed)
  for _ in 0..10 {
    calls = Rows.of(small_history(edit rng, kinds))
    for budget in [100_000_000, 100_000_000 + Int(extra), 1 << 56] {
      expect check(calls, budget) == check(calls)
    }
  }
}

const busy_register =
  "a call r write 1; b call r write 2; c call r read; a return ok; b return ok; c return 1"

test "running out of budget is undecided, unless another key fails" {
  expect verdict_on(busy_register, 3) == :undecided([Key { object: 0, element: none }])
  expect conclusion_of(verdict_on("{busy_register}; a call s remove 1; a return true", 3))
    == :not_linearizable(Blame { key: Key { object: 1, element: 1 }, end: 8, is_shortest: false })
}

test "a set's elements are searched separately, so many threads cost little" {
  var rng = random.new(1)
  calls =
    simulated_history(edit rng, Shape { kinds: [:set], calls: 1000, threads: 64, values: none })
  expect check(Rows.of(calls), 200) is :linearizable(_)
}

test "times and values that don't fit in 32 bits change nothing" (seed: u64, kind: Kind) {
  var rng = random.new(seed)
  delay = each(0, Int(u32.max_value()) - 5, 1 << 40)
  calls = small_history(edit rng, [kind]).map(call => {
    row = Row.of(call)
    end = if row.is_pending() { row.end } else { row.end + delay }
    Row {
      ..row,
      start: row.start + delay,
      end,
      first: row.first * (1 << 33),
      second: row.second * (1 << 33),
    }.call()
  })

  expect conclusion_of(check(Rows.of(calls))) == reference.check(calls)
}

// The quick searches skip a history with a call as late as this last one, so every key is left
// open.
test "the first fault is found among stale reads and other keys" (seed: u64, other: Kind) {
  var rng = random.new(seed)
  for _ in 0..30 {
    calls = small_history(edit rng, [:register, :register, other])
      + [Call { thread: 99, object: 0, request: :read, start: 1 << 40 }]
    expect conclusion_of(check(Rows.of(calls))) == reference.check(calls)
  }
}

// Gives the calls another object, and times that are twice as far apart and after `delay`.
fn moved(calls: [Call], first_object: u32, delay: Time) -> List<Call> {
  calls.map(call => Call {
    ..call,
    object: first_object + call.object,
    start: 2 * call.start + delay,
    reply: call.reply.map(reply => Reply { ..reply, time: 2 * reply.time + delay }),
  })
}

test "objects that are first called after the line that's blamed change no verdict" (
  seed: u64,
  kinds: [Kind; 2],
  later_kind: Kind,
) {
  var rng = random.new(seed)
  for _ in 0..20 {
    run = if rng.chance(0.3) {
      small_ring_history(edit rng)
    } else {
      small_history(edit rng, kinds)
    }

    calls = moved(run, 0, 0)
    budget: Budget = if rng.chance(0.3) { none } else { rng.below(100) }
    verdict = check(Rows.of(calls), budget)
    :not_linearizable(violation) = verdict else continue

    shape = Shape { ..medium_shape(edit rng, later_kind), lie_chance: 0.1 * F64(rng.below(2)) }
    later = moved(simulated_history(edit rng, shape), 2, violation.fault.end - 1)
    all = (calls + later).sorted_by(call => call.start)
    expect conclusion_of(check(Rows.of(all), budget)) == conclusion_of(verdict)
    expect check(Rows.of(all), budget, schedule.run_all) == check(Rows.of(all), budget)
  }
}

fn clears_prefix(calls: Rows, orders: List<List<Position>>, last: Time) -> Bool {
  clears_before(last + 1, calls, merge_before(last + 1, calls, orders))
}

test "a prefix is only cleared if every key's order explains it" {
  calls = history_of("{busy_register}; a call s add 1; a return true; a call r read").calls
  expect clears_prefix(calls, [[1, 0, 2, 4], [3]], 8)
  expect not clears_prefix(calls, [[0, 1, 2, 4], [3]], 8)
  expect not clears_prefix(calls, [[1, 0, 2, 4], []], 8)
  expect clears_prefix(calls, [[0, 1, 2, 4], []], 5)
}
