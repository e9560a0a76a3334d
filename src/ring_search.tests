import random { Rng }
import ./general { finds_order }
import ./history { Request }
import ./ordering
import ./plain
import ./prefix
import ./rows { Rows }
import ./searching
import ./samples { Shape, calls_of, simulated_history, small_ring_history }

test "the search of a ring agrees with trying every order" (seed: u64) {
  var rng = random.new(seed)
  for _ in 0..100 {
    calls = small_ring_history(edit rng)
    expect finds_order(calls) == plain.is_linearizable(calls)
  }
}

// A correct run that may be judged by a slightly different capacity, or cut short. Enqueues that
// were refused or never returned often repeat a value, as a producer's retries do.
fn doubtful_history(edit rng: Rng) -> List<Call> {
  capacity = 1 + rng.below(4)
  shape = Shape {
    kinds: [:queue],
    calls: 5 + rng.below(30),
    threads: 2 + rng.below(4),
    values: if rng.chance(0.8) { none } else { 1 + rng.below(12) },
    crash_chance: 0.03 * F64(rng.below(3)),
    capacity,
  }

  var calls = simulated_history(edit rng, shape)
  judged = max(capacity + rng.below(3) - 1, 1)
  var latest: Request? = none
  for edit call in calls {
    call.capacity = judged
    if call.request is :enqueue(_) and (call.is_refused() or call.is_pending()) {
      call.request = latest else call.request
    } else if call.request is :enqueue(_) {
      latest = call.request
    }
  }

  prefix.up_to(calls, if rng.chance(0.5) { end_of_time } else { 1 + rng.below(2 * calls.size) })
}

test "a longer ring gets the plain search's verdict, however soon the search looks around" (
  seed: u64,
) {
  var rng = random.new(seed)
  for _ in 0..100 {
    calls = doubtful_history(edit rng)
    capacity = calls[0].capacity else panic("it's a ring")
    problem = Problem { calls, stays: stays.of(calls), capacity, patience: 1 + rng.below(200) }
    var budget = searching.base_steps
    expect match problem.solve(edit budget) {
      :found(order) => ordering.is_valid(Rows.of(calls), order.map(at => u32(at)))
      :impossible(_) => not plain.is_linearizable_queue(calls)
      :out_of_budget => false
    }
  }
}

test "the search finds an order for a long run of a correct ring" (seed: u64, has_repeats: Bool) {
  var rng = random.new(seed)
  shape = Shape {
    kinds: [:queue],
    calls: 300,
    threads: if has_repeats { 4 } else { 8 },
    values: if has_repeats { 5 } else { none },
    crash_chance: 0.01,
    capacity: 1 + rng.below(8),
  }

  expect finds_order(simulated_history(edit rng, shape), searching.base_steps)
}

test "a value needs room even if it's the last to go in" {
  calls = calls_of("a call q enqueue 1; b call q enqueue 2; a return ok; b return ok")
  expect finds_order(calls.map(call => Call { ..call, capacity: 2 }))
  expect not finds_order(calls.map(call => Call { ..call, capacity: 1 }))
}
