import random
import ./ordering
import ./plain
import ./rows { Rows }
import ./searching
import ./samples { Shape, calls_of, simulated_history, small_ring_history }

fn finds_order(calls: [Call], budget: Int = 1_000_000) -> Bool {
  var left = budget
  match search(calls, calls[0].capacity else panic("it's a ring"), edit left) {
    :found(order) =>
      ordering.is_valid(Rows.of(calls), order.map(at => u32(at))) or panic("the order is invalid")
    :impossible(_) => false
    :out_of_budget => panic("out of budget")
  }
}

test "it agrees with trying every order" (seed: u64) {
  var rng = random.new(seed)
  for _ in 0..100 {
    calls = small_ring_history(edit rng)
    expect finds_order(calls) == plain.is_linearizable(calls)
  }
}

test "it finds an order for a long run of a correct ring" (seed: u64, has_repeats: Bool) {
  var rng = random.new(seed)
  shape = Shape {
    kinds: [:queue],
    calls: 300,
    threads: if has_repeats { 4 } else { 8 },
    values: if has_repeats { 5 } else { none },
    crash_chance: 0.01,
    capacity: 1 + rng.below(8),
  }

  expect finds_order(simulated_history(edit rng, shape), searching.base_steps)
}

test "a value needs room even if it's the last to go in" {
  calls = calls_of("a call q enqueue 1; b call q enqueue 2; a return ok; b return ok")
  expect finds_order(calls.map(call => Call { ..call, capacity: 2 }))
  expect not finds_order(calls.map(call => Call { ..call, capacity: 1 }))
}
