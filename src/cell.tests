import random
import ./general { finds_order, passes }
import ./history { Kind }
import ./plain
import ./samples { Shape, calls_of, simulated_history, small_history }

test "a read can't go back to an older value" {
  writing = "a call r write 1; b call r read"
  expect passes("{writing}; b return 0; b call r read; b return 1; a return ok")
  expect not passes("{writing}; b return 1; b call r read; b return 0; a return ok")
}

test "a pending write may happen late or never, but only once" {
  pending = "a call r write 1; b call r read; b return 0"
  seen = "{pending}; b call r read; b return 1; b call r write 2; b return ok"
  expect passes(pending) and passes(seen)
  expect not passes("{seen}; b call r read; b return 1")
}

test "one pending call can prepare the way for another" {
  expect passes("a call r cas 1 2; b call r write 1; c call r read; c return 2")
  expect passes("a call r write 9; b call r cas 0 1; b return false")
}

test "a value that was never stored needs no search" {
  calls = calls_of("a call r write 1; a return ok; a call r read; a return 2")
  expect not finds_order(calls, budget: 0)
}

test "two threads can't both add an element" {
  expect not passes("a call s add 7; b call s add 7; a return true; b return true")
  expect passes("a call s add 7; b call s add 7; c call s remove 7; a return true; b return true")
}

test "the search of a register or set element agrees with trying every order" (
  seed: u64,
  is_set: Bool,
) {
  var rng = random.new(seed)
  for _ in 0..50 {
    calls = if is_set {
      small_history(edit rng, [:set], 1)
    } else {
      small_history(edit rng, [:register])
    }

    expect finds_order(calls) == plain.is_linearizable(calls)
  }
}

test "the search finds an order for a long run of a correct register" (
  seed: u64,
  has_repeats: Bool,
) {
  var rng = random.new(seed)
  values: Size? = if has_repeats { 5 } else { none }
  shape = Shape { kinds: [Kind.register], calls: 300, threads: 8, values, crash_chance: 0.01 }
  expect finds_order(simulated_history(edit rng, shape))
}
