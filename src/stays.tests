import random
import ./evidence
import ./rows { Rows }
import ./samples { small_ring_history }

test "any period of any history is fair evidence" (seed: u64) {
  var rng = random.new(seed)
  for _ in 0..30 {
    calls = small_ring_history(edit rng)
    from = rng.below(2 * calls.size)
    kept = during(Stay { from, to: from + rng.below(2 * calls.size) }, calls, of(calls))
    expect kept.is_empty() or evidence.is_fair(Rows.of(kept), Rows.of(calls), end_of_time)
  }
}
