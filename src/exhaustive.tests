import random
import ./history { Kind }
import ./plain
import ./samples { small_history, small_ring_history }

// Its answers are proved to be the definition's, so this also tests the definition.
test "the proved search refutes just what the plain one does" (seed: u64, kinds: [Kind; 2]) {
  var rng = random.new(seed)
  for _ in 0..10 {
    calls = copy small_history(edit rng, kinds[..1 + rng.below(2)]).first_items(max_calls)
    expect refutes(calls) == not plain.is_linearizable(calls)
  }
}

test "the proved search refutes just what the plain one does, on a ring" (seed: u64) {
  var rng = random.new(seed)
  for _ in 0..10 {
    calls = copy small_ring_history(edit rng).first_items(max_calls)
    expect refutes(calls) == not plain.is_linearizable(calls)
  }
}
