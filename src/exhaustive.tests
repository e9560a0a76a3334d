import random
import ./history { Kind }
import ./plain
import ./samples { small_history }

// Its answers are proved to be the definition's, so this also tests the definition.
test "it refutes just what the tests' plain search does" (seed: u64, kinds: [Kind; 2]) {
  var rng = random.new(seed)
  for _ in 0..10 {
    calls = copy small_history(edit rng, kinds[..1 + rng.below(2)]).first_items(max_calls)
    expect refutes(calls) == not plain.is_linearizable(calls)
  }
}
