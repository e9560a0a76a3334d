import random

test "every key that starts before the first fault is searched, however the cores take turns" (
  seed: u64,
) {
  var rng = random.new(seed)
  starts = List.filled_by(rng.below(12), number => 10 * number)
  faults =
    starts.map(start => if rng.chance(0.3) { start + 5 + 10 * rng.below(8) } else { end_of_time })
  first = faults.min() else end_of_time
  simulate(only: [], () => {
    results = map_until_fault(starts, number => number, number => faults[number])
    expect results.size == starts.size
    for number, result in results {
      expect result == number or (result is none and starts[number] > first)
    }
  })
}
