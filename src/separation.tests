import random
import ./history { Call, Kind }
import ./reference
import ./samples { Shape, simulated_history }

fn sample(seed: u64, kinds: [Kind]) -> List<Call> {
  var rng = random.new(seed)
  simulated_history(edit rng, Shape { kinds, calls: rng.below(200), threads: 9, values: 6 })
}

test "chunks of any size give each key its calls" (seed: u64, kinds: [Kind; 3], size: u8) {
  calls = sample(seed, kinds[..1 + Int(size % 3)])
  rows = Rows.of(calls)
  parts = Parts.of(rows, 1 + Int(size))
  found = parts.map(0, parts.count(), part => part.list())
  expect List.filled_by(parts.count(), number => parts.start(number))
    == found.map(own => own[0].start)
  expect found == reference.separate(calls).map((_, positions) => positions.map(at => calls[at]))
}

test "keys that share a place among the recent ones are told apart" {
  calls = List.filled_by(6000, at => {
    Call { thread: 0, object: u32(at % 2), request: :add(at % 5000 / 2 * 1000), start: at }
  })

  rows = Rows.of(calls)
  parts = Parts.of(rows)
  expect parts.map(0, parts.count(), part => part.size)
    == reference.separate(calls).map((_, positions) => positions.size)
}

test "blocks of any size merge as a sort does" (seed: u64, kinds: [Kind; 3], share: u8) {
  calls = sample(seed, kinds)
  orders = reference.separate(calls).map((_, positions) => {
    order = reference.order_of(positions.map(at => calls[at])) else panic("nobody lied")
    order.map(at => positions[at])
  })

  expect merge(orders, calls.size, 1 + Int(share % 8)) == reference.merge(calls, orders)
}
