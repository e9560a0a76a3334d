import random { Rng }
import ./history { Call, Kind }
import ./ordering
import ./prefix
import ./reference
import ./rows { Rows }
import ./samples { Shape, simulated_history }

fn sample(edit rng: Rng, kind: Kind, calls: Size) -> List<Call> {
  shape = Shape {
    kinds: [kind],
    calls,
    threads: 1 + rng.below(6),
    values: if rng.chance(0.8) { none } else { 1 + rng.below(60) },
    crash_chance: 0.01 * F64(rng.below(3)),
    lie_chance: 3.0 / F64(calls + 3),
  }

  simulated_history(edit rng, shape)
}

fn is_shortest_fault(fault: TailFault, calls: [Call]) -> Bool {
  failing = prefix.up_to(calls, fault.end)
  reference.order_of(failing) is none
    and reference.order_of(prefix.up_to(calls, fault.end - 1)) is not none
    and fault.calls == failing.size
    and fault.tail.all(sampled => failing[sampled.index] == sampled.call)
}

test "a quick search's orders and faults are right, however short the legs are" (
  seed: u64,
  is_queue: Bool,
) {
  var rng = random.new(seed)
  for _ in 0..3 {
    calls = sample(edit rng, if is_queue { :queue } else { :register }, 1 + rng.below(250))
    course = Course { stretch: 1 + rng.below(30), margin: 1 + rng.below(20), lanes: 3 }
    expect match search(Part.whole(Rows.of(calls)), course) {
      :order(order) => reference.is_valid(calls, order)
      :fault(fault, order) =>
        is_shortest_fault(fault, calls) and ordering.is_valid(Rows.of(calls), order, fault.end - 1)
      :nothing => true
    }
  }
}

test "a fault's order explains the prefix before it, even with many calls running" (
  seed: u64,
  is_queue: Bool,
) {
  var rng = random.new(seed)
  for _ in 0..10 {
    shape = Shape {
      kinds: [if is_queue { :queue } else { :register }],
      calls: 1 + rng.below(80),
      threads: 2 + rng.below(12),
      values: if rng.chance(0.7) { none } else { 1 + rng.below(40) },
      crash_chance: 0.04 * F64(rng.below(3)),
      lie_chance: 0.05,
    }

    calls = Rows.of(simulated_history(edit rng, shape))
    course = Course { stretch: 1 + rng.below(8), margin: 1 + rng.below(6), lanes: 3 }
    :fault(fault, order) = search(Part.whole(calls), course) else continue
    expect ordering.is_valid(calls, order, fault.end - 1)
  }
}

test "a quick search finds most faults" {
  kind = each(Kind.queue, Kind.register)
  var rng = random.new(1), faults = 0, missed = 0
  for _ in 0..40 {
    match search(Part.whole(Rows.of(sample(edit rng, kind, 200))), Course {
      stretch: 40,
      margin: 20,
    }) {
      :order(_) => {}
      :fault(_, _) => faults += 1
      :nothing => missed += 1
    }
  }

  expect faults > missed
}

test "the first time that can't be reached is found from any start" (start: u8, gap: u16) {
  expect first_stuck(start, time => time <= Int(start) + gap) == Int(start) + gap + 1
  expect first_stuck(start, _ => true) is none and first_stuck(start, _ => false) is none
}
