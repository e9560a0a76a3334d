import random
import ./checker
import ./history { Kind }
import ./plain
import ./prefix
import ./reference
import ./rows { Rows }
import ./samples { Shape, calls_of, simulated_history, small_history, small_ring_history }

// Returns the start of each call in the excerpt of a history that fails at its last event.
fn starts_kept(events: Str, budget: Budget = none) -> List<Time> {
  of(calls_of(events), events.count(";") + 1, budget).map(call => call.start)
}

fn in_turn(calls: [(Str, Str)]) -> Text {
  calls.map(((request, result)) => "a call x {request}; a return {result}").join(";")
}

test "a value that overtook another is shown with that one alone" {
  events = in_turn([
    ("dequeue", "empty"),
    ("enqueue 1", "ok"),
    ("enqueue 2", "ok"),
    ("dequeue", "1"),
    ("enqueue 3", "ok"),
    ("enqueue 4", "ok"),
    ("dequeue", "3"),
  ])
  expect starts_kept(events) == [5, 9, 13]
  expect starts_kept(events, budget: 0).size == 7
}

test "a wrong full keeps a value that it doesn't need, if that may have been there" {
  passing = in_turn([("enqueue 1", "ok"), ("dequeue", "1"), ("enqueue 1", "ok"), ("dequeue", "1")])
  leaving = "a call x enqueue 2; a return ok; a call x dequeue"
  expect starts_kept(
    "x capacity 3; {passing}; {leaving}; b call x enqueue 1; a return 2; b return full"
  ) == [10, 12, 13]
}

test "a stale read is shown with its write and a later one" {
  events = in_turn([
    ("write 1", "ok"),
    ("cas 1 2", "true"),
    ("write 3", "ok"),
    ("read", "3"),
    ("cas 9 9", "false"),
    ("write 4", "ok"),
    ("read", "3"),
  ])
  expect starts_kept(events) == [5, 11, 13]
}

test "leaving out groups never makes a linearizable history fail" (seed: u64, kind: Kind) {
  var rng = random.new(seed)
  for _ in 0..20 {
    calls = small_history(edit rng, [kind])
    if not plain.is_linearizable(calls) { continue }
    for groups in [observer_groups(calls), value_groups(calls)] {
      is_dropped = List.filled_by(calls.size, _ => rng.chance(0.5))
      var rest = List<Call>()
      for at, call in calls {
        if not (groups[at] is some(group) and is_dropped[group]) { rest.push(call) }
      }

      expect plain.is_linearizable(rest)
    }
  }
}

test "an excerpt still fails, and has the call that went wrong" (seed: u64, kind: Kind) {
  var rng = random.new(seed)
  for _ in 0..20 {
    calls = small_history(edit rng, [kind])
    :not_linearizable(violation) = checker.check(Rows.of(calls)) else continue
    failing = prefix.up_to(
      calls.filter(call => reference.key_of(call) == violation.fault.key),
      violation.fault.end,
    )
    kept = of(failing, violation.fault.end, none)
    expect not plain.is_linearizable(kept)
    expect kept.all(call => failing.has(call))
      and kept.any(call => call.end() == violation.fault.end)
  }
}

test "a bounded queue's excerpt fails too, and has each value that a full could have met" (
  seed: u64,
) {
  var rng = random.new(seed)
  for _ in 0..20 {
    calls = small_ring_history(edit rng)
    :not_linearizable(violation) = checker.check(Rows.of(calls)) else continue
    failing = prefix.up_to(calls, violation.fault.end)
    kept = of(failing, violation.fault.end, none)
    expect not plain.is_linearizable(kept) and kept.any(call => call.end() == violation.fault.end)
    for full in kept.filter(call => call.is_refused()) {
      for call in failing {
        :enqueue(value) = call.request else continue
        has_left = failing.any(other => {
          other.reply is some(reply) and reply.answer == :value(value) and reply.time < full.start
        })

        expect kept.has(call) or call.is_refused() or has_left or call.start > full.end()
      }
    }
  }
}

test "a long history's tail gives the excerpt that the whole does" {
  kind = each(Kind.queue, Kind.register)
  var rng = random.new(each(1, 2, 3))
  short = Shape { kinds: [kind], calls: 900, threads: 4, values: none, lie_chance: 0.003 }
  for shape in [short] + List.filled(20, Shape { ..short, calls: 3000, lie_chance: 0.001 }) {
    calls = simulated_history(edit rng, shape)
    :not_linearizable(violation) = checker.check(Rows.of(calls)) else continue
    :tail(sample, _) = violation.fault.ground else continue
    end = violation.fault.end
    whole = prefix.up_to(calls, end)
    expect of_tail(sample, end, none) == of(whole, end, none)
    if 2 * sample.size < whole.size { return }
  }

  panic("no history had a quick fault whose tail left out most of its calls")
}
