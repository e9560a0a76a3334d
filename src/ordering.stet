// The test that an ordering has to pass before it's reported. An ordering lists positions in
// `calls`. This module shares nothing with the search, so it doesn't matter how clever that gets.
import parallel
import ./history { Time }
import ./model
import ./rows { Position, Rows }

// Every completed call is listed, and no call is listed twice. A pending call may be left out.
pub spec fn has_each_call_once(calls: Rows, order: [Position]) -> Bool {
  (every at in 0..order.size { order[at] < calls.count() })
    and (every later in 0..order.size {
      every earlier in 0..later { order[earlier] != order[later] }
    })
    and (every id in 0..calls.count() { calls.at(id).is_pending() or is_listed(order, id) })
}

spec fn is_listed(order: [Position], id: Int) -> Bool {
  any at in 0..order.size { order[at] == id }
}

// No call comes after one that started only when it had returned.
pub spec fn keeps_real_time(calls: Rows, order: [Position]) -> Bool {
  every later in 0..order.size {
    every earlier in 0..later { not precedes(calls, order[later], order[earlier]) }
  }
}

spec fn precedes(calls: Rows, first: Int, second: Int) -> Bool {
  0 <= first < calls.count()
    and 0 <= second < calls.count()
    and calls.at(first).end < calls.at(second).start
}

pub fn is_valid(calls: Rows, order: [Position]) -> Bool {
  claim if result {
    has_each_call_once(calls, order) and keeps_real_time(calls, order)
  }

  if order.size < worth_a_thread {
    return is_in_order(calls, order) and model.replays(calls, order)
  }

  (replays, keeps_order) =
    parallel.both_complete(() => model.replays(calls, order), () => is_in_order(calls, order))

  replays and keeps_order
}

const worth_a_thread = 1000

fn is_in_order(calls: Rows, order: [Position]) -> Bool {
  lists_each_call_once(calls, order) and reverses_nothing(calls, order)
}

fn lists_each_call_once(calls: Rows, order: [Position]) -> Bool {
  claim result == has_each_call_once(calls, order)

  var is_seen = List.filled(calls.count(), false)
  for at, id in order {
    invariant every other in 0..calls.count() { is_seen[other] == is_listed(order[..at], other) }

    if id >= calls.count() or is_seen[id] { return false }
    is_seen[id] = true
  }

  for id in 0..calls.count() {
    if not is_seen[id] and not calls.at(id).is_pending() { return false }
  }

  true
}

fn reverses_nothing(calls: Rows, order: [Position]) -> Bool {
  proved require every at in 0..order.size { order[at] < calls.count() }
  claim result == keeps_real_time(calls, order)

  var latest_start: Time = Int.min_value()
  for at, id in order {
    invariant every earlier in 0..at { calls.at(order[earlier]).start <= latest_start }
    invariant latest_start == Int.min_value()
      or any earlier in 0..at { calls.at(order[earlier]).start == latest_start }

    if calls.at(id).end < latest_start { return false }
    latest_start = max(latest_start, calls.at(id).start)
  }

  true
}
