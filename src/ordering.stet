// The test that an ordering has to pass before it's reported. An ordering lists positions in
// `calls`. This module shares nothing with the search, so it doesn't matter how clever that gets.
import parallel
import ./definition { has_each_call_once, is_listed, is_ordering, keeps_real_time }
import ./history { Time, end_of_time }
import ./model
import ./rows { Position, Rows }

// Tests an ordering of the prefix that ends at `time`.
pub fn is_valid(calls: Rows, order: [Position], time: Time = end_of_time) -> Bool {
  claim if result { is_ordering(calls.all(), order, time) }

  (replays, keeps_order) =
    both(order.size, () => model.replays(calls, order, time), () => is_in_order(calls, order, time))
  replays and keeps_order
}

// Makes two tests of this many calls, side by side if that's quicker.
pub fn both(calls: Size, first: pure fn() -> Bool, second: pure fn() -> Bool) -> (Bool, Bool) {
  if calls < worth_a_thread { (first(), second()) } else { parallel.both_complete(first, second) }
}

const worth_a_thread = 1000

fn is_in_order(calls: Rows, order: [Position], time: Time) -> Bool {
  lists_each_call_once(calls, order, time) and reverses_nothing(calls, order)
}

fn lists_each_call_once(calls: Rows, order: [Position], time: Time) -> Bool {
  claim result == has_each_call_once(calls.all(), order, time)

  var is_seen = List.filled(calls.count(), false)
  for at, id in order {
    invariant every other in 0..calls.count() { is_seen[other] == is_listed(order[..at], other) }

    if id >= calls.count() or is_seen[id] { return false }
    is_seen[id] = true
  }

  for id in 0..calls.count() {
    if is_seen[id] and time == end_of_time { continue }  // This saves reading the row.
    row = calls.at(id)
    is_right = if is_seen[id] { row.start <= time } else { row.is_pending() or row.end > time }
    if not is_right { return false }
  }

  true
}

fn reverses_nothing(calls: Rows, order: [Position]) -> Bool {
  proved require every at in 0..order.size { order[at] < calls.count() }
  claim result == keeps_real_time(calls.all(), order)

  var latest_start: Time = Int.min_value()
  for at, id in order {
    invariant every earlier in 0..at { calls.at(order[earlier]).start <= latest_start }
    invariant latest_start == Int.min_value()
      or any earlier in 0..at { calls.at(order[earlier]).start == latest_start }

    if calls.at(id).end < latest_start { return false }
    latest_start = max(latest_start, calls.at(id).start)
  }

  true
}
