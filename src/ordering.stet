// The test that an ordering has to pass before it's reported. An ordering lists positions in
// `calls`. This module shares nothing with the search, so it doesn't matter how clever that gets.
import ./history { Call, Time }
import ./model { Model }

// Every completed call is listed, and no call is listed twice. A pending call may be left out.
pub spec fn has_each_call_once(calls: [Call], order: [Size]) -> Bool {
  (every at in 0..order.size { order[at] < calls.size })
    and (every later in 0..order.size {
      every earlier in 0..later { order[earlier] != order[later] }
    })
    and (every id in 0..calls.size { calls[id].reply is none or order.has(id) })
}

// No call comes after one that started only when it had returned.
pub spec fn keeps_real_time(calls: [Call], order: [Size]) -> Bool {
  every later in 0..order.size {
    every earlier in 0..later { not precedes(calls, order[later], order[earlier]) }
  }
}

spec fn precedes(calls: [Call], first: Int, second: Int) -> Bool {
  calls.get(first) is some(a)
    and calls.get(second) is some(b)
    and a.reply is some(reply)
    and reply.time < b.start
}

pub fn is_valid(calls: [Call], order: [Size]) -> Bool {
  claim if result {
    has_each_call_once(calls, order) and keeps_real_time(calls, order)
  }

  lists_each_call_once(calls, order) and reverses_nothing(calls, order) and replays(calls, order)
}

fn lists_each_call_once(calls: [Call], order: [Size]) -> Bool {
  claim result == has_each_call_once(calls, order)

  var is_listed = List.filled(calls.size, false)
  for at, id in order {
    invariant every other in 0..calls.size { is_listed[other] == order[..at].has(other) }

    if id >= calls.size or is_listed[id] { return false }
    is_listed[id] = true
  }

  for id, call in calls {
    if not call.is_pending() and not is_listed[id] { return false }
  }

  true
}

fn reverses_nothing(calls: [Call], order: [Size]) -> Bool {
  proved require every at in 0..order.size { order[at] < calls.size }
  claim result == keeps_real_time(calls, order)

  var latest_start: Time = Int.min_value()
  for at, id in order {
    invariant every earlier in 0..at { calls[order[earlier]].start <= latest_start }
    invariant latest_start == Int.min_value()
      or any earlier in 0..at { calls[order[earlier]].start == latest_start }

    if calls[id].end() < latest_start { return false }
    latest_start = max(latest_start, calls[id].start)
  }

  true
}

// Whether each completed call gets its recorded answer, when they're made one at a time.
fn replays(calls: [Call], order: [Size]) -> Bool {
  var objects = Model.new()
  for id in order {
    call = calls[id]
    answer = objects.apply(call.object, call.request)
    if call.reply is some(reply) and reply.answer != answer { return false }
  }

  true
}
