// What it means for a history to be linearizable. The claims elsewhere are in these terms, and none
// of this runs. An order lists positions in `calls`.
//
// Each rule is about the prefix that ends at `time`, in which a call that returns later is pending.
// For the whole history, that's `end_of_time`.
import ./history { Answer, Call, Capacity, Request, Time, end_of_time }
import ./rows { Position }

pub spec fn is_linearizable(calls: [Call], time: Time) -> Bool {
  any order: List<Position> { is_ordering(calls, order, time) }
}

// So to clear a prefix is to clear every shorter one, and a history fails if any prefix does.
pub proof fn shorter_prefixes_pass(calls: [Call], time: Time, earlier: Time) {
  require earlier <= time, every call in calls { call.start < call.end() }
  claim if is_linearizable(calls, time) { is_linearizable(calls, earlier) }

  prove every order: List<Position> {
    if is_ordering(calls, order, time) { is_linearizable(calls, earlier) }
  } by {
    count = order.find_where(position => calls[position].start > earlier) else order.size

    // A call's answer depends only on the calls before it.
    beginning_explains_results(calls, order, count, time, earlier)

    // Every call that had returned comes before the first that hadn't started.
    prove is_ordering(calls, order[..count], earlier)
  }
}

pub proof fn beginning_explains_results(
  calls: [Call],
  order: [Position],
  count: Int,
  time: Time,
  earlier: Time,
) {
  require 0 <= count <= order.size, earlier <= time, explains_results(calls, order, time)
  claim explains_results(calls, order[..count], earlier)

  if order.size > 0 {
    beginning_explains_results(
      calls,
      order[..order.size - 1],
      min(count, order.size - 1),
      time,
      earlier,
    )
  }
}

// A call that timed out is pending. So however late a correct structure would have answered it, and
// whatever with, the history isn't spoiled by not waiting.
pub proof fn giving_up_spoils_nothing(calls: [Call], slow: Position, time: Time) {
  require slow < calls.size

  spec seen = calls.with_item_at(slow, Call { ..calls[slow], reply: none })
  claim if is_linearizable(calls, time) { is_linearizable(seen, time) }

  prove every order: List<Position> {
    if is_ordering(calls, order, time) { is_ordering(seen, order, time) }
  } by {
    other_results_stand(calls, slow, order, time)
  }
}

proof fn other_results_stand(calls: [Call], slow: Position, order: [Position], time: Time) {
  require slow < calls.size

  spec seen = calls.with_item_at(slow, Call { ..calls[slow], reply: none })
  claim if explains_results(calls, order, time) { explains_results(seen, order, time) }
  claim every object: u32 {
    queue_after(seen, order, object) == queue_after(calls, order, object)
      and register_after(seen, order, object) == register_after(calls, order, object)
      and every element: Int {
        is_member_after(seen, order, object, element)
          == is_member_after(calls, order, object, element)
      }
  }

  if order.size > 0 {
    other_results_stand(calls, slow, order[..order.size - 1], time)
  }
}

// At no point in an ordering does a queue hold more than its capacity, or say `full` with room
// left.
pub proof fn capacity_is_kept(calls: [Call], order: [Position], object: u32, capacity: Capacity) {
  require is_ordering(calls, order, end_of_time)
  require every call in calls { call.object != object or call.capacity == capacity }
  claim every count in 0..=order.size {
    queue_after(calls, order[..count], object).size <= capacity
  }

  claim every at, position in order {
    if calls[position].object == object and calls[position].is_refused() {
      queue_after(calls, order[..at], object).size == capacity
    }
  }
}

pub spec fn is_ordering(calls: [Call], order: [Position], time: Time) -> Bool {
  has_each_call_once(calls, order, time)
    and keeps_real_time(calls, order)
    and explains_results(calls, order, time)
}

pub spec fn has_returned(call: Call, time: Time) -> Bool {
  call.reply is some(reply) and reply.time <= time
}

// Every completed call is listed, and no call is listed twice. A pending call may be left out.
pub spec fn has_each_call_once(calls: [Call], order: [Position], time: Time) -> Bool {
  (every at in 0..order.size { order[at] < calls.size and calls[order[at]].start <= time })
    and (every later in 0..order.size {
      every earlier in 0..later { order[earlier] != order[later] }
    })
    and (every id in 0..calls.size { not has_returned(calls[id], time) or is_listed(order, id) })
}

pub spec fn is_listed(order: [Position], id: Int) -> Bool {
  any at in 0..order.size { order[at] == id }
}

// No call comes after one that started only when it had returned.
pub spec fn keeps_real_time(calls: [Call], order: [Position]) -> Bool {
  every later in 0..order.size {
    every earlier in 0..later { not precedes(calls, order[later], order[earlier]) }
  }
}

pub spec fn precedes(calls: [Call], first: Position, second: Position) -> Bool {
  first < calls.size
    and second < calls.size
    and calls[first].reply is some(reply)
    and reply.time < calls[second].start
}

// Made one at a time in this order, the completed calls get the answers that were recorded.
pub spec fn explains_results(calls: [Call], order: [Position], time: Time) -> Bool {
  last = order.last() else return true
  earlier = order[..order.size - 1]
  explains_results(calls, earlier, time)
    and last < calls.size
    and may_follow(calls, earlier, calls[last], time)
}

pub spec fn may_follow(calls: [Call], earlier: [Position], call: Call, time: Time) -> Bool {
  not has_returned(call, time) or call.reply?.answer == answer_after(calls, earlier, call)
}

// What a correct structure answers to a call that's made after the `earlier` ones.
pub spec fn answer_after(calls: [Call], earlier: [Position], call: Call) -> Answer {
  match call.request {
    :enqueue(_) => if has_room(queue_after(calls, earlier, call.object), call) {
      :ok
    } else {
      :full
    }
    :write(_) => :ok
    :dequeue => match queue_after(calls, earlier, call.object).first() {
      some(oldest) => :value(oldest)
      none => :empty
    }
    :add(element) => :flag(not is_member_after(calls, earlier, call.object, element))
    :remove(element) | :contains(element) =>
      :flag(is_member_after(calls, earlier, call.object, element))
    :read => :value(register_after(calls, earlier, call.object))
    :cas(expected, _) => :flag(register_after(calls, earlier, call.object) == expected)
  }
}

// The oldest value is first.
pub spec fn queue_after(calls: [Call], order: [Position], object: u32) -> [Value] {
  last = order.last() else return []
  values = queue_after(calls, order[..order.size - 1], object)
  match request_on(object, calls, last) {
    some(:enqueue(value)) if has_room(values, calls[last]) => values + [value]
    some(:dequeue) if values.size > 0 => values[1..]
    else => values
  }
}

// Whether an enqueue goes in, when its queue holds these values.
pub spec fn has_room(values: [Value], call: Call) -> Bool {
  capacity = call.capacity else return true
  values.size < capacity
}

pub spec fn is_member_after(calls: [Call], order: [Position], object: u32, element: Int) -> Bool {
  last = order.last() else return false
  match request_on(object, calls, last) {
    some(:add(added)) if added == element => true
    some(:remove(removed)) if removed == element => false
    else => is_member_after(calls, order[..order.size - 1], object, element)
  }
}

pub spec fn register_after(calls: [Call], order: [Position], object: u32) -> Value {
  last = order.last() else return 0
  held = register_after(calls, order[..order.size - 1], object)
  match request_on(object, calls, last) {
    some(:write(value)) => value
    some(:cas(expected, new)) if expected == held => new
    else => held
  }
}

// A proof's own Ints have no limits.
pub type Value = Int where Int.min_value() <= it <= Int.max_value()

// It's none if the call is on another object.
pub spec fn request_on(object: u32, calls: [Call], position: Position) -> Request? {
  if position < calls.size and calls[position].object == object {
    calls[position].request
  } else {
    none
  }
}
