// A second opinion on a few calls that the general search has refuted. It tries every order and
// takes no shortcuts, so it's proved never to miss one.
part proofs/exhaustive

import ./definition {
  answer_after, is_linearizable, is_member_after, is_ordering, queue_after, register_after,
}
import ./history { Answer, Call, end_of_time }
import ./rows { Position }

// The time that it takes grows with the factorial of this.
pub const max_calls = 8

pub fn refutes(calls: [Call]) -> Bool {
  require calls.size <= max_calls
  claim if result { not is_linearizable(calls, end_of_time) }

  not can_finish(calls, [])
}

fn can_finish(calls: [Call], begun: [Position]) -> Bool {
  claim result or is_dead_end(calls, begun)

  if has_every_completed(calls, begun) { return true }
  for next in 0..calls.size {
    invariant every tried: Position { tried >= next or is_dead_end(calls, begun + [tried]) }

    if may_go_next(calls, begun, Position(next)) and can_finish(calls, begun + [Position(next)]) {
      return true
    }
  }

  proof no_way_on(calls, begun)
  false
}

fn has_every_completed(calls: [Call], begun: [Position]) -> Bool {
  claim result or lacks_a_call(calls, begun)

  every at, call in calls { call.is_pending() or begun.has(Position(at)) }
}

fn may_go_next(calls: [Call], begun: [Position], next: Position) -> Bool {
  claim result or is_dead_end(calls, begun + [next])

  call = calls[next]
  if begun.has(next) { return false }
  for at, other in calls {
    if other.end() < call.start and at != next and not begun.has(Position(at)) { return false }
  }

  reply = call.reply else return true
  reply.answer == answer_to(call, calls, begun)
}

fn answer_to(call: Call, calls: [Call], earlier: [Position]) -> Answer {
  claim result == answer_after(calls, earlier, call)

  var queue = List<Int>(), members = Set<Int>(), held = 0
  for at, position in earlier {
    invariant queue == queue_after(calls, earlier[..at], call.object)
    invariant held == register_after(calls, earlier[..at], call.object)
    invariant every element: Int {
      members.has(element) == is_member_after(calls, earlier[..at], call.object, element)
    }

    if calls[position].object != call.object { continue }
    match calls[position].request {
      :enqueue(value) => if not is_full(queue, calls[position]) { queue.push(value) }
      :dequeue => if not queue.is_empty() { queue.remove(0) }
      :add(element) => members.add(element)
      :remove(element) => members.swap_remove(element)
      :write(value) => held = value
      :cas(expected, new) => if held == expected { held = new }
      :contains(_) | :read => {}
    }
  }

  match call.request {
    :enqueue(_) => if is_full(queue, call) { :full } else { :ok }
    :write(_) => :ok
    :dequeue => if queue.is_empty() { :empty } else { :value(queue[0]) }
    :add(element) => :flag(not members.has(element))
    :remove(element) | :contains(element) => :flag(members.has(element))
    :read => :value(held)
    :cas(expected, _) => :flag(held == expected)
  }
}

fn is_full(queue: [Int], call: Call) -> Bool {
  call.capacity is some(capacity) and queue.size >= capacity
}
