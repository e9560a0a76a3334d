// Separation by key. A history is linearizable exactly when the calls on each object are, and a
// set's elements are as independent as separate objects. So each is searched by itself.
import ./backtrack { Outcome }
import ./cell
import ./history { Call, Time }
import ./queue
import ./rows { Position, Rows }

// A queue, a register, or one element of a set.
pub data Key { object: u32, element: Int? }

// How many steps one search may take. With none, that's a default that grows with its calls, so
// that a history isn't undecided just for being long.
pub type Budget = Size?

const base_steps = 100_000_000
const steps_per_call = 100

pub fn key_of(call: Call) -> Key {
  match call.request {
    :add(element) | :remove(element) | :contains(element) => Key { object: call.object, element }
    :enqueue(_) | :dequeue | :read | :write(_) | :cas(_, _) => Key {
      object: call.object,
      element: none,
    }
  }
}

// Returns the positions of each key's calls.
pub fn separate(calls: Rows) -> List<List<Position>> {
  var numbers = Map<Key, ()>(), parts = List<List<Position>>()
  for position in 0..calls.count() {
    number = numbers.position_or_insert(key_of(calls.at(position).call()), ())
    if number == parts.size { parts.push([]) }
    parts[number].push(Position(position))
  }

  parts
}

pub fn steps_for(calls: [Call], budget: Budget) -> Int {
  budget else (base_steps + steps_per_call * calls.size)
}

// Searches for an order of calls that all have the same key.
pub fn search(calls: [Call], edit steps: Int) -> Outcome<Size> {
  is_queue = calls.first() is some(call) and call.request.kind() is :queue
  if is_queue { queue.search(calls, edit steps) } else { cell.search(calls, edit steps) }
}

// Merges the parts' orders into one. Each call gets the earliest instant that its own part allows,
// which is while it ran, so sorting by those reverses no calls that didn't overlap.
pub fn merge(calls: Rows, take orders: List<List<Position>>) -> List<Position> {
  if orders.size == 1 { return orders.remove(0) }

  var instants = List<(Time, Position)>()
  for order in orders {
    var instant: Time = 0
    for position in order {
      instant = max(instant, calls.at(position).start)
      instants.push((instant, position))
    }
  }

  instants.sort_by_int(((instant, _)) => instant)  // It's stable, so ties keep their part's order.
  instants.map(((_, position)) => position)
}
