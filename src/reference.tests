// A simple checker, to compare the real one with. It has no quick searches, scans or scheduling,
// and separates, merges and sorts in the plainest way. But it calls the program's own general
// search, prefix search and check of an ordering, so it can't judge those. plain.tests is for that.
import ./checker { Verdict, Violation }
import ./history { Call, Time }
import ./ordering
import ./prefix
import ./rows { Position, Rows }
import ./searching
import ./separation { Key }

// What a verdict tells a user, whichever search it came from.
pub type Conclusion =
  | linearizable(order: List<Position>)
  | not_linearizable(Blame)
  | undecided(keys: List<Key>)

pub data Blame { key: Key, end: Time, is_shortest: Bool }

pub fn conclusion_of(verdict: Verdict) -> Conclusion {
  match verdict {
    :linearizable(order) => :linearizable(order)
    :not_linearizable(Violation { fault, is_shortest }) =>
      :not_linearizable(Blame { key: fault.key, end: fault.end, is_shortest })
    :undecided(keys) => :undecided(keys)
  }
}

pub fn key_of(call: Call) -> Key {
  element: Int? = if call.request is :add(n) | :remove(n) | :contains(n) { n } else { none }
  Key { object: call.object, element }
}

pub fn separate(calls: [Call]) -> Map<Key, List<Position>> {
  List.filled_by(calls.size, at => Position(at)).group_by(position => key_of(calls[position]))
}

// The general search's order for one key's calls, or none if there isn't one.
pub fn order_of(calls: [Call]) -> List<Position>? {
  var steps = searching.steps_for(calls.size, none)
  match searching.search(calls, edit steps) {
    :found(order) => order.map(at => Position(at))
    :impossible(_) => none
    :out_of_budget => panic("the sample is too hard")
  }
}

pub fn is_valid(calls: [Call], order: [Position]) -> Bool {
  ordering.is_valid(Rows.of(calls), order)
}

pub fn merge(calls: [Call], orders: [List<Position>]) -> List<Position> {
  var instants = List<(Time, Position)>()
  for order in orders {
    var instant: Time = 0
    for position in order {
      instant = max(instant, calls[position].start)
      instants.push((instant, position))
    }
  }

  instants.sorted_by(((instant, _)) => instant).map(((_, position)) => position)
}

pub fn check(calls: [Call]) -> Conclusion {
  var orders = List<List<Position>>(), blames = List<Blame>()
  for key, positions in separate(calls) {
    own = positions.map(position => calls[position])
    if order_of(own) is some(order) {
      orders.push(order.map(at => positions[at]))
    } else {
      failing = prefix.shortest_failing(own, 0, none)
      blames.push(Blame { key, end: failing.end, is_shortest: failing.cleared is not none })
    }
  }

  if blames.min_by(blame => blame.end) is some(first) { return :not_linearizable(first) }

  :linearizable(merge(calls, orders))
}
