// Tries the quick search for a key's kind. Each finds the order that the general search would, or
// gets stuck. Then it's run on prefixes, to see where it first does, and tail.stet is asked whether
// that prefix really fails.
import ./history { Capacity, Time }
import ./interleaving
import ./pairing { Handover, Pairing }
import ./part { Index, Part }
import ./quick_queue { Search }
import ./quick_register
import ./quick_set
import ./relay { Course }
import ./ring_search
import ./rows
import ./searching
import ./tail { Sampled }

// The shortest prefix that fails ends at `end`. It has `calls` calls, and the tail fails too.
pub data TailFault { end: Time, calls: Size, tail: List<Sampled> }

// A fault comes with an order for the prefix that ends just before it.
pub type Finding = order(List<Index>) | fault(TailFault, List<Index>) | nothing

// The part's times have to be narrow.
pub fn search(part: Part, course: Course = Course {}) -> Finding {
  claim if result is :fault(fault, _) { searching.refutes(tail.calls_in(fault.tail)) }

  match part.at(0).op.verb.kind {
    :set => {
      :order(quick_set.search(part, searching.steps_per_call * part.size) else return :nothing)
    }
    :register => search_register(part, course)
    :queue => if part.at(0).capacity() is some(capacity) {
      search_roomy(part, capacity, course)
    } else {
      search_unbounded(part, course)
    }
  }
}

// A capacity that's never reached makes no difference. Any other is left to the general search.
fn search_roomy(part: Part, capacity: Capacity, course: Course) -> Finding {
  claim if result is :fault(fault, _) { searching.refutes(tail.calls_in(fault.tail)) }

  if any index in 0..part.size { part.at(index).op is :refused } { return :nothing }
  finding = search_unbounded(part, course)
  if finding is :order(order) | :fault(_, order)
      and ring_search.stays_within(
        capacity,
        order.size,
        at => part.at(order[at]).op.verb is :enqueue,
      ) {
    finding
  } else {
    :nothing
  }
}

fn search_unbounded(part: Part, course: Course) -> Finding {
  claim if result is :fault(fault, _) { searching.refutes(tail.calls_in(fault.tail)) }

  match search_queue(part, course) {
    :handovers(handovers) => :order(interleaving.order_of(handovers, part.size))
    :fault(fault, handovers) => :fault(fault, interleaving.order_of(handovers, fault.calls))
    :nothing => :nothing
  }
}

fn search_register(part: Part, course: Course) -> Finding {
  race = quick_register.search(part, course)
  if race.is_finished() { return :order(race.moves.flatten()) }

  slow = quick_register.search(part, course.slowly(), race.last)
  if slow.is_finished() { return :order(race.then(slow).moves.flatten()) }

  state = slow.well_before_end()
  start = if state.next == 0 { 0 } else { part.at(state.next - 1).start }
  end = first_stuck(start, time => {
    quick_register.search(part.up_to(time), course, state).is_finished()
  }) else return :nothing

  fault = fault_at(part, end, [], course) else return :nothing
  var moves = take race.moves
  moves.extend(slow.moves_well_before_end())
  moves.append(quick_register.search(part.up_to(end - 1), course, state).moves)
  :fault(fault, moves.flatten())
}

// The order is made once the pairing has been dropped, so that the two aren't in memory together.
type QueueFinding = handovers(List<Handover>) | fault(TailFault, List<Handover>) | nothing

fn search_queue(part: Part, course: Course) -> QueueFinding {
  pairing = Pairing.of(part) else return :nothing
  queue = Search.new(part, pairing)
  race = queue.run(course)
  if race.is_finished() { return :handovers(queue.handovers(race)) }

  slow = queue.run(course.slowly(), race.last)
  if slow.is_finished() { return :handovers(queue.handovers(race.then(slow))) }

  rest = queue.rest_after(slow.well_before_end())
  end = first_stuck(rest.start, time => rest.moves_up_to(time, course) is not none)
    else return :nothing
  fault = fault_at(part, end, rest.values_up_to(end), course) else return :nothing
  var moves = take race.moves
  moves.extend(slow.moves_well_before_end())
  :fault(fault, rest.handovers_up_to(end - 1, moves, course))
}

// Returns a time at which `can_reach` is false, though it's true just before. It gallops from
// `start`.
fn first_stuck(start: Time, can_reach: fn(Time) -> Bool) -> Time? {
  if not can_reach(start) { return none }

  var low = start, stride = 64
  while can_reach(low + stride) {
    low += stride
    stride *= 2
    if low > rows.narrow_end_of_time { return none }
  }

  while stride > 1 {
    stride /= 2
    if can_reach(low + stride) { low += stride }
  }

  low + 1
}

fn fault_at(part: Part, end: Time, suspects: [Int], course: Course) -> TailFault? {
  prefix = part.up_to(end)
  TailFault { end, calls: prefix.size, tail: try tail.failing(prefix, suspects, course.margin) }
}
