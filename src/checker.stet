// Decides whether a history is linearizable. The searches aren't proved, so what they find has to
// pass the checks here, which are, before it becomes a verdict.
import ./definition { is_linearizable, is_ordering }
import ./evidence
import ./fault { Fault, is_refuted }
import ./finding { Finding }
import ./history { Call, Time, end_of_time }
import ./ordering
import ./part { Part }
import ./rows { Position, Rows }
import ./schedule { Findings, Searches }
import ./searching { Budget }
import ./separation { Key }

// Unless it `is_shortest`, a prefix that's shorter than the fault's may fail too.
pub data Violation { fault: Frozen<Fault>, is_shortest: Bool }

pub type Verdict =
  | linearizable(order: List<Position>)  // positions in the history's calls
  | not_linearizable(Violation)
  | undecided(keys: List<Key>)

// The calls have to be those of a well-formed history, as the parser and the recorder make. Inside
// a parallel loop, `run` has to be `schedule.run_all`, which gives the same verdict.
pub fn check(
  calls: Rows,
  budget: Budget = none,
  run: fn(Searches) -> List<Finding?> = schedule.run_until_fault,
) -> Verdict {
  claim is_justified(result, calls.all())

  combine(calls, schedule.search_keys(calls, budget, run))
}

pub spec fn is_justified(verdict: Verdict, calls: [Call]) -> Bool {
  match verdict {
    :linearizable(order) => is_ordering(calls, order, end_of_time)
    :not_linearizable(Violation { fault, is_shortest }) => {
      sample = fault.ground.calls()
      is_refuted(fault.ground)
        and (every call in sample { is_on(fault.key, call) })
        and evidence.stands_for(sample, calls, fault.end)
        and (not is_shortest or passes_before(calls, fault.end))
    }
    :undecided(_) => true
  }
}

spec fn is_on(key: Key, call: Call) -> Bool {
  call.object == key.object and match call.request {
    :add(element) | :remove(element) | :contains(element) => key.element == element
    else => key.element is none
  }
}

pub spec fn passes_before(calls: [Call], end: Time) -> Bool {
  every time: Time { time >= end or is_linearizable(calls, time) }
}

// One part that fails settles the matter, even if others are undecided. Each finding is checked
// here.
fn combine(calls: Rows, take findings: Findings) -> Verdict {
  claim is_justified(result, calls.all())

  Findings { first_fault, orders, undecided, may_fail_sooner } = take findings
  if first_fault is some(first) {
    is_shortest = undecided.is_empty() and not may_fail_sooner
    order = merge_before(first.end, calls, orders)
    sample = first.ground.rows()
    (is_fair, is_cleared) = ordering.both(
      calls.count(),
      () => evidence.is_fair(sample, calls, first.end),
      () => not is_shortest or clears_before(first.end, calls, order),
    )

    if not is_all_on(first.key, sample) { panic("the search was given calls on another key") }
    if not is_fair {
      panic("the search left out a call that could explain the fault")
    }

    if not is_cleared {
      panic("the search's ordering of the shorter prefix isn't valid")
    }

    return :not_linearizable(Violation { fault: first, is_shortest })
  }

  if not undecided.is_empty() { return :undecided(undecided) }
  order = separation.merge(orders, calls.count())
  if not ordering.is_valid(calls, order) { panic("the search found an ordering that isn't valid") }
  :linearizable(order)
}

fn is_all_on(key: Key, sample: Rows) -> Bool {
  claim if result {
    every call in sample.all() { is_on(key, call) }
  }

  for at in 0..sample.count() {
    if separation.key_of(sample.at(at)) != key { return false }
  }

  true
}

// Takes an order for each key, of the prefix that ends just before `end`, or of a longer one.
fn merge_before(end: Time, calls: Rows, take orders: List<List<Position>>) -> List<Position> {
  started = Part.whole(calls).up_to(end - 1).size
  for edit order in orders {
    order.truncate(order.find_where(position => position >= started) else order.size)
  }

  separation.merge(orders, started)
}

fn clears_before(end: Time, calls: Rows, order: [Position]) -> Bool {
  claim if result { passes_before(calls.all(), end) }

  last = end - 1
  if not ordering.is_valid(calls, order, last) { return false }
  prove every time: Time {
    if time <= last { is_linearizable(calls.all(), time) }
  } by {
    definition.shorter_prefixes_pass(calls.all(), last, time)
  }

  true
}
