// Decides whether a history is linearizable.
import ./definition { is_linearizable, is_ordering }
import ./evidence
import ./history { Call, Time, end_of_time }
import ./ordering
import ./part { Index, Part }
import ./prefix
import ./quick { Fault }
import ./rows { Position, Rows }
import ./searching { Budget }
import ./separation { Key }
import ./tail

// The calls on `key` can't be ordered in the prefix that ends with the return at `end`. The general
// search found that out from the `evidence`. There's a `fault` if that's a long history's tail.
pub data Violation {
  key: Key,
  end: Time,
  is_shortest: Bool,
  evidence: Rows = Rows.new(),
  fault: Fault? = none,
}

pub type Verdict =
  | linearizable(order: List<Position>)  // positions in the history's calls
  | not_linearizable(Violation)
  | undecided(keys: List<Key>)

// What the search of one key came to.
type Finding = passed(List<Position>) | failed(Failure) | undecided(Key)

// If the violation is the shortest, `order` is for the prefix that ends just before it.
type Failure { violation: Violation, order: List<Position> }
  claim searching.refutes(@violation.evidence.all())

// The calls have to be those of a well-formed history, as the parser and the recorder make.
pub fn check(calls: Rows, budget: Budget = none) -> Verdict {
  claim is_justified(result, calls.all())

  may_hurry = searching.allows_quick(budget) and calls.has_narrow_times()
  combine(calls, separation.map_parts(calls, part => check_part(part, budget, may_hurry)))
}

pub spec fn is_justified(verdict: Verdict, calls: [Call]) -> Bool {
  match verdict {
    :linearizable(order) => is_ordering(calls, order, end_of_time)
    :not_linearizable(violation) => {
      sample = violation.evidence.all()
      searching.refutes(sample)
        and (every call in sample { is_on(violation.key, call) })
        and evidence.stands_for(sample, calls, violation.end)
        and (not violation.is_shortest or passes_before(calls, violation.end))
    }
    :undecided(_) => true
  }
}

spec fn is_on(key: Key, call: Call) -> Bool {
  call.object == key.object and match call.request {
    :add(element) | :remove(element) | :contains(element) => key.element == element
    else => key.element is none
  }
}

pub spec fn passes_before(calls: [Call], end: Time) -> Bool {
  every time: Time { time >= end or is_linearizable(calls, time) }
}

fn check_part(part: Part, budget: Budget, may_hurry: Bool) -> Finding {
  key = separation.key_of(part.at(0))
  if may_hurry {
    match quick.search(part) {
      :order(order) => return :passed(part.to_positions(order))
      :fault(fault, order) => {
        refuted = Rows.of(tail.calls_in(fault.tail))
        violation = Violation { key, end: fault.end, is_shortest: true, evidence: refuted, fault }
        return :failed(Failure { violation, order: part.to_positions(order) })
      }
      :nothing => {}
    }
  }

  calls = part.list()
  var steps = searching.steps_for(calls.size, budget)
  match searching.search(calls, edit steps) {
    :found(order) => :passed(order.map(index => part.position(index)))
    :impossible(suspect) => {
      failing = prefix.shortest_failing(calls, suspect, budget)
      violation = Violation {
        key,
        end: failing.end,
        is_shortest: failing.is_shortest(),
        evidence: failing.refuted,
      }

      order = (failing.cleared else []).map(index => part.position(index))
      :failed(Failure { violation, order })
    }
    :out_of_budget => :undecided(key)
  }
}

// One part that fails settles the matter, even if others are undecided. Each finding is checked
// here.
fn combine(calls: Rows, take findings: List<Finding>) -> Verdict {
  claim is_justified(result, calls.all())

  var orders = List<List<Position>>(), violations = List<Violation>(), undecided = List<Key>()
  for finding in take findings {
    invariant every violation in violations { searching.refutes(violation.evidence.all()) }

    match take finding {
      :passed(order) => orders.push(order)
      :failed(Failure { violation, order }) => {
        violations.push(violation)
        orders.push(order)
      }
      :undecided(key) => undecided.push(key)
    }
  }

  if violations.min_by(violation => violation.end) is some(first) {
    is_shortest = undecided.is_empty() and violations.all(violation => violation.is_shortest)
    order = merge_before(first.end, calls, orders)
    (is_fair, is_cleared) = ordering.both(
      calls.count(),
      () => evidence.is_fair(first.evidence, calls, first.end),
      () => not is_shortest or clears_before(first.end, calls, order),
    )

    if not first.has_one_key() { panic("the search was given calls on another key") }
    if not is_fair {
      panic("the search left out a call that could explain the fault")
    }

    if not is_cleared {
      panic("the search's ordering of the shorter prefix isn't valid")
    }

    return :not_linearizable(Violation { ..first, is_shortest })
  }

  if not undecided.is_empty() { return :undecided(undecided) }
  order = separation.merge(orders, calls.count())
  if not ordering.is_valid(calls, order) { panic("the search found an ordering that isn't valid") }
  :linearizable(order)
}

fn Violation.has_one_key(self) -> Bool {
  claim if result {
    every call in @evidence.all() { is_on(@key, call) }
  }

  for at in 0..@evidence.count() {
    if separation.key_of(@evidence.at(at)) != @key { return false }
  }

  true
}

// Takes an order for each key, of the prefix that ends just before `end`, or of a longer one.
fn merge_before(end: Time, calls: Rows, take orders: List<List<Position>>) -> List<Position> {
  started = Part.whole(calls).up_to(end - 1).size
  for edit order in orders {
    order.truncate(order.find_where(position => position >= started) else order.size)
  }

  separation.merge(orders, started)
}

fn clears_before(end: Time, calls: Rows, order: [Position]) -> Bool {
  claim if result { passes_before(calls.all(), end) }

  last = end - 1
  if not ordering.is_valid(calls, order, last) { return false }
  prove every time: Time {
    if time <= last { is_linearizable(calls.all(), time) }
  } by {
    definition.shorter_prefixes_pass(calls.all(), last, time)
  }

  true
}
