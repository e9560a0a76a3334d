// Decides whether a history is linearizable.
import ./definition { is_ordering }
import ./history { Time, end_of_time }
import ./ordering
import ./part { Index, Part }
import ./prefix
import ./quick { Fault }
import ./rows { Position, Rows }
import ./searching { Budget }
import ./separation { Key }

// The calls on `key` can't be ordered in the prefix that ends with the return at `end`. There's a
// `fault` if that was shown by a few of a long history's calls.
pub data Violation { key: Key, end: Time, is_shortest: Bool, fault: Fault? = none }

pub type Verdict =
  | linearizable(order: List<Position>)  // positions in the history's calls
  | not_linearizable(Violation)
  | undecided(keys: List<Key>)

// The calls have to be those of a well-formed history, as the parser and the recorder make.
pub fn check(calls: Rows, budget: Budget = none) -> Verdict {
  claim if result is :linearizable(order) { is_ordering(calls.all(), order, end_of_time) }

  may_hurry = calls.has_narrow_times()
  verdict = combine(calls, separation.map_parts(calls, part => check_part(part, budget, may_hurry)))
  if verdict is :linearizable(order) and not ordering.is_valid(calls, order) {
    panic("the search found an ordering that isn't valid")
  }

  verdict
}

fn check_part(part: Part, budget: Budget, may_hurry: Bool) -> Verdict {
  key = separation.key_of(part.at(0))
  if may_hurry and searching.allows_quick(part.size, budget) {
    match quick.search(part) {
      :order(order) => return :linearizable(part.to_positions(order))
      :fault(fault) => {
        return :not_linearizable(Violation { key, end: fault.end, is_shortest: true, fault })
      }
      :nothing => {}
    }
  }

  calls = part.list()
  var steps = searching.steps_for(calls.size, budget)
  match searching.search(calls, edit steps) {
    :found(order) => :linearizable(order.map(index => part.position(index)))
    :impossible(suspect) => {
      failing = prefix.shortest_failing(calls, suspect, budget)
      :not_linearizable(Violation { key, end: failing.end, is_shortest: failing.is_shortest })
    }
    :out_of_budget => :undecided([key])
  }
}

// One part that fails settles the matter, even if others are undecided.
fn combine(calls: Rows, take verdicts: List<Verdict>) -> Verdict {
  var orders = List<List<Position>>(), violations = List<Violation>(), undecided = List<Key>()
  for verdict in take verdicts {
    match take verdict {
      :linearizable(order) => orders.push(order)
      :not_linearizable(violation) => violations.push(violation)
      :undecided(keys) => undecided.append(keys)
    }
  }

  if violations.min_by(violation => violation.end) is some(first) {
    is_shortest = undecided.is_empty() and violations.all(violation => violation.is_shortest)
    return :not_linearizable(Violation { ..first, is_shortest })
  }

  if undecided.is_empty() {
    :linearizable(separation.merge(orders, calls.count()))
  } else {
    :undecided(undecided)
  }
}
