// Decides whether a history is linearizable.
import ./definition { is_linearizable, is_ordering }
import ./evidence
import ./history { Call, Time, end_of_time }
import ./ordering
import ./part { Index, Part }
import ./prefix
import ./quick { Fault }
import ./room
import ./rows { Position, Rows }
import ./searching { Budget }
import ./separation { Key }
import ./stale
import ./tail

// How calls are known to have no order. Only the first takes a search.
pub type Ground = search | stale_read | wrong_full

// The calls on `key` can't be ordered in the prefix that ends with the return at `end`, since those
// in the `evidence` can't. There's a `fault` if it's a long history's tail.
pub data Violation {
  key: Key,
  end: Time,
  is_shortest: Bool,
  evidence: Rows = Rows.new(),
  fault: Fault? = none,
  ground: Ground = :search,
}

pub type Verdict =
  | linearizable(order: List<Position>)  // positions in the history's calls
  | not_linearizable(Violation)
  | undecided(keys: List<Key>)

// What the search of one key came to.
type Finding = passed(List<Position>) | failed(Failure) | undecided(Open)

// Where a key's calls are, for another search to try.
type Open = List<Position>

// If the violation is the shortest, `order` is for the prefix that ends just before it.
type Failure { violation: Violation, order: List<Position> }
  claim is_refuted(@violation)

// The calls have to be those of a well-formed history, as the parser and the recorder make.
pub fn check(calls: Rows, budget: Budget = none) -> Verdict {
  claim is_justified(result, calls.all())

  if not searching.allows_quick(budget) {
    return combine(calls, separation.map_parts(calls, part => search_generally(part, budget)))
  }

  is_narrow = calls.has_narrow_times()
  var findings = separation.map_parts(calls, part => search_quickly(part, is_narrow))
  var open: List<Open> =
    findings.filter_map(finding => if finding is :undecided(positions) { positions } else { none })
  findings.retain(finding => finding is not :undecided(_))

  early = check_early(calls, edit findings, edit open, budget)
  if early is some(:not_linearizable(violation)) and violation.is_shortest {
    return :not_linearizable(violation)
  }

  // The whole of a key's calls can be easier to decide than a prefix.
  findings.append(map_open(calls, open, part => search_generally(part, budget)))
  verdict = combine(calls, findings)
  if verdict is :undecided(_) { early else verdict } else { verdict }
}

pub spec fn is_justified(verdict: Verdict, calls: [Call]) -> Bool {
  match verdict {
    :linearizable(order) => is_ordering(calls, order, end_of_time)
    :not_linearizable(violation) => {
      sample = violation.evidence.all()
      is_refuted(violation)
        and (every call in sample { is_on(violation.key, call) })
        and evidence.stands_for(sample, calls, violation.end)
        and (not violation.is_shortest or passes_before(calls, violation.end))
    }
    :undecided(_) => true
  }
}

spec fn is_refuted(violation: Violation) -> Bool {
  sample = violation.evidence.all()
  if violation.ground is :search {
    searching.refutes(sample)
  } else {
    not is_linearizable(sample, end_of_time)
  }
}

spec fn is_on(key: Key, call: Call) -> Bool {
  call.object == key.object and match call.request {
    :add(element) | :remove(element) | :contains(element) => key.element == element
    else => key.element is none
  }
}

pub spec fn passes_before(calls: [Call], end: Time) -> Bool {
  every time: Time { time >= end or is_linearizable(calls, time) }
}

fn search_quickly(part: Part, is_narrow: Bool) -> Finding {
  if not is_narrow { return :undecided(part.all_positions()) }
  match quick.search(part) {
    :order(order) => :passed(part.to_positions(order))
    :fault(fault, order) => {
      key = separation.key_of(part.at(0))
      refuted = Rows.of(tail.calls_in(fault.tail))
      violation = Violation { key, end: fault.end, is_shortest: true, evidence: refuted, fault }
      :failed(Failure { violation, order: part.to_positions(order) })
    }
    :nothing => :undecided(part.all_positions())
  }
}

// Finds a fault that takes no search. It's only the shortest if the key passes until then, which is
// for `check_early` to find out.
fn find_plain(part: Part) -> Failure? {
  (end, refuted, ground) = if stale.first(part) is some(read) {
    (read.end, Rows.of(read.calls), Ground.stale_read)
  } else {
    full = try room.first_wrong_full(part)
    (full.end, take full.calls, Ground.wrong_full)
  }

  key = separation.key_of(part.at(0))
  Failure {
    violation: Violation { key, end, is_shortest: true, evidence: refuted, ground },
    order: [],
  }
}

fn search_generally(part: Part, budget: Budget) -> Finding {
  calls = part.list()
  var steps = searching.steps_for(calls.size, budget)
  match searching.search(calls, edit steps) {
    :found(order) => :passed(order.map(index => part.position(index)))
    :impossible(suspect) => {
      failing = prefix.shortest_failing(calls, suspect, budget)
      violation = Violation {
        key: separation.key_of(part.at(0)),
        end: failing.end,
        is_shortest: failing.is_shortest(),
        evidence: failing.refuted,
      }

      order = (failing.cleared else []).map(index => part.position(index))
      :failed(Failure { violation, order })
    }
    :out_of_budget => :undecided(part.all_positions())
  }
}

fn map_open<R: Owned>(calls: Rows, open: [Open], handle: pure fn(Part) -> R) -> List<R> {
  sizes: List<Size> = open.map(positions => positions.size)
  separation.map_by_size(sizes, number => handle(Part.of(calls, open[number])))
}

// After a plain fault, the open keys only matter up to the first fault, and may be far easier to
// order that far. A quick search can't say whether a read that it blames is stale, so any counts.
// A key that turns out to fail sooner is settled, so that it isn't searched again.
fn check_early(
  calls: Rows,
  edit settled: List<Finding>,
  edit open: List<Open>,
  budget: Budget,
) -> Verdict? {
  claim if result is some(verdict) { is_justified(verdict, calls.all()) }

  if open.is_empty() { return none }
  plain_faults = map_open(calls, open, part => find_plain(part)).filter_map(failure => failure)
  known = plain_faults.map(failure => failure.violation)
    + settled.filter_map(finding => finding.violation())
  first = try known.min_by(violation => violation.end)
  if plain_faults.is_empty() and not first.blames_a_read() { return none }

  found = map_open(calls, open, part => search_up_to(part, first.end - 1, budget))
  verdict = combine(calls, settled + found + plain_faults.map(failure => Finding.failed(failure)))
  for at, finding in reverse found {
    if finding is :failed(_) {
      open.swap_remove(at)
      settled.push(finding)
    }
  }

  verdict
}

fn Finding.violation(self) -> Violation? {
  if self is :failed(failure) { failure.violation } else { none }
}

fn Violation.blames_a_read(self) -> Bool {
  @evidence.list().any(call => call.end() == @end and call.request is :read)
}

// Passes a key's prefix whenever `check` would, if the history ended there.
fn search_up_to(part: Part, time: Time, budget: Budget) -> Finding {
  rows = part.up_to(time).rows()
  if rows.count() == 0 { return :passed([]) }
  if rows.has_narrow_times() and quick.search(Part.whole(rows)) is :order(order) {
    return :passed(part.to_positions(order))
  }

  var steps = searching.steps_for(rows.count(), budget)
  match searching.search(rows.list(), edit steps) {
    :found(order) => :passed(order.map(index => part.position(index)))
    :impossible(_) => search_generally(part, budget)
    :out_of_budget => :undecided(part.all_positions())
  }
}

// One part that fails settles the matter, even if others are undecided. Each finding is checked
// here.
fn combine(calls: Rows, take findings: List<Finding>) -> Verdict {
  claim is_justified(result, calls.all())

  var orders = List<List<Position>>(), violations = List<Violation>(), undecided = List<Key>()
  for finding in take findings {
    invariant every violation in violations { is_refuted(violation) }

    match take finding {
      :passed(order) => orders.push(order)
      :failed(Failure { violation, order }) => {
        violations.push(violation)
        orders.push(order)
      }
      :undecided(positions) => undecided.push(separation.key_of(calls.at(positions[0])))
    }
  }

  if violations.min_by(violation => violation.end) is some(first) {
    is_shortest = undecided.is_empty() and violations.all(violation => violation.is_shortest)
    order = merge_before(first.end, calls, orders)
    (is_fair, is_cleared) = ordering.both(
      calls.count(),
      () => evidence.is_fair(first.evidence, calls, first.end),
      () => not is_shortest or clears_before(first.end, calls, order),
    )

    if not first.has_one_key() { panic("the search was given calls on another key") }
    if not is_fair {
      panic("the search left out a call that could explain the fault")
    }

    if not is_cleared {
      panic("the search's ordering of the shorter prefix isn't valid")
    }

    return :not_linearizable(Violation { ..first, is_shortest })
  }

  if not undecided.is_empty() { return :undecided(undecided) }
  order = separation.merge(orders, calls.count())
  if not ordering.is_valid(calls, order) { panic("the search found an ordering that isn't valid") }
  :linearizable(order)
}

fn Violation.has_one_key(self) -> Bool {
  claim if result {
    every call in @evidence.all() { is_on(@key, call) }
  }

  for at in 0..@evidence.count() {
    if separation.key_of(@evidence.at(at)) != @key { return false }
  }

  true
}

// Takes an order for each key, of the prefix that ends just before `end`, or of a longer one.
fn merge_before(end: Time, calls: Rows, take orders: List<List<Position>>) -> List<Position> {
  started = Part.whole(calls).up_to(end - 1).size
  for edit order in orders {
    order.truncate(order.find_where(position => position >= started) else order.size)
  }

  separation.merge(orders, started)
}

fn clears_before(end: Time, calls: Rows, order: [Position]) -> Bool {
  claim if result { passes_before(calls.all(), end) }

  last = end - 1
  if not ordering.is_valid(calls, order, last) { return false }
  prove every time: Time {
    if time <= last { is_linearizable(calls.all(), time) }
  } by {
    definition.shorter_prefixes_pass(calls.all(), last, time)
  }

  true
}
