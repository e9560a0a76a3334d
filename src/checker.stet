// Decides whether a history is linearizable.
import parallel
import ./definition { is_linearizable, is_ordering }
import ./evidence
import ./fault { Fault, is_refuted }
import ./finding { Finding, Open, first_look, search_before }
import ./history { Call, Time, end_of_time }
import ./ordering
import ./part { Part }
import ./rows { Position, Rows }
import ./searching { Budget }
import ./separation { Key, Parts }
import ./turns

// Unless it `is_shortest`, a prefix that's shorter than the fault's may fail too.
pub data Violation { fault: Frozen<Fault>, is_shortest: Bool }

pub type Verdict =
  | linearizable(order: List<Position>)  // positions in the history's calls
  | not_linearizable(Violation)
  | undecided(keys: List<Key>)

// What the searches of a history's keys have come to.
data Findings {
  first_fault: Frozen<Fault>? = none,
  // Each is for a key's calls up to the first fault, or further.
  orders: List<List<Position>> = [],
  undecided: List<Key> = [],
  // Whether a key failed, and the budget ran out on whether it fails sooner.
  may_fail_sooner: Bool = false,
}

fn Findings.add(edit self, take finding: Finding) {
  match take finding {
    :passed(order) => @orders.push(order)
    :failed(fault, cleared) => {
      @add_fault(fault)
      if take cleared is some(order) { @orders.push(order) } else { @may_fail_sooner = true }
    }
    :out_of_budget(key) => @undecided.push(key)
  }
}

// If a scan and a search blame the same line, the scan's fault comes first, and is kept.
fn Findings.add_fault(edit self, take fault: Frozen<Fault>) {
  if fault.end < @horizon() { @first_fault = fault }
}

// The *horizon* is where the first fault so far ends. Nothing after it can change the verdict.
fn Findings.horizon(self) -> Time { @first_fault?.end else end_of_time }

// The calls have to be those of a well-formed history, as the parser and the recorder make.
pub fn check(calls: Rows, budget: Budget = none) -> Verdict {
  claim is_justified(result, calls.all())

  combine(calls, search_keys(calls, budget, (open, horizon) => {
    turns.map_until_fault(
      open.map(positions => calls.at(positions[0]).start),
      number => search_before(Part.of(calls, open[number]), horizon, budget),
      finding => finding.fails_at(),
    )
  }))
}

// Gives the same verdict inside a parallel loop, where a search can't be dropped once it has begun.
pub fn check_in_loop(calls: Rows, budget: Budget) -> Verdict {
  claim is_justified(result, calls.all())

  combine(calls, search_keys(calls, budget, (open, horizon) => {
    parallel.map(open, positions => some(search_before(Part.of(calls, positions), horizon, budget)))
  }))
}

// Takes the keys in the order that they're first called, until that's after a fault. `search` gets
// those that are open, with the horizon, and may skip any that begin after a sooner fault.
fn search_keys(
  calls: Rows,
  budget: Budget,
  search: fn([Open], Time) -> List<Finding?>,
) -> Findings {
  parts = Parts.of(calls)
  is_narrow = calls.has_narrow_times()
  var findings = Findings {}, open = List<Open>(), next = 0
  while next < parts.count() {
    (start, end) = (parts.start(next), parts.batch_end(next))

    // Even a quick search of a crowd is slow, so it waits for the keys that were over before it.
    if parts.has_crowd(next, end) {
      over =
        open.find_where(positions => not Part.of(calls, positions).is_over_by(start)) else open.size
      settle(calls, open[..over], edit findings, search)
      open.remove_range(0, over)
    }

    if findings.horizon() < start { break }
    looks = parts.map(next, end, part => first_look(part, is_narrow, budget))
    for look in take looks {
      match take look {
        :settled(finding) => findings.add(finding)
        :open(positions, scanned) => {
          open.push(positions)
          if take scanned is some(fault) { findings.add_fault(fault) }
        }
      }
    }

    next = end
  }

  settle(calls, open, edit findings, search)
  findings
}

// Adds a finding for each of the keys that's first called before every fault. No other could fail
// sooner, so it doesn't matter if they're undecided.
fn settle(
  calls: Rows,
  open: [Open],
  edit findings: Findings,
  search: fn([Open], Time) -> List<Finding?>,
) {
  known = findings.horizon()
  var found = search(begun_before(known, calls, open), known)
  horizon = min(known, found.filter_map(finding => finding?.fails_at()).min() else known)
  for edit finding in found[..begun_before(horizon, calls, open).size] {
    findings.add(finding.take() else panic("a key that begins before every fault is searched"))
  }
}

fn begun_before(time: Time, calls: Rows, open: [Open]) -> [Open] {
  open[..open.partition_point(positions => calls.at(positions[0]).start < time)]
}

pub spec fn is_justified(verdict: Verdict, calls: [Call]) -> Bool {
  match verdict {
    :linearizable(order) => is_ordering(calls, order, end_of_time)
    :not_linearizable(Violation { fault, is_shortest }) => {
      sample = fault.ground.calls()
      is_refuted(fault.ground)
        and (every call in sample { is_on(fault.key, call) })
        and evidence.stands_for(sample, calls, fault.end)
        and (not is_shortest or passes_before(calls, fault.end))
    }
    :undecided(_) => true
  }
}

spec fn is_on(key: Key, call: Call) -> Bool {
  call.object == key.object and match call.request {
    :add(element) | :remove(element) | :contains(element) => key.element == element
    else => key.element is none
  }
}

pub spec fn passes_before(calls: [Call], end: Time) -> Bool {
  every time: Time { time >= end or is_linearizable(calls, time) }
}

// One part that fails settles the matter, even if others are undecided. Each finding is checked
// here.
fn combine(calls: Rows, take findings: Findings) -> Verdict {
  claim is_justified(result, calls.all())

  Findings { first_fault, orders, undecided, may_fail_sooner } = take findings
  if first_fault is some(first) {
    is_shortest = undecided.is_empty() and not may_fail_sooner
    order = merge_before(first.end, calls, orders)
    sample = first.ground.rows()
    (is_fair, is_cleared) = ordering.both(
      calls.count(),
      () => evidence.is_fair(sample, calls, first.end),
      () => not is_shortest or clears_before(first.end, calls, order),
    )

    if not is_all_on(first.key, sample) { panic("the search was given calls on another key") }
    if not is_fair {
      panic("the search left out a call that could explain the fault")
    }

    if not is_cleared {
      panic("the search's ordering of the shorter prefix isn't valid")
    }

    return :not_linearizable(Violation { fault: first, is_shortest })
  }

  if not undecided.is_empty() { return :undecided(undecided) }
  order = separation.merge(orders, calls.count())
  if not ordering.is_valid(calls, order) { panic("the search found an ordering that isn't valid") }
  :linearizable(order)
}

fn is_all_on(key: Key, sample: Rows) -> Bool {
  claim if result {
    every call in sample.all() { is_on(key, call) }
  }

  for at in 0..sample.count() {
    if separation.key_of(sample.at(at)) != key { return false }
  }

  true
}

// Takes an order for each key, of the prefix that ends just before `end`, or of a longer one.
fn merge_before(end: Time, calls: Rows, take orders: List<List<Position>>) -> List<Position> {
  started = Part.whole(calls).up_to(end - 1).size
  for edit order in orders {
    order.truncate(order.find_where(position => position >= started) else order.size)
  }

  separation.merge(orders, started)
}

fn clears_before(end: Time, calls: Rows, order: [Position]) -> Bool {
  claim if result { passes_before(calls.all(), end) }

  last = end - 1
  if not ordering.is_valid(calls, order, last) { return false }
  prove every time: Time {
    if time <= last { is_linearizable(calls.all(), time) }
  } by {
    definition.shorter_prefixes_pass(calls.all(), last, time)
  }

  true
}
