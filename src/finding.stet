// Chooses the searches for one key: the quick ones and the scans first, and then the general one.
import ./fault { Fault }
import ./history { Time, end_of_time }
import ./part { Part }
import ./prefix
import ./quick
import ./room
import ./rows { Position, Rows }
import ./searching { Budget }
import ./separation { Key }
import ./stale

// What the search of one key came to. `cleared` is an order for the prefix that ends just before
// the fault, unless the budget ran out on that.
pub type Finding =
  | passed(order: List<Position>)
  | failed(fault: Frozen<Fault>, cleared: List<Position>?)
  | out_of_budget(Key)

pub fn Finding.fails_at(self) -> Time {
  if self is :failed(fault, _) { fault.end } else { end_of_time }
}

// Whether the key is decided, and any fault is known to be its first.
fn Finding.is_exact(self) -> Bool { self is :passed(_) | :failed(_, some(_)) }

// A key that's left `open` has yet to have its general search. If a scan found a fault in it, that
// search says whether a shorter prefix fails.
pub type Look = settled(Finding) | open(Open, scanned: Frozen<Fault>?)

// Where a key's calls are, for a later search to try.
pub type Open = List<Position>

// A search of this many calls is over too soon to be worth dropping.
const few_calls = 8

// Does what's quick.
pub fn first_look(part: Part, is_narrow: Bool, budget: Budget) -> Look {
  if searching.allows_quick(budget) {
    if search_quickly(part, is_narrow) is some(finding) { return :settled(finding) }
    if scan(part) is some(fault) { return :open(part.all_positions(), fault) }
  }

  if part.size <= few_calls {
    finding = search_generally(part, budget)
    if finding.is_exact() { return :settled(finding) }
  }

  :open(part.all_positions(), none)
}

fn search_quickly(part: Part, is_narrow: Bool) -> Finding? {
  if not is_narrow { return none }
  match quick.search(part) {
    :order(order) => :passed(part.to_positions(order))
    :fault(found, order) =>
      :failed(Fault.of(part, found.end, :tail(found.tail, found.calls)), part.to_positions(order))
    :nothing => none
  }
}

// Finds a fault that takes no search.
fn scan(part: Part) -> Frozen<Fault>? {
  if stale.first(part) is some(read) {
    rows = Rows.of(read.calls)
    Fault.of(part, read.end, if read.is_late { :late_stale_read(rows) } else { :stale_read(rows) })
  } else {
    full = try room.first_wrong_full(part)
    Fault.of(part, full.end, :wrong_full(take full.calls))
  }
}

fn search_generally(part: Part, budget: Budget) -> Finding {
  calls = part.list()
  var steps = searching.steps_for(calls.size, budget)
  match searching.search(calls, edit steps) {
    :found(order) => :passed(order.map(index => part.position(index)))
    :impossible(suspect) => {
      failing = prefix.shortest_failing(calls, suspect, budget)
      cleared = failing.cleared.map(order => order.map(index => part.position(index)))
      :failed(Fault.of(part, failing.end, :search(take failing.refuted)), cleared)
    }
    :out_of_budget => :out_of_budget(separation.key_of(part.at(0)))
  }
}

// A key only matters up to the horizon, and may be far easier to order that far. But the whole of
// its calls can be far easier to decide than a prefix too, so each gets a brief try first.
pub fn search_before(part: Part, horizon: Time, budget: Budget) -> Finding {
  if part.is_over_by(horizon) or not searching.allows_quick(budget) {
    return search_generally(part, budget)
  }

  before = part.up_to(horizon - 1)
  if quick_order(before) is some(order) { return :passed(order) }

  brief = min(
    brief_steps + searching.steps_per_call * before.size,
    searching.steps_for(before.size, budget),
  )
  var best = Finding.out_of_budget(separation.key_of(part.at(0)))
  for limit in [some(brief), budget] {
    for calls in [before, part] {
      finding = search_generally(calls, limit)
      if finding.is_exact() { return finding }
      if finding.fails_at() < best.fails_at() { best = finding }
    }
  }

  best
}

const brief_steps = 1_000_000

// The order that `check` would find at once, if the history ended where this prefix does.
fn quick_order(part: Part) -> List<Position>? {
  rows = part.rows()
  if rows.has_narrow_times() and quick.search(Part.whole(rows)) is :order(order) {
    part.to_positions(order)
  } else {
    none
  }
}
