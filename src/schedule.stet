// Decides when each key is searched. Keys are taken in the order that they're first called. One
// that's first called after a fault can't fail sooner, so its search is never begun, or is dropped
// once that fault is found.
import cores
import parallel
import tasks
import ./fault { Fault }
import ./finding { Finding, Open, first_look, search_before }
import ./history { Time, end_of_time }
import ./part { Part }
import ./rows { Position, Rows }
import ./searching { Budget }
import ./separation { Key, Parts }

// What the searches of a history's keys have come to.
pub data Findings {
  first_fault: Frozen<Fault>? = none,
  // Each is for a key's calls up to the first fault, or further.
  orders: List<List<Position>> = [],
  undecided: List<Key> = [],
  // Whether a key failed, and the budget ran out on whether it fails sooner.
  may_fail_sooner: Bool = false,
}

fn Findings.add(edit self, take finding: Finding) {
  match take finding {
    :passed(order) => @orders.push(order)
    :failed(fault, cleared) => {
      @add_fault(fault)
      if take cleared is some(order) { @orders.push(order) } else { @may_fail_sooner = true }
    }
    :out_of_budget(key) => @undecided.push(key)
  }
}

// If a scan and a search blame the same line, the scan's fault comes first, and is kept.
fn Findings.add_fault(edit self, take fault: Frozen<Fault>) {
  if fault.end < @horizon() { @first_fault = fault }
}

// The *horizon* is where the first fault so far ends. Nothing after it can change the verdict.
fn Findings.horizon(self) -> Time { @first_fault?.end else end_of_time }

// Gives the keys their first looks, a batch at a time, until the next batch is past the horizon.
// `run` makes the searches of those that are left open.
pub fn search_keys(calls: Rows, budget: Budget, run: fn(Searches) -> List<Finding?>) -> Findings {
  parts = Parts.of(calls)
  is_narrow = calls.has_narrow_times()
  var findings = Findings {}, open = List<Open>(), next = 0
  while next < parts.count() {
    (start, end) = (parts.start(next), batch_end(parts, next))

    // Even a quick search of a crowd is slow, so it waits for the keys that were over before it.
    if any number in next..end { is_crowded(parts, number) } {
      over =
        open.find_where(positions => not Part.of(calls, positions).is_over_by(start)) else open.size
      findings.settle(calls, open[..over], budget, run)
      open.remove_range(0, over)
    }

    if findings.horizon() < start { break }
    looks = parts.map(next, end, part => first_look(part, is_narrow, budget))
    for look in take looks {
      match take look {
        :settled(finding) => findings.add(finding)
        :open(positions, scanned) => {
          open.push(positions)
          if take scanned is some(fault) { findings.add_fault(fault) }
        }
      }
    }

    next = end
  }

  findings.settle(calls, open, budget, run)
  findings
}

// A batch of keys weighs up to this many times as much as those before it, or as its own first key.
// So there are few batches, and none has far more work after a fault than there was before it.
const batch_growth = 8
const first_batch_weight = 1 << 19

// Returns the number after the last key of the batch that begins at `from`.
fn batch_end(parts: Parts, from: Size) -> Size {
  var before = 0
  for number in 0..from { before += parts.weight(number) }

  var left = max(batch_growth * max(before, parts.weight(from)), first_batch_weight)
  for number in from..parts.count() {
    left -= parts.weight(number)
    if left < 0 { return number }
  }

  parts.count()
}

// A *crowd* is about this many calls on one key that are open at once, or more.
const crowd_size = 100

// A call's weight is how long it's open for. In a crowd, each of the others has two lines in that
// time: a call and a return.
fn is_crowded(parts: Parts, number: Size) -> Bool {
  parts.weight(number) > 2 * crowd_size * parts.size(number)
}

// Adds a finding for each of the keys that's first called before every fault. No other could fail
// sooner, so it doesn't matter if they're undecided.
fn Findings.settle(
  edit self,
  calls: Rows,
  open: [Open],
  budget: Budget,
  run: fn(Searches) -> List<Finding?>,
) {
  known = @horizon()
  var found =
    run(Searches { calls, keys: begun_before(known, calls, open), horizon: known, budget })
  horizon = min(known, found.filter_map(finding => finding?.fails_at()).min() else known)
  for edit finding in found[..begun_before(horizon, calls, open).size] {
    @add(finding.take() else panic("a key that begins before every fault is searched"))
  }
}

fn begun_before(time: Time, calls: Rows, open: [Open]) -> [Open] {
  open[..open.partition_point(positions => calls.at(positions[0]).start < time)]
}

// The searches that some open keys are waiting for. There are two ways to run them on all cores.
pub type Searches { calls: read Rows, keys: [Open], horizon: Time, budget: Budget }

fn Searches.search(self, number: Size) -> Finding {
  search_before(Part.of(@calls, @keys[number]), @horizon, @budget)
}

// This way is for a parallel loop, where a search can't be dropped once it has begun.
pub fn run_all(searches: Searches) -> List<Finding?> {
  parallel.filled_by(searches.keys.size, number => some(searches.search(number)))
}

// This way may leave out a key that's first called after another's fault.
pub fn run_until_fault(searches: Searches) -> List<Finding?> {
  map_until_fault(
    searches.keys.map(positions => searches.calls.at(positions[0]).start),
    number => searches.search(number),
    finding => finding.fails_at(),
  )
}

// `starts` has the time of each key's first call, in order. `fails_at` says where a result fails,
// or else gives the end of time. A result can only be none if its key starts after another's fault.
fn map_until_fault<R: Copy + Owned>(
  starts: [Time],
  search: pure fn(Size) -> R,
  fails_at: pure fn(R) -> Time,
) -> List<R?> {
  // A search can only use several cores itself if it needn't be dropped.
  if starts.size <= 1 {
    return List.filled_by(starts.size, number => some(search(number)))
  }

  with Faults = Earliest { lowered: tasks.Notify.new() } {
    cores.map(List.filled_by(starts.size, number => number), number => {
      if Faults.is_before(starts[number]) { return none }
      result = tasks.cancel_when(
        () => cores.compute(() => search(number)),
        () => {
          _ = Faults.notify().wait_until(() => Faults.is_before(starts[number]))
        },
      )

      if result is some(found) { Faults.add(fails_at(found)) }
      result
    })
  }
}

locked port Faults = Earliest { add, is_before, notify }

type Earliest { time: Time = end_of_time, lowered: tasks.Notify }

fn Earliest.add(edit self, end: Time) {
  if end >= @time { return }
  @time = end
  @lowered.wake_all()
}

fn Earliest.is_before(self, start: Time) -> Bool { @time < start }

fn Earliest.notify(self) -> tasks.Notify { @lowered }
