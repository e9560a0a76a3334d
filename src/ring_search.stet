// The search for a queue that has a capacity.
import ./backtrack { Outcome, Walk }
import ./history { Call, Capacity, Time, end_of_time }
import ./queue
import ./ring { Ring }
import ./stays { Stay }
import ./window { Id }

// `patience` is how many steps a search may take without getting further, before it looks around.
data Problem { calls: [Call], stays: List<Stay?>, capacity: Capacity, patience: Size }

// Returns an order for the calls on one queue, as positions in `calls`.
pub fn search(calls: [Call], capacity: Capacity, edit budget: Int) -> Outcome<Size> {
  claim if result is :impossible(_) { budget >= min(old budget, 0) }

  // A queue that would fail with endless room fails with less, and that's far easier to find out.
  unbounded = queue.search(calls, edit budget)
  if unbounded is not :found(_) { return unbounded }
  if unbounded is :found(order)
      and not calls.any(call => call.is_refused())
      and stays_within(capacity, order.size, at => calls[order[at]].request is :enqueue(_)) {
    return unbounded
  }

  Problem { calls, stays: stays.of(calls), capacity, patience: 1000 + calls.size }.solve(
    edit budget
  )
}

// Whether every enqueue finds room, when this many calls are made in turn.
pub inline fn stays_within(capacity: Capacity, calls: Size, is_enqueue: fn(Size) -> Bool) -> Bool {
  var held = 0
  for at in 0..calls {
    held = max(held + 2 * Int(is_enqueue(at)) - 1, 0)
    if held > capacity { return false }
  }

  true
}

// This is in lines.
const spares_lead = 256

// A pending enqueue that no dequeue needs can make the queue full. A search would use up these
// spares on the first tight spots that it met, and only miss them much later. So it's first given
// none, and then none until shortly before it got stuck.
fn Problem.solve(self, edit budget: Int) -> Outcome<Size> {
  claim if result is :impossible(_) { budget >= 0 }

  if @calls.any(call => call.is_pending() and call.request is :enqueue(_)) {
    without = @walk_through(end_of_time, edit budget)
    :impossible(stuck) = without else return without
    late = @walk_through(stuck - spares_lead, edit budget)
    if late is not :impossible(_) { return late }
  }

  @walk_through(0, edit budget)
}

// To give up at a fault, a search would have to try every order of all the calls before it. So
// whenever some steps get it no further, as many are spent on just the calls nearby.
fn Problem.walk_through(self, spares_from: Time, edit budget: Int) -> Outcome<Size> {
  claim if result is :impossible(_) { budget >= 0 }

  var ring = Ring.of(@calls, @capacity, spares_from), walk = Walk.new<Id>(), share: Int = @patience
  loop {
    before = walk.reached
    outcome = spend(share, edit budget, (edit steps) => {
      backtrack.carry_on(edit walk, edit ring, edit steps)
    })

    if budget < 0 and outcome is not :found(_) { return :out_of_budget }
    if outcome is not :out_of_budget { return outcome.map(moves => moves.map(id => Size(id))) }
    if walk.reached > before {
      share = @patience
      continue
    }

    is_refuted =
      spend(share, edit budget, (edit steps) => @fails_near(before, spares_from, edit steps))
    if is_refuted and budget >= 0 { return :impossible(before) }
    share *= 2
  }
}

// Lets some work use a share of the budget.
fn spend<R: Owned>(share: Int, edit budget: Int, work: fn(edit Int) -> R) -> R {
  saved = max(budget - share, 0)
  budget -= saved
  done = work(edit budget)
  budget += saved
  done
}

// Searches ever longer periods around a time, until one fails or the steps run out.
fn Problem.fails_near(self, time: Time, spares_from: Time, edit steps: Int) -> Bool {
  var radius = 4
  while radius < time and steps >= 0 {
    nearby = stays.during(Stay { from: time - radius, to: time + radius }, @calls, @stays)
    var ring = Ring.of(nearby, @capacity, spares_from)
    if backtrack.solve(edit ring, edit steps) is :impossible(_) { return true }
    radius *= 2
  }

  false
}
