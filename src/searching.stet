// Chooses the search for a key's calls, and how many steps it may take.
import ./backtrack { Outcome }
import ./cell
import ./history { Call }
import ./queue
import ./ring_search

// How many steps one search may take. With none, that's a default that grows with its calls, so
// that a history isn't undecided just for being long.
pub type Budget = Size?

pub const base_steps = 100_000_000
pub const steps_per_call = 100

pub fn steps_for(calls: Size, budget: Budget) -> Int {
  budget else (base_steps + steps_per_call * calls)
}

// The quick searches set their own limits, in proportion to the calls. So they're only tried if the
// user hasn't asked for less work than the shortest history usually gets.
pub fn allows_quick(budget: Budget) -> Bool { steps_for(0, budget) >= base_steps }

// The general search, which takes any calls that all have the same key.
pub fn search(calls: [Call], edit steps: Int) -> Outcome<Size> {
  claim if result is :impossible(_) { refutes(calls) }

  (outcome, left) = search_within(calls, steps)
  steps = left
  outcome
}

// The general search says that these calls are impossible. That it's right is only tested.
pub spec fn refutes(calls: [Call]) -> Bool {
  any steps: Int {
    search_within(calls, steps) returns _ and search_within(calls, steps).0 is :impossible(_)
  }
}

// Also returns the steps that are left.
fn search_within(calls: [Call], steps: Int) -> (Outcome<Size>, Int) {
  // A search that has used more steps than it was given never says "impossible".
  claim if result.0 is :impossible(_) { result.1 >= min(steps, 0) }

  var left = steps
  is_queue = calls.first() is some(call) and call.request.kind() is :queue
  outcome = if calls.first()?.capacity is some(capacity) {
    ring_search.search(calls, capacity, edit left)
  } else if is_queue {
    queue.search(calls, edit left)
  } else {
    cell.search(calls, edit left)
  }

  (outcome, left)
}
