// Chooses the search for a key's calls, and how many steps it may take.
import ./backtrack { Outcome }
import ./cell
import ./history { Call }
import ./queue

// How many steps one search may take. With none, that's a default that grows with its calls, so
// that a history isn't undecided just for being long.
pub type Budget = Size?

const base_steps = 100_000_000
pub const steps_per_call = 100

pub fn steps_for(calls: Size, budget: Budget) -> Int {
  budget else (base_steps + steps_per_call * calls)
}

// The quick searches set their own limits, in proportion to the calls. So they're only tried if the
// user hasn't asked for less work than usual.
pub fn allows_quick(calls: Size, budget: Budget) -> Bool {
  steps_for(calls, budget) >= steps_for(calls, none)
}

// The general search, which takes any calls that all have the same key.
pub fn search(calls: [Call], edit steps: Int) -> Outcome<Size> {
  is_queue = calls.first() is some(call) and call.request.kind() is :queue
  if is_queue { queue.search(calls, edit steps) } else { cell.search(calls, edit steps) }
}
