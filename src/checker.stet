// Decides whether a history is linearizable.
import parallel
import ./history { Call }
import ./ordering
import ./parts { Budget, Key }

pub type Verdict =
  | linearizable(order: List<Size>)  // positions in the history's calls
  | not_linearizable(Key)
  | undecided(keys: List<Key>)

pub fn check(calls: [Call], budget: Budget = none) -> Verdict {
  claim if result is :linearizable(order) {
    ordering.has_each_call_once(calls, order) and ordering.keeps_real_time(calls, order)
  }

  verdict =
    combine(calls, parallel.map(parts.separate(calls), part => check_part(calls, part, budget)))
  if verdict is :linearizable(order) and not ordering.is_valid(calls, order) {
    panic("the search found an ordering that isn't valid")
  }

  verdict
}

fn check_part(all_calls: [Call], positions: [Size], budget: Budget) -> Verdict {
  calls = positions.map(position => all_calls[position])
  var steps = parts.steps_for(calls, budget)
  match parts.search(calls, edit steps) {
    :found(order) => :linearizable(order.map(at => positions[at]))
    :impossible(_) => :not_linearizable(parts.key_of(calls[0]))
    :out_of_budget => :undecided([parts.key_of(calls[0])])
  }
}

// One part that fails settles the matter, even if others are undecided.
fn combine(calls: [Call], take verdicts: List<Verdict>) -> Verdict {
  var orders = List<List<Size>>(), undecided = List<Key>()
  for verdict in take verdicts {
    match take verdict {
      :linearizable(order) => orders.push(order)
      :not_linearizable(key) => return :not_linearizable(key)
      :undecided(keys) => undecided.append(keys)
    }
  }

  if undecided.is_empty() {
    :linearizable(parts.merge(calls, orders))
  } else {
    :undecided(undecided)
  }
}
