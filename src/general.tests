// Runs the general search on one key's calls, for the tests of the search for each kind of key.
import ./history { Call }
import ./ordering
import ./rows { Rows }
import ./samples { calls_of }
import ./searching

// Panics if the budget runs out, or if the order that's found isn't valid.
pub fn finds_order(calls: [Call], budget: Int = 1_000_000) -> Bool {
  var left = budget
  match searching.search(calls, edit left) {
    :found(order) =>
      ordering.is_valid(Rows.of(calls), order.map(at => u32(at))) or panic("the order is invalid")
    :impossible(_) => false
    :out_of_budget => panic("out of budget")
  }
}

pub fn passes(events: Str) -> Bool { finds_order(calls_of(events)) }
