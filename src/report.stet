// Puts a verdict into words. The last line always has the verdict itself.
import io
import ./checker { Verdict, Violation }
import ./definition
import ./evidence
import ./excerpt
import ./exhaustive
import ./fault { Fault }
import ./history { Call }
import ./listing
import ./searching { Budget }
import ./separation { Key }
import ./part { Part }
import ./rows { History, Rows }
import ./stress { Summary }
import ./timeline

// A timeline of more calls than this is too wide for a terminal.
const max_rows = 12

// But a queue with a capacity needs more, since its fault can rest on every value that it held.
const max_bounded_rows = 24

// Prints what backs the verdict up.
pub fn print_evidence(history: History, verdict: Verdict, budget: Budget) {
  match verdict {
    :linearizable(order) => listing.print(history, order)
    :not_linearizable(violation) => io.with_stdout(add => add(describe(history, violation, budget)))
    :undecided(_) => {}
  }
}

pub fn conclusion(history: History, verdict: Verdict) -> Text {
  match verdict {
    :linearizable(_) => "linearizable: {census(history)}"
    :not_linearizable(Violation { fault, is_shortest }) => {
      doubt = if is_shortest { "" } else { " or earlier" }
      "not linearizable: {key_name(history, fault.key)} misbehaved at line {fault.end}{doubt}"
    }
    :undecided(keys) => {
      others = if keys.size > 1 { " and {(keys.size - 1).with_commas()} more" } else { "" }
      "undecided: the search ran out of budget on {key_name(history, keys[0])}{others}"
    }
  }
}

pub fn stress_conclusion(summary: Summary) -> Text {
  round = summary.reported
  if round.verdict is not :linearizable(_) {
    return "{conclusion(round.history, round.verdict)}, in round {round.number}"
  }

  total =
    "{summary.calls.with_noun("call", "calls")} in {round.number.with_noun("round", "rounds")}"
  "linearizable: {total}, of which {summary.overlapping.with_commas()} overlapped another"
}

fn census(history: History) -> Text {
  (timeouts, unreturned) = (history.timed_out.size, history.never_returned)
  var parts = List<Text>()
  if timeouts > 0 { parts.push("{timeouts.with_commas()} timed out") }
  if unreturned > 0 { parts.push("{unreturned.with_commas()} never returned") }

  total = history.calls.count().with_noun("call", "calls")
  if parts.is_empty() { total } else { "{total}, of which {parts.join(" and ")}" }
}

fn key_name(history: History, key: Key) -> Text {
  object = history.objects[key.object]
  if key.element is some(element) { "element {element} of {object}" } else { object }
}

// A prefix of up to this many calls is cut down from the whole, which is quick enough.
const few_calls = 1000

// Returns how many calls the failing prefix has on the key, and those that show the fault. These
// have to include the call that returns at its end.
fn excerpt_for(history: History, fault: Fault, budget: Budget) -> (Size, List<Call>) {
  end = fault.end

  // A fault that took no budget to find isn't held up by a huge one.
  capped: Budget = budget.map(steps => min(steps, searching.base_steps))
  match fault.ground {
    :search(_) => excerpt_of_prefix(history, fault, budget)
    :tail(sample, size) if size > few_calls and sample.any(sampled => sampled.call.end() == end) =>
      (size, excerpt.of_tail(sample, end, capped))
    :stale_read(rows) => (prefix_size(history, fault), rows.list())
    :tail(_, _) | :late_stale_read(_) | :wrong_full(_) => excerpt_of_prefix(history, fault, capped)
  }
}

fn excerpt_of_prefix(history: History, fault: Fault, budget: Budget) -> (Size, List<Call>) {
  positions = separation.positions_of(history.calls, fault.key)
  failing = Part.of(history.calls, positions).up_to(fault.end)
  (failing.size, excerpt.of(failing.list(), fault.end, budget))
}

fn prefix_size(history: History, fault: Fault) -> Size {
  positions = separation.positions_of(history.calls, fault.key)
  Part.of(history.calls, positions).up_to(fault.end).size
}

fn checked_excerpt(history: History, fault: Fault, budget: Budget) -> (Size, List<Call>) {
  claim evidence.stands_for(result.1, history.calls.all(), fault.end)

  // A fault that shows in a few calls is real, whether or not the general search is right.
  claim result.1.size > 8 or not definition.is_linearizable(history.calls.all(), fault.end)

  (count, kept) = excerpt_for(history, fault, budget)
  if not evidence.is_fair(Rows.of(kept), history.calls, fault.end) {
    panic("the excerpt leaves out a call that could explain the fault")
  }

  if kept.size <= exhaustive.max_calls and not exhaustive.refutes(kept) {
    panic("the search missed an ordering of the excerpt")
  }

  (count, kept)
}

fn describe(history: History, violation: Violation, budget: Budget) -> Text {
  Violation { fault, is_shortest } = violation
  end = fault.end
  (count, kept) = checked_excerpt(history, fault, budget)
  drawn = latest(kept)

  var text = "No order explains lines 1 to {end}. "
  text.add(
    if is_shortest {
      "No shorter prefix fails.\n"
    } else {
      "The budget ran out on whether a shorter prefix fails.\n"
    }
  )

  text.add("They have {count.with_noun("call", "calls")} on {key_name(history, fault.key)}")
  if kept[0].capacity is some(capacity) { text.add(" (capacity {capacity})") }
  if kept.size < count {
    text.add(", and the fault shows in {kept.size.with_commas()}")
  }

  if drawn.size < kept.size { text.add(", of which {drawn.size} are drawn") }

  // If a shorter prefix might fail, there may be nothing wrong with the call that ends this one.
  blamed = if is_shortest { some(end) } else { none }
  text + ":\n\n{timeline.draw(drawn, history.threads, history.timed_out, blamed)}\n"
}

// Picks the calls that finished last, starting with the one that ends the prefix. Calls that
// are still running explain less, so they only get the rows that are left. Dequeues come last of
// those, since an excerpt has every one of them, whatever its fault is about.
fn latest(calls: [Call]) -> List<Call> {
  by_interest = calls.sorted_by(
    call => (call.is_pending(), call.is_pending() and call.request is :dequeue, -call.end())
  )
  limit = if calls[0].capacity is none { max_rows } else { max_bounded_rows }
  by_interest.first_items(limit).sorted_by(call => call.start)
}
