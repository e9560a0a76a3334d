// Puts a verdict into words. The last line always has the verdict itself.
import ./checker { Verdict }
import ./history { Call, History }
import ./parts { Key }

// Prints what backs the verdict up.
pub fn print_evidence<E>(history: History, verdict: Verdict, add: fn([u8]) fails E) {
  if verdict is :linearizable(order) { print_order(history, order, add) }
}

pub fn conclusion(history: History, verdict: Verdict) -> Text {
  match verdict {
    :linearizable(_) => "linearizable: {census(history.calls)}"
    :not_linearizable(violation) => {
      doubt = if violation.is_shortest { "" } else { " or earlier" }
      "not linearizable: {key_name(history, violation.key)} misbehaved at line {violation.end}{doubt}"
    }
    :undecided(keys) => {
      others = if keys.size > 1 { " and {(keys.size - 1).with_commas()} more" } else { "" }
      "undecided: the search ran out of budget on {key_name(history, keys[0])}{others}"
    }
  }
}

fn census(calls: [Call]) -> Text {
  pending = calls.count(call => call.is_pending())
  total = calls.size.with_noun("call", "calls")
  if pending == 0 { total } else { "{total}, of which {pending.with_commas()} never returned" }
}

fn key_name(history: History, key: Key) -> Text {
  object = history.objects[key.object]
  if key.element is some(element) { "element {element} of {object}" } else { object }
}

fn print_order<E>(history: History, order: [Size], add: fn([u8]) fails E) {
  var line = ""
  for position in order {
    call = history.calls[position]
    line.clear()
    line.add("line {call.start}: {history.threads[call.thread]} {history.objects[call.object]} ")
    if call.reply is some(reply) {
      line.add("{call.request} -> {reply.answer}\n")
    } else {
      line.add("{call.request} (never returned)\n")
    }

    add(line)
  }
}
