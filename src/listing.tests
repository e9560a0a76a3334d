import ./history { end_of_time }
import ./rows { Rows }

// The plain way: one line at a time, from the words that a timeline uses.
fn plain_listing(history: History, order: [Position]) -> Text {
  var text = ""
  for position in order {
    call = history.calls.at(position).call()
    text.add("line {call.start}: {history.threads[call.thread]} {history.objects[call.object]} ")
    if call.reply is some(reply) {
      text.add("{call.request} -> {reply.answer}\n")
    } else if history.timed_out.has(call.start) {
      text.add("{call.request} (timed out)\n")
    } else {
      text.add("{call.request} (never returned)\n")
    }
  }

  text
}

fn history_with(op: Op, start: Int, first: Int, second: Int, name: Text) -> History {
  end = if op.ending is :pending { end_of_time } else { start + 1 }
  call = Row { start, end, first, second, thread: 1, object: 0, op }.call()
  History { threads: ["other", name], objects: [name + "s"], calls: Rows.of([call]) }
}

fn is_listed_plainly(history: History, order: [Position]) -> Bool {
  Wording.of(history).page(history, order) == plain_listing(history, order).bytes
}

test "any call is listed in the plain words" (
  op: Op,
  line: u32,
  first: Int,
  second: i32,
  name: u8,
) {
  expect is_listed_plainly(history_with(op, line, first, second, "n".repeat(name)), [0, 0, 0])
}

test "a call that timed out is listed in the plain words" (
  verb: rows.Verb,
  line: u32,
  first: Int,
  second: i32,
  name: u8,
) {
  op = Op.of(verb, :pending) else panic("any call can be pending")
  var history = history_with(op, line, first, second, "n".repeat(name))
  history.timed_out.add(line)
  expect is_listed_plainly(history, [0, 0, 0])
}

test "the longest lines have room" {
  least = Int.min_value()
  for op in Op.all {
    expect is_listed_plainly(history_with(op, end_of_time - 2, least, least, "n"), [0; 9])
  }
}

test "numbers are right where their digits roll over" {
  var page = [u8(0); 32]
  edges = List.filled_by(19, power => 10.pow(power)).flat_map(n => [n - 1, n, 1 - n, -n])
  for number in edges + List.filled_by(10_000, n => n * 10_001) + [Int.max_value()] {
    size = put_number(number, edit page, 0)
    expect page[..size] == "{number}"
  }
}
