// Draws calls as bars, one to a row, with time running to the right. Only the order of events is
// kept, so two bars share a column exactly when their calls overlapped.
import ./history { Call, Time }

const columns_per_event = 2

// The call that returns at `blamed` is marked, and a pending call runs on past all others. So does
// one that timed out, since it may yet take effect.
pub fn draw(calls: [Call], threads: [Text], timed_out: Set<Time>, blamed: Time?) -> Text {
  var times = calls.map(call => call.start) + calls.filter_map(call => call.reply?.time)
  times.sort()

  var rows: List<[Text; 4]> = [["lines", "thread", "call", "time →"]]
  for call in calls {
    lines = if call.reply is some(reply) { "{call.start}-{reply.time}" } else { "{call.start}-" }
    label = if call.reply is some(reply) {
      "{call.request} -> {reply.answer}"
    } else {
      "{call.request}"
    }

    rows.push([lines, threads[call.thread], label, bar(call, times, timed_out, blamed)])
  }

  widths = List.filled_by(3, column => rows.map(row => row[column].size).max() else 0)
  var picture = ""
  for row in rows {
    for column, width in widths { picture.add("  {row[column].pad_end(width)}") }
    picture.add("  {row[3]}\n")
  }

  picture
}

fn bar(call: Call, times: [Time], timed_out: Set<Time>, blamed: Time?) -> Text {
  left = column_of(call.start, times)
  inside = column_of(call.end(), times) - left - 1
  shape = if call.is_pending() {
    state = if timed_out.has(call.start) { "timed out" } else { "still running" }
    "├{"┄".repeat(inside)}> {state}"
  } else if call.end() == blamed {
    "╞{"═".repeat(inside)}╡ impossible"
  } else {
    "├{"─".repeat(inside)}┤"
  }

  " ".repeat(left) + shape
}

fn column_of(time: Time, times: [Time]) -> Int {
  columns_per_event * times.partition_point(other => other < time)
}
