// Turns a queue's handovers, in the order that the values pass through, into an order of its calls.
//
// As in queue.stet, each call gets the earliest instant that the handovers allow. An instant is
// the start of some call, so it's kept as that call's index. The enqueues' instants never go down,
// and nor do the dequeues', so the two only have to be merged. Each core does that for a period.
import parallel
import ./pairing { Handover, nobody }
import ./part { Index }

// How far a walk through the handovers has got: the latest instants, and how many calls had them.
data Cursor { at: Int = 0, last_in: Index = 0, last_out: Index = 0, ins: Int = 0, outs: Int = 0 }

inline fn Cursor.after(self, handover: Handover) -> Cursor {
  has_in = handover.enqueue != nobody
  has_out = handover.dequeue != nobody
  last_in = max(@last_in, handover.enqueue * u32(Int(has_in)))
  last_out = max(max(@last_out, last_in), handover.dequeue * u32(Int(has_out)))
  Cursor {
    at: @at + 1,
    last_in: max(last_in, last_out * u32(Int(not has_in))),
    last_out,
    ins: @ins + Int(has_in),
    outs: @outs + Int(has_out),
  }
}

fn walk(handovers: [Handover]) -> Cursor {
  var cursor = Cursor {}
  for handover in handovers { cursor = cursor.after(handover) }
  cursor
}

// Takes in one step a walk that began with a new cursor. If the queue was empty along it, nothing
// after that went in before the latest value came out.
fn Cursor.then(self, walked: Cursor) -> Cursor {
  Cursor {
    at: @at + walked.at,
    last_in: max(if walked.ins < walked.at { @last_out } else { @last_in }, walked.last_in),
    last_out: max(@last_out, walked.last_out),
    ins: @ins + walked.ins,
    outs: @outs + walked.outs,
  }
}

// Where a period begins among the enqueues, and among the dequeues.
data Border { entering: Cursor, leaving: Cursor }

// A handover with no dequeue can only be followed by others with none. `period` is a number of the
// part's `calls`.
pub fn order_of(handovers: [Handover], calls: Size, period: Size = 1 << 14) -> List<Index> {
  runs = handovers.chunks(period.ceil_div(64)).list()
  var marks = List<Cursor>(), cursor = Cursor {}
  for walked in parallel.map(runs, run => walk(run)) {
    marks.push(cursor)
    cursor = cursor.then(walked)
  }

  borders = List.filled_by(calls.ceil_div(period) + 1, number => Border {
    entering: seek(handovers, marks, mark => mark.last_in < number * period),
    leaving: seek(handovers, marks, mark => mark.last_out < number * period),
  })

  var order = List.filled(cursor.ins + cursor.outs, Index(0))
  bounds = borders.map(border => border.entering.ins + border.leaving.outs)
  parallel.parts(edit order, bounds, (number, edit merged) => {
    merge(handovers, borders[number], borders[number + 1], edit merged)
  })

  order
}

// Returns the last cursor that's early, or else the first.
inline fn seek(handovers: [Handover], marks: [Cursor], is_early: fn(Cursor) -> Bool) -> Cursor {
  var cursor = marks.get(marks.partition_point(is_early) - 1) else Cursor {}
  while handovers.get(cursor.at) is some(next) and is_early(cursor.after(next)) {
    cursor = cursor.after(next)
  }

  cursor
}

// Calls are sorted by their instants, and then by their handovers.
data Ranked { rank: u64 = u64.max_value(), index: Index = nobody }

fn merge(handovers: [Handover], from: Border, to: Border, edit merged: [Index]) {
  ins = ranked(handovers[..to.entering.at], from.entering, (handover, cursor) => {
    (handover.enqueue, cursor.last_in)
  })

  outs = ranked(handovers[..to.leaving.at], from.leaving, (handover, cursor) => {
    (handover.dequeue, cursor.last_out)
  })

  var next_in = 0, next_out = 0
  for edit index in merged {
    is_in = Int(ins[next_in].rank <= outs[next_out].rank)
    index = (ins[next_in].index & u32.wrap(-is_in)) | (outs[next_out].index & u32.wrap(is_in - 1))
    next_in += is_in
    next_out += 1 - is_in
  }
}

// Lists one side's calls, and then one that ranks after all others.
inline fn ranked(
  handovers: [Handover],
  from: Cursor,
  side: fn(Handover, Cursor) -> (Index, Index),
) -> List<Ranked> {
  var calls = List.filled(handovers.size - from.at + 1, Ranked {}), cursor = from, count = 0
  for handover in handovers[from.at..] {
    cursor = cursor.after(handover)
    (index, instant) = side(handover, cursor)
    calls[count] = Ranked { rank: (u64(instant) << 32) | u64(cursor.at), index }
    count += Int(index != nobody)
  }

  calls[count] = Ranked {}
  calls
}
