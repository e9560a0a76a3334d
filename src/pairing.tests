import ./history { Answer, Call, Reply, Request }
import ./rows { Rows }
import ./samples { history_of }

fn pairing_of(events: Str) -> Pairing? { Pairing.of(Part.whole(history_of(events).calls)) }

test "each sort of call has its list" {
  events = """
    a call q enqueue 1; a return ok; a call q enqueue 2; a return ok; b call q enqueue 3
    a call q dequeue; a return 2; a call q dequeue; a return 2; a call q dequeue; a return 9
    a call q dequeue; a return empty; a call q dequeue
    """
  expect pairing_of(events) == Pairing {
    pairs: [
      Handover { dequeue: 3, enqueue: 1 },
      Handover { dequeue: 4, enqueue: nobody },
      Handover { dequeue: 5, enqueue: nobody },
    ],
    empties: [6],
    pending_dequeues: [7],
    leftovers: [0],
  }
}

expect pairing_of("a call q enqueue 1; b call q enqueue 1") is none

fn call_at(index: Int, request: Request, answer: Answer) -> Call {
  Call {
    thread: 0,
    object: 0,
    request,
    start: 2 * index,
    reply: Reply { time: 2 * index + 1, answer },
  }
}

test "values are found however they're spread" {
  step = each(1, -1, 1 << 11, 1_000_003, 1 << 52)
  calls = List.filled_by(1400, index => {
    value = index % 700 * step
    if index < 700 {
      call_at(index, :enqueue(value), :ok)
    } else {
      call_at(index, :dequeue, :value(value))
    }
  })

  expect Pairing.of(Part.whole(Rows.of(calls)), chunk_size: each(100, 5000))?.pairs
    == List.filled_by(700, index => Handover { dequeue: u32(700 + index), enqueue: u32(index) })
}
