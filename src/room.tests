import random
import ./plain
import ./samples { history_of, small_ring_history, with_timeouts }

fn blamed_in(events: Str) -> Time? {
  first_wrong_full(Part.whole(history_of("q capacity 1; {events}").calls))?.end
}

const refusal = "z call q enqueue 0; z return full"

test "an enqueue counts from its call, unless it has been refused" {
  expect blamed_in(refusal) == 3
  expect blamed_in("{refusal}; a call q enqueue 1; a return ok") == 3
  expect blamed_in("z call q enqueue 0; a call q enqueue 1; z return full") is none
  expect blamed_in("a call q enqueue 1; a return timeout; {refusal}") is none
  expect blamed_in("a call q enqueue 1; {refusal}; a return full") == 5
}

test "a dequeue only counts if it returned a value before the enqueue began" {
  taking = "a call q enqueue 1; a return ok; a call q dequeue"
  expect blamed_in("{taking}; a return 1; {refusal}") == 7
  expect blamed_in("{taking}; a return {each("empty", "timeout")}; {refusal}") is none
  expect blamed_in("{taking}; z call q enqueue 0; a return 1; z return full") is none
}

test "the scan finds just the first plainly wrong full, and that prefix really fails" (seed: u64) {
  var rng = random.new(seed)
  for _ in 0..100 {
    calls = with_timeouts(edit rng, small_ring_history(edit rng), 0.1)
    rows = Rows.of(calls)
    wrong = calls.filter(call => plain.is_plainly_wrong(call, calls))
    found = first_wrong_full(Part.whole(rows))
    expect found?.end == wrong.map(call => call.end()).min()
    if found is some(full) {
      expect not plain.is_linearizable_at(calls, full.end)
      expect evidence.is_fair(full.calls, rows, full.end)
    }
  }
}
