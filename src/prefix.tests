import ./samples { calls_of }

// A pending dequeue could have taken the 1, until it returns something else at time 8.
const skipped_value = """
  a call q enqueue 1; a return ok; a call q enqueue 2; a return ok
  a call q dequeue; b call q dequeue; b return 2; a return empty
  a call q enqueue 3; a return ok; a call q dequeue; a return 3
  """

test "a call that returns after the end of a prefix is pending in it" {
  calls = calls_of(skipped_value)
  expect up_to(calls, 7).map(call => call.is_pending()) == [false, false, true, false]
}

test "the answer doesn't depend on the suspect" {
  expect shortest_failing(calls_of(skipped_value), each(0..14), none) == Failing {
    end: 8,
    refuted: Rows.of(up_to(calls_of(skipped_value), 8)),
    cleared: [0, 1, 2, 3],
  }
}

test "with no budget, the whole history is all that's known to fail" {
  expect shortest_failing(calls_of(skipped_value), 8, 0)
    == Failing { end: 12, refuted: Rows.of(calls_of(skipped_value)), cleared: none }
}
