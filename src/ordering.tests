import ./samples { history_of }

fn accepts(events: Str, order: [Position]) -> Bool { is_valid(history_of(events).calls, order) }

const two_reads = "a call r read; a return 0; b call r read; b return 0"

test "a completed call is listed exactly once" {
  expect accepts(two_reads, [0, 1]) and accepts("", [])
  expect not accepts(two_reads, [0])
  expect not accepts(two_reads, [0, 1, 1])
  expect not accepts(two_reads, [0, 1, 2])
}

test "only calls that overlap may be reversed" {
  expect accepts("a call r read; b call r read; a return 0; b return 0", [1, 0])
  expect not accepts(two_reads, [1, 0])
}

test "the order has to explain the answers" {
  race = "a call r write 1; b call r read; a return ok; b return 1"
  expect accepts(race, [0, 1]) and not accepts(race, [1, 0])
}

test "objects don't affect each other" {
  expect accepts("a call r write 1; a return ok; a call other read; a return 0", [0, 1])
  expect accepts("a call s add 1; a return true; a call other add 1; a return true", [0, 1])
  expect accepts("a call q enqueue 1; a return ok; a call other dequeue; a return empty", [0, 1])
}

test "a pending call may be listed or left out, but can't happen before it starts" {
  expect accepts("a call r write 1; b call r read; b return 0", [1])
  expect accepts("a call r write 1; b call r read; b return 1", [0, 1])
  expect not accepts("b call r read; b return 1; a call r write 1", [1, 0])
}

test "in a prefix, a call that returns later is pending, and one that starts later is absent" {
  calls =
    history_of("a call r cas 0 1; b call r read; b return 1; a return false; a call r read").calls
  expect is_valid(calls, [], 2) and not is_valid(calls, [], 3)
  expect is_valid(calls, [0, 1], 3) and not is_valid(calls, [0, 1], 4)
  expect not is_valid(calls, [0, 1, 2], 3)
}

test "a long ordering gets all three checks too" {
  calls = history_of("a call r read; a return 0;".repeat(worth_a_thread) + "a call r write 1").calls
  in_turn = List.filled_by(worth_a_thread, at => Position(at))
  expect is_valid(calls, in_turn)
  expect not is_valid(calls, in_turn + [in_turn[worth_a_thread - 1]])
  expect not is_valid(calls, in_turn.reversed())

  wrong = history_of("a call r read; a return 1;".repeat(worth_a_thread)).calls
  expect not is_valid(wrong, in_turn)
}
