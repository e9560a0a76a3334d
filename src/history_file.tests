import ./history { Answer }
import ./samples { calls_of, history_of }

test "an event's time is its line, counting comments and blank lines" {
  text = """
    # two threads
    ann call jobs enqueue -7

    bo\tcall  flag cas 1 2  # this never returns
    ann return ok
    """
  expect history_of(text) == History {
    threads: ["ann", "bo"],
    objects: ["jobs", "flag"],
    calls: Rows.of([
      Call {
        thread: 0,
        object: 0,
        request: :enqueue(-7),
        start: 2,
        reply: Reply { time: 5, answer: :ok },
      },
      Call { thread: 1, object: 1, request: :cas(1, 2), start: 4 },
    ]),
    never_returned: 1,
  }
}

test "every request reads back as it's printed" (request: Request) {
  expect calls_of("a call x {request}")[0].request == request
}

test "a history is written as it was read, without its comments" {
  text = "a call q dequeue\nb call s add 1\n\nc call r read\nb return true\na return empty\n"
  var written = List<u8>()
  write(history_of(text.replace("\n\n", "\n# a comment\n")), bytes => written.extend(bytes))
  expect written == text.bytes
}

fn answer_to(request: Str, result: Str) -> Answer? {
  calls_of("a call x {request}; a return {result}")[0].reply?.answer
}

test answer_to {
  "write 1", "ok"                => :ok
  "dequeue", "empty"             => :empty
  "dequeue", "4"                 => :value(4)
  "read", "-9223372036854775808" => :value(Int.min_value())
  "add 1", "true"                => :flag(true)
  "cas 1 2", "false"             => :flag(false)
}

fn refusal(events: Str) -> (Time, Problem)? {
  _ = history_of(events) catch bad { return (bad.line, bad.problem) }
  none
}

test refusal {
  ""                                      => none
  "a calls q dequeue"                     => (1, :not_an_event)
  "a call r cas 1 2 3"                    => (1, :not_an_event)
  "a call q dequeue; a return"            => (2, :not_an_event)
  "\u{1b}[2J call q dequeue"              => (1, :bad_name)
  "a call é dequeue"                      => (1, :bad_name)
  "a call q"                              => (1, :bad_request)
  "a call q push 1"                       => (1, :bad_request)
  "a call q dequeue 1"                    => (1, :bad_request)
  "a call r write 9223372036854775808"    => (1, :bad_number)
  "a call r read; a return empty"         => (2, :bad_number)
  "a call x read; b call x dequeue"       => (2, :mixed_kinds)
  "a call r read; a call r read"          => (2, :still_running)
  "a return ok"                           => (1, :not_running)
  "a call r read; a return 0; a return 0" => (3, :not_running)
  "a call r write 1; a return 1"          => (2, :expected_ok)
  "a call s add 1; a return ok"           => (2, :expected_flag)
  "a call q dequeue; a return false"      => (2, :expected_dequeued)
}

test "a capacity is at least 1, and comes once, before its queue's first call" {
  for number in ["0", "-1", "9223372036854775808", "two", "", "1 2"] {
    expect refusal("q capacity {number}") == (1, :bad_capacity)
  }

  expect refusal("é capacity 1") == (1, :bad_name)
  expect refusal("q capacity 1; q capacity 1") == (2, :second_capacity)
  expect refusal("a call q {each("dequeue", "read")}; q capacity 1") == (2, :late_capacity)
  expect refusal("q capacity 1; a call q {each("add 1", "read")}") == (2, :mixed_kinds)
  expect refusal("a call q dequeue; a capacity 1; call capacity 1; b call capacity read") is none
}

test "only an enqueue on a queue with a capacity can return full" {
  expect refusal("q capacity 1; a call q enqueue 1; a return full") is none
  expect refusal("q capacity 1; a call p enqueue 1; a return full") == (3, :no_capacity)
  expect refusal("q capacity 1; a call q enqueue 1; a return empty") == (3, :expected_enqueued)
  expect refusal("q capacity 1; a call q dequeue; a return full") == (3, :expected_dequeued)
  expect refusal("a call r write 1; a return full") == (2, :expected_ok)
}

test "each call has its queue's capacity, which is written back first" {
  text = "q capacity 4294967297\na call p dequeue\nb call q enqueue 1\nb return full\n"
  expect calls_of(text).map(call => call.capacity) == [none, 4294967297]
  var written = List<u8>()
  write(history_of(text), bytes => written.extend(bytes))
  expect written == text.bytes
}

test "any call can time out, which frees its thread and leaves it pending" (request: Request) {
  history = history_of("a call x {request}; a return timeout; a call x {request}")
  call = Call { thread: 0, object: 0, request, start: 1 }
  expect history.calls.list() == [call, Call { ..call, start: 3 }]
  expect history.timed_out.keys() == [1] and history.never_returned == 1
}

test "a timeout needs a call, and is that call's only return" {
  expect refusal("a return timeout") == (1, :not_running)
  expect refusal("a call r read; b return timeout") == (2, :not_running)
  expect refusal("a call r read; a return timeout; a return timeout") == (3, :not_running)
  expect refusal("a call r read; a return timeout 5") == (2, :not_an_event)
  expect refusal("timeout capacity 1; timeout call timeout enqueue 1; timeout return timeout")
    is none
}
