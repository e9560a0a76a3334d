// Reads and writes a history, which has one event on each line, in the order that they happened:
//
//     THREAD call OBJECT OPERATION [NUMBER...]
//     THREAD return RESULT
import ./history { Answer, Call, Kind, Reply, Request, Time }
import ./rows { History, Row, Rows }

pub table Problem   | message: Str {
  not_an_event      | "expected THREAD call OBJECT OPERATION, or THREAD return RESULT"
  bad_name          | "a name can only have printable ASCII characters"
  bad_request       | "expected enqueue N, dequeue, add N, remove N, contains N, read, write N or cas N N"
  bad_number        | "expected a whole number that fits in 64 bits, with its sign"
  mixed_kinds       | "an earlier line uses this object as another kind of structure"
  still_running     | "this thread's last call hasn't returned"
  not_running       | "this thread has no call to return from"
  expected_ok       | "this call can only return ok"
  expected_flag     | "this call can only return true or false"
  expected_dequeued | "a dequeue can only return empty or a whole number that fits in 64 bits"
}

pub data BadLine { line: Time, problem: Problem }

// The longest event is `THREAD call OBJECT cas N N`.
const max_words = 6

pub type Parser {
  line: Time = 0,
  calls: Rows = Rows.new(),
  // Each thread's name, and the position of the call that it's in.
  running: Map<List<u8>, Size?> = Map(),
  kinds: Map<List<u8>, Kind> = Map(),
}

pub fn Parser.new() -> Parser { Parser {} }

pub fn Parser.add_line(edit self, line: [u8]) {
  @line += 1
  @add_event(line[..line.find_or_end('#')]) catch problem { fail BadLine { line: @line, problem } }
}

pub fn Parser.finish(take self) -> History {
  History {
    threads: @running.map((name, _) => name.utf8_lossy()),
    objects: @kinds.map((name, _) => name.utf8_lossy()),
    calls: take @calls,
  }
}

fn Parser.add_event(edit self, event: [u8]) {
  var words = [event; max_words], count = 0
  for word in event.words() {
    if count == max_words { fail Problem.not_an_event }
    words[count] = word
    count += 1
  }

  match words[..count] {
    [] => {}
    [thread, "call", object, ..] => @add_call(thread, object, parse_request(words[3..count]))
    [thread, "return", result] => @add_return(thread, result)
    else => fail Problem.not_an_event
  }
}

fn Parser.add_call(edit self, thread_name: [u8], object_name: [u8], request: Request) {
  if not is_name(thread_name) or not is_name(object_name) { fail Problem.bad_name }

  object = @kinds.position_or_insert(object_name, request.kind())
  if @kinds.value_at(object) != request.kind() { fail Problem.mixed_kinds }

  thread = @running.position_or_insert(thread_name, none)
  if @running.value_at(thread) is not none { fail Problem.still_running }
  @running.value_at(thread) = @calls.count()
  @calls.push(Row.of(Call { thread: u32(thread), object: u32(object), request, start: @line }))
}

fn Parser.add_return(edit self, thread_name: [u8], result: [u8]) {
  edit running = @running.get(thread_name) else fail Problem.not_running
  position = running.take() else fail Problem.not_running
  var call = @calls.at(position).call()
  call.reply = Reply { time: @line, answer: parse_answer(call.request, result) }
  @calls.put(position, Row.of(call))
}

// Names are printed as they are, so they mustn't be able to control a terminal.
fn is_name(word: [u8]) -> Bool { word.all(byte => byte is '!'..='~') }

fn parse_request(words: [[u8]]) -> Request {
  match words {
    ["enqueue", value] => :enqueue(parse_number(value))
    ["dequeue"] => :dequeue
    ["add", element] => :add(parse_number(element))
    ["remove", element] => :remove(parse_number(element))
    ["contains", element] => :contains(parse_number(element))
    ["read"] => :read
    ["write", value] => :write(parse_number(value))
    ["cas", expected, new] => :cas(parse_number(expected), parse_number(new))
    else => fail Problem.bad_request
  }
}

fn parse_answer(request: Request, word: [u8]) -> Answer {
  match request {
    :enqueue(_) | :write(_) => if word == "ok" { :ok } else { fail Problem.expected_ok }
    :dequeue if word == "empty" => :empty
    :dequeue => :value(word.to_int() else fail Problem.expected_dequeued)
    :read => :value(parse_number(word))
    :add(_) | :remove(_) | :contains(_) | :cas(_, _) => match word {
      "true" => :flag(true)
      "false" => :flag(false)
      else => fail Problem.expected_flag
    }
  }
}

fn parse_number(word: [u8]) -> Int { word.to_int() else fail Problem.bad_number }

// Writes a history so that each event is on the line that its time gives.
pub fn write<E>(history: History, add: fn([u8]) fails E) {
  var events = List<(Time, Size)>()
  for position in 0..history.calls.count() {
    call = history.calls.at(position).call()
    events.push((call.start, position))
    if call.reply is some(reply) { events.push((reply.time, position)) }
  }

  events.sort_by_int(((time, _)) => time)
  var line: Time = 0
  for (time, position) in events {
    add("\n".repeat(time - line - 1))
    line = time
    call = history.calls.at(position).call()
    thread = history.threads[call.thread]
    if call.reply is some(reply) and reply.time == time {
      add("{thread} return {reply.answer}\n")
    } else {
      add("{thread} call {history.objects[call.object]} {call.request}\n")
    }
  }
}
