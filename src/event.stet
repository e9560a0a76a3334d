// The syntax of one line of a history:
//
//     THREAD call OBJECT OPERATION [NUMBER...]
//     THREAD return RESULT
//     THREAD return timeout
//     OBJECT capacity NUMBER
import ./history { Answer, Call, Capacity, Request }

pub table Problem   | message: Str {
  not_an_event      | "expected THREAD call OBJECT OPERATION, or THREAD return RESULT"
  bad_name          | "a name can only have printable ASCII characters"
  bad_request       | "expected enqueue N, dequeue, add N, remove N, contains N, read, write N or cas N N"
  bad_number        | "expected a whole number that fits in 64 bits, with its sign"
  bad_capacity      | "expected OBJECT capacity N, where N is at least 1 and fits in 64 bits, with its sign"
  second_capacity   | "this object already has a capacity"
  late_capacity     | "an object's capacity has to come before its first call"
  no_capacity       | "only a queue with a capacity can be full, so add a line OBJECT capacity N before its first call"
  mixed_kinds       | "an earlier line uses this object as another kind of structure"
  still_running     | "this thread's last call hasn't returned"
  not_running       | "this thread has no call to return from"
  expected_ok       | "this call can only return ok"
  expected_enqueued | "an enqueue can only return ok or full"
  expected_flag     | "this call can only return true or false"
  expected_dequeued | "a dequeue can only return empty or a whole number that fits in 64 bits"
  cut_off           | "the log may have been cut off in this number, so add a newline if this line is whole, or else remove it"
}

// A result is left as a word, since what it may be depends on the call.
pub type Event =
  | blank
  | call(thread: [u8], object: [u8], request: Request)
  | reply(thread: [u8], result: [u8])
  | timeout(thread: [u8])
  | capacity(object: [u8], capacity: Capacity)

// The longest event is `THREAD call OBJECT cas N N`.
const max_words = 6

pub fn without_comment(line: [u8]) -> [u8] { line[..line.find_or_end('#')] }

pub fn parse(line: [u8]) -> Event {
  var words = [line; max_words], count = 0
  for word in without_comment(line).words() {
    if count == max_words { fail Problem.not_an_event }
    words[count] = word
    count += 1
  }

  match words[..count] {
    [] => :blank
    [_, "call", _, ..] => {
      request = parse_request(words[3..count])
      if not is_name(words[0]) or not is_name(words[2]) { fail Problem.bad_name }
      :call(words[0], words[2], request)
    }
    [_, "return", "timeout"] => :timeout(words[0])
    [_, "return", _] => :reply(words[0], words[2])
    [_, "capacity", _] => {
      if not is_name(words[0]) { fail Problem.bad_name }
      number = words[2].to_int() else fail Problem.bad_capacity
      :capacity(words[0], Capacity.of(number) else fail Problem.bad_capacity)
    }
    [_, "capacity", ..] => fail Problem.bad_capacity
    else => fail Problem.not_an_event
  }
}

// Whether the last byte of a line with no newline is a digit of a returned number. Any other line
// that's cut short is either a mistake or harmless, since nothing comes after it.
pub fn may_be_cut_off(line: [u8]) -> Bool {
  if line.has('#') or line.last()?.is_digit() != true { return false }
  :reply(_, result) = (parse(line) catch _ { return false }) else return false
  unsigned = if result[0] is '-' | '+' { result[1..] } else { result }
  unsigned.all(byte => byte.is_digit())
}

// Names are printed as they are, so they mustn't be able to control a terminal.
fn is_name(word: [u8]) -> Bool { word.all(byte => byte is '!'..='~') }

fn parse_request(words: [[u8]]) -> Request {
  match words {
    ["enqueue", value] => :enqueue(parse_number(value))
    ["dequeue"] => :dequeue
    ["add", element] => :add(parse_number(element))
    ["remove", element] => :remove(parse_number(element))
    ["contains", element] => :contains(parse_number(element))
    ["read"] => :read
    ["write", value] => :write(parse_number(value))
    ["cas", expected, new] => :cas(parse_number(expected), parse_number(new))
    else => fail Problem.bad_request
  }
}

pub fn parse_answer(call: Call, word: [u8]) -> Answer {
  match call.request {
    :enqueue(_) if word == "full" => if call.capacity is none {
      fail Problem.no_capacity
    } else {
      :full
    }
    :enqueue(_) if word != "ok" and call.capacity is not none => fail Problem.expected_enqueued
    :enqueue(_) | :write(_) => if word == "ok" { :ok } else { fail Problem.expected_ok }
    :dequeue if word == "empty" => :empty
    :dequeue => :value(word.to_int() else fail Problem.expected_dequeued)
    :read => :value(parse_number(word))
    :add(_) | :remove(_) | :contains(_) | :cas(_, _) => match word {
      "true" => :flag(true)
      "false" => :flag(false)
      else => fail Problem.expected_flag
    }
  }
}

fn parse_number(word: [u8]) -> Int { word.to_int() else fail Problem.bad_number }
