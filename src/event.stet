// The syntax of one line of a history:
//
//     THREAD call OBJECT OPERATION [NUMBER...]
//     THREAD return RESULT
import ./history { Answer, Request }

pub table Problem   | message: Str {
  not_an_event      | "expected THREAD call OBJECT OPERATION, or THREAD return RESULT"
  bad_name          | "a name can only have printable ASCII characters"
  bad_request       | "expected enqueue N, dequeue, add N, remove N, contains N, read, write N or cas N N"
  bad_number        | "expected a whole number that fits in 64 bits, with its sign"
  mixed_kinds       | "an earlier line uses this object as another kind of structure"
  still_running     | "this thread's last call hasn't returned"
  not_running       | "this thread has no call to return from"
  expected_ok       | "this call can only return ok"
  expected_flag     | "this call can only return true or false"
  expected_dequeued | "a dequeue can only return empty or a whole number that fits in 64 bits"
  cut_off           | "the log may have been cut off in this number, so add a newline if this line is whole, or else remove it"
}

// A result is left as a word, since what it may be depends on the call.
pub type Event =
  | blank
  | call(thread: [u8], object: [u8], request: Request)
  | reply(thread: [u8], result: [u8])

// The longest event is `THREAD call OBJECT cas N N`.
const max_words = 6

pub fn without_comment(line: [u8]) -> [u8] { line[..line.find_or_end('#')] }

pub fn parse(line: [u8]) -> Event {
  var words = [line; max_words], count = 0
  for word in without_comment(line).words() {
    if count == max_words { fail Problem.not_an_event }
    words[count] = word
    count += 1
  }

  match words[..count] {
    [] => :blank
    [_, "call", _, ..] => {
      request = parse_request(words[3..count])
      if not is_name(words[0]) or not is_name(words[2]) { fail Problem.bad_name }
      :call(words[0], words[2], request)
    }
    [_, "return", _] => :reply(words[0], words[2])
    else => fail Problem.not_an_event
  }
}

// Whether the last byte of a line with no newline is a digit of a returned number. Any other line
// that's cut short is either a mistake or harmless, since nothing comes after it.
pub fn may_be_cut_off(line: [u8]) -> Bool {
  if line.has('#') or line.last()?.is_digit() != true { return false }
  :reply(_, result) = (parse(line) catch _ { return false }) else return false
  unsigned = if result[0] is '-' | '+' { result[1..] } else { result }
  unsigned.all(byte => byte.is_digit())
}

// Names are printed as they are, so they mustn't be able to control a terminal.
fn is_name(word: [u8]) -> Bool { word.all(byte => byte is '!'..='~') }

fn parse_request(words: [[u8]]) -> Request {
  match words {
    ["enqueue", value] => :enqueue(parse_number(value))
    ["dequeue"] => :dequeue
    ["add", element] => :add(parse_number(element))
    ["remove", element] => :remove(parse_number(element))
    ["contains", element] => :contains(parse_number(element))
    ["read"] => :read
    ["write", value] => :write(parse_number(value))
    ["cas", expected, new] => :cas(parse_number(expected), parse_number(new))
    else => fail Problem.bad_request
  }
}

pub fn parse_answer(request: Request, word: [u8]) -> Answer {
  match request {
    :enqueue(_) | :write(_) => if word == "ok" { :ok } else { fail Problem.expected_ok }
    :dequeue if word == "empty" => :empty
    :dequeue => :value(word.to_int() else fail Problem.expected_dequeued)
    :read => :value(parse_number(word))
    :add(_) | :remove(_) | :contains(_) | :cas(_, _) => match word {
      "true" => :flag(true)
      "false" => :flag(false)
      else => fail Problem.expected_flag
    }
  }
}

fn parse_number(word: [u8]) -> Int { word.to_int() else fail Problem.bad_number }
