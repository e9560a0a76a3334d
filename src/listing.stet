// Prints an ordering, with a line such as `line 7: ann jobs enqueue 1 -> ok` for each call. A line
// is put together from ready-made parts, with no branch on what sort of call it is.
import cores
import io
import ./rows { History, Op, Position, Row }

const lines_per_page = 4096

// Parts are copied this many bytes at a time, and the next part overwrites any excess.
const stride = 32

// Enough for all of a line but its two names, and for the excess after it.
const room_without_names = 160

// Where a part is in a Wording's bytes.
data Span { start: Size, size: Size }

// What comes before and after an op's numbers.
data Phrase { head: Span, tail: Span, has_number: Bool }

type Wording {
  bytes: List<u8> = [],
  threads: List<Span> = [],
  objects: List<Span> = [],
  phrases: List<Phrase> = [],
  longest_line: Size = 0,
}

// All cores fill pages, and take turns at writing them.
pub fn print(history: History, order: [Position]) {
  wording = Wording.of(history)
  if order.size <= lines_per_page { return write(wording.page(history, order)) }

  starts = List.filled_by(order.size.ceil_div(lines_per_page), page => page * lines_per_page)
  cores.fold(
    starts,
    :in_order,
    (),
    start => wording.page(history, order[start..].first_items(lines_per_page)),
    (edit _nothing, take page) => write(page),
  )
}

// This fails as soon as any output is lost, where a bare write would carry on.
fn write(page: [u8]) { io.with_stdout(add => add(page)) }

fn Wording.of(history: History) -> Wording {
  var wording = Wording {}
  wording.threads = history.threads.map(name => wording.add(": {name} "))
  wording.objects = history.objects.map(name => wording.add("{name} "))
  wording.phrases = Op.all.map(op => wording.add_phrase(op))
  wording.bytes.grow_by(stride, 0)
  wording.longest_line = room_without_names + longest(wording.threads) + longest(wording.objects)
  wording
}

fn longest(spans: [Span]) -> Size { spans.max_by(span => span.size)?.size else 0 }

fn Wording.add(edit self, text: Str) -> Span {
  @bytes.extend(text)
  Span { start: @bytes.size - text.size, size: text.size }
}

fn Wording.add_phrase(edit self, op: Op) -> Phrase {
  has_argument = op.verb.arguments > 0
  gap = if op.ending is :value { " -> " } else if has_argument { " " } else { "" }
  tail = match op.ending {
    :pending => " (never returned)\n"
    :ok => " -> ok\n"
    :empty => " -> empty\n"
    :value => "\n"
    :yes => " -> true\n"
    :no => " -> false\n"
  }

  Phrase { head: @add("{op.verb.name}{gap}"), tail: @add(tail), has_number: not gap.is_empty() }
}

// A line takes about this many bytes.
const usual_line = 48

simd fn Wording.page(self, history: History, order: [Position]) -> List<u8> {
  var page = List.filled(order.size * usual_line + @longest_line, u8(0)), at = 0
  for index, position in order {
    if page.size - at < @longest_line { page.grow_by(page.size / 4 + @longest_line, 0) }
    if order.get(index + 32) is some(later) { history.calls.prefetch(later) }
    at = @put_line(history.calls.at(position), edit page, at)
  }

  page.truncate(at)
  page
}

// Each of these writes at `from`, and returns where what it wrote ends.
inline fn Wording.put_line(self, row: Row, edit page: [u8], from: Size) -> Size {
  phrase = @phrases[Int(row.op)]
  page[from..from + 8].copy_from("line    ")
  var at = put_number(row.start, edit page, from + 5)
  at = @put(@threads[row.thread], edit page, at)
  at = @put(@objects[row.object], edit page, at)
  at = @put(phrase.head, edit page, at)
  at += (put_number(row.first, edit page, at) - at) * Int(phrase.has_number)
  if row.op.verb is :cas {
    page[at] = ' '
    at = put_number(row.second, edit page, at + 1)
  }

  @put(phrase.tail, edit page, at)
}

inline fn Wording.put(self, part: Span, edit page: [u8], from: Size) -> Size {
  if part.size <= stride {
    page[from..from + stride].copy_from(@bytes[part.start..part.start + stride])
  } else {
    page[from..from + part.size].copy_from(@bytes[part.start..part.start + part.size])
  }

  from + part.size
}

const eight_digits = 100_000_000
const zeros: u64 = 0x3030_3030_3030_3030

inline fn put_number(number: Int, edit page: [u8], from: Size) -> Size {
  if not 0 <= number < eight_digits { return put_large_number(number, edit page, from) }
  digits = digits_of(u32(number))
  skipped = (digits | (1 << 56)).trailing_zeros() / 8
  page.store_le64(from, (digits | zeros) >> (8 * skipped))
  from + 8 - skipped
}

fn put_large_number(number: Int, edit page: [u8], from: Size) -> Size {
  page[from] = '-'
  var at = from + Int(number < 0)
  high = (number / eight_digits).abs()
  low = (number % eight_digits).abs()
  if high == 0 { return put_number(low, edit page, at) }
  at = put_number(high, edit page, at)
  page.store_le64(at, digits_of(u32(low)) | zeros)
  at + 8
}

// Returns a number's eight digits, one in each byte, with the first in the lowest. It splits the
// number in two, then both halves, and then all four quarters, dividing by multiplying.
inline fn digits_of(number: u32) -> u64 {
  fours = u64(number / 10_000) | (u64(number % 10_000) << 32)
  hundreds = ((fours *% 10_486) >> 20) & 0x0000_007f_0000_007f
  pairs = hundreds | ((fours -% hundreds *% 100) <<% 16)
  tens = ((pairs *% 103) >> 10) & 0x000f_000f_000f_000f
  tens | ((pairs -% tens *% 10) <<% 8)
}
