// Prints an ordering, with a line such as `line 7: ann jobs enqueue 1 -> ok` for each call. A line
// is put together from ready-made parts, with no branch on what sort of call it is.
import cores
import io
import ./digits { put_number }
import ./rows { History, Op, Position, Row }

const lines_per_page = 8192

// A label's bytes are all copied, and whatever comes next overwrites the excess.
data Label { bytes: [u8; label_size], size: u8 where it <= label_size }

const label_size = 32

// It's none if the text is too long.
fn Label.of(text: Str) -> Label? {
  if text.size > label_size { return none }
  var bytes = [u8(0); label_size]
  bytes[..text.size].copy_from(text)
  Label { bytes, size: u8(text.size) }
}

// What comes before and after an op's numbers.
data Phrase { head: Label, tail: Label, has_number: Bool, has_second: Bool }

const phrases: List<Phrase> = Op.all.map(op => phrase_for(op))

type Wording { threads: List<Label?>, objects: List<Label?> }

// All cores fill pages, and take turns at writing them.
pub fn print(history: History, order: [Position]) {
  wording = Wording.of(history)
  if order.size <= lines_per_page { return write(wording.page(history, order)) }

  starts = List.filled_by(order.size.ceil_div(lines_per_page), page => page * lines_per_page)
  cores.fold(
    starts,
    :in_order,
    (),
    start => wording.page(history, order[start..].first_items(lines_per_page)),
    (edit _nothing, take page) => write(page),
  )
}

// This fails as soon as any output is lost, where a bare write would carry on.
fn write(page: [u8]) { io.with_stdout(add => add(page)) }

fn Wording.of(history: History) -> Wording {
  Wording {
    threads: history.threads.map(name => Label.of(": {name} ")),
    objects: history.objects.map(name => Label.of("{name} ")),
  }
}

fn phrase_for(op: Op) -> Phrase {
  has_argument = op.verb.arguments > 0
  gap = if op.ending is :value { " -> " } else if has_argument { " " } else { "" }
  tail = match op.ending {
    :pending => " (never returned)\n"
    :ok => " -> ok\n"
    :empty => " -> empty\n"
    :value => "\n"
    :yes => " -> true\n"
    :no => " -> false\n"
  }

  Phrase {
    head: Label.of("{op.verb.name}{gap}") else panic("a verb is short"),
    tail: Label.of(tail) else panic("an ending is short"),
    has_number: not gap.is_empty(),
    has_second: op.verb.arguments == 2,
  }
}

// A line takes about this many bytes, and never needs more room than that with labels.
const usual_line = 48
const line_room = 256

simd fn Wording.page(self, history: History, order: [Position]) -> List<u8> {
  var page = List.filled(order.size * usual_line + line_room, u8(0)), size = 0
  for position in order {
    row = history.calls.at(position)
    if page.size - size < line_room { page.grow_by(page.size / 4 + line_room, 0) }
    if @threads[row.thread] is some(thread) and @objects[row.object] is some(object) {
      edit line = page[size..size + line_room]
      line[..8].copy_from("line    ")
      start = put(object, edit line, put(thread, edit line, put_number(row.start, edit line, 5)))
      size += put_call(row, edit line, start)
    } else {
      size = put_long_line(history, position, edit page, size)
    }
  }

  page.truncate(size)
  page
}

// Each of these writes at `from`, and returns where what it wrote ends.
fn put_long_line(history: History, position: Position, edit page: List<u8>, from: Size) -> Size {
  row = history.calls.at(position)
  start = "line {row.start}: {history.threads[row.thread]} {history.objects[row.object]} "
  page.grow_to(from + start.size + line_room, 0)
  page[from..from + start.size].copy_from(start)
  put_call(row, edit page, from + start.size)
}

inline fn put_call(row: Row, edit line: [u8], from: Size) -> Size {
  phrase = phrases[Int(row.op)]
  var at = put(phrase.head, edit line, from)
  after_number = put_number(row.first, edit line, at)
  at = if phrase.has_number { after_number } else { at }
  if phrase.has_second {
    line[at] = ' '
    at = put_number(row.second, edit line, at + 1)
  }

  put(phrase.tail, edit line, at)
}

inline fn put(label: Label, edit line: [u8], from: Size) -> Size {
  line[from..from + label_size].copy_from(label.bytes)
  from + label.size
}
