// Prints an ordering, with a line such as `line 7: ann jobs enqueue 1 -> ok` for each call. A line
// is put together from ready-made parts, with no branch on what sort of call it is.
import cores
import io
import ./digits { extends, put_number }
import ./history { Call, Time }
import ./rows { History, Op, Position, Row }

const lines_per_page = 8192

// What an ordering's lines have to say.
spec fn lines_for(history: History, order: [Position]) -> [u8] {
  last = order.last() else return []
  call = history.calls.all().get(last) else return []
  lines_for(history, order[..order.size - 1]) + line_for(history, call)
}

spec fn line_for(history: History, call: Call) -> [u8] {
  opening_for(history, call) + words_for(call, history.timed_out)
}

spec fn opening_for(history: History, call: Call) -> [u8] {
  thread = history.threads.get(call.thread) else return []
  object = history.objects.get(call.object) else return []
  "line {call.start}: {thread} {object} "
}

spec fn words_for(call: Call, timed_out: Set<Time>) -> [u8] {
  match call.reply {
    some(reply) => "{call.request} -> {reply.answer}\n"
    none if timed_out.has(call.start) => "{call.request} (timed out)\n"
    none => "{call.request} (never returned)\n"
  }
}

// A label's bytes are all copied, and whatever comes next overwrites the excess.
data Label { bytes: [u8; label_size], size: u8 where it <= label_size }

const label_size = 32

spec fn Label.text(self) -> [u8] { @bytes[..@size] }

// It's none if the text is too long.
fn Label.of(text: Str) -> Label? {
  claim if result is some(label) { label.text() == text }

  if text.size > label_size { return none }
  var bytes = [u8(0); label_size]
  bytes[..text.size].copy_from(text)
  Label { bytes, size: u8(text.size) }
}

// What comes before and after an op's numbers.
data Phrase { head: Label, tail: Label, has_number: Bool, has_second: Bool }

const phrases: List<Phrase> = Op.all.map(op => phrase_for(op))

const timed_out_tail: Label = Label.of(" (timed out)\n") else panic("an ending is short")

type Wording { threads: List<Label?>, objects: List<Label?> }

// All cores fill pages, and take turns at writing them.
pub fn print(history: History, order: [Position]) {
  wording = Wording.of(history)
  if order.size <= lines_per_page { return write(wording.page(history, order)) }

  starts = List.filled_by(order.size.ceil_div(lines_per_page), page => page * lines_per_page)
  cores.fold(
    starts,
    :in_order,
    (),
    start => wording.page(history, order[start..].first_items(lines_per_page)),
    (edit _nothing, take page) => write(page),
  )
}

// This fails as soon as any output is lost, where a bare write would carry on.
fn write(page: [u8]) {
  claim if succeeds { io.printed() == page }

  io.with_stdout(add => add(page))
}

spec fn Wording.is_for(self, history: History) -> Bool {
  @threads.size == history.threads.size
    and @objects.size == history.objects.size
    and (every at, label in @threads {
      label is none or label?.text() == ": {history.threads[at]} ".bytes
    })
    and (every at, label in @objects {
      label is none or label?.text() == "{history.objects[at]} ".bytes
    })
}

fn Wording.of(history: History) -> Wording {
  claim result.is_for(history)

  Wording {
    threads: history.threads.map(name => Label.of(": {name} ")),
    objects: history.objects.map(name => Label.of("{name} ")),
  }
}

fn phrase_for(op: Op) -> Phrase {
  has_argument = op.verb.arguments > 0
  gap = if op.ending is :value { " -> " } else if has_argument { " " } else { "" }
  tail = match op.ending {
    :pending => " (never returned)\n"
    :ok => " -> ok\n"
    :full => " -> full\n"
    :empty => " -> empty\n"
    :value => "\n"
    :yes => " -> true\n"
    :no => " -> false\n"
  }

  Phrase {
    head: Label.of("{op.verb.name}{gap}") else panic("a verb is short"),
    tail: Label.of(tail) else panic("an ending is short"),
    has_number: not gap.is_empty(),
    has_second: op.verb.arguments == 2,
  }
}

// A line takes about this many bytes, and never needs more room than that with labels.
const usual_line = 48
const line_room = 256

simd fn Wording.page(self, history: History, order: [Position]) -> List<u8> {
  proved require @is_for(history)
  claim result == lines_for(history, order)

  var page = List.filled(order.size * usual_line + line_room, u8(0)), size = 0
  for at, position in order {
    invariant 0 <= size <= page.size and page[..size] == lines_for(history, order[..at])

    row = history.calls.at(position)
    if page.size - size < line_room { page.grow_by(page.size / 4 + line_room, 0) }
    if @threads[row.thread] is some(thread) and @objects[row.object] is some(object) {
      size += put_line(row, thread, object, history.timed_out, edit page[size..size + line_room])
    } else {
      size = put_long_line(history, position, edit page, size)
    }
  }

  page.truncate(size)
  page
}

// Each of these writes at `from`, and returns where what it wrote ends.
fn put_long_line(history: History, position: Position, edit page: List<u8>, from: Size) -> Size {
  proved require position < history.calls.count(), from <= page.size
  spec call = history.calls.all()[position]
  claim extends(old page, from, line_for(history, call), page, result)

  row = history.calls.at(position)
  start = "line {row.start}: {history.threads[row.thread]} {history.objects[row.object]} "
  page.grow_to(from + start.size + line_room, 0)
  page[from..from + start.size].copy_from(start)
  put_call(row, history.timed_out, edit page, from + start.size)
}

inline fn put_line(
  row: Row,
  thread: Label,
  object: Label,
  timed_out: Set<Time>,
  edit line: [u8],
) -> Size {
  claim result <= line.size
    and line[..result]
      == "line {row.start}" + thread.text() + object.text() + words_for(row.call(), timed_out)

  line[..8].copy_from("line    ")
  start = put(object, edit line, put(thread, edit line, put_number(row.start, edit line, 5)))
  put_call(row, timed_out, edit line, start)
}

inline fn put_call(row: Row, timed_out: Set<Time>, edit line: [u8], from: Size) -> Size {
  claim extends(old line, from, words_for(row.call(), timed_out), line, result)

  phrase = phrases[Int(row.op)]
  proof phrase_is_right(row, timed_out)
  var at = put(phrase.head, edit line, from)
  after_number = put_number(row.first, edit line, at)
  at = if phrase.has_number { after_number } else { at }
  if phrase.has_second {
    line[at] = ' '
    at = put_number(row.second, edit line, at + 1)
  }

  if has_timed_out(row, timed_out) { return put(timed_out_tail, edit line, at) }
  put(phrase.tail, edit line, at)
}

inline fn has_timed_out(row: Row, timed_out: Set<Time>) -> Bool {
  row.op.ending is :pending and timed_out.has(row.start)
}

proof fn phrase_is_right(row: Row, timed_out: Set<Time>) {
  spec phrase = phrases[Int(row.op)]
  claim words_for(row.call(), timed_out)
    == phrase.head.text()
      + (if phrase.has_number { signed_decimal(row.first) } else { [] })
      + (if phrase.has_second { [' '] + signed_decimal(row.second) } else { [] })
      + (if has_timed_out(row, timed_out) { timed_out_tail } else { phrase.tail }).text()
}

inline fn put(label: Label, edit line: [u8], from: Size) -> Size {
  claim extends(old line, from, label.text(), line, result)

  line[from..from + label_size].copy_from(label.bytes)
  from + label.size
}
