// Reads a run of a history's lines without knowing the ones before it, so that several cores can
// share a file.
//
// Apart from their numbers, a history has few different lines. So only the first line of each
// *shape* is parsed, and the rest are looked up, and then handled without a branch that depends on
// which shape they have.
import splitmix
import ./event
import ./history { Call, Kind }
import ./rows { Ending, NarrowRow, Op, Row, narrow_end_of_time }

// The lines have a mistake, or something too large for a narrow row.
pub data Unusual {}

// A return from a call that was made before the piece.
pub data EarlyReturn { line: u32, result: List<u8> }

pub data Thread { first_return: EarlyReturn? }

// Where a number is in a line. `low` and `high` pick its digits' values out of the eight bytes
// before `end`, and the two before those. They're 0 if there's no number.
data Digits { end: u32 = max_digits, low: u64 = 0, high: u16 = 0, sign: i8 = 1 }

const max_digits = 10

// What a line means. `op` and `object` only matter for a call, whose ending is :pending.
data Shape {
  thread: u16,
  object: u8 = 0,
  op: Op = :reading,
  ending: Ending = :pending,
  first: Digits = Digits {},
  second: Digits = Digits {},
}

// A line with a 0 for each digit after its last letter, padded with zero bytes after its newline.
type Pattern = [u8; pattern_size]

const pattern_size = 64

data Known { pattern: Pattern, shape: Shape }

// Lines are recognized a batch at a time and then recorded, as two short loops keep a processor
// busier than one long one.
data Sighting { offset: u16 = 0, known: u16 = 0 }

const batch_size = 512

const slot_bits = 13
const max_known = 2048

// Lines are numbered from 1, and threads and objects in the order that they appear.
pub type Piece {
  pub readonly lines: u32 = 0,
  pub readonly threads: Map<List<u8>, Thread> = Map(),
  pub readonly objects: Map<List<u8>, Kind> = Map(),
  // The calls are `calls[1..used]`. The first is a dummy, for a thread that's idle to point to.
  calls: List<NarrowRow>,
  used: Size = 1,
  current: List<u32> = [],
}

// A hash table of the shapes that a piece has seen. A slot has a position in `known`, plus one.
pub type Shapes { slots: List<u16>, known: List<Known> = [] }

pub fn Shapes.new() -> Shapes { Shapes { slots: List.filled(1 << slot_bits, u16(0)) } }

const dummy = NarrowRow {
  start: 0,
  end: 0,
  first: 0,
  second: 0,
  thread: 0,
  object: 0,
  op: :reading,
}

// Calls take about 40 bytes of text, and seldom less than 32.
pub fn likely_calls(bytes: Size) -> Size { bytes / 32 }

pub fn Piece.new(bytes: Size) -> Piece {
  var calls: List<NarrowRow> = [dummy]
  calls.reserve(likely_calls(bytes) + batch_size)
  Piece { calls }
}

pub fn Piece.rows(self) -> [NarrowRow] { @calls[1..@used] }

// The position in `rows` of the call that a thread is still in.
pub fn Piece.running(self, thread: Size) -> Size? { Size.of(Int(@current[thread]) - 1) }

// Takes whole lines. After a failure, the piece is of no use.
pub fn Piece.scan(edit self, text: [u8], edit shapes: Shapes) {
  if Int(@lines) + text.size >= narrow_end_of_time { fail Unusual {} }

  var at = 0, batch = [Sighting {}; batch_size]
  while at < text.size {
    @calls.grow_to(@used + batch_size + 1, dummy)
    (count, size) = shapes.recognize(text[at..], edit batch)
    @record_all(text[at..], batch[..count], shapes.known)
    at += size
    if count < batch_size and at < text.size { at = @scan_new(text, at, edit shapes) }
  }
}

// Fills the batch, unless a line has a new shape or is near the end. Returns how many lines that
// was, and how many bytes.
simd fn Shapes.recognize(self, text: [u8], edit batch: [Sighting; batch_size]) -> (Size, Size) {
  slots = @slots[..1 << slot_bits]
  known = @known[..]
  var at = 0
  for count in 0..batch_size {
    if at + pattern_size > text.size { return (count, at) }
    (pattern, size) = pattern_at(text, at)
    number = slots[slot_for(pattern, slots, known)]
    if number == 0 { return (count, at) }
    batch[count] = Sighting { offset: u16(at), known: number - 1 }
    at += size
  }

  (batch_size, at)
}

simd fn Piece.record_all(edit self, text: [u8], batch: [Sighting], known: [Known]) {
  var lines = @lines, used = @used
  edit calls = @calls[..]
  edit current = @current[..]
  for line in batch {
    lines += 1
    used =
      record(known[line.known].shape, text[line.offset..], lines, edit calls, used, edit current)
  }

  @lines = lines
  @used = used
}

// Parses one line, and returns where the next begins.
fn Piece.scan_new(edit self, text: [u8], at: Size, edit shapes: Shapes) -> Size {
  line = text[at..at + text[at..].find_or_end('\n')]
  @lines += 1
  if @shape_of(line) is some(shape) {
    @used = record(shape, line, @lines, edit @calls, @used, edit @current)
    if line.size < pattern_size and at + pattern_size <= text.size {
      shapes.add(pattern_at(text, at).0, shape)
    }
  }

  min(at + line.size + 1, text.size)
}

// Starts a call or ends one, and returns the new `used`. It does both to every line: a return fills
// a row that isn't kept, and a call ends the dummy.
inline fn record(
  shape: Shape,
  line: [u8],
  time: u32,
  edit calls: [NarrowRow],
  used: Size,
  edit current: [u32],
) -> Size {
  first = shape.first.value(line)
  calls[used] = NarrowRow {
    start: time,
    end: narrow_end_of_time,
    first,
    second: if shape.second.low == 0 { 0 } else { shape.second.value(line) },
    thread: shape.thread,
    object: shape.object,
    op: shape.op,
  }

  is_call = shape.ending == :pending
  running = current[shape.thread]
  if is_call != (running == 0) { fail Unusual {} }
  current[shape.thread] = u32(used) * u32(Int(is_call))

  edit ended = calls[running]
  ended.op = ended.op.with_ending(shape.ending) else fail Unusual {}
  ended.end = time
  ended.first |= first
  used + Int(is_call)
}

inline fn Digits.value(self, line: [u8]) -> i32 {
  end = Int(@end)
  high = Int(line.load_le16(end - max_digits) & @high)
  digits = line.load_le64(end - 8) & @low

  // Each product joins neighboring digits, and what it carries out of the word isn't wanted.
  pairs = ((digits *% (1 + (10 << 8))) >> 8) & 0x00ff_00ff_00ff_00ff
  fours = ((pairs *% (1 + (100 << 16))) >> 16) & 0x0000_ffff_0000_ffff
  low = Int((fours *% (1 + (10_000 << 32))) >> 32)
  i32.of((((high & 0xff) * 10 + (high >> 8)) * 100_000_000 + low) * @sign) else fail Unusual {}
}

// Returns the pattern of the line that starts here, and its size with the newline. A line that's
// too long has no newline in its pattern, and so matches none that's known.
inline fn pattern_at(text: [u8], at: Size) -> (Pattern, Size) {
  require at + pattern_size <= text.size

  var newlines: u64 = 0, letters: u64 = 0
  for k in 0..pattern_size {
    newlines |= if text[at + k] == '\n' { u64(1) << k } else { 0 }
    letters |= if text[at + k] > '9' { u64(1) << k } else { 0 }
  }

  size = u8(newlines.trailing_zeros() + 1)
  head = u8((letters & (newlines ^ (newlines -% 1))).bit_width())
  var pattern = [u8(0); pattern_size]
  for k in 0..pattern_size {
    byte = text[at + k]
    masked = if (u8(k) >= head) & (byte >= '0') { u8('0') } else { byte }
    pattern[k] = if u8(k) < size { masked } else { 0 }
  }

  (pattern, size)
}

// Returns the slot that has the pattern, or else the empty one where it belongs.
inline fn slot_for(pattern: Pattern, slots: [u16], known: [Known]) -> Size {
  var hash: u64 = 0
  for word in 0..pattern_size / 8 { hash +%= pattern.load_le64(8 * word).rotate_left(7 * word) }
  var slot = Int(((hash ^ (hash >> 29)) *% splitmix.increment) >> (64 - slot_bits))
  while slots[slot] != 0 and not is_same(known[slots[slot] - 1].pattern, pattern) {
    slot = (slot + 1) % (1 << slot_bits)
  }

  slot
}

inline fn is_same(a: Pattern, b: Pattern) -> Bool {
  var differences: u64 = 0
  for k in 0..pattern_size {
    differences |= if a[k] != b[k] { u64(1) << k } else { 0 }
  }

  differences == 0
}

fn Shapes.add(edit self, pattern: Pattern, shape: Shape) {
  if @known.size == max_known { self = Shapes.new() }
  @known.push(Known { pattern, shape })
  slot = slot_for(pattern, @slots, @known)
  @slots[slot] = u16(@known.size)
}

// It's none for a line that leaves nothing to record.
fn Piece.shape_of(edit self, line: [u8]) -> Shape? {
  words = event.without_comment(line).trim_end()
  match (event.parse(line) catch _ { fail Unusual {} }) {
    :blank => none
    :call(thread, object, request) => {
      number = @objects.position_or_insert(object, request.kind())
      if @objects.value_at(number) != request.kind() { fail Unusual {} }
      op = Row.of(Call { thread: 0, object: 0, request, start: 0 }).op
      (before, last) = last_number(words, op.verb.arguments > 0)
      Shape {
        thread: @thread_number(thread, none),
        object: u8.of(number) else fail Unusual {},
        op,
        first: if op.verb.arguments == 2 { last_number(before, true).1 } else { last },
        second: if op.verb.arguments == 2 { last } else { Digits {} },
      }
    }
    :reply(thread, result) if not @threads.has(thread) => {
      _ = @thread_number(thread, EarlyReturn { line: @lines, result })
      none
    }
    :reply(thread, result) => {
      ending: Ending = match result {
        "ok" => :ok
        "empty" => :empty
        "true" => :yes
        "false" => :no
        else => if result.to_int() is none { fail Unusual {} } else { :value }
      }

      first = last_number(words, ending is :value).1
      Shape { thread: @thread_number(thread, none), ending, first }
    }
  }
}

fn Piece.thread_number(edit self, name: [u8], take first_return: EarlyReturn?) -> u16 {
  number = @threads.position_or_insert(name, Thread { first_return })
  @current.grow_to(@threads.size, 0)
  u16.of(number) else fail Unusual {}
}

// Splits a number off the end of some words, if they're known to have one.
fn last_number(words: [u8], has_one: Bool) -> ([u8], Digits) {
  if not has_one { return (words, Digits {}) }
  before = words.find_last_where(byte => not byte.is_digit()) else panic("a name comes first")
  count = words.size - before - 1
  if count > max_digits { fail Unusual {} }
  digits = Digits {
    end: u32(words.size),
    low: u64(0x0f0f_0f0f_0f0f_0f0f) <<% (8 * max(8 - count, 0)),
    high: [u16(0), 0x0f00, 0x0f0f][max(count - 8, 0)],
    sign: if words[before] == '-' { -1 } else { 1 },
  }

  (words[..before].trim_end(), digits)
}
