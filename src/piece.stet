// Reads a run of a history's lines without knowing the ones before it, so that several cores can
// share a file.
//
// Apart from their numbers, a history has few different lines. So only the first line of each
// *shape* is parsed, and the rest are looked up, and then handled without a branch that depends on
// which shape they have.
import splitmix
import ./event
import ./history { Call, Capacity, Kind }
import ./rows { Ending, NarrowRow, Op, Row, narrow_end_of_time }

// The lines have a mistake, or something too large for a narrow row.
pub data Unusual {}

// A return from a call that was made before the piece. A timeout has no result.
pub data EarlyReturn { line: u32, result: List<u8>? }

pub data Thread { first_return: EarlyReturn? }

// Where a number is in a line. `low` and `high` pick its digits' values out of the eight bytes
// before `end`, and the two before those. They're 0 if there's no number.
data Digits { end: NumberEnd = max_digits, low: u64 = 0, high: u16 = 0, sign: i8 = 1 }

type NumberEnd = u8 where max_digits <= it <= pattern_size

const max_digits = 10

// What a line means. `op` and `object` only matter for a call, whose ending is :pending.
data Shape {
  thread: u16,
  object: u8 = 0,
  op: Op = :reading,
  ending: Ending = :pending,
  first: Digits = Digits {},
  second: Digits = Digits {},
}

// A line with a 0 for each digit after its last letter, padded with zero bytes after its newline.
type Pattern = [u8; pattern_size]

const pattern_size = 64

data Known { pattern: Pattern, shape: Shape }

// A batch of lines is found, then recognized and then recorded, as three short loops keep a
// processor busier than one long one.
const batch_bytes = 8192

// Where each line of a batch starts, and then where the last ends.
type Starts = [u16; batch_bytes + 8]

// For each line that was recognized, its shape's position among those that are known.
type Sightings = [u16; batch_bytes]

const slot_bits = 13
const max_known = 2048

// Lines are numbered from 1, and threads and objects in the order that they appear.
pub type Piece {
  pub readonly lines: u32 = 0,
  pub readonly threads: Map<List<u8>, Thread> = Map(),
  pub readonly objects: Map<List<u8>, Kind> = Map(),
  pub readonly capacities: Map<List<u8>, Capacity> = Map(),
  // Whether a row may say `full`, which only an object with a capacity can.
  pub readonly has_full: Bool = false,
  // The starts of the piece's own calls that timed out.
  pub readonly timed_out: List<u32> = [],
  // The calls are `calls[1..used]`. The first is a dummy, for a thread that's idle to point to.
  calls: List<NarrowRow>,
  used: Size = 1,
  current: List<u32> = [],
}

// A hash table of the shapes that a piece has seen. A slot has a position in `known`, plus one.
pub type Shapes { slots: List<u16>, known: List<Known> = [] }

pub fn Shapes.new() -> Shapes { Shapes { slots: List.filled(1 << slot_bits, u16(0)) } }

const dummy = NarrowRow {
  start: 0,
  end: 0,
  first: 0,
  second: 0,
  thread: 0,
  object: 0,
  op: :reading,
}

// Calls take about 40 bytes of text, and seldom less than 32.
pub fn likely_calls(bytes: Size) -> Size { bytes / 32 }

pub fn Piece.new(bytes: Size) -> Piece {
  var calls: List<NarrowRow> = [dummy]
  calls.reserve(likely_calls(bytes) + batch_bytes / 8)
  Piece { calls }
}

pub fn Piece.rows(self) -> [NarrowRow] { @calls[1..@used] }

// The position in `rows` of the call that a thread is still in.
pub fn Piece.running(self, thread: Size) -> Size? { Size.of(Int(@current[thread]) - 1) }

// Takes whole lines. After a failure, the piece is of no use.
pub fn Piece.scan(edit self, text: [u8], edit shapes: Shapes) {
  if Int(@lines) + text.size >= narrow_end_of_time { fail Unusual {} }

  var at = 0, starts: Starts = [0; batch_bytes + 8], sightings: Sightings = [0; batch_bytes]
  while at < text.size {
    lines = find_lines(text[at..], edit starts)
    @calls.grow_to(@used + lines + 1, dummy)
    if lines == 0 {
      at = @scan_new(text, at, edit shapes)
      continue
    }

    var done = 0
    while done < lines {
      count = shapes.recognize(text[at..], starts[done..lines], edit sightings)
      @record_all(text[at..], starts[done..done + count], sightings, shapes.known)
      done += count
      if done < lines {
        _ = @scan_new(text, at + starts[done], edit shapes)
        done += 1
      }
    }

    at += starts[lines]
  }
}

// Returns how many whole lines it found. It stops a pattern's size before the end of the text.
simd fn find_lines(text: [u8], edit starts: Starts) -> Size {
  var count = 0
  for block in 0..min(batch_bytes, text.size - 2 * pattern_size + 1) by pattern_size {
    var newlines = newlines_at(text, block)
    found = newlines.count_ones()

    // A block seldom has more than four lines, and writing that many in any case saves a branch.
    var written = count
    loop {
      for k in 1..5 {
        starts[written + k] = u16(block + newlines.trailing_zeros() + 1)
        newlines &= newlines -% 1
      }

      written += 4
      if newlines == 0 { break }
    }

    count += found
  }

  count
}

inline fn newlines_at(text: [u8], at: Size) -> u64 {
  require at + pattern_size <= text.size

  var newlines: u64 = 0
  for k in 0..pattern_size {
    newlines |= if text[at + k] == '\n' { u64(1) << k } else { 0 }
  }

  newlines
}

// Goes on until a line has a new shape, and returns how many lines came before that.
simd fn Shapes.recognize(self, text: [u8], starts: [u16], edit sightings: Sightings) -> Size {
  require starts.size <= batch_bytes

  slots = @slots[..1 << slot_bits]
  known = @known[..]
  for count, start in starts {
    number = slots[slot_for(pattern_at(text, start), slots, known)]
    if number == 0 { return count }
    sightings[count] = number - 1
  }

  starts.size
}

simd fn Piece.record_all(
  edit self,
  text: [u8],
  starts: [u16],
  sightings: Sightings,
  known: [Known],
) {
  require starts.size <= batch_bytes

  var used = @used
  first = @lines + 1
  @lines += u32(starts.size)
  edit calls = @calls[..]
  edit current = @current[..]
  for count, start in starts {
    line = text[Int(start)..Int(start) + pattern_size]
    used = record(
      known[sightings[count]].shape,
      line,
      first + u32(count),
      edit calls,
      used,
      edit current,
    )
  }

  @used = used
}

// Parses one line, and returns where the next begins.
fn Piece.scan_new(edit self, text: [u8], at: Size, edit shapes: Shapes) -> Size {
  line = text[at..at + text[at..].find_or_end('\n')]
  @lines += 1
  if at + line.size == text.size and event.may_be_cut_off(line) { fail Unusual {} }

  // A long line's numbers are found from the end of its words.
  words = event.without_comment(line).trim_end().last_items(pattern_size)
  if @shape_of(line, words) is some(shape) {
    @used = record(shape, words, @lines, edit @calls, @used, edit @current)
    if line.size < pattern_size and at + pattern_size <= text.size {
      shapes.add(pattern_at(text, at), shape)
    }
  }

  min(at + line.size + 1, text.size)
}

// Starts a call or ends one, and returns the new `used`. It does both to every line: a return fills
// a row that isn't kept, and a call ends the dummy.
inline fn record(
  shape: Shape,
  line: [u8],
  time: u32,
  edit calls: [NarrowRow],
  used: Size,
  edit current: [u32],
) -> Size {
  first = shape.first.value(line)
  calls[used] = NarrowRow {
    start: time,
    end: narrow_end_of_time,
    first,
    second: if shape.second.low == 0 { 0 } else { shape.second.value(line) },
    thread: shape.thread,
    object: shape.object,
    op: shape.op,
  }

  is_call = shape.ending == :pending
  running = current[shape.thread]
  if is_call != (running == 0) { fail Unusual {} }
  current[shape.thread] = u32(used) * u32(Int(is_call))

  edit ended = calls[running]
  ended.op = ended.op.with_ending(shape.ending) else fail Unusual {}
  ended.end = time
  ended.first |= first
  used + Int(is_call)
}

inline fn Digits.value(self, line: [u8]) -> i32 {
  high = Int(line.load_le16(Int(@end) - max_digits) & @high)
  digits = line.load_le64(Int(@end) - 8) & @low

  // Each product joins neighboring digits, and what it carries out of the word isn't wanted.
  pairs = ((digits *% (1 + (10 << 8))) >> 8) & 0x00ff_00ff_00ff_00ff
  fours = ((pairs *% (1 + (100 << 16))) >> 16) & 0x0000_ffff_0000_ffff
  low = Int((fours *% (1 + (10_000 << 32))) >> 32)
  i32.of((((high & 0xff) * 10 + (high >> 8)) * 100_000_000 + low) * @sign) else fail Unusual {}
}

// Returns the pattern of the line that starts here. A line that's too long has no newline in its
// pattern, and so matches none that's known.
inline fn pattern_at(text: [u8], at: Size) -> Pattern {
  require at + pattern_size <= text.size

  newlines = newlines_at(text, at)
  var letters: u64 = 0
  for k in 0..pattern_size {
    letters |= if text[at + k] > '9' { u64(1) << k } else { 0 }
  }

  size = u8(newlines.trailing_zeros() + 1)
  head = u8((letters & (newlines ^ (newlines -% 1))).bit_width())
  var pattern = [u8(0); pattern_size]
  for k in 0..pattern_size {
    byte = text[at + k]
    masked = if (u8(k) >= head) & (byte >= '0') { u8('0') } else { byte }
    pattern[k] = if u8(k) < size { masked } else { 0 }
  }

  pattern
}

// Returns the slot that has the pattern, or else the empty one where it belongs.
inline fn slot_for(pattern: Pattern, slots: [u16], known: [Known]) -> Size {
  var hash: u64 = 0
  for word in 0..pattern_size / 8 { hash +%= pattern.load_le64(8 * word).rotate_left(7 * word) }
  var slot = Int(((hash ^ (hash >> 29)) *% splitmix.increment) >> (64 - slot_bits))
  while slots[slot] != 0 and not is_same(known[slots[slot] - 1].pattern, pattern) {
    slot = (slot + 1) % (1 << slot_bits)
  }

  slot
}

inline fn is_same(a: Pattern, b: Pattern) -> Bool {
  var differences: u64 = 0
  for k in 0..pattern_size {
    differences |= if a[k] != b[k] { u64(1) << k } else { 0 }
  }

  differences == 0
}

fn Shapes.add(edit self, pattern: Pattern, shape: Shape) {
  if @known.size == max_known { self = Shapes.new() }
  @known.push(Known { pattern, shape })
  slot = slot_for(pattern, @slots, @known)
  @slots[slot] = u16(@known.size)
}

// It's none for a line that leaves nothing to record.
fn Piece.shape_of(edit self, line: [u8], words: [u8]) -> Shape? {
  match (event.parse(line) catch _ { fail Unusual {} }) {
    :blank => none
    :capacity(object, capacity) => {
      if @objects.has(object) or @capacities.has(object) { fail Unusual {} }
      @capacities[object] = capacity
      none
    }
    :call(thread, object, request) => {
      number = @objects.position_or_insert(object, request.kind())
      if @objects.value_at(number) != request.kind() { fail Unusual {} }
      op = Row.of(Call { thread: 0, object: 0, request, start: 0 }).op
      (before, last) = last_number(words, op.verb.arguments > 0)
      Shape {
        thread: @thread_number(thread, none),
        object: u8.of(number) else fail Unusual {},
        op,
        first: if op.verb.arguments == 2 { last_number(before, true).1 } else { last },
        second: if op.verb.arguments == 2 { last } else { Digits {} },
      }
    }
    :timeout(thread) => {
      @add_timeout(thread)
      none
    }
    :reply(thread, result) if not @threads.has(thread) => {
      _ = @thread_number(thread, EarlyReturn { line: @lines, result })
      none
    }
    :reply(thread, result) => {
      ending: Ending = match result {
        "ok" => :ok
        "full" => :full
        "empty" => :empty
        "true" => :yes
        "false" => :no
        else => if result.to_int() is none { fail Unusual {} } else { :value }
      }

      if ending is :full { @has_full = true }
      first = last_number(words, ending is :value).1
      Shape { thread: @thread_number(thread, none), ending, first }
    }
  }
}

// Timeouts are rare, so each is parsed, and has no shape.
fn Piece.add_timeout(edit self, thread: [u8]) {
  is_early = not @threads.has(thread)
  number = @thread_number(thread, EarlyReturn { line: @lines, result: none })
  if is_early { return }

  running = replace(edit @current[number], 0)
  if running == 0 { fail Unusual {} }
  @timed_out.push(@calls[running].start)
}

fn Piece.thread_number(edit self, name: [u8], take first_return: EarlyReturn?) -> u16 {
  number = @threads.position_or_insert(name, Thread { first_return })
  @current.grow_to(@threads.size, 0)
  u16.of(number) else fail Unusual {}
}

// Splits a number off the end of some words, if they're known to have one.
fn last_number(words: [u8], has_one: Bool) -> ([u8], Digits) {
  if not has_one { return (words, Digits {}) }
  before = words.find_last_where(byte => not byte.is_digit()) else fail Unusual {}
  count = words.size - before - 1
  if count > max_digits or words.size < max_digits { fail Unusual {} }
  digits = Digits {
    end: u8(words.size),
    low: u64(0x0f0f_0f0f_0f0f_0f0f) <<% (8 * max(8 - count, 0)),
    high: [u16(0), 0x0f00, 0x0f0f][max(count - 8, 0)],
    sign: if words[before] == '-' { -1 } else { 1 },
  }

  (words[..before].trim_end(), digits)
}
