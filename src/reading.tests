import random { Rng }
import system { Disk, FakeDisk, OpenFile }
import ./checker
import ./history { Call, Kind, Reply }
import ./history_file { BadLine }
import ./rows { Rows }
import ./samples { Shape, simulated_history }

type Reading = history(History) | bad_line(BadLine)

fn reading_of(attempt: fn() -> History fails BadLine | io.Error) -> Reading {
  :history(attempt() catch BadLine(bad) { return :bad_line(bad) })
}

// The plain way: one line at a time.
fn read_by_lines(path: Path) -> History {
  var parser = Parser.new()
  var lines = List<List<u8>>()
  io.reader(path).each_line(line => lines.push(line))
  ends_in_digit = io.read(path).last() is some('0'..='9')
  for at, line in lines {
    if ends_in_digit and at == lines.size - 1 and is_return_of_number(line) {
      fail BadLine { line: lines.size, problem: :cut_off }
    }

    parser.add_line(line)
  }

  parser.finish()
}

fn is_return_of_number(line: [u8]) -> Bool {
  not line.has('#') and line.words().list() is [_, "return", result] and result.to_int() is not none
}

fn disk_with(text: [u8]) -> FakeDisk {
  var disk = FakeDisk.new()
  disk.files["history"] = text
  disk
}

fn reads_as_by_lines(text: [u8], chunking: Chunking) -> Bool {
  with Fs, Disk, FileInfo, FileControl = disk_with(text) {
    expected = reading_of(() => read_by_lines("history"))
    reading_of(() => read_file(io.open("history"), chunking)) == expected
      and reading_of(() => read_stream(io.reader("history"), chunking)) == expected
  }
}

const spellings: List<(Text, Text)> = [
  ("\n", "\r\n"),
  ("\n", "\n\n \n# 12\n"),
  ("\n", " # 34\n"),
  ("\n", "#after 56 ms\n"),
  ("\n", " \u{c}\t\n"),
  ("\n", "\u{b}\n"),
  (" ", " \t "),
  (" 1", " -1"),
  (" 2", " +2"),
  (" 3", " 12345673"),
  (" 4", " -214748364"),
  (" 4", " 214748364"),
  (" 5", " 000000000005"),
  (" 6", " 123456789126"),
  (" 7", " 7_7"),
  ("t", ""),
  ("t", "a-thread-with-a-name-that-takes-up-much-of-a-pattern-"),
  ("t", "\u{feff}t"),
  ("o1", "o0"),
  ("t1", "t0"),
  ("ok", "true"),
  ("false", "7"),
  ("true", "timeout"),
]

fn simulated_log(edit rng: Rng, shape: Shape) -> Text {
  // The capacities take the first lines.
  delay = if shape.capacity is none { 0 } else { shape.kinds.size }
  calls = Rows.of(simulated_history(edit rng, shape).map(call => Call {
    ..call,
    start: call.start + delay,
    reply: call.reply.map(reply => Reply { ..reply, time: reply.time + delay }),
  }))

  threads = List.filled_by(200, number => "t{number}")
  var written = List<u8>()
  history = History { threads, objects: ["o0", "o1"], calls }
  history_file.write(history, bytes => written.extend(bytes))
  written.utf8_lossy()
}

// Respells a few of a history's lines, or all of them. Some of that makes mistakes.
fn respelled_history(edit rng: Rng, kinds: [Kind]) -> List<u8> {
  shape = Shape { kinds, calls: rng.below(60), threads: 3, values: 12, crash_chance: 0.05 }
  written = simulated_log(edit rng, shape)
  var text = if rng.chance(0.1) { copy byte_order_mark } else { "" }
  changes = rng.sample(spellings, rng.below(3))
  chance = [0.02, 0.5, 1.0][rng.below(3)]
  for line in written.lines() {
    var respelled = "{line}\n"
    for (from, to) in changes {
      if rng.chance(chance) { respelled = respelled.replace(from, to) }
    }

    text.add(respelled)
  }

  copy text.bytes[..max(text.size - rng.below(2), 0)]
}

fn random_chunking(edit rng: Rng) -> Chunking {
  Chunking { piece: [7, 300, 5000][rng.below(3)] + rng.below(9), block: 1 + rng.below(900) }
}

test "pieces of any size give what lines do, mistakes included" (seed: u64, kinds: [Kind; 2]) {
  var rng = random.new(seed)
  for _ in 0..4 {
    chunking = random_chunking(edit rng)
    expect reads_as_by_lines(respelled_history(edit rng, kinds), chunking)
  }
}

test "pieces give what lines do, wherever capacities are and whatever they're for" (
  seed: u64,
  other: Kind,
) {
  var rng = random.new(seed)
  for _ in 0..4 {
    shape = Shape {
      kinds: [:queue, other],
      calls: rng.below(60),
      threads: 3,
      values: 9,
      capacity: 2,
    }

    var lines: List<Text> = simulated_log(edit rng, shape).lines().map(line => "{line}\n")
    if rng.chance(0.3) and not lines.is_empty() { lines.remove(0) }
    for _ in 0..rng.below(3) {
      capacity = [1, 2147483647, 2147483648, Int.max_value()][rng.below(4)]
      place = if rng.chance(0.5) { 0 } else { rng.below(lines.size + 1) }
      lines.insert(place, "o{rng.below(3)} capacity {capacity}\n")
    }

    chunking = random_chunking(edit rng)
    expect reads_as_by_lines(lines.join(""), chunking)
  }
}

fn lines_with_timeouts(edit rng: Rng, shape: Shape) -> List<Text> {
  simulated_log(edit rng, shape).lines().map(line => {
    (thread, rest) = line.cut_text(" return ")
    if rest is not none and rng.chance(0.3) { "{thread} return timeout\n" } else { "{line}\n" }
  })
}

test "pieces give what lines do with timeouts, even where there's no call to time out" (
  seed: u64,
  kinds: [Kind; 2],
) {
  var rng = random.new(seed)
  for _ in 0..4 {
    shape = Shape { kinds, calls: rng.below(60), threads: 3, values: 12, crash_chance: 0.05 }
    var lines = lines_with_timeouts(edit rng, shape)
    if rng.chance(0.3) {
      lines.insert(rng.below(lines.size + 1), "t{rng.below(4)} return timeout\n")
    }

    chunking = random_chunking(edit rng)
    expect reads_as_by_lines(lines.join(""), chunking)
  }
}

test "a correct log that's cut at any byte is never blamed" (seed: u64, kinds: [Kind; 2]) {
  var rng = random.new(seed)
  expect_no_cut_blamed(edit rng, Shape {
    kinds,
    calls: 8,
    threads: 3,
    values: 1000,
    crash_chance: 0.05,
  })
}

test "a correct ring's log that's cut at any byte is never blamed" (seed: u64) {
  var rng = random.new(seed)
  expect_no_cut_blamed(edit rng, Shape {
    kinds: [:queue],
    calls: 8,
    threads: 3,
    values: 1000,
    crash_chance: 0.05,
    capacity: 1,
  })
}

test "a correct log with timeouts that's cut at any byte is never blamed" (
  seed: u64,
  kinds: [Kind; 2],
) {
  var rng = random.new(seed)
  shape = Shape { kinds, calls: 8, threads: 3, values: 1000, capacity: 1 }
  expect_no_cut_of_log_blamed(edit rng, lines_with_timeouts(edit rng, shape).join(""))
}

fn expect_no_cut_blamed(edit rng: Rng, shape: Shape) {
  expect_no_cut_of_log_blamed(edit rng, simulated_log(edit rng, shape))
}

fn expect_no_cut_of_log_blamed(edit rng: Rng, whole: Str) {
  log = whole.replace("\n", ["\n", "\r\n", " # 34\n"][rng.below(3)])
  chunking = Chunking { piece: [100, 5000][rng.below(2)], block: 1 + rng.below(900) }
  for size in 0..=log.size {
    with Fs, Disk, FileInfo, FileControl = disk_with(log.bytes[..size]) {
      for reading in [
        reading_of(() => read_file(io.open("history"), chunking)),
        reading_of(() => read_stream(io.reader("history"), chunking)),
      ] {
        expect match reading {
          :history(history) => checker.check(history.calls) is :linearizable(_)
          :bad_line(bad) => bad.line == log[..size].count("\n") + 1 and log.bytes[size - 1] != '\n'
        }
      }
    }
  }
}

// What another program does to a log. One that's rotated is emptied under a harness that carries on
// where it was, which leaves zeros before that.
type Change = grows | is_cut | is_rotated

// Cores read in any order, so each look at the log may see it changed, or as it was at first.
shared port Writer = Harness { log_size, zeros }

type Harness { rng: Rng, change: Change, first_size: Size, most: Size, has_begun: Bool = false }

fn Harness.log_size(edit self) -> Size {
  if not replace(edit @has_begun, true) or @rng.chance(0.5) { return @first_size }
  least = if @change is :is_cut and @rng.chance(0.2) { 0 } else { @first_size }
  least + @rng.below(@most + 1 - least)
}

fn Harness.zeros(edit self) -> Size {
  if @change is :is_rotated and @rng.chance(0.1) { @first_size } else { 0 }
}

// Shows as much of a file as the Writer says.
type Unsteady {}

Unsteady is Disk {
  fn size(self, _file: OpenFile) -> Disk.size { :ok(Writer.log_size()) }

  fn read_at_yielding(self, file: OpenFile, at: Int, edit into: [u8]) -> Disk.read_at_yielding {
    count = (Writer.log_size() - at).clamp(0, into.size)
    outcome = Disk.read_at_yielding(file, at, edit into[..count])
    into[..(Writer.zeros() - at).clamp(0, count)].fill(0)
    outcome
  }

  forward open, open_like, open_to_change, open_above, save_target, draft, draft_in_turn, draft_like
  forward create_to_replace, publish, copy_range, read_at, write_at, sync, sync_yielding
  forward resize, reserve, truncate_and_reopen, stat_file, lock, is_locked, sync_parent, unlink
  forward keep_open, free_space, close, real_path
}

fn reading_of_text(text: [u8]) -> Reading {
  with Fs, Disk, FileInfo, FileControl = disk_with(text) {
    reading_of(() => read_by_lines("history"))
  }
}

test "a log that changes is read with no gap, at least as far as it went, or else refused" (
  seed: u64,
  change: Change,
) {
  var rng = random.new(seed)
  shape = Shape { kinds: [:queue], calls: 8, threads: 2, values: 1000 }
  log = simulated_log(edit rng, shape)
  first_size = log.size - rng.below(60)
  starts = List.filled_by(log.size - first_size + 1, more => {
    reading_of_text(log.bytes[..first_size + more])
  })

  for _ in 0..10 {
    chunking = Chunking { piece: 5 + rng.below(100), block: 1 + rng.below(100) }
    with Fs, Disk, FileInfo, FileControl = disk_with(log) {
      file = io.open("history")
      harness = Harness { rng: random.new(rng.below(1 << 30)), change, first_size, most: log.size }
      with Writer = take harness, Disk = Unsteady {} {
        reading = reading_of(
          () => read_file(file, chunking)
        ) catch io.Error { reason: :changed, .. } {
          expect change is not :grows
          continue
        }

        expect starts.has(reading) or (change is :is_rotated and reading is :bad_line(_))
      }
    }
  }
}

test "each spelling is read as it is by lines" {
  (from, to) = spellings[each(0..spellings.size)]
  lines = "t1 call o1 cas 1 2\nt1 return false\nt0 call o0 enqueue 4\nt0 return ok\n"
    + "t1 call o1 read\nt1 return 3\nt1 call o1 cas 5 6\nt1 return true\n"
    + "t1 call o1 write 7\nt1 return ok\n"
  expect reads_as_by_lines(lines.replace(from, to).repeat(4), Chunking { piece: each(150, 9000) })
}

test "numbers at the edge of a narrow row are exact" {
  number = each("2147483647", "2147483648", "-2147483648", "-2147483649", "9999999999", "-0")
  usual = "a call r cas 1000000000 -1000000000\na return true\n".repeat(3)
  odd = each("cas {number} -1000000000", "cas 1000000000 {number}")
  expect reads_as_by_lines("{usual}a call r {odd}\na return true\n{usual}", Chunking {})
}

test "a history can have more names and shapes than a piece or a narrow row can" {
  var text = ""
  for number in 0..2200 {
    text.add("t{number} call o{number / 8} read\nt{number} return 0\n")
  }

  expect reads_as_by_lines(text, Chunking { piece: each(5000, 70_000, 200_000) })
}

test "an ordinary piece needn't be read by lines" {
  text = "a return 1\n" + "a call q enqueue -5 # note\r\n\na return ok\n".repeat(9)
  expect scan_text(text)?.rows().size == 9
  expect scan_text("q capacity 1\n" + text.replace("ok", "full"))?.rows().size == 9
  expect scan_text("b return timeout\n" + text.replace("ok", "timeout"))?.timed_out.size == 9
}
