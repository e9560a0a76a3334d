// Reads a history on all cores, a piece at a time. A piece that turns out to be unusual is read
// again by lines, which handles anything and finds the first mistake.
import cores
import io
import streams
import system
import ./history_file { BadLine, Parser }
import ./piece { Piece, Shapes, Unusual }
import ./rows { History }

// A piece has to learn its lines' shapes, so it's large. It's read in blocks that fit in a cache.
data Chunking { piece: Size where it > 0 = 1 << 20, block: Size where it > 0 = 1 << 17 }

const byte_order_mark = "\u{feff}"

// Reads standard input if there's no path.
pub fn read(path: Path?, chunking: Chunking = Chunking {}) -> History {
  if path is some(named) and is_plain_file(named) { return read_file(io.open(named), chunking) }
  read_stream(io.reader_or_stdin(path), chunking)
}

// Any trouble with the file is left for opening it to report. One that says it's empty may not be.
fn is_plain_file(path: Path) -> Bool {
  stat = (io.stat(path) catch _ { none }) else return false
  stat.kind is :file and stat.size > 0
}

// A file that another program may change while it's read. It had `first_size` bytes at first.
type Source { file: read io.File, first_size: Size, chunking: Chunking }

// Fails with `:changed` if the file turns out shorter than it was at first.
fn read_file(file: io.File, chunking: Chunking) -> History {
  source = Source { file, first_size: file.size(), chunking }
  history = source.read_pieces() catch BadLine(bad) {
    source.require_first_size()
    fail bad
  }

  source.require_first_size()
  history
}

fn Source.require_first_size(self) {
  if @file.size() < @first_size { fail @file.error(:changed) }
}

// The parser has had every line before `offset`, and no other.
data Progress { parser: Parser, offset: Size }

// A try at the piece whose lines begin before the offset `end`. It has no scan if it was unusual.
data Attempt { end: Size, scanned: Scanned? }

// The lines from offset `from` up to `to`.
data Scanned { piece: Piece, from: Size, to: Size }

fn Source.read_pieces(self) -> History {
  piece_size = @chunking.piece
  starts = List.filled_by(@first_size.ceil_div(piece_size), number => number * piece_size)
  parser = Parser.new(piece.likely_calls(@first_size))
  finished = cores.fold(
    starts,
    :in_order,
    Progress { parser, offset: mark_size(@file) },
    start => Attempt { end: start + piece_size, scanned: @scan_piece(start) },
    (edit progress, take attempt) => progress.add(attempt, self),
  )

  (take finished.parser).finish()
}

// Pieces are read at different moments, and the file may change between them. So one only counts if
// it begins where the lines so far have ended, and is otherwise read again from there.
fn Progress.add(edit self, attempt: Attempt, source: Source) {
  if attempt.scanned is some(scanned)
      and scanned.from == @offset
      and @parser.add_piece(scanned.piece) {
    @offset = scanned.to
  } else {
    @offset = source.each_block(@offset, attempt.end, text => add_lines(edit @parser, text))
  }
}

fn Source.scan_piece(self, start: Size) -> Scanned? {
  end = start + @chunking.piece
  from = if start == 0 { mark_size(@file) } else { next_line(@file, start - 1, end) }
  var piece = Piece.new(@chunking.piece), shapes = Shapes.new()
  to = @each_block(from, end, text => piece.scan(text, edit shapes)) catch Unusual {} {
    return none
  }

  Scanned { piece, from, to }
}

// A line with no newline is the last, even if the file grows.
const past_every_line = Size.largest()

// Passes on the lines that begin from `from` up to `end`, whole and several at a time, and returns
// where the next begins.
fn Source.each_block<E>(self, from: Size, end: Size, handle: fn([u8]) fails E) -> Size {
  var buffer = List.filled(@chunking.block, u8(0)), at = from
  while at < end {
    text = buffer[..@file.read_at(at, edit buffer)]
    if text.size < min(buffer.size, @first_size - at) { fail @file.error(:changed) }
    last = min(end - at, text.size) - 1
    if last < 0 { break }

    // Stop after the line that has the piece's last byte, or else after the last whole one.
    newline = text[last..].find('\n').map(offset => last + offset) else text.find_last('\n')
    if newline is some(offset) {
      handle(text[..offset + 1])
      at += offset + 1
    } else if text.size == buffer.size {
      buffer.grow_by(buffer.size, 0)
    } else {
      handle(text)
      return past_every_line
    }
  }

  at
}

fn mark_size(file: io.File) -> Size {
  has_mark = file.read_exact(0, byte_order_mark.size) is some(first) and first == byte_order_mark
  if has_mark { byte_order_mark.size } else { 0 }
}

// Returns the offset after the first newline from `start` on, or `end` if there's none before that.
fn next_line(file: io.File, start: Size, end: Size) -> Size {
  var buffer = [u8(0); 4096]
  for at in start..end by buffer.size {
    size = file.read_at(at, edit buffer)
    if buffer[..size].find('\n') is some(offset) { return at + offset + 1 }
  }

  end
}

type Stream { input: io.Reader, lines: streams.LineReader, has_begun: Bool = false }

fn Stream.next(edit self) -> List<u8>? {
  has_more = @lines.next(() => @input.next()) catch streams.LineTooLong { .. } {
    panic("lines have no limit")
  }

  if not has_more { return none }
  text = @lines.take_line_with_ending()
  if replace(edit @has_begun, true) {
    text
  } else {
    copy (text.strip_prefix(byte_order_mark) else text)
  }
}

fn read_stream(take input: io.Reader, chunking: Chunking) -> History {
  expected_calls = piece.likely_calls(input.size() else 0)
  (parser, _) = cores.fold_stream(
    Stream { input, lines: streams.LineReader.new_batching(system.no_limit, chunking.piece) },
    Stream.next,
    :in_order,
    Parser.new(expected_calls),
    text => (scan_text(text), text),
    (edit parser, take attempt) => {
      (scanned, text) = attempt
      if scanned is some(piece) and parser.add_piece(piece) { return }
      add_lines(edit parser, text)
    },
  )

  parser.finish()
}

fn scan_text(text: [u8]) -> Piece? {
  var scanned = Piece.new(text.size), shapes = Shapes.new()
  scanned.scan(text, edit shapes) catch _ { return none }
  scanned
}

fn add_lines(edit parser: Parser, text: [u8]) {
  (ended, rest) = text.cut_last('\n')
  if rest is not none {
    for line in ended.split('\n') { parser.add_line(line) }
  }

  unended = rest else text
  if not unended.is_empty() { parser.add_unended_line(unended) }
}
