// A view of the calls on one key. A call's *index* counts only those, unlike its position.
import ./history { Call, Time, end_of_time }
import ./rows { Position, Row, Rows }

pub type Index = u32

// There are no positions if the part is the whole history. Calls that return after `cutoff` are
// seen as pending.
pub type Part {
  pub readonly calls: read Rows,
  positions: [Position],
  pub readonly size: Size,
  pub readonly cutoff: Time = end_of_time,
}

pub fn Part.whole(calls: Rows) -> Part { Part { calls, positions: [], size: calls.count() } }

pub fn Part.of(calls: Rows, positions: [Position]) -> Part {
  Part { calls, positions, size: positions.size }
}

pub inline fn Part.position(self, index: Int) -> Position {
  if @positions.is_empty() { Position(index) } else { @positions[index] }
}

pub inline fn Part.at(self, index: Int) -> Row {
  row = @calls.at(@position(index))
  if row.end > @cutoff { row.unreturned() } else { row }
}

// The part as it stood just after an event.
pub fn Part.up_to(self, time: Time) -> Part {
  var low = 0, high = @size
  while low < high {
    middle = (low + high) / 2
    if @at(middle).start <= time { low = middle + 1 } else { high = middle }
  }

  Part { ..self, size: low, cutoff: min(time, @cutoff) }
}

// Whether all of the part's calls and returns come before a time.
pub fn Part.is_over_by(self, time: Time) -> Bool {
  for index in reverse 0..@size {
    row = @at(index)
    if (if row.is_pending() { row.start } else { row.end }) >= time { return false }
  }

  true
}

// The index may be out of range.
pub inline fn Part.prefetch(self, index: Int) {
  if @positions.get(index) is some(position) { @calls.prefetch(position) }
}

pub fn Part.list(self) -> List<Call> { List.filled_by(@size, index => @at(index).call()) }

// A copy, which has no cutoff.
pub fn Part.rows(self) -> Rows {
  var rows = Rows.new(@size)
  for index in 0..@size { rows.push(@at(index)) }
  rows
}

pub fn Part.all_positions(self) -> List<Position> {
  List.filled_by(@size, index => @position(index))
}

pub fn Part.to_positions(self, take order: List<Index>) -> List<Position> {
  if not @positions.is_empty() {
    for edit index in order { index = @positions[index] }
  }

  order
}
