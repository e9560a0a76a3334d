test "every op has its own verb and ending" {
  for op in Op.all { expect Op.of(op.verb, op.ending) == op }
}

fn row_with(field: Int, number: u32) -> Row {
  large = Int(number)
  var row = Row { start: 1, end: 2, first: 3, second: 4, thread: 5, object: 6, op: :swapped }
  match field {
    0 => row = Row { ..row, start: large + 1, end: end_of_time, op: :swapping }
    1 => row.end = large
    2 => row.first = -large
    3 => row.second = large
    4 => row.thread = number
    else => row.object = number
  }

  row
}

test "a row comes back as it went in, whether or not it's narrow" {
  odd = row_with(each(0..6), each(255, 256, 65535, 65536, 1 << 31, u32.max_value()))
  usual = Row { ..row_with(0, 0), end: end_of_time, op: :swapping }
  var pushed = Rows.new(), replaced = Rows.new()
  for row in [usual, odd, usual] {
    pushed.push(row)
    replaced.push(usual)
  }

  replaced.put(1, odd)
  for rows in [pushed, replaced] {
    expect List.filled_by(rows.count(), at => rows.at(at)) == [usual, odd, usual]
  }
}

test "a call is the same after it's laid flat" (op: Op, first: Int, second: Int) {
  end = if op.ending is :pending { end_of_time } else { 9 }
  call = Row { start: 1, end, first, second, thread: 2, object: 3, op }.call()
  expect Row.of(call).op == op and Rows.of([call]).list() == [call]
}

test "appended rows are moved to their times and names, even out of the narrow range" {
  delay = each(10, Int(narrow_end_of_time) - 2, 1 << 40)
  thread: u32 = each(7, 70_000)
  done = NarrowRow { start: 1, end: 2, first: 3, second: 4, thread: 1, object: 0, op: :swapped }
  var rows = Rows.new()
  rows.append(
    [done, NarrowRow { ..done, end: narrow_end_of_time, op: :swapping }],
    delay,
    [0, thread],
    [9],
    [none],
  )

  moved = Row { ..done.widened(), start: delay + 1, end: delay + 2, thread, object: 9 }
  expect rows.at(0) == moved and rows.at(1) == Row { ..moved, end: end_of_time, op: :swapping }
  expect rows.object_count == 10 and rows.has_narrow_times() == (delay == 10)
}
