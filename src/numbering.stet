// Numbers a key's values densely, so that a search can keep what it knows of them in lists. A call
// *reads* a value if it returns that value or tests for it.

pub type Value = u32

// All the values that no call reads are alike, and share this number.
pub const unread: Value = 0

pub type Numbering { numbers: Map<Int, Value> = Map() }

pub fn Numbering.new() -> Numbering { Numbering {} }

// Takes a value that a call reads, and returns its number.
pub inline fn Numbering.add(edit self, value: Int) -> Value {
  @numbers.get_or_insert(value, Value(@numbers.size + 1))
}

pub inline fn Numbering.number_of(self, value: Int) -> Value { @numbers.get(value) else unread }

// How many numbers there are, counting `unread`.
pub fn Numbering.count(self) -> Size { @numbers.size + 1 }

test "values are numbered as they're first read, and the rest share one number" {
  var numbers = Numbering.new()
  expect numbers.add(7) == 1 and numbers.add(0) == 2 and numbers.add(7) == 1
  expect numbers.number_of(0) == 2 and numbers.number_of(-7) == unread and numbers.count() == 3
}
