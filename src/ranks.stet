// A set of small numbers that can say how many of its members are below any number.

data Word { bits: u64 = 0, earlier: Size = 0 }

pub type Ranks { words: List<Word> }

pub fn Ranks.new(largest: Size) -> Ranks { Ranks { words: List.filled(largest / 64 + 1, Word {}) } }

pub inline fn Ranks.add(edit self, number: Size) {
  @words[number / 64].bits |= u64(1) << (number % 64)
}

// This has to come between the last `add` and the first `before`.
pub fn Ranks.total_up(edit self) {
  var total = 0
  for edit word in @words {
    word.earlier = total
    total += word.bits.count_ones()
  }
}

pub inline fn Ranks.before(self, number: Size) -> Size {
  word = @words[number / 64]
  word.earlier + (word.bits & ((u64(1) << (number % 64)) - 1)).count_ones()
}

test "a number's rank is the count of the members below it" (numbers: List<u8>) {
  var ranks = Ranks.new(255)
  for number in numbers { ranks.add(number) }
  ranks.total_up()
  members = Set.of(numbers)
  for limit in 0..256 {
    expect ranks.before(limit) == members.count(member => member < limit)
  }
}
