// Ties a word of digits to the number that it spells.
part of digits

const is_table_right: Bool = every number in 0..10_000 { four_digits[number] == spread(number) }

spec fn byte_of(word: u64, at: Int) -> u8 {
  if 0 <= at < 8 { u8.wrap(word >> (8 * at)) } else { 0 }
}

spec fn are_digits(word: u64) -> Bool {
  every at in 0..8 { byte_of(word, at) < 10 }
}

spec fn digit(number: Int) -> u8 { u8('0' + number.floor_mod(10)) }

spec fn text_of(word: u64) -> [u8] {
  [
    digit(byte_of(word, 0)),
    digit(byte_of(word, 1)),
    digit(byte_of(word, 2)),
    digit(byte_of(word, 3)),
    digit(byte_of(word, 4)),
    digit(byte_of(word, 5)),
    digit(byte_of(word, 6)),
    digit(byte_of(word, 7)),
  ]
}

// A number's last eight digits, with any zeros in front.
spec fn padded(number: Int) -> [u8] { last_digits(number, 8) }

spec fn last_digits(number: Int, count: Int) -> [u8] {
  claim result.size == max(count, 0)

  if count <= 0 { [] } else { last_digits(number / 10, count - 1) + [digit(number)] }
}

proof fn halves_join(number: Small, high: u32, low: u32) {
  require high == spread(number / 10_000), low == spread(number % 10_000)

  spec word = u64(high) | (u64(low) << 32)
  claim are_digits(word) and text_of(word) == padded(number)
}

proof fn skipping_zeros(word: u64, skipped: Int) {
  require are_digits(word), skipped == (word | (1 << 56)).trailing_zeros() / 8
  claim has_zeros(text_of(word), skipped) by { cases skipped }

  prove 0 <= skipped < 8
}

// The last digit doesn't count, since it's written in any case.
spec fn has_zeros(text: [u8], count: Int) -> Bool {
  0 <= count < text.size
    and (every at in 0..count { text[at] == '0' })
    and (count == text.size - 1 or text[count] != '0')
}

proof fn decimal_has_no_zeros(number: Small, skipped: Int) {
  require has_zeros(padded(number), skipped)
  claim decimal(number) == padded(number)[skipped..]

  zeros_pad_decimal(number, 8)
}

proof fn zeros_pad_decimal(number: Int, count: Int) {
  require count > 0, 0 <= number < 10.power(count)
  decreases count

  spec skipped = count - decimal(number).size
  claim has_zeros(last_digits(number, count), skipped)
    and last_digits(number, count)[skipped..] == decimal(number)
  claim number == 0 or decimal(number)[0] != '0'

  if count > 1 { zeros_pad_decimal(number / 10, count - 1) }
}

proof fn decimal_splits(high: Int, low: Small) {
  require high > 0
  claim decimal(high * eight_digits + low) == decimal(high) + padded(low)

  digits_follow(high, low, 8)
}

proof fn digits_follow(high: Int, low: Int, count: Int) {
  require high > 0, count >= 0, 0 <= low < 10.power(count)
  decreases count
  claim decimal(high * 10.power(count) + low) == decimal(high) + last_digits(low, count)

  if count > 0 { digits_follow(high, low / 10, count - 1) }
}
