// Writes a number in decimal, eight digits at a time. It may overwrite a few bytes after the
// number.
part proofs/digits

const eight_digits = 100_000_000
const zeros: u64 = 0x3030_3030_3030_3030

type Small = u32 where it < eight_digits

// Each of these writes at `from`, and returns where what it wrote ends.
pub inline fn put_number(number: Int, edit line: [u8], from: Size) -> Size {
  claim extends(old line, from, signed_decimal(number), line, result)

  if not 0 <= number < eight_digits { return put_large_number(number, edit line, from) }
  put_small_number(Small(number), edit line, from)
}

// The bytes up to `to` are those that there were up to `from`, and then the text.
pub spec fn extends(before: [u8], from: Int, text: [u8], after: [u8], to: Int) -> Bool {
  0 <= from <= before.size and 0 <= to <= after.size and after[..to] == before[..from] + text
}

inline fn put_small_number(number: Small, edit line: [u8], from: Size) -> Size {
  claim extends(old line, from, decimal(number), line, result)

  digits = digits_of(number)
  skipped = (digits | (1 << 56)).trailing_zeros() / 8
  proof skipping_zeros(digits, skipped)
  put_digits(digits, skipped, edit line, from)
  proof decimal_has_no_zeros(number, skipped)
  from + 8 - skipped
}

fn put_large_number(number: Int, edit line: [u8], from: Size) -> Size {
  claim extends(old line, from, signed_decimal(number), line, result)

  line[from] = '-'
  var at = from + Int(number < 0)
  high = (number / eight_digits).abs()
  low = Small((number % eight_digits).abs())
  if high == 0 { return put_small_number(low, edit line, at) }
  at = put_number(high, edit line, at)
  put_digits(digits_of(low), 0, edit line, at)
  proof decimal_splits(high, low)
  at + 8
}

inline fn put_digits(digits: u64, skipped: Int, edit line: [u8], from: Size) {
  proved require 0 <= skipped < 8, are_digits(digits)
  claim extends(old line, from, text_of(digits)[skipped..], line, from + 8 - skipped)

  line.store_le64(from, (digits | zeros) >> (8 * skipped))
  prove line[from..from + 8 - skipped] == text_of(digits)[skipped..] by { cases skipped }
}

// A number's digits, one in each byte, with the first in the lowest.
inline fn digits_of(number: Small) -> u64 {
  claim are_digits(result) and text_of(result) == padded(number)

  (high, low) = (four_digits[number / 10_000], four_digits[number % 10_000])
  prove is_table_right
  proof halves_join(number, high, low)
  u64(high) | (u64(low) << 32)
}

const four_digits: List<u32> = List.filled_by(10_000, number => u32(spread(number)))

fn spread(number: Int) -> Int {
  number / 1000
    + 0x100 * (number / 100 % 10)
    + 0x1_0000 * (number / 10 % 10)
    + 0x100_0000 * (number % 10)
}
