// A set of numbers that's quick to say no.
import splitmix

// `maybe` has a flag set at each value's hash, which rules out most others.
pub type ValueSet { exact: Set<Int> = Set(), maybe: List<Bool> } where maybe.size == 1 << hash_bits

const hash_bits = 15

pub fn ValueSet.new() -> ValueSet { ValueSet { maybe: List.filled(1 << hash_bits, false) } }

pub fn ValueSet.count(self) -> Size { @exact.size }

pub fn ValueSet.add(edit self, value: Int) {
  @exact.add(value)
  @maybe[hash_of(value)] = true
}

pub inline fn ValueSet.may_have(self, value: Int) -> Bool { @maybe[hash_of(value)] }

pub inline fn ValueSet.has(self, value: Int) -> Bool { @may_have(value) and @exact.has(value) }

inline fn hash_of(value: Int) -> Size {
  Int((u64.wrap(value) *% splitmix.increment) >> (64 - hash_bits))
}
