// The states that a search has ruled out. Whole keys are stored, end to end in one list, so a hash
// collision can never rule out a state that wasn't tried.
import splitmix

const initial_slots = 64

// `start` is where a key begins in `words`, just after its size. It's 0 in an empty slot.
data Slot { hash: u64 = 0, start: Size = 0 }

// Open addressing. The number of slots is 0 or a power of two, and at least half are empty.
pub type StateSet { slots: List<Slot> = [], words: List<u32> = [], pub readonly size: Size = 0 }

pub fn StateSet.new() -> StateSet { StateSet {} }

pub fn StateSet.has(self, key: [u32]) -> Bool {
  @size > 0 and @slots[@find(key, hash_of(key))].start != 0
}

pub fn StateSet.add(edit self, key: [u32]) {
  if @size >= @slots.size / 2 { @grow() }
  hash = hash_of(key)
  at = @find(key, hash)
  if @slots[at].start != 0 { return }

  @words.push(u32(key.size))
  @slots[at] = Slot { hash, start: @words.size }
  @words.extend(key)
  @size += 1
}

// Returns the slot that holds the key, or else the empty one where it belongs.
fn StateSet.find(self, key: [u32], hash: u64) -> Int {
  probe(@slots, hash, slot => {
    slot.hash == hash and @words[slot.start..slot.start + @words[slot.start - 1]] == key
  })
}

fn StateSet.grow(edit self) {
  var larger = List.filled(max(2 * @slots.size, initial_slots), Slot {})
  for slot in @slots {
    if slot.start != 0 { larger[probe(larger, slot.hash, _ => false)] = slot }
  }

  @slots = larger
}

inline fn probe(slots: [Slot], hash: u64, is_match: fn(Slot) -> Bool) -> Int {
  mask = slots.size - 1
  var at = Int(hash & u64(mask))
  while slots[at].start != 0 and not is_match(slots[at]) { at = (at + 1) & mask }
  at
}

fn hash_of(key: [u32]) -> u64 {
  var hash = u64(key.size)
  for word in key {
    hash = (hash.rotate_left(23) ^ u64(word)) *% splitmix.increment
  }

  splitmix.mix(hash)
}

test "a StateSet holds the same keys as the built-in Set" (keys: List<List<u32>>) {
  var states = StateSet.new(), expected = Set<List<u32>>()
  for key in keys + keys {
    expect states.has(key) == expected.has(key)
    states.add(key)
    expected.add(key)
    expect states.size == expected.size
  }
}

test "growing loses no key" {
  var states = StateSet.new()
  for n in 0..1000 { states.add([u32(n), 7]) }
  for n in 0..1000 { expect states.has([u32(n), 7]) and not states.has([u32(n)]) }
}

test "keys with the same hash are told apart" {
  var states = StateSet.new()
  states.add([1, 2])
  expect states.slots[states.find([1, 3], hash_of([1, 2]))].start == 0
}
