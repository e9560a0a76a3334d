// Finds the enqueue that each dequeue got its value from, in a queue that's given no value twice.
import parallel
import splitmix
import ./part { Index, Part }
import ./rows { NarrowTime, Op, narrow_end_of_time }

// A dequeue and the enqueue of its value. Either may be `nobody`.
pub data Handover { dequeue: Index, enqueue: Index }

pub const nobody: Index = u32.max_value()

// Each list is in the order that its calls started. `pairs` has the dequeues that returned a value,
// with no enqueue if the value came from nowhere or had already come out. `leftovers` are the
// completed enqueues that no pair has.
pub data Pairing {
  pairs: List<Handover> = [],
  empties: List<Index> = [],
  pending_dequeues: List<Index> = [],
  leftovers: List<Index> = [],
}

// It's none if a value was enqueued twice.
pub fn Pairing.of(part: Part) -> Pairing? {
  (enqueues, sorted) = parallel.both_complete(() => Enqueues.of(part), () => sort_calls(part))
  table = try enqueues
  var (pairing, is_unpaired) = take sorted
  pairing.pairs.parallel_chunks(1 << 14, (_, edit pairs) => table.match_up(part, edit pairs))

  for edit pair in pairing.pairs {
    if pair.enqueue != nobody and not replace(edit is_unpaired[pair.enqueue], false) {
      pair.enqueue = nobody
    }
  }

  pairing.leftovers = parallel
    .filled_by(part.size.ceil_div(chunk_size), chunk => {
      leftovers_in(part, is_unpaired, chunk * chunk_size)
    })
    .flatten()
  pairing
}

const chunk_size = 1 << 16
const batch_size = 512

fn leftovers_in(part: Part, is_unpaired: [Bool], first: Size) -> List<Index> {
  var leftovers = List<Index>()
  for offset, is_left in is_unpaired[first..].first_items(chunk_size) {
    if is_left and not part.at(first + offset).is_pending() {
      leftovers.push(Index(first + offset))
    }
  }

  leftovers
}

// Lists the dequeues, and marks the enqueues. Calls come in no order that a processor could
// predict, so each is written to both of the long lists, and only the right one grows.
fn sort_calls(part: Part) -> (Pairing, List<Bool>) {
  var pairing = Pairing {}, is_enqueue = List.filled(part.size, false)
  var pairs = [Handover { dequeue: 0, enqueue: 0 }; batch_size], empties = [Index(0); batch_size]
  pairing.pairs.reserve(part.size / 2 + batch_size)
  for first in 0..part.size by batch_size {
    var pair_count = 0, empty_count = 0
    for index in first..min(first + batch_size, part.size) {
      op = part.at(index).op
      is_enqueue[index] = op.verb == :enqueue
      pairs[pair_count].dequeue = Index(index)
      pair_count += Int(op == :dequeued)
      empties[empty_count] = Index(index)
      empty_count += Int(op == :found_empty)
      if op is :dequeuing { pairing.pending_dequeues.push(Index(index)) }
    }

    pairing.pairs.extend(pairs[..pair_count])
    pairing.empties.extend(empties[..empty_count])
  }

  (pairing, is_enqueue)
}

// A hash table of enqueues, by value. A slot has an index plus one, or 0 if it's empty.
type Enqueues { slots: List<u32>, bits: Int where 0 <= it < 64 }

fn Enqueues.of(part: Part) -> Enqueues? {
  bits = u64(part.size + part.size / 32).bit_width()
  var table = Enqueues { slots: List.filled(1 << bits, u32(0)), bits }
  var indexes = [Index(0); batch_size], values = [0; batch_size]
  for first in 0..part.size by batch_size {
    var count = 0
    for index in first..min(first + batch_size, part.size) {
      row = part.at(index)
      indexes[count] = Index(index)
      values[count] = row.first
      count += Int(row.op.verb == :enqueue)
    }

    for value in values[..count] { table.slots.prefetch(table.home(value)) }
    for at, value in values[..count] {
      slot = table.slot_for(value, part)
      if table.slots[slot] != 0 { return none }
      table.slots[slot] = indexes[at] + 1
    }
  }

  table
}

fn Enqueues.match_up(self, part: Part, edit pairs: [Handover]) {
  for at in 0..pairs.size {
    if pairs.get(at + 16) is some(later) { @slots.prefetch(@home(part.at(later.dequeue).first)) }
    found = @slots[@slot_for(part.at(pairs[at].dequeue).first, part)]
    pairs[at].enqueue = if found == 0 { nobody } else { found - 1 }
  }
}

// Values that are close together get slots that are too, which keeps a counter's in the cache.
inline fn Enqueues.home(self, value: Int) -> Size {
  offset = (u64.wrap(value >> @bits) *% splitmix.increment) >> 32
  Int((u64.wrap(value) +% offset) & u64(@slots.size - 1))
}

// Returns the slot that has the value, or else the empty one where it belongs. Each value probes
// by its own odd stride, or runs of neighbors would pile up.
inline fn Enqueues.slot_for(self, value: Int, part: Part) -> Size {
  var slot = @home(value)
  while @slots[slot] != 0 and part.at(@slots[slot] - 1).first != value {
    stride = Int(splitmix.mix(u64.wrap(value)) >> 32) | 1
    slot = (slot + stride) & (@slots.size - 1)
  }

  slot
}
