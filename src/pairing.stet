// Finds the enqueue that each dequeue got its value from, in a queue that's given no value twice.
import parallel
import splitmix
import ./part { Index, Part }
import ./rows { Op }

// A dequeue and the enqueue of its value. Either may be `nobody`.
pub data Handover { dequeue: Index, enqueue: Index }

pub const nobody: Index = u32.max_value()

// Each list is in the order that its calls started. `pairs` has the dequeues that returned a value,
// with no enqueue if the value came from nowhere or had already come out. `leftovers` are the
// completed enqueues that no pair has.
pub data Pairing {
  pairs: List<Handover> = [],
  empties: List<Index> = [],
  pending_dequeues: List<Index> = [],
  leftovers: List<Index> = [],
}

// A call's offset in its chunk has to fit in a u16.
type ChunkSize = Size where 0 < it <= 1 << 16

// It's none if a value was enqueued twice.
pub fn Pairing.of(part: Part, chunk_size: ChunkSize = 1 << 15) -> Pairing? {
  var is_unpaired = List.filled(part.size, false)
  var chunks = List.filled(part.size.ceil_div(chunk_size), Chunk {})
  parallel.each_index(chunks.size, at => {
    chunks[at] = Chunk.of(part, at * chunk_size, edit is_unpaired.chunk_up_to(at, chunk_size))
  })

  var tables = List<Table>()
  for table in take parallel.filled_by(shards, shard => Table.of(part, chunks, shard)) {
    tables.push(try table)
  }

  var bounds: List<Int> = [0]
  for at, chunk in chunks { bounds.push(bounds[at] + chunk.count(dequeued_bin)) }
  var pairs = List.filled(bounds[chunks.size], Handover { dequeue: 0, enqueue: 0 })
  parallel.parts(
    edit pairs,
    bounds,
    (at, edit own) => match_up(part, tables, chunks[at].bin(dequeued_bin), edit own),
  )
  for edit pair in pairs {
    if pair.enqueue != nobody and not replace(edit is_unpaired[pair.enqueue], false) {
      pair.enqueue = nobody
    }
  }

  leftovers = parallel.filled_by(chunks.size, at => {
    leftovers_in(part, at * chunk_size, is_unpaired.chunk_up_to(at, chunk_size))
  })

  Pairing {
    pairs,
    empties: chunks.flat_map(chunk => chunk.bin(empty_bin)),
    pending_dequeues: chunks.flat_map(chunk => chunk.bin(pending_bin)),
    leftovers: leftovers.flatten(),
  }
}

fn leftovers_in(part: Part, first: Size, is_unpaired: [Bool]) -> List<Index> {
  var leftovers = List<Index>()
  for offset, is_left in is_unpaired {
    if is_left and not part.at(first + offset).is_pending() {
      leftovers.push(Index(first + offset))
    }
  }

  leftovers
}

// Values are shared out among several tables, so that those can be filled at once. Two bits of a
// value pick its table, and the rest are its key there. So a counter's keys are still consecutive.
const shards = 4

inline fn shard_of(value: Int) -> Size { (value >> 6) & (shards - 1) }

inline fn key_of(value: Int) -> u64 { ((u64.wrap(value) >> 8) << 6) | (u64.wrap(value) & 63) }

// A run of calls, sorted into bins: the enqueues for each shard, and then the other three sorts.
data Chunk { first: Index = 0, offsets: List<u16> = [], starts: [u32; bins + 1] = [0; bins + 1] }

const dequeued_bin = shards
const empty_bin = shards + 1
const pending_bin = shards + 2
const bins = shards + 3

// An enqueue's shard is added to its op's bin.
const op_bins: List<u8> = Op.all.map(op => match op {
  :dequeued => u8(dequeued_bin)
  :found_empty => u8(empty_bin)
  :dequeuing => u8(pending_bin)
  else => u8(0)
})

// Also marks the enqueues.
fn Chunk.of(part: Part, first: Size, edit is_enqueue: [Bool]) -> Chunk {
  var chosen = List.filled(is_enqueue.size, u8(0)), starts = [u32(0); bins + 1]
  for offset, edit bin in chosen {
    part.prefetch(first + offset + 16)
    row = part.at(first + offset)
    is_enqueue[offset] = op_bins[Int(row.op)] == 0
    bin = op_bins[Int(row.op)] + u8(shard_of(row.first) * Int(is_enqueue[offset]))
  }

  for bin in 0..bins {
    starts[bin + 1] = starts[bin] + u32(chosen.count(other => other == bin))
  }

  var offsets = List.filled(chosen.size, u16(0)), next = copy starts
  for offset, bin in chosen {
    offsets[next[bin]] = u16(offset)
    next[bin] += 1
  }

  Chunk { first: Index(first), offsets, starts }
}

fn Chunk.bin(self, bin: Size) -> List<Index> {
  @offsets[@starts[bin]..@starts[bin + 1]].map(offset => @first + offset)
}

fn Chunk.count(self, bin: Size) -> Size { @starts[bin + 1] - @starts[bin] }

// A hash table of enqueues, by value. A slot has an index plus one in the bits of `index_mask`, or
// 0 if it's empty. Any other bits are from the value's hash, so that few rows have to be looked at.
type Table { slots: List<u32>, bits: Int where 0 <= it < 64, index_mask: u32 }

const lookahead = 16

fn Table.of(part: Part, chunks: [Chunk], shard: Size) -> Table? {
  count = chunks.sum(chunk => chunk.count(shard))
  bits = u64(max(part.size / shards, count + count / 8)).bit_width()
  index_mask = u32((1 << u64(part.size).bit_width()) - 1)
  var table = Table { slots: List.filled(1 << bits, u32(0)), bits, index_mask }

  // The system gives memory that's read first a shared page, which is slow to replace.
  for at in 0..table.slots.size by 1024 { table.slots[at] = 0 }

  var values = List<Int>()
  for chunk in chunks {
    indexes = chunk.bin(shard)
    fetch_values(part, indexes, edit values)
    for at, value in values {
      if values.get(at + lookahead) is some(later) { table.slots.prefetch(table.home(later)) }
      slot = table.slot_for(value, part)
      if table.slots[slot] != 0 { return none }
      table.slots[slot] = table.tag(value) | (indexes[at] + 1)
    }
  }

  table
}

// A loop that does nothing else can wait for many rows at once.
fn fetch_values(part: Part, indexes: [Index], edit values: List<Int>) {
  values.clear()
  for index in indexes { values.push(part.at(index).first) }
}

fn match_up(part: Part, tables: [Table], dequeues: [Index], edit pairs: [Handover]) {
  var values = List<Int>()
  fetch_values(part, dequeues, edit values)
  for at, value in values {
    if values.get(at + lookahead) is some(later) {
      tables[shard_of(later)].slots.prefetch(tables[shard_of(later)].home(later))
    }

    table = tables[shard_of(value)]
    found = table.slots[table.slot_for(value, part)] & table.index_mask
    pairs[at] = Handover {
      dequeue: dequeues[at],
      enqueue: if found == 0 { nobody } else { found - 1 },
    }
  }
}

// Keys that are close together get slots that are too, which keeps a counter's in the cache.
inline fn Table.home(self, value: Int) -> Size {
  offset = ((key_of(value) >> @bits) *% splitmix.increment) >> 32
  Int((key_of(value) + offset) & u64(@slots.size - 1))
}

inline fn Table.tag(self, value: Int) -> u32 {
  u32((u64.wrap(value) *% splitmix.increment) >> 32) & ~@index_mask
}

// Returns the slot that has the value, or else the empty one where it belongs. Each value probes
// by its own odd stride, or runs of neighbors would pile up.
inline fn Table.slot_for(self, value: Int, part: Part) -> Size {
  var slot = @home(value)
  while @slots[slot] != 0 {
    number = @slots[slot] ^ @tag(value)
    if number <= @index_mask and part.at(number - 1).first == value { break }
    stride = Int(splitmix.mix(u64.wrap(value)) >> 32) | 1
    slot = (slot + stride) & (@slots.size - 1)
  }

  slot
}
