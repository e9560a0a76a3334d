// Separation by key. A history is linearizable exactly when the calls on each object are, and a
// set's elements are as independent as separate objects. So each is searched by itself.
import parallel
import splitmix
import ./history { Time }
import ./part { Part }
import ./rows { Position, Row, Rows }

// A queue, a register, or one element of a set.
pub data Key { object: u32, element: Int? }

pub fn key_of(row: Row) -> Key {
  Key { object: row.object, element: if row.op.verb.kind is :set { row.first } else { none } }
}

// The most calls that a u16 can count.
const max_chunk = (1 << 16) - 1

// A run of calls, as offsets from its first that are sorted by key. The nth key's offsets end at
// `ends[n]`.
data Chunk {
  first: Position,
  keys: List<Key>,
  ends: List<u16>,
  weights: List<u32>,
  offsets: List<u16>,
}

// Where some of a key's calls are.
data Share { chunk: u32, from: u16, to: u16, weight: u32 }

// A call's *weight* is the number of lines that it's open for, up to this. The time that a quick
// search can take grows with those.
const max_weight = 1000

// A history's keys, numbered in the order that they're first called. There are no chunks if it has
// just one.
pub type Parts { calls: read Rows, chunks: List<Chunk> = [], shares: List<List<Share>> }

pub fn Parts.of(calls: Rows, chunk_size: Size = max_chunk) -> Parts {
  if calls.count() > 0 and is_one_key(calls) { return Parts { calls, shares: [[]] } }

  chunks = parallel.filled_by(calls.count().ceil_div(chunk_size), number => {
    Chunk.of(calls, number * chunk_size, min((number + 1) * chunk_size, calls.count()))
  })

  shares = shares_by_key(chunks)
  Parts { calls, chunks, shares }
}

pub fn Parts.count(self) -> Size { @shares.size }

// When a key is first called.
pub fn Parts.start(self, number: Size) -> Time {
  share = @shares[number].first() else return @calls.at(0).start
  chunk = @chunks[share.chunk]
  @calls.at(chunk.first + chunk.offsets[share.from]).start
}

// How many calls a key has, and their total weight. Both are given as 0 if there's just one key.
pub fn Parts.size(self, number: Size) -> Size { size_of(@shares[number]) }

pub fn Parts.weight(self, number: Size) -> Size { @shares[number].sum(share => Int(share.weight)) }

// Returns `handle`'s result for each key whose number is in `from..to`.
pub fn Parts.map<R: Owned>(self, from: Size, to: Size, handle: pure fn(Part) -> R) -> List<R> {
  if @chunks.is_empty() {
    return List.filled_by(to - from, _ => handle(Part.whole(@calls)))
  }

  shares = @shares[from..to]
  map_by_size(shares.map(own => size_of(own)), number => {
    handle(Part.of(@calls, gather(shares[number], @chunks)))
  })
}

// Handles each of some parts, given how many calls they have. A parallel loop deals out its items
// in runs, so the few large parts get one of their own.
fn map_by_size<R: Owned>(sizes: [Size], handle: pure fn(Size) -> R) -> List<R> {
  total = sizes.sum()
  is_large = sizes.map(size => 32 * size > total)
  large = List.filled_by(sizes.size, number => number).filter(number => is_large[number])
  var results = parallel.filled_by(sizes.size, number => {
    if is_large[number] { none } else { some(handle(number)) }
  })

  var late = parallel.map(large, number => handle(number))
  for number in reverse large { results[number] = late.pop() }
  List.filled_by(results.size, number => results[number].take() else panic("each part was handled"))
}

fn size_of(shares: [Share]) -> Size { shares.sum(share => Int(share.to - share.from)) }

fn gather(shares: [Share], chunks: [Chunk]) -> List<Position> {
  var positions = List.filled(size_of(shares), Position(0)), filled = 0
  for share in shares {
    chunk = chunks[share.chunk]
    for at, offset in chunk.offsets[share.from..share.to] {
      positions[filled + at] = chunk.first + offset
    }

    filled += share.to - share.from
  }

  positions
}

pub fn positions_of(calls: Rows, key: Key) -> List<Position> {
  parallel
    .filled_by(calls.count().ceil_div(max_chunk), chunk => {
      var positions = List<Position>()
      for position in chunk * max_chunk..min((chunk + 1) * max_chunk, calls.count()) {
        if key_of(calls.at(position)) == key { positions.push(Position(position)) }
      }

      positions
    })
    .flatten()
}

fn is_one_key(calls: Rows) -> Bool {
  calls.object_count == 1 and calls.at(0).op.verb.kind is not :set
}

fn shares_by_key(chunks: [Chunk]) -> List<List<Share>> {
  var numbers = Map<Key, ()>(), shares = List<List<Share>>()
  for at, chunk in chunks {
    var from: u16 = 0
    for local, key in chunk.keys {
      number = numbers.position_or_insert(key, ())
      if number == shares.size { shares.push([]) }
      shares[number].push(Share {
        chunk: u32(at),
        from,
        to: chunk.ends[local],
        weight: chunk.weights[local],
      })

      from = chunk.ends[local]
    }
  }

  shares
}

// A key that was looked up lately. Objects other than sets have element 0.
data Recent { element: Int = 0, object: u32 = 0, number: u16 = max_chunk }

const recent_bits = 12

const set_masks: List<Int> = rows.Op.all.map(op => -Int(op.verb.kind is :set))

fn Chunk.of(calls: Rows, first: Size, end: Size) -> Chunk {
  var keys = Map<Key, ()>(), recents = List.filled(1 << recent_bits, Recent {})
  var numbers = List.filled(end - first, u16(0)), ends = List<u16>(), weights = List<u32>()
  for offset, edit number in numbers {
    row = calls.at(first + offset)
    element = row.first & set_masks[Int(row.op)]
    hash = (u64.wrap(element) +% 1000 * u64(row.object)) *% splitmix.increment
    edit recent = recents[Int(hash >> (64 - recent_bits))]
    if recent.element != element or recent.object != row.object or recent.number == max_chunk {
      found = u16(keys.position_or_insert(key_of(row), ()))
      recent = Recent { element, object: row.object, number: found }
      ends.grow_to(keys.size, 0)
      weights.grow_to(keys.size, 0)
    }

    number = recent.number
    ends[number] += 1
    weights[number] += u32(min(row.end, row.start + max_weight) - row.start)
  }

  starts_from_counts(edit ends, 0)
  var offsets = List.filled(numbers.size, u16(0))
  for offset, number in numbers {
    offsets[ends[number]] = u16(offset)
    ends[number] += 1
  }

  Chunk { first: Position(first), keys: keys.keys(), ends, weights, offsets }
}

// Replaces each count with the sum of those before it.
inline fn starts_from_counts<N: Addable + Plain>(edit counts: [N], zero: N) {
  var total = zero
  for edit count in counts { total = total + replace(edit count, total) }
}

const max_blocks = 64

// Merges the parts' orders into one. Each call gets the earliest instant that its own part allows,
// which is while it ran, so sorting by those reverses no calls that didn't overlap. That instant is
// the start of its *leader*: the latest to start of the calls up to it in its part's order.
//
// The calls are shared out in blocks by their leaders, and each block is sorted by counting.
pub fn merge(
  take orders: List<List<Position>>,
  calls: Size,
  min_share: Size = 16,
) -> List<Position> {
  if orders.size <= 1 { return orders.pop() else [] }

  blocks = (calls / (min_share * orders.size)).clamp(1, max_blocks)
  width = calls.ceil_div(blocks)
  var cuts = List.filled(orders.size * (blocks + 1), u32(0))
  parallel.each_index(
    orders.size,
    at => find_cuts(orders[at], width, edit cuts.chunk(at, blocks + 1)),
  )

  var bounds = List.filled(blocks + 1, 0)
  for row in cuts.chunks(blocks + 1) {
    for block, cut in row { bounds[block] += cut }
  }

  var merged = List.filled(bounds[blocks], Position(0))
  parallel.parts(edit merged, bounds, (block, edit sorted) => {
    shares = List.filled_by(orders.size, at => {
      cut = at * (blocks + 1) + block
      orders[at][cuts[cut]..cuts[cut + 1]]
    })

    sort_by_leader(shares, block * width, width, edit sorted)
  })

  merged
}

// Sets `cuts[n]` to the number of calls whose leaders are before the nth block.
fn find_cuts(order: [Position], width: Size, edit cuts: [u32]) {
  var at = 0
  for block, edit cut in cuts {
    while at < order.size and order[at] < block * width { at += 1 }
    cut = u32(at)
  }
}

fn sort_by_leader(shares: [[Position]], first: Size, width: Size, edit sorted: [Position]) {
  var starts = List.filled(width, u32(0))
  each_with_leader(shares, (_, leader) => { starts[leader - first] += 1 })
  starts_from_counts(edit starts, 0)
  each_with_leader(shares, (position, leader) => {
    sorted[starts[leader - first]] = position
    starts[leader - first] += 1
  })
}

inline fn each_with_leader(shares: [[Position]], visit: fn(Position, Int)) {
  for share in shares {
    var leader: Position = 0
    for position in share {
      leader = max(leader, position)
      visit(position, leader)
    }
  }
}
