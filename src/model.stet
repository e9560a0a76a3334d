// What queues, sets and registers do when they're called one call at a time. Queues and sets start
// empty, and registers start at 0.
//
// No processor could predict which call comes next, so each call does the work of all the verbs,
// and keeps what applies. That's why `&` and `|` stand for `and` and `or`.
import parallel
import splitmix
import ./history { Kind }
import ./rows { Op, Position, Row, Rows }

// Whether each completed call gets its recorded answer, when they're made in this order.
pub fn replays(calls: Rows, order: [Position]) -> Bool {
  if order.is_empty() { return true }
  if (order.max() else 0) >= calls.count() { return false }
  if calls.object_count == 1 {
    return Model.new(1).replays(calls.at(0).op.verb.kind, calls, order)
  }

  parallel.map(Kind.all, kind => replays_kind(kind, calls, order)).all(is_right => is_right)
}

const batch_size = 1024

const kinds: List<Kind> = Op.all.map(op => op.verb.kind)

fn replays_kind(kind: Kind, calls: Rows, order: [Position]) -> Bool {
  var model = Model.new(calls.object_count), own = [Position(0); batch_size]
  for batch in order.chunks(batch_size) {
    var count = 0
    for position in batch {
      own[count] = position
      count += Int(kinds[Int(calls.at(position).op)] == kind)
    }

    if not model.replays(kind, calls, own[..count]) { return false }
  }

  true
}

// Each object has an entry in both lists, whatever its kind.
type Model { queues: List<Queue>, registers: List<Int>, sets: Sets = Sets {} }

fn Model.new(objects: Size) -> Model {
  Model { queues: List.filled(objects, Queue {}), registers: List.filled(objects, 0) }
}

simd fn Model.replays(edit self, kind: Kind, calls: Rows, order: [Position]) -> Bool {
  match kind {
    :queue => all_right(calls, order, row => @queues[row.object].apply(row))
    :set => all_right(calls, order, row => @sets.apply(row))
    :register => all_right(calls, order, row => apply_to_register(edit @registers[row.object], row))
  }
}

inline fn all_right(calls: Rows, order: [Position], is_right: fn(Row) -> Bool) -> Bool {
  for position in order {
    if not is_right(calls.at(position)) { return false }
  }

  true
}

// Each `apply` makes a call, and returns whether it got the answer that was recorded, if any was.
inline fn apply_to_register(edit value: Int, row: Row) -> Bool {
  verb = row.op.verb
  matches = value == row.first
  value ^= ((value ^ row.first) & -Int(verb == :write))
    | ((value ^ row.second) & -Int((verb == :cas) & matches))
  ending = row.op.ending
  (ending == :pending) | (ending == :ok) | (matches == (ending != :no))
}

// A ring whose size is 0 or a power of two. `taken` and `given` count its values.
type Queue { ring: List<Int> = [], taken: Size = 0, given: Size = 0 }

inline fn Queue.apply(edit self, row: Row) -> Bool {
  if @given - @taken == @ring.size { @grow() }
  mask = @ring.size - 1
  is_empty = @taken == @given
  matches = (not is_empty) & (@ring[@taken & mask] == row.first)
  is_enqueue = row.op.verb == :enqueue
  @ring[@given & mask] = row.first
  @given += Int(is_enqueue)
  @taken += Int(not (is_enqueue | is_empty))
  ((row.op != :dequeued) | matches) & ((row.op != :found_empty) | is_empty)
}

// Doubling a full ring leaves each value in both of the places where it may now be looked for.
fn Queue.grow(edit self) {
  @ring = if @ring.is_empty() { [0] } else { @ring.repeat(2) }
}

// Each element that a call has named is either in `cache`, at the place that its hash gives, or
// else in `evicted`.
type Sets {
  cache: List<Member> = List.filled(1 << cache_bits, Member {}),
  evicted: Set<(u32, Int)> = Set(),
}

data Member { element: Int = 0, object: u32 = 0, is_used: Bool = false, is_in: Bool = false }

const cache_bits = 12

inline fn Sets.apply(edit self, row: Row) -> Bool {
  hash = (u64.wrap(row.first) +% 1000 * u64(row.object)) *% splitmix.increment
  edit member = @cache[Int(hash >> (64 - cache_bits))]
  if member.element != row.first or member.object != row.object or not member.is_used {
    member = exchange(member, row.object, row.first, edit @evicted)
  }

  verb = row.op.verb
  answer = member.is_in != (verb == :add)
  member.is_in = (verb == :add) | (member.is_in & (verb == :contains))
  (row.op.ending == :pending) | (answer == (row.op.ending == :yes))
}

fn exchange(leaving: Member, object: u32, element: Int, edit evicted: Set<(u32, Int)>) -> Member {
  if leaving.is_in { evicted.add((leaving.object, leaving.element)) }
  Member { element, object, is_used: true, is_in: evicted.swap_remove((object, element)) }
}
