// What queues, sets and registers do when they're called one call at a time. Queues and sets start
// empty, and registers start at 0.
//
// No processor could predict which call comes next, so each call does the work of all the verbs,
// and keeps what applies. That's why `&` and `|` stand for `and` and `or`.
part proofs/model

import parallel
import splitmix
import ./definition { explains_results, is_member_after, queue_after, register_after }
import ./history { Call, Kind, Time }
import ./rows { Op, Position, Row, Rows }

// Whether each call that returned by `time` gets its answer, when they're made in this order.
pub fn replays(calls: Rows, order: [Position], time: Time) -> Bool {
  claim if result { explains_results(calls.all(), order, time) }

  if order.is_empty() { return true }
  if (order.max() else 0) >= calls.count() { return false }
  if calls.object_count == 1 {
    return Model.new(1).replays(calls.at(0).op.verb.kind, calls, proof_only([]), order, time)
  }

  proof kinds_are_independent(calls.all(), order, time)
  parallel.map(Kind.all, kind => replays_kind(kind, calls, order, time)) == [true, true, true]
}

const batch_size = 1024

const kinds: List<Kind> = Op.all.map(op => op.verb.kind)

fn replays_kind(kind: Kind, calls: Rows, order: [Position], time: Time) -> Bool {
  claim if result {
    explains_results(calls.all(), of_kind(kind, calls.all(), order), time)
  }

  var model = Model.new(calls.object_count), own = [Position(0); batch_size], from: Size = 0
  while from < order.size {
    invariant model.follows(calls.all(), time, of_kind(kind, calls.all(), order[..from]))

    to = min(from + batch_size, order.size)
    count = pick_kind(kind, calls, order[from..to], edit own)
    spec done = of_kind(kind, calls.all(), order[..from])
    if not model.replays(kind, calls, proof_only(done), own[..count], time) { return false }
    from = to
  }

  true
}

inline fn pick_kind(kind: Kind, calls: Rows, batch: [Position], edit own: [Position]) -> Size {
  claim result <= own.size and own[..result] == of_kind(kind, calls.all(), batch)

  var count = 0
  for at, position in batch {
    invariant 0 <= count <= own.size and own[..count] == of_kind(kind, calls.all(), batch[..at])

    own[count] = position
    count += Int(kind_of(calls.at(position)) == kind)
  }

  count
}

inline fn kind_of(row: Row) -> Kind {
  claim result == row.call().request.kind()

  kinds[Int(row.op)]
}

// Each object has an entry in both lists, whatever its kind.
type Model { queues: List<Queue>, registers: List<Int>, sets: Sets = Sets {} }

fn Model.new(objects: Size) -> Model {
  Model { queues: List.filled(objects, Queue {}), registers: List.filled(objects, 0) }
}

simd fn Model.replays(
  edit self,
  kind: Kind,
  calls: Rows,
  done: ProofOnly<List<Position>>,
  order: [Position],
  time: Time,
) -> Bool {
  proved require @follows(calls.all(), time, done)
  claim if result { @follows(calls.all(), time, done + order) }

  // Each kind gets its own copy of the loop.
  match kind {
    :queue => @all_right(:queue, calls, done, order, time)
    :set => @all_right(:set, calls, done, order, time)
    :register => @all_right(:register, calls, done, order, time)
  }
}

inline fn Model.all_right(
  edit self,
  kind: Kind,
  calls: Rows,
  done: ProofOnly<List<Position>>,
  order: [Position],
  time: Time,
) -> Bool {
  proved require @follows(calls.all(), time, done)
  claim if result { @follows(calls.all(), time, done + order) }

  for at, position in order {
    invariant @follows(calls.all(), time, done + order[..at])

    row = calls.at(position)
    if kind_of(row) != kind or not @apply(kind, row, time) { return false }
  }

  true
}

inline fn Model.apply(edit self, kind: Kind, row: Row, time: Time) -> Bool {
  proved require row.call().request.kind() == kind
  claim if result { (old self).steps_to(self, row.call().as_of(time)) }

  is_right = match kind {
    :queue => @queues[row.object].apply(row)
    :set => @sets.apply(row)
    :register => apply_to_register(edit @registers[row.object], row)
  }

  is_right or row.end > time
}

// Each `apply` makes a call, and returns whether it got the answer that was recorded, if any was.
inline fn apply_to_register(edit value: Int, row: Row) -> Bool {
  proved require row.call().request.kind() == :register
  claim is_register_step(old value, confirmed(row.call(), result), value)

  verb = row.op.verb
  matches = value == row.first
  value ^= ((value ^ row.first) & -Int(verb == :write))
    | ((value ^ row.second) & -Int((verb == :cas) & matches))
  ending = row.op.ending
  (ending == :pending) | (ending == :ok) | (matches == (ending != :no))
}

// The values are `slots[taken..given]`.
type Queue { slots: List<Int> = [], taken: Size = 0, given: Size = 0 }
  claim @taken <= @given <= @slots.size

spec fn Queue.values(self) -> [Int] { @slots[@taken..@given] }

inline fn Queue.apply(edit self, row: Row) -> Bool {
  proved require row.call().request.kind() == :queue
  claim is_queue_step((old self).values(), confirmed(row.call(), result), @values())

  if @given == @slots.size { @make_room() }
  is_empty = @taken == @given
  matches = (not is_empty) & (@slots[@taken] == row.first)
  is_enqueue = row.op.verb == :enqueue
  has_room = (row.second < 1) | (@given - @taken < row.second)
  @slots[@given] = row.first
  @given += Int(is_enqueue & has_room)
  @taken += Int(not (is_enqueue | is_empty))
  ((row.op != :dequeued) | matches)
    & ((row.op != :found_empty) | is_empty)
    & ((row.op != :enqueued) | has_room)
    & ((row.op != :refused) | (not has_room))
}

fn Queue.make_room(edit self) {
  claim @values() == (old self).values()

  @slots.remove_range(0, @taken)
  (@taken, @given) = (0, @given - @taken)
  @slots.grow_to(2 * @given + 16, 0)
}

// Each element that a call has named is either in `cache`, at the place that its hash gives, or
// else in `evicted`.
type Sets {
  cache: List<Member> = List.filled(1 << cache_bits, Member {}),
  evicted: Set<(u32, Int)> = Set(),
}
  claim @cache.size == 1 << cache_bits
  claim every place, member in @cache {
    if member.is_used {
      place == place_of(member.object, member.element)
        and not @evicted.has((member.object, member.element))
    } else {
      not member.is_in
    }
  }

data Member { element: Int = 0, object: u32 = 0, is_used: Bool = false, is_in: Bool = false }

const cache_bits = 12

inline fn place_of(object: u32, element: Int) -> Size {
  claim result < 1 << cache_bits

  hash = (u64.wrap(element) +% 1000 * u64(object)) *% splitmix.increment
  Int(hash >> (64 - cache_bits))
}

inline fn Member.is_for(self, object: u32, element: Int) -> Bool {
  @element == element and @object == object and @is_used
}

spec fn Sets.has(self, object: u32, element: definition.Value) -> Bool {
  member = @cache[place_of(object, element)]
  if member.is_for(object, element) { member.is_in } else { @evicted.has((object, element)) }
}

inline fn Sets.apply(edit self, row: Row) -> Bool {
  proved require row.call().request.kind() == :set
  claim is_set_step(old self, confirmed(row.call(), result), self)

  place = place_of(row.object, row.first)
  if not @cache[place].is_for(row.object, row.first) { @fetch(row.object, row.first) }

  edit member = @cache[place]
  verb = row.op.verb
  answer = member.is_in != (verb == :add)
  member.is_in = (verb == :add) | (member.is_in & (verb == :contains))
  (row.op.ending == :pending) | (answer == (row.op.ending == :yes))
}

// Brings an element into the cache.
fn Sets.fetch(edit self, object: u32, element: Int) {
  proved require not @cache[place_of(object, element)].is_for(object, element)
  claim @cache[place_of(object, element)].is_for(object, element)
  claim every set: u32 {
    every other: Int { @has(set, other) == (old self).has(set, other) }
  }

  edit member = @cache[place_of(object, element)]
  if member.is_in { @evicted.add((member.object, member.element)) }
  member = Member { element, object, is_used: true, is_in: @evicted.swap_remove((object, element)) }
}
