// Finds the order that cell.stet would for a register, a stretch of calls at a time.
//
// It's the same backtracking search with the same preferences, for a stretch in which no value is
// stored twice. Then a call can only have got its value from one *source*, so most dead ends show
// at once, and the best move is nearly always the source of the most urgent call.
//
// It only ever finds orders. If it gets stuck, that proves nothing.
import splitmix
import ./cell
import ./history { Call, Reply, end_of_time }
import ./part { Index, Part }
import ./relay { Attempt, Course, Leg, Race }
import ./rows { NarrowTime, Op, Row, narrow_end_of_time }
import ./searching
import ./state_set { StateSet }

// The calls before `next` have been placed, apart from those in `open`. A guess has no value, and
// overlooks the calls that needed one from before it. `sought_spare` is whether the leg that led
// here may have looked for a pending write to get it out of a dead end.
pub data State {
  next: Size = 0,
  open: List<Index> = [],
  value: Int? = 0,
  sought_spare: Bool = false,
}

// The part's times have to be narrow.
pub fn search(part: Part, course: Course, start: State = State {}) -> Race<State, Index> {
  relay.run(
    part.size - start.next,
    course,
    done => if done == 0 { start } else { State { next: start.next + done, value: none } },
    (from, done) => advance(part, from, start.next + done, course.margin),
    (attempt, actual) => adapt(part, attempt, actual),
  )
}

// A pending write may stay open for good, and no guess has those from long ago. But they make no
// difference to a leg that never looked for one.
fn adapt(part: Part, attempt: Attempt<State, Index>, actual: State) -> State? {
  (from, to) = (attempt.from, attempt.leg.to)
  if from.next != actual.next or from.value != actual.value { return none }
  if from.open == actual.open { return to }
  if to.sought_spare { return none }

  older = try actual.open.strip_suffix(from.open)
  if older.all(index => part.at(index).op is :writing) {
    State { ..to, open: older + to.open }
  } else {
    none
  }
}

fn advance(part: Part, from: State, until: Size, margin: Size) -> Leg<State, Index>? {
  end = min(until + margin, part.size)
  if from.open.size + end - from.next > max_items { return none }
  match Stretch.of(part, from, end) {
    :ready(stretch) => stretch.search(until, is_last: until == part.size)
    :repeats_a_value => advance_generally(part, from, max(until, from.next), end)
    :impossible => none
  }
}

// A miss is a cas that failed. A cas that stores what it expected is just a read.
type Role = read | miss | write | swap | useless

const roles: List<Role> = Op.all.map(op => match op {
  :read => Role.read
  :not_swapped => Role.miss
  :writing | :written => Role.write
  :swapping | :swapped => Role.swap
  else => Role.useless
})

inline fn role_of(row: Row) -> Role {
  role = roles[Int(row.op)]
  if not ((role == :swap) & (row.first == row.second)) { return role }
  if row.is_pending() { :useless } else { :read }
}

// A call's position in a stretch. The first two aren't calls: they're the source of a value that
// nothing in the stretch stores, and of the one that the register starts with.
type Id = u16

const nowhere: Id = 0
const held: Id = 1
const first_call = 2
const max_items = 30_000

// An open call in one word, so that the least is the most urgent: its end, its id, and a test of
// whether it can be placed for free. That's a source which must be the current one, or with
// `negated`, mustn't be.
type Entry = u64

const negated: Id = 1 << 15
const never_free: Id = negated - 1
const no_entry: Entry = u64.max_value()

inline fn entry_of(end: NarrowTime, id: Id, test: Id) -> Entry {
  (u64(end) << 32) | (u64(id) << 16) | u64(test)
}

inline fn end_of(entry: Entry) -> NarrowTime { u32(entry >> 32) }

inline fn id_of(entry: Entry) -> Id { u16.wrap(entry >> 16) }

inline fn is_free(entry: Entry, current: Id) -> Bool {
  test = u16.wrap(entry)
  (test & never_free == current) != (test >= negated)
}

// A write is its own source. The last three fields are about the value that this call stores.
data Item {
  start: NarrowTime = 0,
  end: NarrowTime = 0,
  index: Index = 0,
  source: Id = nowhere,
  role: Role = :useless,
  is_tested: Bool = false,
  last_reader: Id = nowhere,
  next_swap: Id = nowhere,
}

// The last item isn't a call, and starts too late ever to be open.
type Stretch { items: List<Item>, entries: List<Entry>, stored: List<Int>, is_final: Bool }

type Preparation = ready(Stretch) | repeats_a_value | impossible

simd fn Stretch.of(part: Part, from: State, end: Size) -> Preparation {
  room = first_call + from.open.size + end - from.next + 1
  var items = List.filled(room, Item {}), needed = List.filled(room, 0)
  var stored = List.filled(room, 0), writers = List.filled(room, held)
  var count = first_call, writer_count = Int(from.value is not none)
  stored[held] = from.value else 0
  for at in 0..room - first_call - 1 {
    index = if at < from.open.size { Int(from.open[at]) } else { from.next + at - from.open.size }
    part.prefetch(index + 16)
    row = part.at(index)
    role = role_of(row)
    if role is :useless { continue }
    items[count] = Item { start: u32(row.start), end: row.narrow_end(), index: Index(index), role }
    needed[count] = row.first
    stored[count] = [row.first, row.second][Int(role == :swap)]
    writers[writer_count] = Id(count)
    writer_count += Int((role == :write) | (role == :swap))
    count += 1
  }

  items[count] = Item { start: narrow_end_of_time, index: Index(end) }
  items.truncate(count + 1)
  var stretch = Stretch { items, entries: [], stored, is_final: end == part.size }
  sources = Sources.of(stretch.stored, writers[..writer_count]) else return :repeats_a_value
  if not stretch.link(needed, sources, is_guess: from.value is none) { return :impossible }
  :ready(stretch)
}

// A hash table of writers, by the value that each stores. It's at most a quarter full.
type Sources { slots: List<Id>, shift: Int where 0 <= it < 64 }

// It's none if two of them store the same value.
fn Sources.of(stored: [Int], writers: [Id]) -> Sources? {
  bits = u64(writers.size).bit_width() + 2
  var sources = Sources { slots: List.filled(1 << bits, nowhere), shift: 64 - bits }
  for id in writers {
    slot = sources.slot_for(stored[id], stored)
    if sources.slots[slot] != nowhere { return none }
    sources.slots[slot] = id
  }

  sources
}

inline fn Sources.slot_for(self, value: Int, stored: [Int]) -> Size {
  var slot = Int((u64.wrap(value) *% splitmix.increment) >> @shift)
  while (@slots[slot] != nowhere) & (stored[@slots[slot]] != value) {
    slot = (slot + 1) & (@slots.size - 1)
  }

  slot
}

// Finds each call's source. Returns false if that already shows that the search can't succeed.
simd fn Stretch.link(edit self, needed: [Int], sources: Sources, is_guess: Bool) -> Bool {
  calls_end = @items.size - 1
  horizon = if @is_final { narrow_end_of_time } else { @items[calls_end - 1].start }
  @entries = List.filled(calls_end, no_entry)
  for id in first_call..calls_end {
    var source = sources.slots[sources.slot_for(needed[id], @stored)]
    var role = @items[id].role
    end = @items[id].end
    if (source == nowhere) & (role != :miss) {
      if is_guess {
        (source, role) = if role is :swap { (Id(id), Role.write) } else { (source, Role.miss) }
        @items[id].role = role
      } else if end < horizon {
        return false
      }
    }

    @items[id].source = source * u16(Int(role != :miss))
    @entries[id] =
      entry_of(end, Id(id), [source, source | negated, never_free, never_free][Int(role)])

    is_completed = end != narrow_end_of_time
    must_find = is_completed & ((role == :read) | (role == :swap))
    must_swap = is_completed & (role == :swap) & (source != nowhere)
    edit writer = @items[source]
    if must_swap & (writer.next_swap != nowhere) { return false }
    writer.is_tested = writer.is_tested | (role != :write)
    writer.last_reader = max(writer.last_reader, Id(id) * u16(Int(must_find)))
    writer.next_swap |= Id(id) * u16(Int(must_swap))
  }

  @items[nowhere].last_reader = u16.max_value()
  true
}

// A state of the search, just after a store and all the calls that were then free. Its open calls
// are `from..to` of one list, which has those of each state on the path, so that going back undoes
// nothing. `tried` is the rank of its latest move.
data Frame { from: u32, to: u32, placed: u32, next: Id, current: Id, urgent: Entry, tried: u64 = 0 }

// Moves are tried in order of rank, which has the form of an entry: the end of a call that's
// waiting for the move, and then the id of the call that it places.
inline fn rank_of(end: NarrowTime, id: Id) -> u64 { entry_of(end, id, 0) }

// How much work it does before it gives up. A step is one look at an open call, and setbacks are
// the dead ends that it has met since it last got further.
const steps_per_item = 1000
const max_setbacks = 10_000
const worrying_setbacks = 50

simd fn Stretch.search(self, until: Size, is_last: Bool) -> Leg<State, Index>? {
  calls_end = @items.size - 1
  var open = List.filled(8 * @items.size, no_entry), order = List.filled(@items.size, nowhere)
  var path = List<Frame>(), dead_ends = StateSet.new(), key = List<u32>()
  var steps = steps_per_item * @items.size
  var setbacks = 0
  var furthest = nowhere
  var last_dead_end = nowhere
  var move = held, sought_spare = false
  var frame = Frame { from: 0, to: 0, placed: 0, next: first_call, current: held, urgent: no_entry }
  path.reserve(@items.size / 2)
  while steps > 0 and setbacks < max_setbacks {
    if open.size < frame.to + @items.size { open.grow_by(open.size, no_entry) }
    frame = @play(frame, move, edit open, edit order)
    steps -= 1 + frame.to - frame.from
    is_over =
      frame.next == calls_end and (not @is_final or end_of(frame.urgent) == narrow_end_of_time)

    // A value mustn't be lost for good while another call still has to find it.
    var is_alive = @items[move].last_reader < frame.next
    if is_alive and is_over {
      path.push(frame)
      return @leg(path, open, order, until, is_last, sought_spare)
    }

    if is_alive and frame.next <= last_dead_end {
      write_key(frame, open, edit key)
      is_alive = not dead_ends.has(key)
    }

    if not is_alive { frame = try path.pop() }
    setbacks *= Int(frame.next <= furthest)
    furthest = max(furthest, frame.next)
    loop {
      frame.tried = @next_move(frame, open[frame.from..frame.to])
      if end_of(frame.tried) != narrow_end_of_time { break }
      sought_spare = sought_spare or @wants_change(open[frame.from..frame.to])
      if frame.tried != no_entry { break }
      write_key(frame, open, edit key)
      dead_ends.add(key)
      last_dead_end = max(last_dead_end, frame.next)
      setbacks += 1
      if setbacks == worrying_setbacks and @has_stale_read() { return none }
      frame = try path.pop()
    }

    path.push(frame)
    move = id_of(frame.tried)
  }

  none
}

// Whether some store falls wholly between a value's source and a call that has to find it. The
// search would only give up on that after trying many orders of the calls before it.
fn Stretch.has_stale_read(self) -> Bool {
  var earliest_ends = List.filled(@items.size, narrow_end_of_time)
  for id in reverse first_call..@items.size - 1 {
    item = @items[id]
    end = if item.role is :write | :swap { item.end } else { narrow_end_of_time }
    earliest_ends[id] = min(end, earliest_ends[id + 1])
  }

  @items[held..].any(source => {
    needed_at = @items[source.last_reader].start
    source.end < needed_at
      and earliest_ends[@items.partition_point(item => item.start <= source.end)] < needed_at
  })
}

fn write_key(frame: Frame, open: [Entry], edit key: List<u32>) {
  key.clear()
  key.push(frame.current)
  for entry in open[frame.from..frame.to] { key.push(id_of(entry)) }
}

// Places a call that stores, and then each call that's free, until none of the open ones is. Every
// call is written to both lists, and only the right one grows, since no processor could predict
// which that is.
inline fn Stretch.play(
  self,
  frame: Frame,
  move: Id,
  edit open: [Entry],
  edit order: [Id],
) -> Frame {
  var to = Int(frame.to), placed = Int(frame.placed), next = Int(frame.next), urgent = no_entry
  order[placed] = move
  placed += Int(move != held)
  own = @entries[move]
  for at in Int(frame.from)..Int(frame.to) {
    entry = open[at]
    is_placed = is_free(entry, move)
    stays = Int(not (is_placed | (entry == own)))
    order[placed] = id_of(entry)
    placed += Int(is_placed)
    open[to] = entry
    to += stays
    urgent = min(urgent, entry | u64.wrap(stays - 1))
  }

  while @items[next].start < end_of(urgent) {
    entry = @entries[next]
    is_placed = Int(is_free(entry, move))
    order[placed] = id_of(entry)
    placed += is_placed
    open[to] = entry
    to += 1 - is_placed
    urgent = min(urgent, entry | u64.wrap(-is_placed))
    next += 1
  }

  Frame { from: frame.to, to: u32(to), placed: u32(placed), next: Id(next), current: move, urgent }
}

// Returns the rank of the best move that hasn't been tried, or no_entry.
inline fn Stretch.next_move(self, frame: Frame, open: [Entry]) -> u64 {
  forced = @items[frame.current].next_swap
  urgent = @items[id_of(frame.urgent)]
  if frame.tried == 0 {
    if forced != nowhere { return rank_of(0, forced) }
    if @can_store(urgent.source, frame) { return rank_of(urgent.end, urgent.source) }
  } else if forced != nowhere {
    return no_entry
  }

  // Any other move leaves the urgent call open, so no more calls will be, unless that's a miss.
  opens = if urgent.role is :miss { Id(@items.size) } else { frame.next }
  var best = no_entry
  for entry in open {
    id = @items[id_of(entry)].source
    rank = rank_of(end_of(entry), id)
    is_hopeful = @can_store(id, frame) & (@items[id].last_reader < opens) & (rank > frame.tried)
    best = min(best, rank | u64.wrap(Int(is_hopeful) - 1))
  }

  if end_of(best) != narrow_end_of_time { best } else { @next_pending_move(frame, open) }
}

// Whether a call that hasn't been placed is open, and would store its value.
inline fn Stretch.can_store(self, id: Id, frame: Frame) -> Bool {
  source = @items[id].source
  (id != nowhere) & (id < frame.next) & ((source == id) | (source == frame.current))
}

fn Stretch.wants_change(self, open: [Entry]) -> Bool {
  open.any(entry => @items[id_of(entry)].role is :miss)
}

// A pending call that no completed one needs is only placed for the sake of a miss, or of another
// pending call. Of the writes whose values nothing tests for, one is as good as another.
fn Stretch.next_pending_move(self, frame: Frame, open: [Entry]) -> u64 {
  wants_change = @wants_change(open)
  var has_spare = open.any(entry => {
    item = @items[id_of(entry)]
    item.role is :write and not item.is_tested and item.end != narrow_end_of_time
  })

  for entry in open {
    id = id_of(entry)
    item = @items[id]
    if item.end != narrow_end_of_time or not @can_store(id, frame) { continue }
    if item.role is :write and not item.is_tested and replace(edit has_spare, true) { continue }
    rank = rank_of(narrow_end_of_time, id)
    if rank <= frame.tried { continue }
    if wants_change or open.any(other => other != entry and @items[id_of(other)].source == id) {
      return rank
    }
  }

  no_entry
}

fn Stretch.leg(
  self,
  path: [Frame],
  open: [Entry],
  order: [Id],
  until: Size,
  is_last: Bool,
  sought_spare: Bool,
) -> Leg<State, Index> {
  reached = path.partition_point(frame => @items[frame.next].index < until)
  frame = path[if is_last { path.size - 1 } else { reached }]
  waiting = open[frame.from..frame.to].map(entry => id_of(entry))
  Leg {
    moves: order[..frame.placed].map(id => @items[id].index),
    to: State {
      next: @items[frame.next].index,
      open: waiting.filter(id => not @is_spent(id, waiting, frame)).map(id => @items[id].index),
      value: @stored[frame.current],
      sought_spare,
    },
  }
}

// Whether this is a pending swap whose expected value is gone. Handing it on would only keep the
// next lane's guess from ever being right.
fn Stretch.is_spent(self, id: Id, waiting: [Id], frame: Frame) -> Bool {
  item = @items[id]
  item.role is :swap
    and item.end == narrow_end_of_time
    and item.source < frame.next
    and item.source != frame.current
    and not waiting.has(item.source)
}

// Runs the general search on a stretch, after a made-up write of the value that it starts with.
fn advance_generally(part: Part, from: State, until: Size, end: Size) -> Leg<State, Index>? {
  var indexes = from.open + List.filled_by(end - from.next, at => Index(from.next + at))
  var value = from.value else 0
  var stored = Set.of(indexes.filter_map(index => stored_by(part.at(index))))
  stored.add(value)

  // A call may have got its answer from a store that's beyond the stretch, or before a guess.
  horizon = if end == part.size { end_of_time } else { part.at(end - 1).start }
  is_excused = indexes.map(index => {
    row = part.at(index)
    lacks_source = role_of(row) is :read | :swap and not stored.has(row.first)
    (lacks_source and from.value is none)
      or (row.end > horizon and (lacks_source or index >= until))
  })

  reply = Reply { time: -1, answer: :ok }
  var calls: List<Call> = [Call { thread: 0, object: 0, request: :write(value), start: -2, reply }]
  for at, index in indexes {
    call = part.at(index).call()
    calls.push(if is_excused[at] { Call { ..call, reply: none } } else { call })
  }

  var steps = searching.steps_per_call * calls.size
  :found(order) = cell.search(calls, edit steps) else return none
  var moves = order[1..].map(at => indexes[at - 1])
  moves.truncate(moves.find_where(index => index >= until) else moves.size)
  for index in moves { value = stored_by(part.at(index)) else value }

  placed = Set.of(moves)
  indexes.retain(
    index => index < until and not placed.has(index) and role_of(part.at(index)) is not :useless
  )
  Leg { moves, to: State { next: until, open: indexes, value, sought_spare: true } }
}

fn stored_by(row: Row) -> Int? {
  match role_of(row) {
    :write => row.first
    :swap => row.second
    :read | :miss | :useless => none
  }
}
