// Makes the moves that queue.stet would, a stretch at a time, for a queue whose calls have been
// paired. It only has a choice to go back on where a pending dequeue could take a leftover.
//
// It only ever finds orders. If it gets stuck, that proves nothing.
import parallel
import ./history { Time }
import ./pairing { Handover, Pairing, nobody }
import ./part { Index, Part }
import ./relay { Course, Leg, Race }
import ./rows { NarrowTime, narrow_end_of_time }

// The pairs before `next` have been placed, apart from those that are `waiting`. Dequeues that
// found the queue empty are placed in the order that they started, and so are pending ones. `clock`
// is the latest start of a placed dequeue.
pub data State {
  next: Size = 0,
  waiting: List<u32> = [],
  empties: Size = 0,
  spares: Size = 0,
  clock: NarrowTime = 0,
}

// The earliest ends of some dequeues, and of some enqueues.
data Deadlines { out: NarrowTime = narrow_end_of_time, into: NarrowTime = narrow_end_of_time }

inline fn Deadlines.with(self, other: Deadlines) -> Deadlines {
  Deadlines { out: min(@out, other.out), into: min(@into, other.into) }
}

// A pair may go next if it's ready before the dequeues' deadline, and enters before the enqueues'.
data Pair { number: u32, start: NarrowTime, ready: NarrowTime, enters: NarrowTime, ends: Deadlines }

const block_size = 64

pub type Search {
  part: Part,
  pairing: read Pairing,
  // The deadlines of all the pairs from each block on, and of all the empties from each one on.
  later_pairs: List<Deadlines>,
  later_empties: List<NarrowTime>,
  // The leftovers that pending dequeues could take, in the order that they would, and one more.
  spares: List<Index>,
}

// The part's times have to be narrow.
pub fn Search.new(part: Part, pairing: Pairing) -> Search {
  var later_pairs = parallel.filled_by(pairing.pairs.size.ceil_div(block_size) + 1, block => {
    var deadlines = Deadlines {}
    for number in block * block_size..min((block + 1) * block_size, pairing.pairs.size) {
      deadlines = deadlines.with(pair_at(part, pairing, number).ends)
    }

    deadlines
  })

  for at in reverse 1..later_pairs.size {
    later_pairs[at - 1] = later_pairs[at - 1].with(later_pairs[at])
  }

  var later_empties = List.filled(pairing.empties.size + 1, narrow_end_of_time)
  for at, index in reverse pairing.empties {
    later_empties[at] = min(part.at(index).narrow_end(), later_empties[at + 1])
  }

  spares = first_to_end(part, pairing.leftovers, pairing.pending_dequeues.size + 1)
  Search { part, pairing, later_pairs, later_empties, spares }
}

// The calls have to be in the order that they started.
fn first_to_end(part: Part, indexes: [Index], count: Size) -> List<Index> {
  bound = indexes.first_items(count).map(index => part.at(index).end).max() else 0
  started = indexes.partition_point(index => part.at(index).start < bound)
  copy indexes[..started].sorted_by(index => part.at(index).end).first_items(count)
}

// A pair with no enqueue is never ready.
inline fn pair_at(part: Part, pairing: Pairing, number: Size) -> Pair {
  handover = pairing.pairs[number]
  dequeue = part.at(handover.dequeue)
  (enters, entered) = if handover.enqueue == nobody {
    (narrow_end_of_time, narrow_end_of_time)
  } else {
    (u32(part.at(handover.enqueue).start), part.at(handover.enqueue).narrow_end())
  }

  start = u32(dequeue.start)
  ends = Deadlines { out: dequeue.narrow_end(), into: entered }
  Pair { number: u32(number), start, ready: max(start, enters), enters, ends }
}

pub fn Search.run(self, course: Course, start: State = State {}) -> Race<State, Handover> {
  relay.run(
    @pairing.pairs.size - start.next,
    course,
    done => if done == 0 { start } else { @guess(start.next + done) },
    (from, done) => @advance(from, start.next + done, course.margin),
    (attempt, actual) => if attempt.from == actual { attempt.leg.to } else { none },
  )
}

// Leaves out the dequeues that started before a pair's, and their enqueues.
fn Search.guess(self, next: Size) -> State {
  first = @pairing.pairs[next].dequeue
  State { next, empties: @pairing.empties.partition_point(index => index < first) }
}

// Lists the handovers of a finished race, and then the leftovers that stay in the queue.
pub fn Search.handovers(self, take race: Race<State, Handover>) -> List<Handover> {
  var handovers = List<Handover>()
  handovers.reserve_exact(race.moves.sum(moves => moves.size) + @pairing.leftovers.size)
  for moves in take race.moves { handovers.extend(moves) }

  taken = @spares[..race.last.spares].sorted()
  var passed = 0
  for index in @pairing.leftovers {
    if taken.get(passed) == index {
      passed += 1
    } else {
      handovers.push(Handover { dequeue: nobody, enqueue: index })
    }
  }

  handovers
}

// A State, with the waiting pairs' times at hand.
data Progress { next: Size, waiting: List<Pair>, empties: Size, spares: Size, clock: NarrowTime }

fn Progress.state(self) -> State {
  waiting = @waiting.map(pair => pair.number)
  State { next: @next, waiting, empties: @empties, spares: @spares, clock: @clock }
}

// A point at which a pending dequeue could have gone next, and didn't.
data Fork { progress: Progress, moves: Size }

// How much work it does before it gives up. A step is one look at a waiting pair.
const steps_per_pair = 1000

fn Search.advance(self, from: State, until: Size, margin: Size) -> Leg<State, Handover>? {
  total = @pairing.pairs.size
  first = from.next
  end = min((max(until, first) + 2 * margin).round_up(block_size), total)
  pairs = List.filled_by(end - first, at => pair_at(@part, @pairing, first + at))
  var later = List.filled(pairs.size + 1, @later_pairs[end.ceil_div(block_size)])
  for at, pair in reverse pairs { later[at] = later[at + 1].with(pair.ends) }

  waiting = from.waiting.map(number => pair_at(@part, @pairing, number))
  var now = Progress {
    next: first,
    waiting,
    empties: from.empties,
    spares: from.spares,
    clock: from.clock,
  }

  var moves = List<Handover>(), forks = List<Fork>(), handed: (State, Size)? = none
  var steps = steps_per_pair * (pairs.size + waiting.size + 1)
  moves.reserve(pairs.size)
  while steps > 0 {
    var of_pairs = later[now.next - first]
    for pair in now.waiting { of_pairs = of_pairs.with(pair.ends) }
    deadlines = of_pairs.with(@other_deadlines(now))
    is_solved = deadlines.out == narrow_end_of_time
    if is_solved or (now.next >= until and until < total) {
      if handed is none { handed = (now.state(), moves.size) }
      if is_solved or forks.is_empty() or now.next >= until + margin {
        (to, count) = try take handed
        moves.truncate(count)
        return Leg { moves, to }
      }
    }

    // These cost no steps, so a run of them has to share one look at the waiting pairs.
    if @place_empty(edit now, deadlines, edit moves) {
      while @place_empty(edit now, of_pairs.with(@other_deadlines(now)), edit moves) {}
      continue
    }

    steps -= 1 + now.waiting.size
    found = now.take_next_pair(pairs, first, deadlines)
    if found is none and now.next == end and end < total { return none }
    if found is some((pair, at)) {
      if now.spares < @pairing.pending_dequeues.size and @is_fork(now, pair, deadlines) {
        var before = copy now
        before.waiting.insert(at, pair)
        forks.push(Fork { progress: before, moves: moves.size })
      }

      moves.push(@pairing.pairs[pair.number])
      now.clock = max(now.clock, pair.start)
      continue
    }

    if @spare_start(now, deadlines) is none {
      fork = try forks.pop()
      steps -= moves.size - fork.moves
      moves.truncate(fork.moves)
      now = fork.progress
      if handed is some((_, count)) and count > moves.size { handed = none }
    }

    dequeue = @pairing.pending_dequeues[now.spares]
    moves.push(Handover { dequeue, enqueue: @spares[now.spares] })
    now.spares += 1
    now.clock = max(now.clock, u32(@part.at(dequeue).start))
  }

  none
}

// The deadlines of the calls that aren't in pairs.
inline fn Search.other_deadlines(self, now: Progress) -> Deadlines {
  into = if @spares.get(now.spares) is some(index) {
    @part.at(index).narrow_end()
  } else {
    narrow_end_of_time
  }

  Deadlines { out: @later_empties[now.empties], into }
}

// If the queue can be empty for a dequeue, nothing is lost by placing that one now.
inline fn Search.place_empty(
  self,
  edit now: Progress,
  deadlines: Deadlines,
  edit moves: List<Handover>,
) -> Bool {
  dequeue = @pairing.empties.get(now.empties) else return false
  start = u32(@part.at(dequeue).start)
  if (start > deadlines.out) | (max(now.clock, start) > deadlines.into) { return false }
  moves.push(Handover { dequeue, enqueue: nobody })
  now.empties += 1
  now.clock = max(now.clock, start)
  true
}

// Takes the first pair that may go next, and says where it was among those that are waiting. The
// stretch's `pairs` are numbered from `first`.
inline fn Progress.take_next_pair(
  edit self,
  pairs: [Pair],
  first: Size,
  deadlines: Deadlines,
) -> (Pair, Size)? {
  for at in 0..@waiting.size {
    pair = @waiting[at]
    if not pair.may_go(deadlines) { continue }
    for later in at + 1..@waiting.size { @waiting[later - 1] = @waiting[later] }
    @waiting.pop()
    return (pair, at)
  }

  for pair in pairs[@next - first..] {
    if pair.start > deadlines.out { break }
    @next += 1
    if pair.may_go(deadlines) { return (pair, @waiting.size) }
    @waiting.push(pair)
  }

  none
}

inline fn Pair.may_go(self, deadlines: Deadlines) -> Bool {
  (@ready < deadlines.out) & (@enters < deadlines.into)
}

// A pending dequeue only helps by clearing away the value that blocks the others. If one can do
// that now, this returns its start.
fn Search.spare_start(self, now: Progress, deadlines: Deadlines) -> NarrowTime? {
  enqueue = @part.at(try @spares.get(now.spares))
  start = u32(@part.at(try @pairing.pending_dequeues.get(now.spares)).start)
  if enqueue.end == deadlines.into and max(enqueue.start, start) < deadlines.out {
    start
  } else {
    none
  }
}

// A pair can only do harm by advancing the clock, which may leave no moment for the queue to be
// empty.
inline fn Search.is_fork(self, now: Progress, pair: Pair, deadlines: Deadlines) -> Bool {
  pair.start > max(now.clock, deadlines.into)
    and @spare_start(now, deadlines) is some(start)
    and start < pair.start
}

// What's left to place after a state, for asking about prefixes that end at `start` or later.
// `returning` has the dequeues that were placed as finding the queue empty, but return after that.
pub type Rest {
  search: read Search,
  state: State,
  returning: List<Index>,
  pub readonly start: Time,
}

// Every call that has been placed started before the dequeues' deadline, and every dequeue that
// returned before it has been placed. So the prefix that ends there is the first that's in doubt.
pub fn Search.rest_after(self, take state: State) -> Rest {
  var deadline =
    min(@later_empties[state.empties], @later_pairs[state.next.ceil_div(block_size)].out)
  for number in state.waiting {
    deadline = min(deadline, pair_at(@part, @pairing, number).ends.out)
  }

  for number in state.next..min(state.next.round_up(block_size), @pairing.pairs.size) {
    deadline = min(deadline, pair_at(@part, @pairing, number).ends.out)
  }

  returning = @pairing.empties[..state.empties].filter(index => @part.at(index).end >= deadline)
  Rest { search: self, state, returning, start: Int(deadline) - 1 }
}

// The dequeues that finish an order for the prefix that ends at this time, if it finds one.
pub fn Rest.moves_up_to(self, time: Time, course: Course) -> List<Handover>? {
  indexes = @indexes_up_to(time)
  positions = @search.part.to_positions(indexes)
  part = Part.of(@search.part.calls, positions).up_to(time)
  pairing = Pairing.of(part) else panic("the whole queue has no value twice")
  race = Search.new(part, pairing).run(course, State { clock: @state.clock })
  if not race.is_finished() { return none }

  race.moves.flatten().map(move => Handover {
    dequeue: indexes[move.dequeue],
    enqueue: if move.enqueue == nobody { nobody } else { indexes[move.enqueue] },
  })
}

// Lists all the handovers of a prefix that can be reached. `earlier` are the moves that led here.
pub fn Rest.handovers_up_to(
  self,
  time: Time,
  take earlier: List<List<Handover>>,
  course: Course,
) -> List<Handover> {
  part = @search.part
  pairing = @search.pairing
  moves = @moves_up_to(time, course) else panic("the prefix can be reached")
  taken = Set.of(@search.spares[..@state.spares] + moves.map(move => move.enqueue))
  started = part.up_to(time).size
  var staying = @state.waiting.map(number => pairing.pairs[number].enqueue) + pairing.leftovers
  for pair in pairing.pairs[@state.next..] {
    if pair.enqueue < started { staying.push(pair.enqueue) }
  }

  staying.retain(index => index < started and part.at(index).end <= time and not taken.has(index))
  staying.sort_by_int(index => index)

  var handovers = List<Handover>()
  handovers.reserve_exact(earlier.sum(leg => leg.size) + moves.size + staying.size)
  for leg in take earlier { handovers.extend(leg) }

  // A dequeue that was placed as finding the queue empty may have been used again, as a pending
  // one.
  reused = Set.of(moves.map(move => move.dequeue)).intersection(Set.of(@returning))
  if not reused.is_empty() {
    handovers.retain(move => move.enqueue != nobody or not reused.has(move.dequeue))
  }

  handovers.extend(moves)
  for enqueue in staying { handovers.push(Handover { dequeue: nobody, enqueue }) }
  handovers
}

// The values that are at the front of the queue, or that pending dequeues have taken from it.
pub fn Rest.values_up_to(self, time: Time) -> List<Int> {
  part = @search.part
  rows = (@indexes_up_to(time) + @search.spares[..@state.spares]).map(index => part.at(index))
  rows.filter(row => row.op.verb is :enqueue).map(row => row.first)
}

// Of the values that stay in the queue, this has only those that pending dequeues could get down
// to, and the next. The others can go in behind them.
fn Rest.indexes_up_to(self, time: Time) -> List<Index> {
  part = @search.part
  pairing = @search.pairing
  has_started = part.up_to(time).size
  pairs = pairing.pairs[@state.next..]
  later = pairs.partition_point(pair => pair.dequeue < has_started)
  begun = @state.waiting.map(number => pairing.pairs[number]) + pairs[..later]
  empties = pairing.empties[@state.empties..]

  var indexes = begun.map(pair => pair.dequeue)
  indexes.extend(empties[..empties.partition_point(index => index < has_started)])
  indexes.extend(pairing.pending_dequeues[@state.spares..])
  indexes.append(@returning.filter(index => part.at(index).end > time))
  needed = indexes.count(index => part.at(index).end > time) + 1

  indexes.append(begun.map(pair => pair.enqueue))
  indexes.append(@search.first_to_enter(@state.next + later, needed))
  indexes.extend(first_to_end(part, pairing.leftovers, @state.spares + needed)[@state.spares..])
  indexes.retain(index => index != nobody)
  indexes.sorted()
}

// Returns enqueues of the pairs from `first` on, which include the `count` that returned first.
fn Search.first_to_enter(self, first: Size, count: Size) -> List<Index> {
  var indexes = List<Index>(), bound: NarrowTime = 0
  for number in first..@pairing.pairs.size {
    if indexes.size >= count and @later_pairs[number / block_size].into > bound { break }
    end = pair_at(@part, @pairing, number).ends.into
    if indexes.size < count { bound = max(bound, end) }
    if end <= bound { indexes.push(@pairing.pairs[number].enqueue) }
  }

  indexes
}
