// The search for a queue.
//
// Placing calls one by one would mean guessing the order of overlapping enqueues, and finding out
// only when their values come out: k such pairs in the queue make 2^k states. But values go in in
// the order that they come out. So each move here picks the next *dequeue*, together with the
// enqueue that it got its value from, and both take effect as early as they can. The queue's
// contents then aren't part of the state, which is just the set of calls that have been placed.
import ./backtrack { Outcome, Puzzle }
import ./history { Call, Time }
import ./numbering { Numbering, Value, unread }
import ./window { Id, Window, has_call_after_pending }

// What a dequeue took. One that's pending could have taken anything.
type Taken = nothing | value(Value) | anything

// Counts of a value's unplaced enqueues, and of the unplaced dequeues that returned it.
data Stock { enqueues: u32 = 0, dequeues: u32 = 0 }

// A dequeue that found the queue empty has no enqueue.
data Move { dequeue: Id, enqueue: Id?, clock_before: Time }

// The open enqueue that's to supply a value, and the position of the latest move that takes it.
data Offer { enqueue: Id, listed_at: u32? = none }

type Queue {
  enqueues: Window,
  dequeues: Window,
  given: List<Value>,
  taken: List<Taken>,
  stock: List<Stock>,
  // The latest start of a placed dequeue. No later one can take effect before then.
  clock: Time = 0,
  // An entry for each value. `list_moves` fills this in, and clears it again.
  offers: List<Offer?>,
}

// Returns an order for the calls on one queue, as positions in `calls`. It takes the queue to be
// unbounded, and leaves out any enqueue that found it full.
pub fn search(calls: [Call], edit budget: Int) -> Outcome<Size> {
  claim if result is :impossible(_) { budget >= min(old budget, 0) }

  var numbers = Numbering.new(), dequeues = List<Size>(), taken = List<Taken>()
  for position, call in calls {
    if call.request is not :dequeue { continue }
    dequeues.push(position)
    taken.push(match call.reply?.answer {
      none => :anything
      some(:value(value)) => :value(numbers.add(value))
      some(_) => :nothing
    })
  }

  var enqueues = List<Size>(), given = List<Value>()
  for position, call in calls {
    :enqueue(value) = call.request else continue
    if call.is_refused() { continue }
    number = numbers.number_of(value)
    if call.is_pending() and number == unread { continue }  // It can't explain anything.
    enqueues.push(position)
    given.push(number)
  }

  var stock = List.filled(numbers.count(), Stock {})
  for value in given { stock[value].enqueues += 1 }
  for id, each in taken {
    :value(value) = each else continue
    stock[value].dequeues += 1

    // The search would only notice this after trying every order of the calls before it.
    if stock[value].dequeues > stock[value].enqueues {
      return :impossible(calls[dequeues[id]].end())
    }
  }

  var queue = Queue {
    enqueues: Window.of(calls, enqueues),
    dequeues: Window.of(calls, dequeues),
    given,
    taken,
    stock,
    offers: List<Offer?>.filled(numbers.count(), none),
  }

  if has_call_after_pending(calls) { queue.dequeues.line_up(id => queue.taken[id]) }
  backtrack.solve(edit queue, edit budget)
    .map(moves => interleave(calls, enqueues, dequeues, moves))
}

// Gives each call the earliest instant that the moves allow, and sorts the calls by those.
fn interleave(calls: [Call], enqueues: [Size], dequeues: [Size], moves: [Move]) -> List<Size> {
  var instants = List<(Time, Size)>(), is_dequeued = List.filled(enqueues.size, false)
  var last_in: Time = 0, last_out: Time = 0
  for move in moves {
    if move.enqueue is some(id) {
      is_dequeued[id] = true
      last_in = max(last_in, calls[enqueues[id]].start)
      instants.push((last_in, enqueues[id]))
    }

    last_out = max(max(last_out, last_in), calls[dequeues[move.dequeue]].start)
    instants.push((last_out, dequeues[move.dequeue]))
    if move.enqueue is none { last_in = last_out }
  }

  for id, position in enqueues {
    if is_dequeued[id] or calls[position].is_pending() { continue }
    instants.push((max(last_in, calls[position].start), position))
  }

  instants.sort_by_int(((instant, _)) => instant)  // It's stable, so ties keep the order above.
  instants.map(((_, position)) => position)
}

Queue is Puzzle {
  Move = Move

  fn survey(edit self) -> Size {
    @enqueues.scan()
    @dequeues.scan()
    @enqueues.open.size + @dequeues.open.size
  }

  // The enqueues that are left can always go in behind the others.
  fn is_solved(self) -> Bool { @dequeues.urgent is none }

  fn deadline(self) -> Time { @dequeues.deadline }

  fn write_key(self, edit key: List<u32>) {
    key.push(u32(@enqueues.open.size))
    key.extend(@enqueues.open)
    key.extend(@dequeues.open)
  }

  fn list_moves(edit self, edit moves: List<Move>) {
    // If the queue can be empty for a dequeue, nothing is lost by placing that one now.
    for id in @dequeues.open {
      if @taken[id] is :nothing and max(@clock, @dequeues.start(id)) < @enqueues.deadline {
        moves.push(@move(id, none))
        return
      }
    }

    @make_offers()
    @list_handovers(edit moves)
    for id in @enqueues.open { @offers[@given[id]] = none }
    moves.sort_by(move => @dequeues.end(move.dequeue))
  }

  fn play(edit self, move: Move) {
    @dequeues.place(move.dequeue)
    if move.enqueue is some(id) { @enqueues.place(id) }
    @count_stock(move, -1)
    @clock = max(@clock, @dequeues.start(move.dequeue))
  }

  fn undo(edit self, move: Move) {
    @dequeues.unplace(move.dequeue)
    if move.enqueue is some(id) { @enqueues.unplace(id) }
    @count_stock(move, 1)
    @clock = move.clock_before
  }
}

// Of several enqueues of one value, the one that returns first may as well go first.
fn Queue.make_offers(edit self) {
  for id in @enqueues.open {
    if @enqueues.start(id) > @dequeues.deadline { break }
    edit best = @offers[@given[id]]
    if best is some(other) and @enqueues.end(other.enqueue) <= @enqueues.end(id) { continue }
    best = Offer { enqueue: id }
  }
}

// Lists the dequeues that could take a value next. A move can only do harm by advancing the clock,
// which may leave no moment for the queue to be empty. So a pair that has to be placed some time
// is at least as good as any move whose dequeue starts later, and the list ends there.
fn Queue.list_handovers(edit self, edit moves: List<Move>) {
  var has_tried_pending = false
  for at in 0..@dequeues.open.size {
    id = @dequeues.open[at]
    match @taken[id] {
      :nothing => {}
      :value(value) => if @offers[value] is some(offer) {
        if @stock[value].enqueues > 1 {
          @list_repeat(id, value, offer, edit moves)
        } else {
          if @is_harmless(id) { moves.clear() }
          moves.push(@move(id, offer.enqueue))
          return
        }
      }
      // Pending dequeues are alike, so they're used in the order that they started.
      :anything => if not has_tried_pending {
        has_tried_pending = true
        if @spare_enqueue() is some(enqueue) { moves.push(@move(id, enqueue)) }
      }
    }
  }
}

// Lists a dequeue of a value that's enqueued several times. A dequeue of that value that started
// earlier is better if it also returns earlier, and is otherwise better only for the clock.
fn Queue.list_repeat(edit self, id: Id, value: Value, offer: Offer, edit moves: List<Move>) {
  if offer.listed_at is some(at) {
    if @dequeues.end(moves[at].dequeue) < @dequeues.end(id) { return }
    if @is_harmless(id) {
      moves[at].dequeue = id
      return
    }
  }

  @offers[value] = Offer { ..offer, listed_at: u32(moves.size) }
  moves.push(@move(id, offer.enqueue))
}

// Whether placing this dequeue would leave every chance for the queue to be empty later.
fn Queue.is_harmless(self, id: Id) -> Bool { @dequeues.start(id) < max(@clock, @enqueues.deadline) }

// A pending dequeue only helps by clearing away the value that blocks the others, and it mustn't
// take one that a completed dequeue needs.
fn Queue.spare_enqueue(self) -> Id? {
  id = try @enqueues.urgent
  stock = @stock[@given[id]]
  if stock.enqueues > stock.dequeues and @enqueues.start(id) < @dequeues.deadline {
    id
  } else {
    none
  }
}

fn Queue.move(self, dequeue: Id, enqueue: Id?) -> Move {
  Move { dequeue, enqueue, clock_before: @clock }
}

fn Queue.count_stock(edit self, move: Move, change: Int) {
  id = move.enqueue else return
  edit stock = @stock[@given[id]]
  stock.enqueues = u32(stock.enqueues + change)
  if @taken[move.dequeue] is :value(_) { stock.dequeues = u32(stock.dequeues + change) }
}
