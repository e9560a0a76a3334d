// The moves of the search for a queue that has a capacity, which ring_search.stet runs.
//
// Whether there's room depends on how enqueues and dequeues interleave, so each move places one
// call, and the queue's contents are part of the state. But the dequeues say a lot about the order
// that values went in, which leaves few enqueues to choose from.
import ./backtrack { Puzzle }
import ./history { Call, Capacity, Time, end_of_time }
import ./numbering { Numbering, Value, unread }
import ./window { Id, Window, has_call_after_pending }

// A dequeue that's pending could have taken anything.
type Role = gives(Value) | takes(Value) | takes_anything | finds_full | finds_empty

// Counts of the enqueues that may have put a value in, and of the dequeues that returned it. If
// there's one of each, the value is *paired*, and its `exit` is that dequeue. `taken` counts the
// dequeues that have been placed.
data Stock { enqueues: u32 = 0, dequeues: u32 = 0, taken: u32 = 0, exit: Id? = none }

// An open enqueue, whose value can only come out between `ready` and `due`. Those of one `sort` can
// change places: it's none for all the paired values, or else the value.
data Offer { sort: Value?, ready: Time, end: Time, due: Time, id: Id }

pub type Ring {
  capacity: Capacity,
  // A *spare* is a pending enqueue of a value that has more enqueues than dequeues. None is used
  // until the deadline has come to this time.
  spares_from: Time,
  window: Window,
  roles: List<Role>,
  stock: List<Stock>,
  // The exits of the paired values that haven't gone in yet.
  exits: Window,
  // For each exit, the time just after the last return before it started. It could as well have
  // started then, and more of them are alike that way.
  ready: List<Time>,
  // When each pending dequeue started, and how many values have gone in that only those could take.
  pending_starts: List<Time>,
  strays: Size = 0,
  // Every value that has gone in. The queue holds those from `head` on.
  slots: List<Value> = [],
  head: Size = 0,
  // No attempt has looked at a slot from this one on, so no dead end can depend on what's there.
  unseen: Size = 0,
  // `list_moves` fills this in, and clears it again.
  offers: List<Offer> = [],
}

// A move is the position of a call.
pub fn Ring.of(calls: [Call], capacity: Capacity, spares_from: Time) -> Ring {
  var numbers = Numbering.new()
  for call in calls {
    if call.reply?.answer is some(:value(value)) { _ = numbers.add(value) }
  }

  roles = calls.map(call => role_of(call, numbers))
  var stock = List.filled(numbers.count(), Stock {})
  for role in roles {
    if role is :gives(value) { stock[value].enqueues += 1 }
    if role is :takes(value) { stock[value].dequeues += 1 }
  }

  var exits = List<Size>(), pending_starts = List<Time>()
  for position, role in roles {
    if role is :takes_anything { pending_starts.push(calls[position].start) }
    if role is :takes(value) and stock[value].enqueues == 1 and stock[value].dequeues == 1 {
      stock[value].exit = Id(exits.size)
      exits.push(position)
    }
  }

  var ends = [0] + calls.map(call => call.end())
  ends.sort_by_int(end => end)
  ready = exits.map(exit => ends[ends.partition_point(end => end < calls[exit].start) - 1] + 1)
  var window = Window.of(calls, List.filled_by(calls.size, at => Size(at)))
  if has_call_after_pending(calls) { window.line_up(id => roles[id]) }
  Ring {
    capacity,
    spares_from,
    window,
    roles,
    stock,
    exits: Window.of(calls, exits),
    ready,
    pending_starts,
  }
}

fn role_of(call: Call, numbers: Numbering) -> Role {
  match (call.request, call.reply?.answer) {
    (_, some(:full)) => :finds_full
    (_, some(:empty)) => :finds_empty
    (:enqueue(value), _) => :gives(numbers.number_of(value))
    (_, some(:value(value))) => :takes(numbers.number_of(value))
    else => :takes_anything
  }
}

fn Ring.held(self) -> Size { @slots.size - @head }

fn Ring.seen(self) -> [Value] { @slots[@head..min(@unseen, @slots.size)] }

// A value that no dequeue is still to return is like one that none ever did.
fn Ring.as_of_now(self, value: Value) -> Value {
  if @stock[value].taken == @stock[value].dequeues { unread } else { value }
}

pub Ring is Puzzle {
  Move = Id

  fn survey(edit self) -> Size {
    @window.scan()
    @exits.scan()
    @window.open.size + @exits.open.size + @seen().size
  }

  fn is_solved(self) -> Bool { @window.urgent is none }

  fn deadline(self) -> Time { @window.deadline }

  fn write_key(self, edit key: List<u32>) {
    // It doesn't matter which of the spares that are alike have been used.
    key.push(u32(@window.open.size))
    key.push(u32(@strays))
    @window.write_backlogs(edit key)
    for id in @window.open {
      is_alike =
        @window.is_pending(id) and @roles[id] is :gives(value) and @as_of_now(value) == unread
      if not is_alike { key.push(id) }
    }

    key.push(Id.max_value())
    for value in @seen() { key.push(@as_of_now(value)) }
  }

  fn list_moves(edit self, edit moves: List<Id>) {
    // A call that changes nothing loses nothing by going as soon as it fits.
    for id in @window.open {
      if (@roles[id] is :finds_full and @held() == @capacity)
          or (@roles[id] is :finds_empty and @held() == 0) {
        moves.push(id)
        return
      }
    }

    if @held() > 0 { @list_dequeues(edit moves) }
    if @held() < @capacity { @list_enqueues(edit moves) }

    // The queue is kept low, unless a call is waiting for it to be full.
    is_filling = @window.open.any(id => @roles[id] is :finds_full)
    moves.sort_by(id => (@window.is_pending(id), is_filling != (@roles[id] is :gives(_))))
  }

  fn play(edit self, id: Id) {
    @window.place(id)
    match @roles[id] {
      :gives(value) => {
        @slots.push(value)
        if @stock[value].exit is some(exit) { @exits.place(exit) }
        if @as_of_now(value) == unread { @strays += 1 }
      }
      :takes(value) => {
        @head += 1
        @stock[value].taken += 1
      }
      :takes_anything => @head += 1
      :finds_full | :finds_empty => {}
    }
  }

  fn undo(edit self, id: Id) {
    @window.unplace(id)
    match @roles[id] {
      :gives(value) => {
        @slots.pop()
        if @stock[value].exit is some(exit) { @exits.unplace(exit) }
        if @as_of_now(value) == unread { @strays -= 1 }
      }
      :takes(value) => {
        @head -= 1
        @stock[value].taken -= 1
      }
      :takes_anything => @head -= 1
      :finds_full | :finds_empty => {}
    }
  }
}

// Of several dequeues of one value, the one that returns first may as well go first. Pending ones
// are alike, so they're used in the order that they started, and only on a value that's to spare.
fn Ring.list_dequeues(edit self, edit moves: List<Id>) {
  oldest = @slots[@head]
  @unseen = max(@unseen, @head + 1)
  var best: Id? = none
  for id in @window.open {
    if @roles[id] != :takes(oldest) { continue }
    if not (best is some(other) and @window.end(other) < @window.end(id)) { best = id }
  }

  if best is some(id) { moves.push(id) }
  if @stock[oldest].enqueues > @stock[oldest].dequeues
      and @window.open.first_where(id => @roles[id] is :takes_anything) is some(id) {
    moves.push(id)
  }
}

// A value needn't go in next if, among those that are ready no later, one has to go in sooner and
// one has to come out sooner. It could change places with whichever of those two went in first.
fn Ring.list_enqueues(edit self, edit moves: List<Id>) {
  for id in @window.open {
    if @offer_for(id) is some(offer) { @offers.push(offer) }
  }

  @offers.sort_by(offer => (offer.sort else Value.max_value(), offer.ready, offer.end))
  var end = end_of_time, due = end_of_time
  for at, offer in @offers {
    is_first = at == 0 or @offers[at - 1].sort != offer.sort
    if is_first or offer.end < end or offer.due < due { moves.push(offer.id) }
    end = if is_first { offer.end } else { min(end, offer.end) }
    due = if is_first { offer.due } else { min(due, offer.due) }
  }

  @offers.clear()
}

// It's none for a value that would be in the way of one that has yet to go in.
fn Ring.offer_for(self, id: Id) -> Offer? {
  :gives(given) = @roles[id] else return none
  if @window.deadline < @spares_from
      and @window.is_pending(id)
      and @stock[given].enqueues > @stock[given].dequeues {
    return none
  }

  value = @as_of_now(given)
  var offer = Offer { sort: value, ready: 0, end: @window.end(id), due: end_of_time, id }
  if @stock[value].exit is some(exit) {
    offer = Offer { ..offer, sort: none, ready: @ready[exit], due: @exits.end(exit) }
  } else if value == unread {
    offer.ready = @pending_starts.get(@strays) else end_of_time
  }

  if offer.ready > @exits.deadline { none } else { offer }
}
