// The search for a register, or for one element of a set, which is a register that holds 0 or 1.
// Each move places one open call next in the order.
import ./backtrack { Outcome, Puzzle }
import ./history { Call, Time, end_of_time }
import ./numbering { Numbering, Value, unread }
import ./window { Id, Window, has_call_after_pending }

// What the cell has to hold for a call to get its answer, and what the call then stores.
type Test<V> = anything | equal_to(V) | other_than(V)
data Effect<V> { needs: Test<V>, stores: V? }

// Counts of the unplaced calls that must find a value, and of those that could store it.
data Demand { readers: u32 = 0, writers: u32 = 0 }

// What the open calls have to do with a value. `list_moves` fills this in, and clears it again.
data Interest { wanted_by: Time? = none, best_write: Id? = none, best_swap: Id? = none }

data Move { id: Id, replaced: Value }

type Cell {
  value: Value,
  window: Window,
  effects: List<Effect<Value>>,
  demand: List<Demand>,
  interest: List<Interest>,
}

// Returns an order for the calls on one cell, as positions in `calls`.
pub fn search(calls: [Call], edit budget: Int) -> Outcome<Size> {
  claim if result is :impossible(_) { budget >= min(old budget, 0) }

  var positions = List<Size>(), effects = List<Effect<Int>>()
  for position, call in calls {
    effect = effect_of(call)
    if call.is_pending() and effect.stores is none { continue }  // It can't explain anything.
    positions.push(position)
    effects.push(effect)
  }

  var cell = Cell.new(Window.of(calls, positions), effects)
  if cell.reader_of_nothing() is some(id) { return :impossible(cell.window.end(id)) }
  if has_call_after_pending(calls) { cell.window.line_up(id => cell.effects[id]) }
  backtrack.solve(edit cell, edit budget).map(moves => moves.map(move => positions[move.id]))
}

// A pending call is only worth placing if it changes the cell, so it's taken to have succeeded.
fn effect_of(call: Call) -> Effect<Int> {
  answer = call.reply?.answer
  was_false = answer == :flag(false)
  match call.request {
    :write(value) => Effect { needs: :anything, stores: value }
    :read => if answer is some(:value(value)) { finds(value) } else { finds_anything }
    :cas(expected, _) if was_false => Effect { needs: :other_than(expected), stores: none }
    :cas(expected, new) => swaps(expected, new)
    :add(_) => if was_false { finds(1) } else { swaps(0, 1) }
    :remove(_) => if was_false { finds(0) } else { swaps(1, 0) }
    :contains(_) => finds(Int(not was_false))
    :enqueue(_) | :dequeue => panic("a queue isn't a cell")
  }
}

const finds_anything = Effect<Int> { needs: :anything, stores: none }

fn finds(value: Int) -> Effect<Int> { Effect { needs: :equal_to(value), stores: none } }

fn swaps(from: Int, to: Int) -> Effect<Int> {
  if from == to { finds(from) } else { Effect { needs: :equal_to(from), stores: to } }
}

fn Cell.new(take window: Window, effects: [Effect<Int>]) -> Cell {
  var numbers = Numbering.new()
  needs: List<Test<Value>> = effects.map(effect => match effect.needs {
    :anything => :anything
    :equal_to(value) => :equal_to(numbers.add(value))
    :other_than(value) => :other_than(numbers.add(value))
  })

  var cell = Cell {
    value: numbers.number_of(0),
    window,
    effects: List.filled_by(effects.size, at => Effect {
      needs: needs[at],
      stores: effects[at].stores.map(value => numbers.number_of(value)),
    }),
    demand: List.filled(numbers.count(), Demand {}),
    interest: List.filled(numbers.count(), Interest {}),
  }

  for id in 0..effects.size { cell.count_demand(Id(id), 1) }
  cell
}

// Finds a completed call that saw a value which was never stored. The search would only blame it
// after trying every order of the calls before it.
fn Cell.reader_of_nothing(self) -> Id? {
  for id, effect in @effects {
    :equal_to(value) = effect.needs else continue
    if value != @value and @demand[value].writers == 0 and not @window.is_pending(Id(id)) {
      return Id(id)
    }
  }

  none
}

Cell is Puzzle {
  Move = Move

  fn survey(edit self) -> Size {
    @window.scan()
    @window.open.size
  }

  fn is_solved(self) -> Bool { @window.urgent is none }

  fn deadline(self) -> Time { @window.deadline }

  fn write_key(self, edit key: List<u32>) {
    key.push(@value)
    key.extend(@window.open)
  }

  fn list_moves(edit self, edit moves: List<Move>) {
    // A call that changes nothing loses nothing by going as soon as it fits.
    for id in @window.open {
      if @effects[id].stores is none and @fits(id) {
        moves.push(Move { id, replaced: @value })
        return
      }
    }

    wants_change = @note_interest()
    for id in @window.open {
      if @is_worth_trying(id, wants_change) { moves.push(Move { id, replaced: @value }) }
    }

    moves.sort_by(move => (@urgency(move.id), @window.end(move.id)))
    @clear_interest()
  }

  fn play(edit self, move: Move) {
    @window.place(move.id)
    @count_demand(move.id, -1)
    @value = @effects[move.id].stores else @value
  }

  fn undo(edit self, move: Move) {
    @window.unplace(move.id)
    @count_demand(move.id, 1)
    @value = move.replaced
  }
}

fn Cell.fits(self, id: Id) -> Bool {
  match @effects[id].needs {
    :anything => true
    :equal_to(value) => @value == value
    :other_than(value) => @value != value
  }
}

fn Cell.is_worth_trying(self, id: Id, wants_change: Bool) -> Bool {
  stored = @effects[id].stores else return false
  interest = @interest[stored]

  // Of several calls that would do the same thing, the one that returns first may as well go first.
  if interest.best_write != id and interest.best_swap != id { return false }
  if stored == @value { return not @window.is_pending(id) }

  // A value mustn't be lost for good while another call still has to find it.
  demand = @demand[@value]
  is_reader = interest.best_swap == id and not @window.is_pending(id)
  if demand.writers == 0 and Int(demand.readers) > Int(is_reader) { return false }

  // A pending call can wait until the call after it needs it.
  not @window.is_pending(id) or wants_change or interest.wanted_by is not none
}

// The time by which this call, or one that's waiting for its value, has to be placed.
fn Cell.urgency(self, id: Id) -> Time {
  wanted_by = if @effects[id].stores is some(stored) { @interest[stored].wanted_by } else { none }
  min(@window.end(id), wanted_by else end_of_time)
}

// Returns whether an open call is waiting for the cell to hold anything else.
fn Cell.note_interest(edit self) -> Bool {
  var wants_change = false
  for id in @window.open {
    effect = @effects[id]
    end = @window.end(id)
    match effect.needs {
      :anything => {}
      :equal_to(value) => @interest[value].wanted_by = min(end, @interest[value].wanted_by else end)
      :other_than(_) => wants_change = true
    }

    if effect.stores is some(stored) and @fits(id) {
      edit interest = @interest[stored]
      edit best = if effect.needs is :anything { interest.best_write } else { interest.best_swap }
      if not (best is some(other) and @window.end(other) <= end) { best = id }
    }
  }

  wants_change
}

fn Cell.clear_interest(edit self) {
  for id in @window.open {
    if @effects[id].needs is :equal_to(value) { @interest[value] = Interest {} }
    if @effects[id].stores is some(stored) { @interest[stored] = Interest {} }
  }
}

fn Cell.count_demand(edit self, id: Id, change: Int) {
  if @effects[id].needs is :equal_to(value) and not @window.is_pending(id) {
    @demand[value].readers = u32(@demand[value].readers + change)
  }

  if @effects[id].stores is some(stored) {
    @demand[stored].writers = u32(@demand[stored].writers + change)
  }
}
