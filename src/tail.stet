// Shows that a long history of a queue or a register fails, by searching only the end of it.
//
// As in excerpt.stet, calls are only left out in groups that no other call can depend on: each cas
// that failed and each dequeue that found nothing, by itself, and then all of the calls that
// handled some value. What remains of a linearizable history is linearizable, so a tail that fails
// is proof. evidence.stet checks that, and has the argument.
import parallel
import ./history { Call }
import ./part { Index, Part }
import ./rows { Op, Row }
import ./searching
import ./value_set { ValueSet }

// `changers` counts the part's earlier calls that weren't mere observers, in the tail or not.
pub data Sampled { call: Call, index: Index, changers: Size }

pub fn calls_in(tail: [Sampled]) -> List<Call> { tail.map(sampled => sampled.call) }

// Returns calls that fail by themselves, if it finds any in a small share of the part. `suspects`
// are values that may matter though no recent call has handled them.
pub fn failing(part: Part, suspects: [Int], first_size: Size = 256) -> List<Sampled>? {
  claim if result is some(found) { searching.refutes(calls_in(found)) }

  var size = first_size
  loop {
    tail = try closed_tail(part, max(part.size - size, 0), suspects)
    var steps = steps_per_call * tail.size
    match searching.search(calls_in(tail), edit steps) {
      :impossible(_) => return tail
      :out_of_budget => return none
      :found(_) => if size >= min(part.size, max_size) { return none }
    }

    size *= 8
  }
}

const max_size = 100_000
const steps_per_call = 5000
const max_scans = 4
const chunk_size = 1 << 15

// Returns the calls from `first` on, and all of the others that handled their values.
fn closed_tail(part: Part, first: Size, suspects: [Int]) -> List<Sampled>? {
  var values = ValueSet.new()
  for value in suspects { values.add(value) }
  for index in first..part.size { add_values_of(part.at(index), edit values) }
  last = last_to_return(part)
  if last is some(index) { add_values_of(part.at(index), edit values) }

  // A chain of swaps is followed back a little way first, so that one scan is usually enough.
  for index in reverse max(first - 4 * (part.size - first), 0)..first {
    if handles_any(part.at(index), values) { add_values_of(part.at(index), edit values) }
  }

  for _ in 0..max_scans {
    tail = scan(part, values, index => index >= first or index == last)
    known = values.count()
    for sampled in tail { add_values_of(part.at(sampled.index), edit values) }
    if values.count() == known { return tail }
  }

  none
}

// The call that returns at the part's cutoff, which a timeline has to show.
fn last_to_return(part: Part) -> Size? {
  for index in reverse 0..part.size {
    if part.at(index).end == part.cutoff { return index }
  }

  none
}

fn scan(part: Part, values: ValueSet, is_recent: pure fn(Size) -> Bool) -> List<Sampled> {
  chunks = parallel.filled_by(part.size.ceil_div(chunk_size), chunk => {
    var found = List<Sampled>(), changers = 0
    for index in chunk * chunk_size..min((chunk + 1) * chunk_size, part.size) {
      row = part.at(index)
      if handles_any(row, values)
          or row.op is :dequeuing
          or (is_recent(index) and row.op is :found_empty) {
        found.push(Sampled { call: row.call(), index: Index(index), changers })
      }

      changers += Int(not row.op.is_observer())
    }

    (found, changers)
  })

  var tail = List<Sampled>(), earlier = 0
  for (found, changers) in chunks {
    for sampled in found {
      tail.push(Sampled { ..sampled, changers: earlier + sampled.changers })
    }

    earlier += changers
  }

  tail
}

// How many of a row's two numbers are values that it handled.
table handled(op: Op) -> Int {
  :swapping or :swapped => 2
  :enqueuing or :enqueued or :dequeued or :read or :writing or :written => 1
  else                  => 0
}

const handled_by: List<Int> = Op.all.map(op => handled(op))

fn add_values_of(row: Row, edit values: ValueSet) {
  if handled(row.op) > 0 { values.add(row.first) }
  if handled(row.op) > 1 { values.add(row.second) }
}

inline fn handles_any(row: Row, values: ValueSet) -> Bool {
  count = handled_by[Int(row.op)]
  if not ((values.may_have(row.first) & (count > 0))
      | (values.may_have(row.second) & (count > 1))) {
    return false
  }

  values.has(row.first) or (count > 1 and values.has(row.second))
}
