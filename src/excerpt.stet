// Cuts a failing history down to the calls that show the fault.
//
// Leaving out just any call could make an innocent history look guilty, as leaving out an enqueue
// would for its dequeue. So calls are only left out in groups that no other call can depend on.
// Then what remains of a linearizable history is linearizable, and an excerpt that fails is proof
// that the whole did.
import graph { UnionFind }
import ./history { Call, Time }
import ./part { Part }
import ./room
import ./rows { Rows }
import ./searching { Budget }
import ./stays { Stay }
import ./tail { Sampled }

// For each call, the position of one that stands for its group, or none for a call that has to
// stay.
type Groups = List<Size?>

// Preparing a search takes about this many steps' time for each call.
const setup_steps = 8

// Takes one key's calls, which aren't linearizable, and keeps the one that returns at `end`. The
// excerpt is just longer if the budget runs out.
pub fn of(calls: [Call], end: Time, budget: Budget) -> List<Call> {
  if calls.any(call => call.is_refused()) and failing_ending(calls, end, budget) is some(ending) {
    return of_all(ending, end, budget)
  }

  of_all(calls, end, budget)
}

// While a queue's `full`s are kept, so are its values. So a long history first loses both at once,
// up to some time before the call that returns at `end`.
fn failing_ending(calls: [Call], end: Time, budget: Budget) -> List<Call>? {
  var steps = searching.steps_for(calls.size, budget), distance = first_distance
  culprit = culprit_of(calls, end)
  all_stays = stays.of(calls)
  while calls.get(culprit - distance) is some(first) and steps >= 0 {
    ending = stays.during(Stay { from: first.start, to: end }, calls, all_stays)
    if ending.has(calls[culprit]) and is_impossible(ending, edit steps) { return ending }

    distance *= 4
  }

  none
}

const first_distance = 8

// A search might never get to the end of the calls around a plainly wrong `full`.
fn is_impossible(calls: [Call], edit steps: Int) -> Bool {
  (calls.any(call => call.is_refused())
      and room.first_wrong_full(Part.whole(Rows.of(calls))) is not none)
    or searching.search(calls, edit steps) is :impossible(_)
}

fn culprit_of(calls: [Call], end: Time) -> Size {
  calls.find_where(call => call.end() == end) else panic("a call returns at the end")
}

// All the trials share one search's budget.
fn of_all(calls: [Call], end: Time, budget: Budget) -> List<Call> {
  var changers = 0
  all = List.filled_by(calls.size, at => {
    before = replace(edit changers, changers + Int(not calls[at].is_observer()))
    Sampled { call: calls[at], index: u32(at), changers: before }
  })

  of_tail(all, end, budget)
}

// Does the same for some of the calls, which fail by themselves. Groups have the numbers that they
// would among all of the calls, so that they're halved at the same places.
pub fn of_tail(tail: [Sampled], end: Time, budget: Budget) -> List<Call> {
  var steps = searching.steps_for(tail.size, budget)
  calls = tail.map(sampled => sampled.call)
  indexes = tail.map(sampled => Size(sampled.index))
  fewer = drop_groups(calls, observer_groups(calls), indexes, end, edit steps)

  var observers = 0
  numbers = fewer.map(call => {
    sampled = tail[tail.partition_point(other => other.call.start < call.start)]
    Size(sampled.changers + replace(edit observers, observers + Int(call.is_observer())))
  })

  drop_groups(fewer, value_groups(fewer), numbers, end, edit steps)
}

// Tries to do without all of the groups, then each half, each quarter and so on.
fn drop_groups(
  calls: [Call],
  groups: Groups,
  numbers: [Size],
  end: Time,
  edit steps: Int,
) -> List<Call> {
  culprit = culprit_of(calls, end)
  var kept = List.filled_by(
    calls.size,
    at => (
      calls[at],
      if groups[at] == groups[culprit] { none } else { groups[at].map(first => numbers[first]) },
    ),
  )
  for level in reverse 0..=u64(numbers[calls.size - 1] + 1).bit_width() {
    for batch in Set.of(kept.filter_map(((_, group)) => batch_of(group, level))) {
      if steps < 0 { break }
      trial = kept.filter(((_, group)) => batch_of(group, level) != batch)
      steps -= setup_steps * kept.size
      if is_impossible(trial.map(((call, _)) => call), edit steps) { kept = trial }
    }
  }

  kept.map(((call, _)) => call)
}

fn batch_of(group: Size?, level: Int) -> Int? { (try group) >> level }

// Each call that changed nothing is a group by itself.
fn observer_groups(calls: [Call]) -> Groups {
  List.filled_by(calls.size, at => if calls[at].is_observer() { Size(at) } else { none })
}

// The calls that handled one value are a group. A cas joins its two values' groups.
fn value_groups(calls: [Call]) -> Groups {
  var groups = Groups.filled(calls.size, none)

  // A cas that failed may depend on any write at all.
  if calls.any(call => call.request is :cas(_, _) and call.is_observer()) { return groups }

  var first_calls = Map<Int, Size>(), joined = UnionFind.new()
  for at, call in calls {
    for value in values_of(call) {
      _ = joined.union(at, first_calls.get_or_insert(value, at))
      groups[at] = at
    }
  }

  // A queue that said `full` depends on each value that it may have held.
  if calls.any(call => call.is_refused()) {
    for at, is_needed in stays.behind_fulls(calls) {
      if is_needed { groups[at] = none }
    }
  }

  groups.map(group => group.map(at => joined.find(at)))
}

// It's empty for a pending dequeue, which could have taken any value and so has to stay, and for a
// set's calls, each of which depends on the one before. An enqueue that was refused handled
// nothing.
fn values_of(call: Call) -> List<Int> {
  match call.request {
    :enqueue(_) if call.is_refused() => []
    :enqueue(value) | :write(value) => [value]
    :cas(expected, new) => [expected, new]
    :dequeue | :read => if call.reply?.answer is some(:value(value)) { [value] } else { [] }
    :add(_) | :remove(_) | :contains(_) => []
  }
}
