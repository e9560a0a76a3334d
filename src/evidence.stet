// The test that some of a history's calls have to pass before it's blamed for their fault. Leaving
// out just any call could make an innocent history look guilty, as leaving out an enqueue would for
// its dequeue. It doesn't matter here how the calls were picked.
part proofs/evidence, proofs/strangers

import parallel
import ./definition { is_linearizable }
import ./history { Call, Time, end_of_time }
import ./part { Part }
import ./rows { Position, Row, Rows }
import ./value_set { ValueSet }

// The sample's calls are from the prefix that ends at `time`, and if they fail, so does that.
pub spec fn stands_for(sample: [Call], calls: [Call], time: Time) -> Bool {
  (every picked in sample {
    any call in calls { picked == call.as_of(time) }
  }) and (is_linearizable(sample, end_of_time) or not is_linearizable(calls, time))
}

// The sample has to be in the order that its calls started.
pub fn is_fair(sample: Rows, calls: Rows, time: Time) -> Bool {
  claim if result { stands_for(sample.all(), calls.all(), time) }

  if sample.count() == 0 { return false }
  topic = Topic.of(sample)
  positions = topic.locate(sample, calls, time) else return false
  if not topic.fills_alone(sample, calls, time) { return false }
  is_safe = parallel.filled_by(calls.count() / chunk_size + 1, chunk => {
    topic.may_drop_others(positions, calls, chunk, time)
  })

  if is_safe.has(false) { return false }
  prove every other in 0..calls.count() {
    is_safe[other / chunk_size] and topic.accounts_for(other, positions, calls.all(), time)
  }

  proof leaving_out_is_fair(Selection {
    calls: calls.all(),
    time,
    sample: sample.all(),
    positions,
    topic,
  })

  true
}

// Whether this call said `full`, though too few values can have been in its queue while it ran.
pub fn shows_room(sample: Rows, position: Position) -> Bool {
  claim if result { not is_linearizable(sample.all(), end_of_time) }

  full = sample.at(position).call()
  capacity = full.capacity else return false
  if not full.is_refused() { return false }

  // With no values in the topic, every one is a stranger.
  topic = Topic { object: full.object, values: ValueSet.new() }
  var most_held = 0
  for other in 0..sample.count() {
    invariant most_held == topic.most_strangers(full, sample.all()[..other])

    call = sample.at(other).call()
    if topic.may_add_stranger(call) and call.start <= full.end() { most_held += 1 }
    if topic.takes_stranger(call) and call.end() < full.start { most_held -= 1 }
  }

  if most_held >= capacity { return false }
  proof no_order_fills(topic, sample.all(), position)
  true
}

const chunk_size = 1 << 15

// The values, or set elements, that a sample is about. A cas that failed may depend on any write at
// all, so with one of those it's about every value.
type Topic { object: u32, values: ValueSet, is_every_value: Bool = false }

fn Topic.of(sample: Rows) -> Topic {
  var topic = Topic { object: sample.at(0).object, values: ValueSet.new() }
  for index in 0..sample.count() {
    row = sample.at(index)
    if row.op is :refused { continue }
    if row.op.verb.arguments > 0 or row.op.ending is :value { topic.values.add(row.first) }
    if row.op is :not_swapped { topic.is_every_value = true }
  }

  topic
}

inline fn Topic.has(self, value: Int) -> Bool { @is_every_value or @values.has(value) }

// Whether the call's answer depends on nothing but the topic. For `full`, see `fills_alone`.
fn Topic.may_keep(self, call: Call) -> Bool {
  answer = call.reply?.answer
  call.object == @object and match call.request {
    :enqueue(value) => call.is_refused() or @has(value)
    :write(value) | :add(value) | :remove(value) | :contains(value) => @has(value)
    :dequeue | :read => if answer is some(:value(value)) { @has(value) } else { true }
    :cas(expected, _) => if answer == :flag(false) { @is_every_value } else { @has(expected) }
  }
}

// Whether the call can't have stored or taken any of the topic's values.
fn Topic.may_drop(self, call: Call) -> Bool {
  answer = call.reply?.answer
  call.object != @object or answer is some(:full | :empty | :flag(false)) or match call.request {
    :read | :contains(_) => true
    :enqueue(value) | :write(value) | :add(value) | :remove(value) | :cas(_, value) =>
      not @has(value)
    :dequeue => answer is some(:value(value)) and not @has(value)
  }
}

// A *stranger* is a value of the topic's queue that isn't in the topic.
fn Topic.may_add_stranger(self, call: Call) -> Bool {
  call.object == @object
    and not call.is_refused()
    and call.request is :enqueue(value)
    and not @has(value)
}

fn Topic.takes_stranger(self, call: Call) -> Bool {
  call.object == @object
    and call.request is :dequeue
    and call.reply?.answer is some(:value(value))
    and not @has(value)
}

// Whether no stranger can have been in the queue during any of the sample's calls that found it
// full. As many have to have come out before that call as can have gone in by its end.
fn Topic.fills_alone(self, sample: Rows, calls: Rows, time: Time) -> Bool {
  claim if result { @is_alone_in(sample.all(), calls.all(), time) }

  if every index in 0..sample.count() { sample.at(index).op is not :refused } { return true }

  var arrivals = List<Time>(), departures = List<Time>()
  for position in 0..calls.count() {
    invariant every limit: Int {
      arrivals.count(start => start < limit)
        == @arrivals_by(limit - 1, calls.all()[..position], time)
    }

    invariant every limit: Int {
      departures.count(end => end < limit)
        == @departures_before(limit, calls.all()[..position], time)
    }

    call = calls.at(position).call().as_of(time)
    if @may_add_stranger(call) { arrivals.push(call.start) }
    if @takes_stranger(call) { departures.push(call.end()) }
  }

  arrivals.sort()
  departures.sort()
  for index in 0..sample.count() {
    row = sample.at(index)
    if row.op is :refused
        and count_before(row.end + 1, arrivals) > count_before(row.start, departures) {
      return false
    }
  }

  true
}

fn count_before(limit: Time, sorted: [Time]) -> Size {
  proved require sorted.is_sorted()
  claim result == sorted.count(time => time < limit)

  sorted.partition_point(time => time < limit)
}

// A quick test that lets most calls go.
inline fn Topic.is_far_from(self, row: Row, time: Time) -> Bool {
  proved require row.is_sound()
  claim if result { @may_drop(row.call().as_of(time)) }

  value = [row.first, row.second][Int(row.op.verb == :cas)]
  row.end < time and not @has(value)
}

// Returns where the sample's calls are, if each of them may be kept.
fn Topic.locate(self, sample: Rows, calls: Rows, time: Time) -> List<Position>? {
  claim if result is some(positions) {
    positions.size == sample.count() and @keeps_fairly(sample.all(), positions, calls.all(), time)
  }

  var positions = List<Position>(), previous = -1
  for index in 0..sample.count() {
    invariant positions.size == index <= previous + 1
      and every kept in positions { kept <= previous }

    call = sample.at(index).call()
    position = Part.whole(calls).up_to(call.start).size - 1
    if position <= previous
        or call != calls.at(position).call().as_of(time)
        or not @may_keep(call) {
      return none
    }

    positions.push(Position(position))
    previous = position
  }

  positions
}

fn Topic.may_drop_others(self, kept: [Position], calls: Rows, chunk: Size, time: Time) -> Bool {
  claim every other in 0..calls.count() {
    if result and other / chunk_size == chunk { @accounts_for(other, kept, calls.all(), time) }
  }

  for position in chunk * chunk_size..min((chunk + 1) * chunk_size, calls.count()) {
    row = calls.at(position)
    if row.start > time or @is_far_from(row, time) or @may_drop(row.call().as_of(time)) { continue }
    next = kept.get(kept.partition_point(other => other < position)) else return false
    if next != position { return false }
  }

  true
}
