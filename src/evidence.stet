// The test that some of a history's calls have to pass before it's blamed for their fault. Leaving
// out just any call could make an innocent history look guilty, as leaving out an enqueue would for
// its dequeue. It doesn't matter here how the calls were picked.
part proofs/evidence

import ./definition { is_linearizable }
import ./history { Call, Time, end_of_time }
import ./rows { Position, Row, Rows }
import ./value_set { ValueSet }

// The sample's calls are from the prefix that ends at `time`, and if they fail, so does that.
pub spec fn stands_for(sample: [Call], calls: [Call], time: Time) -> Bool {
  (every picked in sample {
    any call in calls { picked == call.as_of(time) }
  }) and (is_linearizable(sample, end_of_time) or not is_linearizable(calls, time))
}

// The sample has to be in the order that its calls started.
pub fn is_fair(sample: Rows, calls: Rows, time: Time) -> Bool {
  claim if result { stands_for(sample.all(), calls.all(), time) }

  if sample.count() == 0 { return false }
  topic = Topic.of(sample)
  positions = topic.locate(sample, calls, time) else return false
  proof leaving_out_is_fair(Selection {
    calls: calls.all(),
    time,
    sample: sample.all(),
    positions,
    topic,
  })

  positions.size > 0
}

// The values, or set elements, that a sample is about. A cas that failed may depend on any write at
// all, so with one of those it's about every value.
type Topic { object: u32, values: ValueSet, is_every_value: Bool = false }

fn Topic.of(sample: Rows) -> Topic {
  var topic = Topic { object: sample.at(0).object, values: ValueSet.new() }
  for index in 0..sample.count() {
    row = sample.at(index)
    if row.op.verb.arguments > 0 or row.op.ending is :value { topic.values.add(row.first) }
    if row.op is :not_swapped { topic.is_every_value = true }
  }

  topic
}

inline fn Topic.has(self, value: Int) -> Bool { @is_every_value or @values.has(value) }

// Whether the call's answer depends on nothing but the topic.
fn Topic.may_keep(self, call: Call) -> Bool {
  answer = call.reply?.answer
  call.object == @object and match call.request {
    :enqueue(value) | :write(value) | :add(value) | :remove(value) | :contains(value) => @has(value)
    :dequeue | :read => if answer is some(:value(value)) { @has(value) } else { true }
    :cas(expected, _) => if answer == :flag(false) { @is_every_value } else { @has(expected) }
  }
}

// Whether the call can't have stored or taken any of the topic's values.
fn Topic.may_drop(self, call: Call) -> Bool {
  answer = call.reply?.answer
  call.object != @object or answer is some(:empty | :flag(false)) or match call.request {
    :read | :contains(_) => true
    :enqueue(value) | :write(value) | :add(value) | :remove(value) | :cas(_, value) =>
      not @has(value)
    :dequeue => answer is some(:value(value)) and not @has(value)
  }
}

// A quick test that lets most calls go.
inline fn Topic.is_far_from(self, row: Row, time: Time) -> Bool {
  proved require row.is_sound()
  claim if result { @may_drop(row.call().as_of(time)) }

  value = [row.first, row.second][Int(row.op.verb == :cas)]
  row.end < time and not @has(value)
}

// Returns where the sample's calls are, if each may be kept and each of the others dropped.
fn Topic.locate(self, sample: Rows, calls: Rows, time: Time) -> List<Position>? {
  claim if result is some(positions) {
    Selection { calls: calls.all(), time, sample: sample.all(), positions, topic: self }.is_fair()
  }

  var positions = List<Position>()
  for position in 0..calls.count() {
    invariant positions.size <= sample.count() and is_rising(positions)
    invariant every index, kept in positions {
      index <= kept < position
        and sample.all()[index] == calls.all()[kept].as_of(time)
        and @may_keep(sample.all()[index])
    }

    invariant every other in 0..position {
      definition.is_listed(positions, other)
        or calls.all()[other].start > time
        or @may_drop(calls.all()[other].as_of(time))
    }

    row = calls.at(position)
    if positions.size < sample.count() and sample.at(positions.size).start == row.start {
      call = row.call().as_of(time)
      if sample.at(positions.size).call() != call or not @may_keep(call) { return none }
      positions.push(Position(position))
    } else if not (row.start > time
        or @is_far_from(row, time)
        or @may_drop(row.call().as_of(time))) {
      return none
    }
  }

  if positions.size == sample.count() { positions } else { none }
}
