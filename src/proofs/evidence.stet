// Turns an ordering of a prefix into one of a fair sample, by leaving out the other calls.
part of evidence

import ../definition {
  explains_results, has_returned, is_listed, is_member_after, is_ordering, queue_after,
  register_after,
}

// A sample, and where its calls are in the prefix of `calls` that ends at `time`.
spec data Selection {
  calls: List<Call>,
  time: definition.Value,
  sample: List<Call>,
  positions: List<Position>,
  topic: Topic,
}

spec fn is_rising(positions: [Position]) -> Bool {
  every later in 0..positions.size {
    every earlier in 0..later { positions[earlier] < positions[later] }
  }
}

spec fn Selection.is_fair(self) -> Bool {
  @positions.size == @sample.size
    and (every call in @calls { call.start < call.end() })
    and @topic.keeps_fairly(@sample, @positions, @calls, @time)
    and @topic.is_alone_in(@sample, @calls, @time)
    and every other in 0..@calls.size { @topic.accounts_for(other, @positions, @calls, @time) }
}

spec fn Topic.keeps_fairly(
  self,
  sample: [Call],
  kept: [Position],
  calls: [Call],
  time: definition.Value,
) -> Bool {
  kept.size <= sample.size and is_rising(kept) and every index, position in kept {
    index <= position < calls.size
      and sample[index] == calls[position].as_of(time)
      and @may_keep(sample[index])
  }
}

spec fn Topic.accounts_for(
  self,
  position: Int,
  kept: [Position],
  calls: [Call],
  time: definition.Value,
) -> Bool {
  call = calls.get(position) else return true
  is_listed(kept, position) or call.start > time or @may_drop(call.as_of(time))
}

// A pending call is left out too if it met a value that it wouldn't meet in the sample, or
// found no room.
spec fn Selection.goes_astray(self, earlier: [Position], call: Call) -> Bool {
  not has_returned(call, @time) and match call.request {
    :dequeue =>
      queue_after(@calls, earlier, call.object).first() is some(oldest) and not @topic.has(oldest)
    :enqueue(_) => not definition.has_room(queue_after(@calls, earlier, call.object), call)
    :cas(expected, _) => register_after(@calls, earlier, call.object) != expected
    else => false
  }
}

// The index in the sample of the call that comes after the `earlier` ones, if it's used there.
spec fn Selection.next_index(self, earlier: [Position], position: Position) -> Position? {
  index = @positions.find(position) else return none
  if index <= position < @calls.size and not @goes_astray(earlier, @calls[position]) {
    Position(index)
  } else {
    none
  }
}

spec fn Selection.thinned(self, order: [Position]) -> [Position] {
  claim result.size <= order.size

  last = order.last() else return []
  earlier = order[..order.size - 1]
  if @next_index(earlier, last) is some(index) {
    @thinned(earlier) + [index]
  } else {
    @thinned(earlier)
  }
}

proof fn leaving_out_is_fair(selection: Selection) {
  require selection.is_fair()
  claim stands_for(selection.sample, selection.calls, selection.time)

  prove every order: List<Position> {
    if is_ordering(selection.calls, order, selection.time) {
      is_linearizable(selection.sample, end_of_time)
    }
  } by {
    thinning_keeps_order(selection, order)
    no_full_meets_a_stranger(selection, order, order.size)
    thinning_keeps_results(selection, order)

    // This is the sample's ordering.
    prove is_ordering(selection.sample, selection.thinned(order), end_of_time)
  }
}

proof fn thinning_keeps_order(selection: Selection, order: [Position]) {
  require selection.is_fair(), definition.keeps_real_time(selection.calls, order)
  require every later in 0..order.size {
    every earlier in 0..later { order[earlier] != order[later] }
  }

  spec thinned = selection.thinned(order)
  claim every index in thinned {
    index < selection.positions.size and is_listed(order, selection.positions[index])
  }

  claim every later in 0..thinned.size {
    every earlier in 0..later { thinned[earlier] != thinned[later] }
  }

  claim every index, position in selection.positions {
    if is_listed(order, position) and has_returned(selection.calls[position], selection.time) {
      is_listed(thinned, index)
    }
  }

  claim definition.keeps_real_time(selection.sample, thinned)

  if order.size > 0 { thinning_keeps_order(selection, order[..order.size - 1]) }
}

// An order of some of the prefix's calls, which explains their results.
spec fn Selection.can_thin(self, order: [Position]) -> Bool {
  @is_fair()
    and explains_results(@calls, order, @time)
    and @meets_no_strangers(order)
    and every position in order { position < @calls.size and @calls[position].start <= @time }
}

proof fn thinning_keeps_results(selection: Selection, order: [Position]) {
  require selection.can_thin(order)
  claim explains_results(selection.sample, selection.thinned(order), end_of_time)

  if order.last() is some(last) {
    earlier = order[..order.size - 1]
    thinning_keeps_results(selection, earlier)
    if selection.next_index(earlier, last) is some(index) {
      call = selection.calls[last]
      prove selection.sample[index] == call.as_of(selection.time)
        and selection.topic.may_keep(selection.sample[index])
      prove definition.may_follow(
        selection.sample,
        selection.thinned(earlier),
        selection.sample[index],
        end_of_time,
      ) by {
        thinning_keeps_queue(selection, earlier)
        oldest_comes_first(selection.topic, queue_after(selection.calls, earlier, call.object))
        thinning_keeps_register(selection, earlier)
        thinning_keeps_set(selection, earlier)
      }
    }
  }
}

proof fn last_is_kept_or_dropped(selection: Selection, order: [Position]) {
  require selection.can_thin(order), order.size > 0

  spec earlier = order[..order.size - 1]
  spec last = order[order.size - 1]
  spec call = selection.calls[last].as_of(selection.time)
  claim selection.can_thin(earlier)
  claim definition.may_follow(selection.calls, earlier, call, end_of_time)
  claim if selection.next_index(earlier, last) is some(index) {
    index < selection.sample.size
      and selection.sample[index] == call
      and selection.topic.may_keep(call)
      and not selection.goes_astray(earlier, call)
  } else {
    selection.topic.may_drop(call) or selection.goes_astray(earlier, call)
  }
}

// As far as the topic goes, the object is the same after the thinned order as after the whole.
proof fn thinning_keeps_queue(selection: Selection, order: [Position]) {
  require selection.can_thin(order)

  spec topic = selection.topic
  claim queue_after(selection.sample, selection.thinned(order), topic.object)
    == topic.among(queue_after(selection.calls, order, topic.object))

  if order.last() is some(last) {
    earlier = order[..order.size - 1]
    last_is_kept_or_dropped(selection, order)
    thinning_keeps_queue(selection, earlier)
    oldest_comes_first(topic, queue_after(selection.calls, earlier, topic.object))
  }
}

spec fn Topic.among(self, values: [definition.Value]) -> [definition.Value] {
  values.filter(value => @has(value))
}

proof fn oldest_comes_first(topic: Topic, values: [definition.Value]) {
  claim if values.first() is some(oldest) {
    topic.among(values)
      == if topic.has(oldest) {
        [oldest] + topic.among(values[1..])
      } else {
        topic.among(values[1..])
      }
  }
}

proof fn thinning_keeps_register(selection: Selection, order: [Position]) {
  require selection.can_thin(order)

  spec object = selection.topic.object
  spec held = register_after(selection.calls, order, object)
  claim if selection.topic.has(held) {
    register_after(selection.sample, selection.thinned(order), object) == held
  }

  if order.size > 0 { thinning_keeps_register(selection, order[..order.size - 1]) }
}

proof fn thinning_keeps_set(selection: Selection, order: [Position]) {
  require selection.can_thin(order)

  spec object = selection.topic.object
  claim every element: Int {
    if selection.topic.has(element) {
      is_member_after(selection.sample, selection.thinned(order), object, element)
        == is_member_after(selection.calls, order, object, element)
    }
  }

  if order.size > 0 { thinning_keeps_set(selection, order[..order.size - 1]) }
}
