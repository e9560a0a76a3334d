// Why a queue holds nothing but the topic's values when one of a fair sample's calls finds it full.
// The strangers in it are at most those that went in, less those that came out.
part of evidence

spec fn Topic.is_alone_in(self, sample: [Call], calls: [Call], time: definition.Value) -> Bool {
  every call in sample { not call.is_refused() or @is_alone_during(call, calls, time) }
}

spec fn Topic.is_alone_during(self, full: Call, calls: [Call], time: definition.Value) -> Bool {
  @arrivals_by(full.end(), calls, time) <= @departures_before(full.start, calls, time)
}

spec fn Topic.arrivals_by(self, limit: Int, calls: [Call], time: definition.Value) -> Int {
  call = calls.last()?.as_of(time) else return 0
  @arrivals_by(limit, calls[..calls.size - 1], time)
    + Int(@may_add_stranger(call) and call.start <= limit)
}

spec fn Topic.departures_before(self, limit: Int, calls: [Call], time: definition.Value) -> Int {
  call = calls.last()?.as_of(time) else return 0
  @departures_before(limit, calls[..calls.size - 1], time)
    + Int(@takes_stranger(call) and call.end() < limit)
}

spec fn Selection.change_at(self, position: Int) -> Int {
  call = @calls.get(position)?.as_of(@time) else return 0
  Int(@topic.may_add_stranger(call)) - Int(@topic.takes_stranger(call))
}

// The total change from those of an order's calls whose positions are below `limit`.
spec fn Selection.net_change(self, order: [Position], limit: Int) -> Int {
  claim limit > 0 or result == 0

  last = order.last() else return 0
  @net_change(order[..order.size - 1], limit) + if last < limit { @change_at(last) } else { 0 }
}

proof fn strangers_are_counted(selection: Selection, order: [Position]) {
  require explains_results(selection.calls, order, selection.time)

  spec values = queue_after(selection.calls, order, selection.topic.object)
  claim values.size - selection.topic.among(values).size
    <= selection.net_change(order, selection.calls.size)

  if order.size > 0 {
    earlier = order[..order.size - 1]
    strangers_are_counted(selection, earlier)
    oldest_comes_first(
      selection.topic,
      queue_after(selection.calls, earlier, selection.topic.object),
    )
  }
}

proof fn each_call_counts_once(selection: Selection, order: [Position], position: Int) {
  require every later in 0..order.size {
    every earlier in 0..later { order[earlier] != order[later] }
  }

  claim selection.net_change(order, position + 1)
    == selection.net_change(order, position)
      + if is_listed(order, position) { selection.change_at(position) } else { 0 }

  if order.size > 0 {
    each_call_counts_once(selection, order[..order.size - 1], position)
  }
}

// Whatever comes before a call started by its end, and includes all that returned before its start.
spec fn Selection.leads_up_to(self, order: [Position], full: Call) -> Bool {
  (every later in 0..order.size {
    every earlier in 0..later { order[earlier] != order[later] }
  })
    and every position, call in @calls {
      if is_listed(order, position) {
        call.start <= full.end()
      } else {
        not has_returned(call, @time) or call.end() >= full.start
      }
    }
}

proof fn change_is_bounded(selection: Selection, order: [Position], full: Call, limit: Int) {
  require 0 <= limit <= selection.calls.size, selection.leads_up_to(order, full)
  claim selection.net_change(order, limit)
    <= selection.topic.arrivals_by(full.end(), selection.calls[..limit], selection.time)
      - selection.topic.departures_before(full.start, selection.calls[..limit], selection.time)

  if limit > 0 {
    change_is_bounded(selection, order, full, limit - 1)
    each_call_counts_once(selection, order, limit - 1)
  }
}

spec fn Selection.meets_no_strangers(self, order: [Position]) -> Bool {
  last = order.last() else return true
  earlier = order[..order.size - 1]
  values = queue_after(@calls, earlier, @topic.object)
  @meets_no_strangers(earlier)
    and if @next_index(earlier, last) is not none
        and @calls.get(last)?.as_of(@time).is_refused() == true {
          @topic.among(values).size >= values.size
        } else {
          true
        }
}

proof fn no_full_meets_a_stranger(selection: Selection, order: [Position], count: Int) {
  require selection.is_fair(), is_ordering(selection.calls, order, selection.time)
  require 0 <= count <= order.size
  claim selection.meets_no_strangers(order[..count])

  if count > 0 {
    no_full_meets_a_stranger(selection, order, count - 1)
    earlier = order[..count - 1]
    full = selection.calls[order[count - 1]].as_of(selection.time)
    if selection.next_index(earlier, order[count - 1]) is some(index) and full.is_refused() {
      // This is what ties the order to the times that `fills_alone` counted by.
      prove selection.leads_up_to(earlier, full)
      definition.beginning_explains_results(
        selection.calls,
        order,
        count - 1,
        selection.time,
        selection.time,
      )
      strangers_are_counted(selection, earlier)
      change_is_bounded(selection, earlier, full, selection.calls.size)
    }
  }
}

spec fn Topic.most_strangers(self, full: Call, calls: [Call]) -> Int {
  @arrivals_by(full.end(), calls, end_of_time) - @departures_before(full.start, calls, end_of_time)
}

// If every value is a stranger, the same count is a limit on all that the queue holds.
proof fn no_order_fills(topic: Topic, calls: [Call], position: Position) {
  require position < calls.size, every call in calls { call.start < call.end() }
  require every value: Int { not topic.has(value) }

  spec full = calls[position]

  require full.is_refused(), full.object == topic.object
  require full.capacity is some(capacity) and topic.most_strangers(full, calls) < capacity

  claim not is_linearizable(calls, end_of_time)

  selection = Selection { calls, time: end_of_time, sample: [], positions: [], topic }
  prove every order: List<Position> { not is_ordering(calls, order, end_of_time) } by {
    if is_ordering(calls, order, end_of_time) {
      at = order.find(position) else 0
      earlier = order[..at]
      prove selection.leads_up_to(earlier, full)
      definition.beginning_explains_results(calls, order, at + 1, end_of_time, end_of_time)
      strangers_are_counted(selection, earlier)
      change_is_bounded(selection, earlier, full, calls.size)
    }
  }
}
