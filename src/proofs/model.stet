// Ties the replay to the definition, one call and one kind of object at a time.
part of model

spec fn of_kind(kind: Kind, calls: [Call], order: [Position]) -> [Position] {
  order.filter(position => position < calls.size and calls[position].request.kind() == kind)
}

proof fn kinds_are_independent(calls: [Call], order: [Position], time: Time) {
  require every position in order { position < calls.size }
  claim if explains_results(calls, of_kind(:queue, calls, order), time)
      and explains_results(calls, of_kind(:set, calls, order), time)
      and explains_results(calls, of_kind(:register, calls, order), time) {
    explains_results(calls, order, time)
  }

  if order.last() is some(last) {
    kinds_are_independent(calls, order[..order.size - 1], time)
    other_kinds_change_nothing(calls, order[..order.size - 1], calls[last].object)
  }
}

proof fn other_kinds_change_nothing(calls: [Call], order: [Position], object: u32) {
  claim queue_after(calls, order, object)
    == queue_after(calls, of_kind(:queue, calls, order), object)
  claim register_after(calls, order, object)
    == register_after(calls, of_kind(:register, calls, order), object)
  claim every element: Int {
    is_member_after(calls, order, object, element)
      == is_member_after(calls, of_kind(:set, calls, order), object, element)
  }

  if order.size > 0 {
    other_kinds_change_nothing(calls, order[..order.size - 1], object)
  }
}

// The calls that are `done` got their answers, and the objects are as those left them.
spec fn Model.follows(self, calls: [Call], time: Time, done: [Position]) -> Bool {
  explains_results(calls, done, time)
    and (every object: u32 {
      if object < @queues.size { @queues[object].values() == queue_after(calls, done, object) }
    })
    and (every object: u32 {
      if object < @registers.size { @registers[object] == register_after(calls, done, object) }
    })
    and (every object: u32 {
      every element: Int {
        @sets.has(object, element) == is_member_after(calls, done, object, element)
      }
    })
}

spec fn Model.steps_to(self, next: Model, call: Call) -> Bool {
  object = call.object
  match call.request.kind() {
    :queue => object < @queues.size
      and next.queues.size == @queues.size
      and is_queue_step(@queues[object].values(), call, next.queues[object].values())
      and next.queues == @queues.with_item_at(object, next.queues[object])
      and next.registers == @registers
      and identical(next.sets, @sets)
    :set => is_set_step(@sets, call, next.sets)
      and next.queues == @queues
      and next.registers == @registers
    :register => object < @registers.size
      and next.registers.size == @registers.size
      and is_register_step(@registers[object], call, next.registers[object])
      and next.registers == @registers.with_item_at(object, next.registers[object])
      and next.queues == @queues
      and identical(next.sets, @sets)
  }
}

// A call whose answer is wrong still takes effect, as if it were pending.
spec fn confirmed(call: Call, is_right: Bool) -> Call {
  if is_right { call } else { Call { ..call, reply: none } }
}

spec fn is_queue_step(before: [Int], call: Call, after: [Int]) -> Bool {
  answer = call.reply?.answer
  match call.request {
    :enqueue(value) => if definition.has_room(before, call) {
      after == before + [value] and answer is none | some(:ok)
    } else {
      after == before and answer is none | some(:full)
    }
    _ if before.size == 0 => after == before and answer is none | some(:empty)
    else => after == before[1..]
      and (answer is none or (answer is some(:value(value)) and value == before[0]))
  }
}

spec fn is_register_step(before: Int, call: Call, after: Int) -> Bool {
  answer = call.reply?.answer
  match call.request {
    :write(value) => after == value and answer is none | some(:ok)
    :cas(expected, new) => after == (if before == expected { new } else { before })
      and (answer is none or answer == :flag(before == expected))
    else =>
      after == before and (answer is none or (answer is some(:value(value)) and value == before))
  }
}

spec fn is_set_step(before: Sets, call: Call, after: Sets) -> Bool {
  :add(named) | :remove(named) | :contains(named) = call.request else return false
  was_in = before.has(call.object, named)
  is_in = call.request is :add(_) or (was_in and call.request is :contains(_))
  (call.reply is none or call.reply?.answer == :flag(was_in != (call.request is :add(_))))
    and every object: u32 {
      every element: Int {
        after.has(object, element)
          == if object == call.object and element == named {
            is_in
          } else {
            before.has(object, element)
          }
      }
    }
}
