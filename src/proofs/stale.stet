// Why no order explains a stale read: the overwrite comes before it, and nothing between the two
// can bring its value back.
part of stale

import ../definition { explains_results, is_ordering, may_follow, register_after }
import ../rows { Position }

spec fn is_overwritten(calls: [Call], read: Position, overwrite: Position, gone: [Int]) -> Bool {
  calls.get(read) is some(reader)
    and calls.get(overwrite) is some(writer)
    and reader.request is :read
    and reader.reply?.answer is some(:value(value))
    and gone.has(value)
    and (writer.request, writer.reply?.answer) is (:write(new), _)
      | (:cas(_, new), some(:flag(true)))
    and not gone.has(new)
    and writer.object == reader.object
    and writer.start < writer.end() < reader.start < reader.end()
    and every call in calls {
      not may_restore(call, gone) or call.end() < writer.start or reader.end() < call.start
    }
}

proof fn no_order_explains(calls: [Call], read: Position, overwrite: Position, gone: [Int]) {
  require is_overwritten(calls, read, overwrite, gone)
  claim not is_linearizable(calls, end_of_time)

  prove every order: List<Position> { not is_ordering(calls, order, end_of_time) } by {
    if is_ordering(calls, order, end_of_time) {
      read_at = order.find(read) else 0
      overwrite_at = order.find(overwrite) else 0
      value_stays_gone(calls, order, overwrite_at, read_at, read_at, gone)
      each_call_follows(calls, order, read_at)
    }
  }
}

proof fn value_stays_gone(
  calls: [Call],
  order: [Position],
  overwrite_at: Int,
  count: Int,
  read_at: Int,
  gone: [Int],
) {
  require 0 <= overwrite_at < count <= read_at < order.size, is_ordering(calls, order, end_of_time)
  require is_overwritten(calls, order[read_at], order[overwrite_at], gone)
  claim not gone.has(register_after(calls, order[..count], calls[order[read_at]].object))

  if count - 1 > overwrite_at {
    value_stays_gone(calls, order, overwrite_at, count - 1, read_at, gone)
  }
}

proof fn each_call_follows(calls: [Call], order: [Position], at: Int) {
  require 0 <= at < order.size, explains_results(calls, order, end_of_time)
  claim order[at] < calls.size and may_follow(calls, order[..at], calls[order[at]], end_of_time)

  if at < order.size - 1 { each_call_follows(calls, order[..order.size - 1], at) }
}
