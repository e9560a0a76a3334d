// Why each order that the exhaustive search gives up on couldn't have been finished.
part of exhaustive

spec fn is_dead_end(calls: [Call], begun: [Position]) -> Bool {
  every order: List<Position> {
    not (begun.is_prefix_of(order) and is_ordering(calls, order, end_of_time))
  }
}

spec fn lacks_a_call(calls: [Call], begun: [Position]) -> Bool {
  any at, call in calls {
    call.reply is not none and not definition.is_listed(begun, at)
  }
}

proof fn no_way_on(calls: [Call], begun: [Position]) {
  require lacks_a_call(calls, begun)
  require every next: Position { next >= calls.size or is_dead_end(calls, begun + [next]) }
  claim is_dead_end(calls, begun)

  prove every order: List<Position> {
    if begun.is_prefix_of(order) and begun.size < order.size {
      not is_ordering(calls, order, end_of_time)
    }
  } by {
    prove (begun + [order[begun.size]]).is_prefix_of(order)
  }
}
