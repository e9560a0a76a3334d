// Orders the calls on one element of a set. cell.stet's search never has a choice of moves there,
// so this makes the same moves, and keeps no way back.
import ./history { Time, end_of_time }
import ./part { Index, Part }
import ./rows { Op }

// Whether the element has to be in the set for a call, and whether the call then changes that.
data Effect { needs: Bool, flips: Bool }

data Waiting { index: Index, end: Time, effect: Effect }

// A pending call is only worth placing if it changes the set.
const effects: List<Effect> = Op.all.map(op => Effect {
  needs: op is :not_added | :removing | :removed | :found,
  flips: op is :adding | :added | :removing | :removed,
})

// It's none if there's no order, or if the steps run out.
pub fn search(part: Part, steps: Int) -> List<Index>? {
  var order = List<Index>(), open = List<Waiting>()
  var is_in = false, next = 0, deadline = end_of_time, left = steps
  order.reserve_exact(part.size)
  while left >= 0 {
    while next < part.size {
      row = part.at(next)
      if row.start > deadline { break }
      index = Index(next)
      next += 1
      part.prefetch(next + 24)

      effect = effects[Int(row.op)]
      is_alone = open.is_empty() and next < part.size and row.end < part.at(next).start
      if row.op is :looking { continue }
      if effect.needs == is_in and (is_alone | (not effect.flips)) {
        order.push(index)
        is_in = is_in != effect.flips
      } else {
        open.push(Waiting { index, end: row.end, effect })
        deadline = min(deadline, row.end)
      }
    }

    if deadline == end_of_time { return order }
    left -= open.size

    // Of the calls that could flip the element, the one that returns first may as well go first.
    first =
      try open.find_min_by(call => (call.effect != Effect { needs: is_in, flips: true }, call.end))
    if open[first].effect.needs != is_in { return none }
    order.push(open.remove(first).index)
    is_in = not is_in

    deadline = end_of_time
    open.retain(call => {
      fits = call.effect == Effect { needs: is_in, flips: false }
      if fits { order.push(call.index) } else { deadline = min(deadline, call.end) }
      not fits
    })
  }

  none
}
