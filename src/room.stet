// Finds a queue that said `full` though it can't have been. That takes no search, so it doesn't
// matter how many calls overlap, time out or follow it.
//
// A `full` is *plainly wrong* if there would still be room, had every enqueue that could have gone
// in first done so, and had only the dequeues that returned a value before it began taken any out.
import ./definition { is_linearizable }
import ./evidence
import ./history { Time, end_of_time }
import ./part { Index, Part }
import ./rows { Rows }

// The prefix that ends with the return at `end` fails, because these of its calls do.
pub data WrongFull { end: Time, calls: Rows }

// Takes one key's calls, and returns the first prefix that has a plainly wrong `full`.
pub fn first_wrong_full(part: Part) -> WrongFull? {
  require part.size > 0
  claim if result is some(found) { not is_linearizable(found.calls.all(), end_of_time) }

  full = try first_sighting(part)
  calls = part.up_to(full.end).rows()
  if not evidence.shows_room(calls, full.index) { panic("the queue may have been full") }
  WrongFull { end: full.end, calls }
}

data Full { index: Index, start: Time, end: Time }

fn first_sighting(part: Part) -> Full? {
  capacity = try part.at(0).capacity()
  var arrivals = List<Time>(), departures = List<Time>(), fulls = List<Full>()
  for index in 0..part.size {
    row = part.at(index)
    if row.op.verb is :enqueue { arrivals.push(row.start) }
    if row.op is :dequeued { departures.push(row.end) }
    if row.op is :refused {
      fulls.push(Full { index: Index(index), start: row.start, end: row.end })
    }
  }

  if fulls.is_empty() { return none }
  departures.sort_by_int(end => end)
  fulls.sort_by_int(full => full.end)
  for earlier, full in fulls {
    went_in = arrivals.partition_point(start => start < full.end) - (earlier + 1)
    came_out = departures.partition_point(end => end < full.start)
    if went_in - came_out < capacity { return full }
  }

  none
}
