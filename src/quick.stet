// Tries the quick search for a key's kind. Each finds the order that the general search would, or
// gives up.
import ./interleaving
import ./pairing { Handover, Pairing }
import ./quick_queue
import ./part { Index, Part }
import ./quick_register
import ./quick_set
import ./relay { Course }
import ./searching

// The part's times have to be narrow.
pub fn search(part: Part) -> List<Index>? {
  match part.at(0).op.verb.kind {
    :set => quick_set.search(part, searching.steps_per_call * part.size)
    :register => {
      race = quick_register.search(part, course_for(part))
      if race.is_finished() { race.moves.flatten() } else { none }
    }
    :queue => interleaving.order_of(try queue_handovers(part), part.size)
  }
}

fn queue_handovers(part: Part) -> List<Handover>? {
  pairing = try Pairing.of(part)
  queue = quick_queue.Search.new(part, pairing)
  race = queue.run(course_for(part))
  if race.is_finished() { queue.handovers(race) } else { none }
}

// A pending call stays in the state for good, where no guess has it, so lanes would be wasted.
fn course_for(part: Part) -> Course {
  for index in 0..part.size / 8 {
    if part.at(index).is_pending() { return Course { lanes: 1 } }
  }

  Course {}
}
