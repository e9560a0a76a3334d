// Tries the quick search for a key's kind. Each finds the order that the general search would, or
// gives up.
import ./part { Index, Part }
import ./quick_register
import ./quick_set
import ./relay { Course }
import ./searching

// The part's times have to be narrow.
pub fn search(part: Part) -> List<Index>? {
  match part.at(0).op.verb.kind {
    :set => quick_set.search(part, searching.steps_per_call * part.size)
    :register => {
      race = quick_register.search(part, course_for(part))
      if race.is_finished() { race.moves.flatten() } else { none }
    }
    :queue => none
  }
}

// A pending call stays in the state for good, where no guess has it, so lanes would be wasted.
fn course_for(part: Part) -> Course {
  for index in 0..part.size / 8 {
    if part.at(index).is_pending() { return Course { lanes: 1 } }
  }

  Course {}
}
