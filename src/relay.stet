// Runs a long search on all cores, as a relay of short legs.
//
// A leg searches a stretch of the calls and a margin beyond it, and hands on the state that it had
// at the stretch's end. Each core runs a lane of legs, from a guess at the state where that lane
// starts. A leg only counts if it began in exactly the state that the one before it handed on, and
// is run again if it didn't. So a bad guess costs only time.
import parallel

// These are in calls. Tests make them small.
pub data Course {
  stretch: Size where it > 0 = 4096,
  margin: Size where it > 0 = 256,
  lanes: Size = 16,
}

pub data Leg<S, M> { moves: List<M>, to: S }

// `from` has the state at the start of each leg that was tried. If the last one got stuck, there
// are fewer lists of moves than that. `last` is the latest state that was handed on.
pub data Race<S, M> { from: List<S>, moves: List<List<M>>, last: S }

pub fn Race.is_finished<S, M>(self) -> Bool { @moves.size == @from.size }

// A lane starts with two legs' worth of warming up.
const min_legs_per_lane = 4

data Attempt<S, M> { from: S, leg: Leg<S, M>? }

// `guess(n)` is a state with about n calls behind it, which has to be right for 0. `advance` goes
// from a state until it has reached the nth call, and returns none if it's stuck.
pub fn run<S: Equal + Copy + Owned, M: Plain>(
  calls: Size,
  course: Course,
  guess: pure fn(Size) -> S,
  advance: pure fn(S, Size) -> Leg<S, M>?,
) -> Race<S, M> {
  legs = max(calls.ceil_div(course.stretch), 1)
  per_lane = legs.ceil_div(min(course.lanes, legs.ceil_div(min_legs_per_lane)))
  lanes = parallel.filled_by(legs.ceil_div(per_lane), lane => {
    var attempts = List<Attempt<S, M>>(), state: S? = none
    for number in lane * per_lane..min((lane + 1) * per_lane, legs) {
      start = number * course.stretch
      from = state.take() else warm_up(start, 2 * course.stretch, guess, advance)
      leg = advance(from, min(start + course.stretch, calls))
      state = copy leg?.to
      attempts.push(Attempt { from, leg })
    }

    attempts
  })

  var race = Race<S, M> { from: [], moves: [], last: guess(0) }, end = 0
  for lane in take lanes {
    for attempt in take lane {
      end = min(end + course.stretch, calls)
      Attempt { from, leg } = take attempt
      var outcome = if from == race.last { leg } else { advance(race.last, end) }

      // The leg before may have made a choice that only turned out badly beyond its margin.
      if outcome is none and race.from.last() is some(earlier) {
        outcome = advance(earlier, end)
        if outcome is not none {
          race.moves.pop()
          race.last = race.from.pop() else panic("there was a leg before")
        }
      }

      race.from.push(race.last)
      Leg { moves, to } = (take outcome) else return race
      race.moves.push(moves)
      race.last = to
    }
  }

  race
}

// A search soon forgets how it began, so a guess gets better for being run a little way.
fn warm_up<S: Equal + Copy + Owned, M: Plain>(
  start: Size,
  distance: Size,
  guess: pure fn(Size) -> S,
  advance: pure fn(S, Size) -> Leg<S, M>?,
) -> S {
  if start == 0 { return guess(0) }
  rough = guess(max(start - distance, 0))
  advance(rough, start)?.to else rough
}
