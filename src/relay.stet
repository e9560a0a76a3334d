// Runs a long search on all cores, as a relay of short legs.
//
// A leg searches a stretch of the calls and a margin beyond it, and hands on the state that it had
// at the stretch's end. Each core runs a lane of legs, from a guess at the state where that lane
// starts. A leg only counts if it fits the state that the one before it really handed on, and is
// run again if it doesn't. So a bad guess costs only time.
import parallel

// These are in calls. Tests make them small.
pub data Course {
  stretch: Size where it > 0 = 4096,
  margin: Size where it > 0 = 256,
  lanes: Size = 16,
}

pub data Leg<S, M> { moves: List<M>, to: S }

// `from` has the state at the start of each leg that was tried. If the last one got stuck, there
// are fewer lists of moves than that. `last` is the latest state that was handed on.
pub data Race<S, M> { from: List<S>, moves: List<List<M>>, last: S }

pub fn Race.is_finished<S, M>(self) -> Bool { @moves.size == @from.size }

// Joins on a race that began where this one got stuck.
pub fn Race.then<S: Copy + Owned, M: Plain>(take self, take rest: Race<S, M>) -> Race<S, M> {
  Race { from: @from[..@moves.size] + rest.from, moves: @moves + rest.moves, last: rest.last }
}

// A lane starts with two legs' worth of warming up.
const min_legs_per_lane = 4

// A state from which it got through a whole leg, if there's one.
pub fn Race.well_before_end<S: Copy, M>(self) -> S { @from[max(@from.size - 2, 0)] }

// The moves that led to that state.
pub fn Race.moves_well_before_end<S, M>(self) -> [List<M>] { @moves[..max(@from.size - 2, 0)] }

// Short legs on one core, to see more exactly where a search gets stuck.
pub fn Course.slowly(self) -> Course { Course { ..self, stretch: @margin, lanes: 1 } }

pub data Attempt<S, M> { from: S, leg: Leg<S, M> }

// `guess(n)` is a state with about n calls behind it, which has to be right for 0. `advance` goes
// from a state until it has reached the nth call, and returns none if it's stuck. `adapt` says
// where an attempt's moves lead from the true state, if they're the right moves from there.
pub fn run<S: Equal + Copy + Owned, M: Plain>(
  calls: Size,
  course: Course,
  guess: pure fn(Size) -> S,
  advance: pure fn(S, Size) -> Leg<S, M>?,
  adapt: fn(Attempt<S, M>, S) -> S?,
) -> Race<S, M> {
  legs = max(calls.ceil_div(course.stretch), 1)
  var attempts = run_lanes(calls, course, guess, advance)
  var race = Race<S, M> { from: [], moves: [], last: guess(0) }
  for number in 0..legs {
    end = min((number + 1) * course.stretch, calls)
    attempt = if number < attempts.size { attempts[number].take() } else { none }
    var outcome = if take attempt is some(made) and adapt(made, race.last) is some(to) {
      Leg { moves: take made.leg.moves, to }
    } else {
      advance(race.last, end)
    }

    // The leg before may have made a choice that only turned out badly beyond its margin.
    if outcome is none and race.from.last() is some(earlier) {
      outcome = advance(earlier, end)
      if outcome is not none {
        race.moves.pop()
        race.last = race.from.pop() else panic("there was a leg before")
      }
    }

    race.from.push(race.last)
    Leg { moves, to } = (take outcome) else return race
    race.moves.push(moves)
    race.last = to
  }

  race
}

// Returns each leg that didn't get stuck, or an empty list if there would be only one lane.
fn run_lanes<S: Equal + Copy + Owned, M: Plain>(
  calls: Size,
  course: Course,
  guess: pure fn(Size) -> S,
  advance: pure fn(S, Size) -> Leg<S, M>?,
) -> List<Attempt<S, M>?> {
  legs = calls.ceil_div(course.stretch)
  count = min(course.lanes, legs / min_legs_per_lane)
  if count <= 1 { return [] }

  lanes = parallel.filled_by(count, lane => {
    var attempts = List<Attempt<S, M>?>(), state: S? = none
    for number in lane * legs / count..(lane + 1) * legs / count {
      start = number * course.stretch
      from = state.take() else warm_up(start, 2 * course.stretch, guess, advance)
      leg = advance(from, min(start + course.stretch, calls))
      state = copy leg?.to
      attempts.push(if take leg is some(done) { Attempt { from, leg: done } } else { none })
    }

    attempts
  })

  var joined = List<Attempt<S, M>?>()
  for lane in take lanes { joined.append(lane) }
  joined
}

// A search soon forgets how it began, so a guess gets better for being run a little way.
fn warm_up<S: Equal + Copy + Owned, M: Plain>(
  start: Size,
  distance: Size,
  guess: pure fn(Size) -> S,
  advance: pure fn(S, Size) -> Leg<S, M>?,
) -> S {
  if start == 0 { return guess(0) }
  rough = guess(max(start - distance, 0))
  advance(rough, start)?.to else rough
}
