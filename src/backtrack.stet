// A depth-first search that remembers its dead ends. It keeps its own stack, since a history can
// have millions of calls.
import ./history { Time }
import ./state_set { StateSet }

// A state that moves change in place. No series of moves may lead back to an earlier state.
pub trait Puzzle {
  type Move: Plain

  // Looks at the state after a change, and returns how many calls are open. The next four members
  // rely on it.
  survey(edit self) -> Size
  is_solved(self) -> Bool

  // The moves so far explain every event before this time.
  deadline(self) -> Time

  // Two states may have the same key only if both or neither can be solved.
  write_key(self, edit key: List<u32>)

  // Adds the moves to try, best first, and the same ones on every visit. It may leave out a move,
  // so long as one that it adds leads to a solution whenever there is one.
  list_moves(edit self, edit moves: List<Self.Move>)

  play(edit self, move: Self.Move)
  undo(edit self, move: Self.Move)
}

// `suspect` is a guess at where things went wrong: the latest deadline that any attempt got to.
pub type Outcome<T> = found(List<T>) | impossible(suspect: Time) | out_of_budget

pub fn Outcome.map<T, U: Owned>(take self, convert: fn([T]) -> List<U>) -> Outcome<U> {
  match self {
    :found(items) => :found(convert(items))
    :impossible(suspect) => :impossible(suspect)
    :out_of_budget => :out_of_budget
  }
}

// `choice` is the move's position among those that were listed.
data Frame<M> { move: M, choice: u32, is_last: Bool }

// Each visit to a state costs a step, and one more for each open call. So the budget bounds the
// memory for dead ends as well as the time.
pub fn solve<P: Puzzle>(edit puzzle: P, edit budget: Int) -> Outcome<P.Move> {
  claim if result is :impossible(_) { budget >= 0 }
  claim if result is :out_of_budget { budget < 0 }

  var path = List<Frame<P.Move>>(), moves = List<P.Move>(), key = List<u32>()
  var dead_ends = StateSet.new()
  var choice: u32 = 0, forks = 0, reached: Time = 0
  loop {
    budget -= 1 + puzzle.survey()
    if puzzle.is_solved() { return :found(path.map(frame => frame.move)) }
    if budget < 0 { return :out_of_budget }
    reached = max(reached, puzzle.deadline())

    key.clear()
    puzzle.write_key(edit key)
    if choice > 0 or not dead_ends.has(key) {
      moves.clear()
      puzzle.list_moves(edit moves)
      if moves.get(choice) is some(move) {
        is_last = choice == moves.size - 1
        if not is_last { forks += 1 }
        path.push(Frame { move, choice, is_last })
        puzzle.play(move)
        choice = 0
        continue
      }

      dead_ends.add(key)
    }

    // With no move left to try anywhere on the path, there's no need to unwind it.
    if forks == 0 { return :impossible(reached) }
    frame = path.pop() else panic("a fork is on the path")
    if not frame.is_last { forks -= 1 }
    puzzle.undo(frame.move)
    choice = frame.choice + 1
  }
}
