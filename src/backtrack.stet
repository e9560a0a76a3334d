// A depth-first search that remembers its dead ends. It keeps its own stack, since a history can
// have millions of calls.
import ./history { Time }
import ./state_set { StateSet }

// A state that moves change in place. No series of moves may lead back to an earlier state.
pub trait Puzzle {
  type Move: Plain

  // Looks at the state after a change, and returns how many calls are open. The next four members
  // rely on it.
  survey(edit self) -> Size
  is_solved(self) -> Bool

  // The moves so far explain every event before this time.
  deadline(self) -> Time

  // Two states may have the same key only if both or neither can be solved.
  write_key(self, edit key: List<u32>)

  // Adds the moves to try, best first, and the same ones on every visit. It may leave out a move,
  // so long as one that it adds leads to a solution whenever there is one.
  list_moves(edit self, edit moves: List<Self.Move>)

  play(edit self, move: Self.Move)
  undo(edit self, move: Self.Move)
}

// `suspect` is a guess at where things went wrong: the latest deadline that any attempt got to.
pub type Outcome<T> = found(List<T>) | impossible(suspect: Time) | out_of_budget

pub fn Outcome.map<T, U: Owned>(take self, convert: fn([T]) -> List<U>) -> Outcome<U> {
  match self {
    :found(items) => :found(convert(items))
    :impossible(suspect) => :impossible(suspect)
    :out_of_budget => :out_of_budget
  }
}

// `choice` is the move's position among those that were listed.
data Frame<M> { move: M, choice: u32, is_last: Bool }

// A search that can be carried on after it runs out of steps.
pub type Walk<M> {
  path: List<Frame<M>> = [],
  dead_ends: StateSet = StateSet.new(),
  choice: u32 = 0,
  forks: Int = 0,
  // The latest deadline that any attempt has got to.
  pub readonly reached: Time = 0,
}

pub fn Walk.new<M: Plain>() -> Walk<M> { Walk<M> {} }

pub fn solve<P: Puzzle>(edit puzzle: P, edit budget: Int) -> Outcome<P.Move> {
  claim if result is :impossible(_) { budget >= 0 }
  claim if result is :out_of_budget { budget < 0 }

  var walk = Walk.new<P.Move>()
  carry_on(edit walk, edit puzzle, edit budget)
}

// Each visit to a state costs a step, and one more for each open call. So the budget bounds the
// memory for dead ends as well as the time.
pub fn carry_on<P: Puzzle>(
  edit walk: Walk<P.Move>,
  edit puzzle: P,
  edit budget: Int,
) -> Outcome<P.Move> {
  claim if result is :impossible(_) { budget >= 0 }
  claim if result is :out_of_budget { budget < 0 }

  var moves = List<P.Move>(), key = List<u32>()
  loop {
    budget -= 1 + puzzle.survey()
    if puzzle.is_solved() { return :found(walk.path.map(frame => frame.move)) }
    if budget < 0 { return :out_of_budget }
    walk.reached = max(walk.reached, puzzle.deadline())

    key.clear()
    puzzle.write_key(edit key)
    if walk.choice > 0 or not walk.dead_ends.has(key) {
      moves.clear()
      puzzle.list_moves(edit moves)
      if moves.get(walk.choice) is some(move) {
        is_last = walk.choice == moves.size - 1
        if not is_last { walk.forks += 1 }
        walk.path.push(Frame { move, choice: walk.choice, is_last })
        puzzle.play(move)
        walk.choice = 0
        continue
      }

      walk.dead_ends.add(key)
    }

    // With no move left to try anywhere on the path, there's no need to unwind it.
    if walk.forks == 0 { return :impossible(walk.reached) }
    frame = walk.path.pop() else panic("a fork is on the path")
    if not frame.is_last { walk.forks -= 1 }
    puzzle.undo(frame.move)
    walk.choice = frame.choice + 1
  }
}
