// Climbs to `top` by one or two stairs at a time, and can't stand on a broken one.
type Stairs { top: Int, broken: List<Int>, at: Int = 0 }

Stairs is Puzzle {
  Move = Int
  fn survey(edit self) -> Size { 0 }
  fn is_solved(self) -> Bool { @at == @top }
  fn deadline(self) -> Time { @at }
  fn write_key(self, edit key: List<u32>) { key.push(u32(@at)) }

  fn list_moves(edit self, edit moves: List<Int>) {
    moves.extend([1, 2].filter(stairs => not @broken.has(@at + stairs)))
  }

  fn play(edit self, move: Int) { @at += move }
  fn undo(edit self, move: Int) { @at -= move }
}

fn climb(top: Int, broken: List<Int>, budget: Int) -> Outcome<Int> {
  var stairs = Stairs { top, broken }, left = budget
  solve(edit stairs, edit left)
}

expect climb(4, [2], 100) == :found([1, 2, 1])
expect climb(4, [2], 2) == :out_of_budget

test "remembering dead ends makes an exponential search linear" {
  expect climb(100, [90, 91], 500) == :impossible(89)
}
