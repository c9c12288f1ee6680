// Advice for a visitor who is partway through a puzzle.
import ./links { Dot }
import ./network { Move }
import ./puzzle { Puzzle }
import ./search

pub type Hint =
  | go_on(remaining: List<Move>)  // a shortest way to finish, which is empty if it's solved
  | take_back(index: Size)        // the move that spoiled a puzzle that could still be solved
  | unreachable(searched: Int)    // it never could be solved

pub type Foul = already_removed | kept_by_target
pub data IllegalMove { index: Size, dot: Dot, foul: Foul }

pub fn advise(puzzle: Puzzle, played: [Move]) -> Hint {
  check_moves(puzzle, played)

  var searched = match search.solve(after(puzzle, played)) {
    :solved(remaining) => return :go_on(remaining)
    :unreachable(count) => count
  }

  // A tap can be undone by another, so only a removal can put the target out of reach. Go back
  // through the removals until it's in reach again.
  for index, move in reverse played {
    if move is not :remove(_) { continue }
    earlier = after(puzzle, played[..index])
    searched = search.exhausted_without_target(earlier) else return :take_back(index)
  }

  :unreachable(searched)
}

fn after(puzzle: Puzzle, played: [Move]) -> Puzzle {
  Puzzle { ..puzzle, start: puzzle.start.after_all(played) }
}

fn check_moves(puzzle: Puzzle, played: [Move]) {
  var network = puzzle.start
  for index, move in played {
    dot = move.dot()
    if not network.has_dot(dot) { fail IllegalMove { index, dot, foul: :already_removed } }
    if move is :remove(_) and puzzle.target.has_dot(dot) {
      fail IllegalMove { index, dot, foul: :kept_by_target }
    }

    network = network.after(move)
  }
}
