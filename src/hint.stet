// Advice for a visitor who is partway through a puzzle.
import ./flooding
import ./links { Dot }
import ./network { Move }
import ./puzzle as puzzles { Puzzle, is_solution }
import ./reach { never_leaves }
import ./search

pub type Hint =
  | go_on(remaining: List<Move>)  // a shortest way to finish, which is empty if it's solved
  | take_back(index: Size)        // the move that spoiled a puzzle that could still be solved
  | unreachable(searched: Int)    // it never could be solved

pub type Foul = already_removed | kept_by_target
pub data IllegalMove { index: Size, dot: Dot, foul: Foul }

pub fn advise(puzzle: Puzzle, played: [Move]) -> Hint {
  spec now = puzzle.start.after_playing(played)

  // Any play is accepted unless it has a foul.
  claim fails == any index in 0..played.size { is_foul(puzzle, played, index) }

  claim if succeeds and result is :go_on(remaining) { is_solution(remaining, now, puzzle.target) }

  // If it was listed, no other way is shorter. That a flood's is shortest too is only tested.
  claim if succeeds and result is :go_on(remaining) and flooding.fewest_taps never called {
    every moves: List<Move> {
      if now.after_playing(moves) == puzzle.target { remaining.size <= moves.size }
    }
  }

  claim if puzzle.start.dots.count_ones() < 9 { flooding.fewest_taps never called }

  // A visitor who can still finish is never told to go back or to give up.
  claim if succeeds and result is not :go_on(_) { is_dead_end(puzzle, played) }

  // The move to take back is a removal, with the target in reach before it and not after.
  claim if succeeds and result is :take_back(index) {
    index < played.size
      and played[index] is :remove(_)
      and is_in_reach(puzzle, played[..index])
      and is_dead_end(puzzle, played[..index + 1])
  }

  claim if succeeds and result is :unreachable(_) { puzzle.has_no_solution() }

  check_moves(puzzle, played)
  proof puzzles.moves_add_no_dots(puzzle.start, played)

  var searched = match search.solve(after(puzzle, played)) {
    :solved(remaining) => return :go_on(remaining)
    :unreachable(count) => count
  }

  // A tap can be undone by another, so only a removal can put the target out of reach. Go back
  // through the removals until it's in reach again.
  for index, move in reverse played {
    invariant not is_in_reach(puzzle, played[..index])

    proof the_last_move_spoils_it_only_by_a_removal(puzzle, played[..index + 1])
    if move is not :remove(_) { continue }
    earlier = after(puzzle, played[..index])
    searched = search.exhausted_without_target(earlier) else return :take_back(index)
  }

  proof puzzles.removals_can_come_last(puzzle)
  :unreachable(searched)
}

// Whether the move is on a dot that's gone, or removes one that the target keeps.
pub spec fn is_foul(puzzle: Puzzle, played: [Move], index: Int) -> Bool {
  require 0 <= index < played.size

  move = played[index]
  not puzzle.start.after_playing(played[..index]).has_dot(move.dot())
    or (move is :remove(dot) and puzzle.target.has_dot(dot))
}

// Whether more taps, and then the removals that are left, can finish the puzzle.
pub spec fn is_in_reach(puzzle: Puzzle, played: [Move]) -> Bool {
  now = puzzle.start.after_playing(played)
  not never_leaves(now.links, now.dots, puzzle.target)
}

// Whether no more moves can finish it.
pub spec fn is_dead_end(puzzle: Puzzle, played: [Move]) -> Bool {
  now = puzzle.start.after_playing(played)
  every moves: List<Move> { now.after_playing(moves) != puzzle.target }
}

proof fn the_last_move_spoils_it_only_by_a_removal(puzzle: Puzzle, played: [Move]) {
  require played.size > 0, not is_in_reach(puzzle, played)
  claim is_dead_end(puzzle, played)
  claim if played[played.size - 1] is :tap(_) { not is_in_reach(puzzle, played[..played.size - 1]) }

  puzzles.no_moves_reach_what_taps_cannot(puzzle.start.after_playing(played), puzzle.target)
  before = puzzle.start.after_playing(played[..played.size - 1])
  dot = played[played.size - 1].dot()
  if before.has_dot(dot) {
    reach.a_tap_keeps_the_target_out_of_reach(before.links, before.dots, puzzle.target, dot)
  } else {
    links.tapping_an_absent_dot_does_nothing(before.links, before.dots, dot)
  }
}

fn after(puzzle: Puzzle, played: [Move]) -> Puzzle {
  Puzzle { ..puzzle, start: puzzle.start.after_all(played) }
}

fn check_moves(puzzle: Puzzle, played: [Move]) {
  claim fails == any index in 0..played.size { is_foul(puzzle, played, index) }

  var network = puzzle.start
  for index, move in played {
    invariant network == puzzle.start.after_playing(played[..index])
    invariant every earlier in 0..index { not is_foul(puzzle, played, earlier) }

    dot = move.dot()
    if not network.has_dot(dot) { fail IllegalMove { index, dot, foul: :already_removed } }
    if move is :remove(_) and puzzle.target.has_dot(dot) {
      fail IllegalMove { index, dot, foul: :kept_by_target }
    }

    network = network.after(move)
  }
}
