// A puzzle that's labeled with the taps it takes, as a new puzzle and each card of a pack are.
import ./links { Dots, Links }
import ./network { Network }
import ./puzzle as puzzles { Puzzle }
import ./reach { origin_of }
import ./targets { is_first_left }

pub type TapCount = Int where it >= 1

// A shortest solution to the puzzle has this many taps.
pub data Rated { puzzle: Puzzle, taps: TapCount }

pub fn Rated.new(start: Network, kept: Dots, target: Links, taps: TapCount) -> Rated {
  require kept & ~start.dots == 0

  Rated { puzzle: Puzzle { start, target: Network(kept, target) }, taps }
}

// Whether that many taps and the removals solve it, and no solution has fewer moves.
pub spec fn Rated.is_right(self) -> Bool {
  @puzzle.takes_at_most(@taps) and @puzzle.needs_moves(@taps + @puzzle.removal_count())
}

pub proof fn a_new_target_takes_that_many_taps(
  start: Network,
  kept: Dots,
  target: Links,
  taps: Size,
) {
  require kept & ~start.dots == 0, taps > 0
  require is_first_left(target, origin_of(start), kept, taps)

  spec rated = Rated(start, kept, target, taps)
  claim rated.puzzle.target.links == target
  claim rated.is_right() and not rated.puzzle.takes_at_most(taps - 1)

  reach.one_seed_is_near(start, taps)
  reach.one_seed_is_near(start, taps - 1)
  prove rated.puzzle.target.links == target
  prove rated.puzzle.takes_at_most(taps) and not rated.puzzle.takes_at_most(taps - 1)
  puzzles.removals_can_come_last(rated.puzzle)
}
