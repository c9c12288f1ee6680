// Finds a shortest solution, or shows that there's none.
//
// Removing a dot doesn't change what a later tap does to the others, so any solution can leave its
// removals until last at no cost. That makes the search one over taps alone. Its goals are the
// target's completions: the graphs on all of the start's dots that match the target on its own.
import ./chart
import ./dials { Dials }
import ./family { Family, default_batch_size }
import ./flooding
import ./links { Dot, max_dots }
import ./listing
import ./matching
import ./network { Move }
import ./puzzle { Puzzle }
import ./sweep

// `searched` is the number of graphs that taps can make from the start.
pub type Outcome = solved(List<Move>) | unreachable(searched: Int)

// What can be learned about a puzzle without searching large layers.
type Survey = near(taps: List<Dot>) | far(goals: List<Dials>) | unreachable(searched: Int)

pub fn solve(puzzle: Puzzle) -> Outcome {
  tested claim if result is :solved(moves) { puzzle.start.after_all(moves) == puzzle.target }
  tested claim if result is :solved(moves) {
    every move in moves {
      if move is :remove(dot) { not puzzle.target.has_dot(dot) }
    }
  }

  taps = match survey(puzzle, listing_limit(puzzle)) {
    :near(taps) => taps
    :far(goals) => flooding.fewest_taps(puzzle, goals, default_batch_size)
    :unreachable(searched) => return :unreachable(searched)
  }

  var moves = taps.map(dot => Move.tap(dot))
  for dot in 0..max_dots {
    if puzzle.start.has_dot(dot) and not puzzle.target.has_dot(dot) { moves.push(:remove(dot)) }
  }

  if puzzle.start.after_all(moves) != puzzle.target { panic("the solution misses the target") }
  :solved(moves)
}

// If the target is unreachable, returns the number of graphs that taps can make from the start.
pub fn exhausted_without_target(puzzle: Puzzle) -> Int? {
  if survey(puzzle, listing_limit(puzzle)) is :unreachable(searched) { searched } else { none }
}

fn survey(puzzle: Puzzle, limit: Int) -> Survey {
  var from_start = Family(puzzle.start.dots, [puzzle.start.links])
  match listing.fewest_taps(puzzle, edit from_start, limit, default_batch_size) {
    :met(taps) => :near(taps)
    :exhausted => :unreachable(from_start.size())
    :too_large => {
      goals = matching.settings(puzzle.start, puzzle.target)
      if not goals.is_empty() { return :far(goals) }

      // That's already an answer, but the spec asks for every reachable graph to be tried.
      tally = sweep.exhaust(puzzle.start, puzzle.target)
      if tally.has_target { panic("a graph has the target, but no setting does") }
      :unreachable(tally.graphs)
    }
  }
}

// Listing goes on while a layer costs less than matching would. Tapping a graph and looking up the
// results costs about as much as matching 8.
fn listing_limit(puzzle: Puzzle) -> Int {
  if puzzle.start.dots.count_ones() < chart.min_dots { return Int.max_value() }
  max(small_frontier, matching.cost(puzzle.start.dots, puzzle.target.dots) / 8)
}

const small_frontier = 1000
