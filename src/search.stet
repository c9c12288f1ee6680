// Finds a shortest solution, or shows that there's none.
//
// Removing a dot doesn't change what a later tap does to the others, so any solution can leave its
// removals until last at no cost. That makes the search one over taps alone. Its goals are the
// target's completions: the graphs on all of the start's dots that match the target on its own.
import ./dials { Dials, State, first_frame }
import ./family { Family, default_batch_size }
import ./flood
import ./flooding { Ends }
import ./links { Dot, max_dots }
import ./listing
import ./matching
import ./network { Move, Network }
import ./puzzle as puzzles { Puzzle }
import ./reach
import ./sweep

// `searched` is the number of graphs that taps can make from the start.
pub type Outcome = solved(List<Move>) | unreachable(searched: Int)

// What can be learned about a puzzle without searching large layers.
type Survey = near(taps: List<Dot>) | far(goals: List<Dials>) | unreachable(searched: Int)

pub fn solve(puzzle: Puzzle) -> Outcome {
  claim if result is :solved(moves) { puzzle.start.after_all(moves) == puzzle.target }
  claim if result is :solved(moves) {
    every move in moves {
      if move is :remove(dot) { not puzzle.target.has_dot(dot) }
    }
  }

  // A target is only called unreachable if it is, whether a listing or a sweep says so.
  claim if result is :unreachable(_) { puzzle.is_out_of_reach() and puzzle.has_no_solution() }

  // No solution is shorter than a listed one. That a flood's is shortest too is only tested.
  claim if result is :solved(moves) and flooding.fewest_taps never called {
    puzzle.needs_moves(moves.size)
  }

  claim if puzzle.start.dots.count_ones() < 9 { flooding.fewest_taps never called }

  proof puzzles.removals_can_come_last(puzzle)

  taps = match survey(puzzle, listing_limit(puzzle)) {
    :near(taps) => taps
    :far(goals) => taps_to_goal(puzzle, goals)
    :unreachable(searched) => return :unreachable(searched)
  }

  var moves = taps.map(dot => Move.tap(dot))
  for dot in 0..max_dots {
    invariant moves.size + (u32(puzzle.start.dots & ~puzzle.target.dots) >> dot).count_ones()
      == taps.size + puzzle.removal_count()

    if puzzle.start.has_dot(dot) and not puzzle.target.has_dot(dot) { moves.push(:remove(dot)) }
  }

  if puzzle.start.after_all(moves) != puzzle.target { panic("the solution misses the target") }
  :solved(moves)
}

// If the target is unreachable, returns the number of graphs that taps can make from the start.
pub fn exhausted_without_target(puzzle: Puzzle) -> Int? {
  claim (result is not none) == puzzle.is_out_of_reach()

  if survey(puzzle, listing_limit(puzzle)) is :unreachable(searched) { searched } else { none }
}

fn survey(puzzle: Puzzle, limit: Int) -> Survey {
  claim (result is :unreachable(_)) == puzzle.is_out_of_reach()
  claim if result is :near(taps) { not puzzle.takes_at_most(taps.size - 1) }

  var from_start = Family(puzzle.start.dots, [puzzle.start.links])
  match listing.fewest_taps(puzzle, edit from_start, limit, default_batch_size) {
    :met(taps) => :near(taps)
    :exhausted => :unreachable(from_start.size())
    :too_large => {
      goals = matching.settings(puzzle.start, puzzle.target)
      if goals.first() is some(goal) {
        check_goal(puzzle, goal)
        return :far(goals)
      }

      // That's already an answer, but the spec asks for every reachable graph to be tried.
      tally = sweep.exhaust(puzzle.start, puzzle.target)
      if tally.has_target { panic("a graph has the target, but no setting does") }
      :unreachable(tally.graphs)
    }
  }
}

// Matching isn't proved, and a hint may rely on it without a search, so this taps its way there.
fn check_goal(puzzle: Puzzle, goal: Dials) {
  claim not puzzle.is_out_of_reach()

  var state = State(puzzle.start.links)
  state.turn_to(goal)
  if Network(puzzle.target.dots, state.links) != puzzle.target {
    panic("a setting misses the target")
  }

  proof reach.absent_dots_add_nothing(puzzle.start, state.links)
}

fn taps_to_goal(puzzle: Puzzle, take goals: List<Dials>) -> List<Dot> {
  claim if flooding.fewest_taps never called { not puzzle.takes_at_most(result.size - 1) }
  claim if puzzle.start.dots.count_ones() < 9 { flooding.fewest_taps never called }

  seeds = flood.seeds_if_worthwhile(puzzle.start)
  if seeds is none or seems_near(puzzle, goals) {
    var from_start = Family(puzzle.start.dots, [puzzle.start.links])
    limit = if seeds is none { Int.max_value() } else { listing.costs_a_flood }
    ending = listing.fewest_taps(puzzle, edit from_start, limit, default_batch_size)
    if ending is :met(taps) { return taps }
  }

  found = seeds else panic("the target has a setting, but no taps lead to it")
  flooding.fewest_taps(puzzle, Ends { seeds: found, goals }, default_batch_size)
}

// Each dial that's wrong takes a tap or two. A listing is cheap for about six layers at each end,
// and with removals only the start's end moves.
fn seems_near(puzzle: Puzzle, goals: [Dials]) -> Bool {
  most_wrong = if puzzle.start.dots == puzzle.target.dots { 10 } else { 6 }
  goals.any(goal => dials.differing(goal, first_frame.dials).count_ones() <= most_wrong)
}

// Listing goes on while a layer costs less than matching would. Tapping a graph and looking up the
// results costs about as much as matching 8.
fn listing_limit(puzzle: Puzzle) -> Int {
  max(listing.costs_little, matching.cost(puzzle.start.dots, puzzle.target.dots) / 8)
}
