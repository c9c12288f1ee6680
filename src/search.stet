// Finds a shortest solution, or shows that there's none.
//
// Removing a dot doesn't change what a later tap does to the others, so any solution can leave its
// removals until last at no cost. That makes the search one over taps alone. Its goals are the
// target's completions: the graphs on all of the start's dots that match the target on its own.
import ./dials { Dials, State }
import ./family { default_batch_size }
import ./flooding { Far }
import ./links { Dot, max_dots }
import ./listing
import ./matching
import ./network { Move, Network }
import ./plan { Plan }
import ./puzzle as puzzles { Puzzle, is_solution }
import ./reach
import ./sweep

// `searched` is the number of graphs that taps can make from the start.
pub type Outcome = solved(List<Move>) | unreachable(searched: Int)

// What can be learned about a puzzle without searching large layers.
type Survey = near(taps: List<Dot>) | far(Far) | unreachable(searched: Int)

pub fn solve(puzzle: Puzzle) -> Outcome {
  claim if result is :solved(moves) { is_solution(moves, puzzle.start, puzzle.target) }

  // A target is only called unreachable if it is, whether a listing or a sweep says so.
  claim if result is :unreachable(_) { puzzle.is_out_of_reach() and puzzle.has_no_solution() }

  // No solution is shorter than a listed one. That a flood's is shortest too is only tested.
  claim if result is :solved(moves) and flooding.fewest_taps never called {
    puzzle.needs_moves(moves.size)
  }

  claim if puzzle.start.dots.count_ones() < 9 { flooding.fewest_taps never called }

  proof puzzles.removals_can_come_last(puzzle)
  solve_all([puzzle])[0]
}

// Solves each of the puzzles, which have the same start and kept dots. The outcomes are the same as
// if each were solved alone, but they can share the search from that start.
pub fn solve_all(puzzles: [Puzzle]) -> List<Outcome> {
  require every puzzle in puzzles { puzzle.is_like(puzzles[0]) }
  claim result.size == puzzles.size
  claim every index, outcome in result {
    if outcome is :solved(moves) {
      is_solution(moves, puzzles[index].start, puzzles[index].target)
    }
  }

  claim every index, outcome in result {
    if outcome is :unreachable(_) { puzzles[index].is_out_of_reach() }
  }

  claim if flooding.fewest_taps never called {
    every index, outcome in result {
      if outcome is :solved(moves) { puzzles[index].needs_moves(moves.size) }
    }
  }

  claim if every puzzle in puzzles { puzzle.start.dots.count_ones() < 9 } {
    flooding.fewest_taps never called
  }

  surveys = puzzles.map(puzzle => survey(puzzle, plan.survey_limit(puzzle)))
  far_taps = taps_to_each(surveys.filter_map(found => if found is :far(far) { far } else { none }))
  List.filled_by(puzzles.size, index => {
    puzzle = puzzles[index]
    match surveys[index] {
      :near(taps) => :solved(solution(puzzle, taps))
      :far(_) => :solved(solution(puzzle, far_taps[puzzle]))
      :unreachable(searched) => :unreachable(searched)
    }
  })
}

// Returns the taps, followed by the removals.
fn solution(puzzle: Puzzle, taps: [Dot]) -> List<Move> {
  claim is_solution(result, puzzle.start, puzzle.target)
  claim if not puzzle.takes_at_most(taps.size - 1) { puzzle.needs_moves(result.size) }
  claim result.size == taps.size + puzzle.removal_count()

  proof puzzles.removals_can_come_last(puzzle)

  var moves = taps.map(dot => Move.tap(dot))
  for dot in 0..max_dots {
    invariant moves.size + (u32(puzzle.start.dots & ~puzzle.target.dots) >> dot).count_ones()
      == taps.size + puzzle.removal_count()

    if puzzle.start.has_dot(dot) and not puzzle.target.has_dot(dot) { moves.push(:remove(dot)) }
  }

  if puzzle.start.after_all(moves) != puzzle.target { panic("the solution misses the target") }
  moves
}

// If the target is unreachable, returns the number of graphs that taps can make from the start.
pub fn exhausted_without_target(puzzle: Puzzle) -> Int? {
  claim (result is not none) == puzzle.is_out_of_reach()

  if survey(puzzle, plan.survey_limit(puzzle)) is :unreachable(searched) { searched } else { none }
}

fn survey(puzzle: Puzzle, limit: Int) -> Survey {
  claim (result is :unreachable(_)) == puzzle.is_out_of_reach()
  claim if result is :near(taps) { not puzzle.takes_at_most(taps.size - 1) }
  claim if result is :far(far) { far.puzzle == puzzle }

  match listing.fewest_taps(puzzle, limit) {
    :met(taps) => :near(taps)
    :exhausted(family) => :unreachable(family.size())
    :too_large => {
      goals = matching.settings(puzzle.start, puzzle.target)
      if goals.first() is some(goal) {
        check_goal(puzzle, goal)
        return :far(Far { puzzle, goals })
      }

      // That's already an answer, but the spec asks for every reachable graph to be tried.
      tally = sweep.exhaust(puzzle.start, puzzle.target)
      if tally.has_target { panic("a graph has the target, but no setting does") }
      :unreachable(tally.graphs)
    }
  }
}

// Matching isn't proved, and a hint may rely on it without a search, so this taps its way there.
fn check_goal(puzzle: Puzzle, goal: Dials) {
  claim not puzzle.is_out_of_reach()

  var state = State(puzzle.start.links)
  state.turn_to(goal)
  if Network(puzzle.target.dots, state.links) != puzzle.target {
    panic("a setting misses the target")
  }

  proof reach.absent_dots_add_nothing(puzzle.start, state.links)
}

// Returns the taps for each of the puzzles, which have the same start and kept dots.
fn taps_to_each(puzzles: [Far]) -> Map<Puzzle, List<Dot>> {
  claim if flooding.fewest_taps never called {
    every puzzle, taps in result { not puzzle.takes_at_most(taps.size - 1) }
  }

  claim if every far in puzzles { far.puzzle.start.dots.count_ones() < 9 } {
    flooding.fewest_taps never called
  }

  var found = Map<Puzzle, List<Dot>>(), unlisted = List<Far>()
  if puzzles.is_empty() { return found }

  plan = Plan(puzzles)
  for far in puzzles {
    if plan.listing_limit(far) is some(limit)
        and listing.fewest_taps(far.puzzle, limit) is :met(taps) {
      found[far.puzzle] = taps
    } else {
      unlisted.push(far)
    }
  }

  if unlisted.is_empty() { return found }

  seeds = plan.seeds else panic("the target has a setting, but no taps lead to it")
  for index, taps in flooding.fewest_taps(unlisted, seeds, default_batch_size) {
    found[unlisted[index].puzzle] = taps
  }

  found
}
