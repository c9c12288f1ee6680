// Finds a shortest solution, by searching from the start and from the target until the two meet.
//
// Removing a dot doesn't change what a later tap does to the others, so any solution can leave its
// removals until last at no cost. That makes the search one over taps alone. Its goals are the
// target's completions: the graphs on all of the start's dots that match the target on its own.
import ./family { Family }
import ./links { Dot, Links, among, has, max_dots }
import ./network { Move }
import ./puzzle { Puzzle }

// `searched` is the number of graphs that taps can make from the start.
pub type Outcome = solved(List<Move>) | unreachable(searched: Int)

pub fn solve(puzzle: Puzzle) -> Outcome {
  claim if result is :solved(moves) { puzzle.start.after_all(moves) == puzzle.target }
  claim if result is :solved(moves) {
    every move in moves {
      if move is :remove(dot) { not puzzle.target.has_dot(dot) }
    }
  }

  var from_start = Family(puzzle.start.dots, [puzzle.start.links])
  taps = fewest_taps(puzzle, edit from_start) else return :unreachable(from_start.size())

  var moves = taps.map(dot => Move.tap(dot))
  for dot in 0..max_dots {
    if puzzle.start.has_dot(dot) and not puzzle.target.has_dot(dot) { moves.push(:remove(dot)) }
  }

  if puzzle.start.after_all(moves) != puzzle.target { panic("the solution misses the target") }
  :solved(moves)
}

// Each pass adds one layer to one end, so the first meeting is on a shortest path.
fn fewest_taps(puzzle: Puzzle, edit from_start: Family) -> List<Dot>? {
  claim if result is none { from_start.is_exhausted() }

  // Each link that touches a removed dot doubles the number of completions. While they outnumber
  // the frontier, it's cheaper to recognize them by a mask than to list them.
  kept_links = among(puzzle.target.dots)
  free_links = among(puzzle.start.dots).xor(kept_links)
  loop {
    goal = from_start.find_in_frontier(graph => graph.masked(kept_links) == puzzle.target.links)
    if goal is some(graph) { return from_start.taps_to_seed(graph).reversed() }
    if from_start.is_exhausted() { return none }
    if from_start.frontier_size().bit_width() > free_links.count() { break }
    from_start.advance()
  }

  var from_target = Family(puzzle.start.dots, completions(puzzle.target.links, free_links))
  while not from_start.is_exhausted() {
    // The smaller frontier is the cheaper one to advance. If the target's end runs out, the start's
    // still goes on, since only that can show that the reachable graphs have been exhausted.
    if 0 < from_target.frontier_size() < from_start.frontier_size() {
      from_target.advance()
    } else {
      from_start.advance()
    }

    if meeting(from_start, from_target) is some(graph) {
      return from_start.taps_to_seed(graph).reversed() + from_target.taps_to_seed(graph)
    }
  }

  none
}

// Returns a graph that both ends have reached. They hadn't met before, so it's in both frontiers.
fn meeting(a: Family, b: Family) -> Links? {
  if a.frontier_size() > b.frontier_size() { return meeting(b, a) }
  a.find_in_frontier(graph => b.has(graph))
}

// Returns the target with each possible choice of the free links.
fn completions(target: Links, free_links: Links) -> List<Links> {
  var all: List<Links> = [target]
  for a in 0..max_dots {
    for b in 0..a {
      if not has(links.neighbors(free_links, a), b) { continue }
      all.append(all.map(graph => graph.xor(links.link(a, b))))
    }
  }

  all
}
