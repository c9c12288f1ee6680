// Searches from the start and from the target until the two meet, and lists every graph on the way.
//
// It's the quickest search while the layers are small, and it defines which of several equally
// short solutions is printed.
import ./family { Family }
import ./links { Dot, Links, among, has, max_dots }
import ./puzzle { Puzzle }

// Listing up to a frontier of the first size takes well under a millisecond, and up to the second
// about as long as it takes to set up a flood.
pub const costs_little = 1000
pub const costs_a_flood = 30_000

pub type Ending = met(taps: List<Dot>) | exhausted | too_large

// Each pass adds one layer to one end, so the first meeting is on a shortest path. It stops before
// it would tap a frontier of more than `limit` graphs.
pub fn fewest_taps(
  puzzle: Puzzle,
  edit from_start: Family,
  limit: Int,
  batch_size: Size,
) -> Ending {
  claim if result is :exhausted { from_start.is_exhausted() }

  // While the completions outnumber the frontier, it's cheaper to recognize them by a mask than to
  // list them.
  kept_links = among(puzzle.target.dots)
  loop {
    goal = from_start.find_in_frontier(graph => graph.masked(kept_links) == puzzle.target.links)
    if goal is some(graph) { return :met(from_start.taps_to_seed(graph).reversed()) }
    if from_start.is_exhausted() { return :exhausted }
    if from_start.frontier_size() > limit { return :too_large }
    if outnumbers_completions(from_start.frontier_size(), puzzle) { break }
    from_start.advance(batch_size)
  }

  var from_target = Family(puzzle.start.dots, completions(puzzle.target.links, puzzle.free_links()))
  while not from_start.is_exhausted() {
    // The smaller frontier is the cheaper one to advance. If the target's end runs out, the start's
    // still goes on, since only that can show that the reachable graphs have been exhausted.
    edit smaller = if 0 < from_target.frontier_size() < from_start.frontier_size() {
      from_target
    } else {
      from_start
    }

    if smaller.frontier_size() > limit { return :too_large }
    smaller.advance(batch_size)

    if meeting(from_start, from_target) is some(graph) {
      return :met(from_start.taps_to_seed(graph).reversed() + from_target.taps_to_seed(graph))
    }
  }

  :exhausted
}

// Each link that touches a removed dot doubles the number of completions.
pub fn outnumbers_completions(size: Int, puzzle: Puzzle) -> Bool {
  size.bit_width() > puzzle.free_links().count()
}

// Returns a graph that both ends have reached. They hadn't met before, so it's in both frontiers.
fn meeting(a: Family, b: Family) -> Links? {
  if a.frontier_size() > b.frontier_size() { return meeting(b, a) }
  a.find_in_frontier(graph => b.has(graph))
}

// Returns the target with each possible choice of the free links.
pub fn completions(target: Links, free_links: Links) -> List<Links> {
  claim every graph in result { graph.tag() == target.tag() }

  var all: List<Links> = [target]
  for a in 0..max_dots {
    for b in 0..a {
      if not has(links.neighbors(free_links, a), b) { continue }
      all.append(all.map(graph => graph.xor(links.link(a, b))))
    }
  }

  all
}
