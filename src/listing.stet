// Searches from the start and from the target until the two meet, and lists every graph on the way.
//
// It's the quickest search while the layers are small, and it defines which of several equally
// short solutions is printed.
part proofs/listing

import ./family { Family, default_batch_size }
import ./links { Dot, Links, among, has, is_among, is_linked, max_dots }
import ./puzzle { Puzzle }
import ./reach { Origin, Taps, is_within, leaves, origin_of }

pub const no_limit = Int.max_value()

pub type Ending = met(taps: List<Dot>) | exhausted(from_start: Family) | too_large

// Each pass adds one layer to one end, so the first meeting is on a shortest path. It stops before
// it would tap a frontier of more than `limit` graphs.
pub fn fewest_taps(
  puzzle: Puzzle,
  limit: Int = no_limit,
  batch_size: Size = default_batch_size,
) -> Ending {
  claim if result is :exhausted(family) {
    family.origin == origin_of(puzzle.start) and family.is_exhausted() and puzzle.is_out_of_reach()
  }

  claim if result is :met(taps) {
    not puzzle.is_out_of_reach() and not puzzle.takes_at_most(taps.size - 1)
  }

  claim if result is :met(taps) { puzzle.takes_at_most(taps.size) }

  var from_start = Family.of(puzzle.start)

  // While the completions outnumber the frontier, it's cheaper to recognize them by a mask than to
  // list them.
  kept_links = among(puzzle.target.dots)
  loop {
    // No earlier layer has a goal.
    invariant not puzzle.takes_at_most(from_start.depth - 1)

    goal = from_start.find_in_frontier(graph => graph.masked(kept_links) == puzzle.target.links)
    proof a_goal_is_in_the_frontier(puzzle, from_start.depth)
    if goal is some(graph) {
      taps = from_start.taps_to_seed(graph)
      proof reach.one_seed_is_near(puzzle.start, taps.size)
      return :met(taps.reversed())
    }

    proof an_exhausted_family_has_it_all(puzzle, from_start.depth, from_start.depth)
    if from_start.is_exhausted() { return :exhausted(from_start) }
    if from_start.frontier_size() > limit { return :too_large }
    if outnumbers_completions(from_start.frontier_size(), puzzle) { break }
    from_start.advance(batch_size)
  }

  var from_target = Family(puzzle.start.dots, completions(puzzle.target.links, puzzle.free_links()))
  proof completions_leave_the_target(puzzle, from_target.origin)
  while not from_start.is_exhausted() {
    // The ends haven't met, so a solution takes more taps than they have between them.
    invariant not puzzle.takes_at_most(from_start.depth + from_target.depth)

    // The smaller frontier is the cheaper one to advance. If the target's end runs out, the start's
    // still goes on, since only that can show that the reachable graphs have been exhausted.
    edit smaller = if 0 < from_target.frontier_size() < from_start.frontier_size() {
      from_target
    } else {
      from_start
    }

    if smaller.frontier_size() > limit { return :too_large }
    smaller.advance(batch_size)

    proof the_ends_meet_in_their_frontiers(
      puzzle, from_target.origin, from_start.depth, from_target.depth,
    )
    if meeting(from_start, from_target) is some(graph) {
      (first, second) = (from_start.taps_to_seed(graph), from_target.taps_to_seed(graph))
      proof a_meeting_is_a_solution(puzzle, from_target.origin, graph, first.size, second.size)
      return :met(first.reversed() + second)
    }
  }

  proof an_exhausted_family_has_it_all(
    puzzle,
    from_start.depth,
    from_start.depth + from_target.depth,
  )
  :exhausted(from_start)
}

// Each link that touches a removed dot doubles the number of completions.
pub fn outnumbers_completions(size: Int, puzzle: Puzzle) -> Bool {
  size.bit_width() > puzzle.free_links().count()
}

// Returns a graph that both ends have reached. They hadn't met before, so it's in both frontiers.
fn meeting(a: Family, b: Family) -> Links? {
  claim if result is some(graph) {
    a.origin.is_near(graph, a.depth) and b.origin.is_near(graph, b.depth)
  }

  claim if result is none {
    every graph: Links {
      not (a.origin.is_in_layer(graph, a.depth) and b.origin.is_in_layer(graph, b.depth))
    }
  }

  if a.frontier_size() > b.frontier_size() { return b.find_in_frontier(graph => a.has(graph)) }
  a.find_in_frontier(graph => b.has(graph))
}

// Returns the target with each possible choice of the free links.
pub fn completions(target: Links, free_links: Links) -> List<Links> {
  proved require target.untagged() == target
  claim every graph: Links {
    result.has(graph) == is_completion(graph, target, free_links, 16, 0)
  }

  var all: List<Links> = [target]
  proof the_target_is_the_first_completion(target, free_links)
  for a in 0..max_dots {
    for b in 0..a {
      invariant every graph: Links {
        all.has(graph) == is_completion(graph, target, free_links, a, b)
      }

      proof a_free_link_doubles_the_completions(target, free_links, a, b)
      if not has(links.neighbors(free_links, a), b) { continue }
      all.append(toggled(all, links.link(a, b)))
    }
  }

  all
}

fn toggled(graphs: [Links], link: Links) -> List<Links> {
  claim every graph: Links { result.has(graph) == graphs.has(graph.xor(link)) }

  graphs.map(graph => graph.xor(link))
}
