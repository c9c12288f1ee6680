// Why the first meeting is on a shortest path, and why there's none if a listing runs out.
part of listing

// Whether the graph differs from the target in none but the free links that come before a-b.
spec fn is_completion(graph: Links, target: Links, free_links: Links, a: Int, b: Int) -> Bool {
  opaque

  graph.untagged() == graph and every x in 0..16, y in 0..16 {
    if y < x and is_linked(graph, x, y) != is_linked(target, x, y) {
      is_linked(free_links, x, y) and (x < a or (x == a and y < b))
    }
  }
}

proof fn the_target_is_the_first_completion(target: Links, free_links: Links) {
  require target.untagged() == target
  claim every graph: Links {
    is_completion(graph, target, free_links, 0, 0) == (graph == target)
  } by {
    links.links_decide_the_word(graph, target)
  }
}

proof fn a_free_link_doubles_the_completions(target: Links, free_links: Links, a: Dot, b: Dot) {
  require b < a
  claim every graph: Links {
    is_completion(graph, target, free_links, a, b + 1)
      == (is_completion(graph, target, free_links, a, b)
        or (is_linked(free_links, a, b)
          and is_completion(graph.xor(links.link(a, b)), target, free_links, a, b)))
  } by {
    links.xor_toggles_one_link(graph, a, b)
  }
}

// Whether the seeds are all the graphs on the start's dots that leave the target.
spec fn is_goal_of(origin: Origin, puzzle: Puzzle) -> Bool {
  origin.dots == puzzle.start.dots and every graph: Links {
    origin.seeds.has(graph) == (is_among(graph, puzzle.start.dots) and leaves(graph, puzzle.target))
  }
}

proof fn completions_leave_the_target(puzzle: Puzzle, origin: Origin) {
  require origin.dots == puzzle.start.dots
  require every graph: Links {
    origin.seeds.has(graph) == is_completion(graph, puzzle.target.links, puzzle.free_links(), 16, 0)
  }

  claim is_goal_of(origin, puzzle)

  prove every graph: Links {
    origin.seeds.has(graph) == (is_among(graph, puzzle.start.dots) and leaves(graph, puzzle.target))
  } by {
    a_completion_leaves_the_target(puzzle, graph)
  }
}

proof fn a_completion_leaves_the_target(puzzle: Puzzle, graph: Links) {
  claim is_completion(graph, puzzle.target.links, puzzle.free_links(), 16, 0)
    == (is_among(graph, puzzle.start.dots) and leaves(graph, puzzle.target))

  (dots, kept, target) = (puzzle.start.dots, puzzle.target.dots, puzzle.target.links)
  prove every dot in 0..16 {
    if has(kept, dot) { has(dots, dot) }
  }

  links.among_means_linked_only_there(graph, dots)
  links.masks_keep_common_links(graph, kept)
  links.links_decide_the_word(graph.masked(among(kept)), target)
  links.links_go_both_ways(graph)
  links.links_go_both_ways(target)
  links.xor_toggles_links(among(dots), among(kept))
}

proof fn a_goal_is_in_the_frontier(puzzle: Puzzle, depth: Int) {
  require not puzzle.takes_at_most(depth - 1)
  claim puzzle.takes_at_most(depth) == any graph: Links {
    origin_of(puzzle.start).is_in_layer(graph, depth) and leaves(graph, puzzle.target)
  }

  reach.one_seed_is_near(puzzle.start, depth - 1)
}

proof fn an_exhausted_family_has_it_all(puzzle: Puzzle, depth: Size, taps: Int) {
  require depth <= taps, not puzzle.takes_at_most(taps)
  claim if every graph: Links { not origin_of(puzzle.start).is_in_layer(graph, depth) } {
    puzzle.is_out_of_reach()
  } by {
    (start, dots) = (puzzle.start.links, puzzle.start.dots)
    reach.more_taps_leave_as_much(start, dots, puzzle.target, depth - 1, taps)
    reach.one_seed_is_near(puzzle.start, depth - 1)
    prove every many: Taps, end: Links {
      if is_within(start, end, dots, many.count) { is_within(start, end, dots, depth - 1) }
    } by {
      reach.an_empty_layer_is_the_last(origin_of(puzzle.start), depth, end, many.count)
    }
  }
}

// A solution that takes just `first + second` taps passes through both of those layers.
proof fn the_ends_meet_in_their_frontiers(puzzle: Puzzle, goal: Origin, first: Size, second: Size) {
  require is_goal_of(goal, puzzle), not puzzle.takes_at_most(first + second - 1)
  claim every graph: Links {
    if origin_of(puzzle.start).is_near(graph, first) and goal.is_near(graph, second) {
      puzzle.takes_at_most(first + second)
    }
  }

  claim if puzzle.takes_at_most(first + second) {
    any graph: Links {
      origin_of(puzzle.start).is_in_layer(graph, first) and goal.is_in_layer(graph, second)
    }
  } by {
    (start, dots) = (puzzle.start.links, puzzle.start.dots)
    reach.one_seed_is_near(puzzle.start, first)
    prove every end: Links {
      if is_within(start, end, dots, first + second) and leaves(end, puzzle.target) {
        any graph: Links {
          origin_of(puzzle.start).is_near(graph, first) and goal.is_near(graph, second)
        }
      }
    } by {
      reach.routes_stay_among(start, end, dots, first + second)
      reach.routes_split(start, end, dots, first, second)
    }

    prove every graph: Links {
      if origin_of(puzzle.start).is_near(graph, first) and goal.is_near(graph, second) {
        origin_of(puzzle.start).is_in_layer(graph, first) and goal.is_in_layer(graph, second)
      }
    } by {
      a_meeting_is_a_solution(puzzle, goal, graph, first - 1, second)
    }
  }
}

proof fn a_meeting_is_a_solution(
  puzzle: Puzzle,
  goal: Origin,
  graph: Links,
  first: Int,
  second: Int,
) {
  require is_goal_of(goal, puzzle)
  claim if origin_of(puzzle.start).is_near(graph, first) and goal.is_near(graph, second) {
    puzzle.takes_at_most(first + second)
  } by {
    (start, dots) = (puzzle.start.links, puzzle.start.dots)
    reach.one_seed_is_near(puzzle.start, first)
    prove every seed in goal.seeds {
      if is_within(graph, seed, dots, second) { puzzle.takes_at_most(first + second) }
    } by {
      reach.routes_join(start, graph, seed, dots, first, second)
      prove goal.seeds.has(seed)
    }
  }
}
