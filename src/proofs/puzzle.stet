// Why a search over taps alone answers for every order of taps and removals.
part of puzzle

pub proof fn removals_can_come_last(puzzle: Puzzle) {
  claim if puzzle.is_out_of_reach() { puzzle.has_no_solution() }
  claim every taps: Size {
    if not puzzle.takes_at_most(taps - 1) { puzzle.needs_moves(taps + puzzle.removal_count()) }
  }

  prove every moves: List<Move> {
    if puzzle.is_solved_by(moves) {
      puzzle.takes_at_most(Taps { count: moves.size - puzzle.removal_count() }.count)
    }
  } by {
    the_taps_alone_leave_the_same(puzzle.start, moves)
  }
}

pub proof fn no_moves_reach_what_taps_cannot(start: Network, target: Network) {
  require never_leaves(start.links, start.dots, target)
  claim every moves: List<Move> { start.after_playing(moves) != target } by {
    the_taps_alone_leave_the_same(start, moves)
  }
}

pub proof fn moves_add_no_dots(start: Network, moves: [Move]) {
  claim start.after_playing(moves).dots.count_ones() <= start.dots.count_ones()
}

proof fn the_taps_alone_leave_the_same(start: Network, moves: [Move]) {
  spec end = start.after_playing(moves)
  claim every dot in 0..16 {
    if has(end.dots, dot) { has(start.dots, dot) }
  }

  claim can_leave(
    start.links,
    start.dots,
    end,
    moves.size - start.dots.count_ones() + end.dots.count_ones(),
  )

  if moves.last() is some(last) {
    earlier = moves[..moves.size - 1]
    before = start.after_playing(earlier)
    taps = earlier.size - start.dots.count_ones() + before.dots.count_ones()
    the_taps_alone_leave_the_same(start, earlier)
    prove every graph: Links {
      if is_within(start.links, graph, start.dots, taps) and reach.leaves(graph, before) {
        can_leave(
          start.links,
          start.dots,
          end,
          moves.size - start.dots.count_ones() + end.dots.count_ones(),
        )
      }
    } by {
      a_move_is_a_tap_or_a_mask(graph, before, last)
      reach.more_taps_reach_as_far(start.links, graph, start.dots, taps, taps + 1)
      if has(before.dots, last.dot()) {
        reach.routes_go_on(start.links, graph, start.dots, taps, last.dot())
      }
    }
  } else {
    prove is_within(start.links, start.links, start.dots, 0)
  }
}

proof fn a_move_is_a_tap_or_a_mask(graph: Links, before: Network, move: Move) {
  require reach.leaves(graph, before)

  spec after = before.after(move)
  claim if move is :tap(dot) and has(before.dots, dot) {
    reach.leaves(tap(graph, dot), after)
  } else {
    reach.leaves(graph, after)
  }

  claim after.dots.count_ones()
    == before.dots.count_ones() - Int(move is :remove(dot) and has(before.dots, dot))

  dot = move.dot()
  if move is :remove(_) {
    prove after.dots == links.without(before.dots, dot)
    one_dot_fewer(before.dots, dot)
    links.masks_keep_common_links(graph, before.dots)
    links.masks_keep_common_links(graph, after.dots)
    links.links_decide_the_word(graph.masked(among(after.dots)), after.links)
  } else if has(before.dots, dot) {
    links.taps_commute_with_masks(graph, before.dots, dot)
  } else {
    links.tapping_an_absent_dot_does_nothing(before.links, before.dots, dot)
  }
}

proof fn one_dot_fewer(dots: Dots, dot: Dot) {
  claim links.without(dots, dot).count_ones() == dots.count_ones() - Int(has(dots, dot)) by bits
}
