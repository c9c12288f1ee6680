// Why a sweep can finish with one dot before it goes on to the others. None of this runs.
//
// Whatever taps on a dot and some helpers can make of a graph, taps on the helpers alone can make
// of one of three: the graph itself, the graph after a tap on the dot, or the graph after a tap on
// a linked helper and then on the dot. It doesn't matter which helper. (This is Bouchet's theorem.)
import ./links { Dot, Dots, Links, has, is_linked, tap }
import ./network { Network }
import ./reach { Taps, can_leave, is_within, leaves, never_leaves }

// Whether `dots` is the helpers and one more dot.
pub spec fn is_split(dots: Dots, dot: Dot, helpers: Dots) -> Bool {
  not has(helpers, dot)
    and every other in 0..16 { has(dots, other) == (other == dot or has(helpers, other)) }
}

pub proof fn three_graphs_cover_a_dot(
  graph: Links,
  dots: Dots,
  dot: Dot,
  helpers: Dots,
  target: Network,
) {
  require is_split(dots, dot, helpers)
  require never_leaves(graph, helpers, target), never_leaves(tap(graph, dot), helpers, target)
  require (every helper in 0..16 { not is_partner(graph, dot, helpers, helper) })
    or any helper in 0..16 {
      is_partner(graph, dot, helpers, helper)
        and never_leaves(tap(tap(graph, helper), dot), helpers, target)
    }

  claim never_leaves(graph, dots, target)

  prove every one in 0..16, other in 0..16 {
    if is_partner(graph, dot, helpers, one)
        and is_partner(graph, dot, helpers, other)
        and never_leaves(tap(tap(graph, one), dot), helpers, target) {
      never_leaves(tap(tap(graph, other), dot), helpers, target)
    }
  } by {
    any_partner_will_do(graph, dot, helpers, target, one, other)
  }

  prove every taps: Taps, end: Links {
    if is_within(graph, end, dots, taps.count) { not leaves(end, target) }
  } by {
    every_route_misses(graph, end, dots, dot, helpers, target, taps.count)
  }
}

pub spec fn is_partner(graph: Links, dot: Dot, helpers: Dots, helper: Dot) -> Bool {
  has(helpers, helper) and is_linked(graph, dot, helper)
}

pub proof fn no_taps_leave_the_graph(graph: Links, dots: Dots, target: Network) {
  claim if never_leaves(graph, dots, target) { not leaves(graph, target) }
  claim if dots == 0 and not leaves(graph, target) { never_leaves(graph, dots, target) }

  prove is_within(graph, graph, dots, Taps { count: 0 }.count)
}

spec fn all_three_miss(graph: Links, dot: Dot, helpers: Dots, target: Network) -> Bool {
  never_leaves(graph, helpers, target)
    and never_leaves(tap(graph, dot), helpers, target)
    and every helper in 0..16 {
      if is_partner(graph, dot, helpers, helper) {
        never_leaves(tap(tap(graph, helper), dot), helpers, target)
      }
    }
}

proof fn every_route_misses(
  graph: Links,
  end: Links,
  dots: Dots,
  dot: Dot,
  helpers: Dots,
  target: Network,
  taps: Int,
) {
  require is_split(dots, dot, helpers), all_three_miss(graph, dot, helpers, target)
  require is_within(graph, end, dots, taps)
  claim not leaves(end, target)
  decreases taps

  no_taps_leave_the_graph(graph, helpers, target)
  prove every next in 0..16 {
    if has(dots, next) and is_within(tap(graph, next), end, dots, taps - 1) {
      not leaves(end, target)
    }
  } by {
    if next == dot {
      tapping_the_dot_keeps_the_three(graph, dot, helpers, target)
    } else if is_linked(graph, dot, next) {
      tapping_a_partner_keeps_the_three(graph, dot, helpers, target, next)
    } else {
      tapping_another_helper_keeps_the_three(graph, dot, helpers, target, next)
    }

    every_route_misses(tap(graph, next), end, dots, dot, helpers, target, taps - 1)
  }
}

proof fn tapping_the_dot_keeps_the_three(graph: Links, dot: Dot, helpers: Dots, target: Network) {
  require all_three_miss(graph, dot, helpers, target)
  claim all_three_miss(tap(graph, dot), dot, helpers, target)

  links.tapping_twice_restores_the_word(graph, dot)
  prove every helper in 0..16 {
    if is_partner(tap(graph, dot), dot, helpers, helper) {
      never_leaves(tap(tap(tap(graph, dot), helper), dot), helpers, target)
    }
  } by {
    prove is_partner(graph, dot, helpers, helper)
    linked_taps_pivot(graph, dot, helper)
    reach.a_tap_keeps_the_target_out_of_reach(tap(tap(graph, helper), dot), helpers, target, helper)
  }
}

proof fn tapping_a_partner_keeps_the_three(
  graph: Links,
  dot: Dot,
  helpers: Dots,
  target: Network,
  partner: Dot,
) {
  require all_three_miss(graph, dot, helpers, target), is_partner(graph, dot, helpers, partner)
  claim all_three_miss(tap(graph, partner), dot, helpers, target)

  reach.a_tap_keeps_the_target_out_of_reach(graph, helpers, target, partner)
  links.tapping_twice_restores_the_word(graph, partner)
  prove every helper in 0..16 {
    if is_partner(tap(graph, partner), dot, helpers, helper) {
      never_leaves(tap(tap(tap(graph, partner), helper), dot), helpers, target)
    }
  } by {
    any_partner_will_do(tap(graph, partner), dot, helpers, target, partner, helper)
  }
}

proof fn tapping_another_helper_keeps_the_three(
  graph: Links,
  dot: Dot,
  helpers: Dots,
  target: Network,
  other: Dot,
) {
  require all_three_miss(graph, dot, helpers, target)
  require has(helpers, other), other != dot, not is_linked(graph, dot, other)
  claim all_three_miss(tap(graph, other), dot, helpers, target)

  reach.a_tap_keeps_the_target_out_of_reach(tap(graph, dot), helpers, target, other)
  links.unlinked_taps_commute(graph, dot, other)
  prove every helper in 0..16 {
    if is_partner(tap(graph, other), dot, helpers, helper) {
      never_leaves(tap(tap(tap(graph, other), helper), dot), helpers, target)
    }
  } by {
    prove is_partner(graph, dot, helpers, helper)
    third = tap(tap(graph, helper), dot)
    reach.a_tap_keeps_the_target_out_of_reach(third, helpers, target, other)
    if is_linked(graph, helper, other) {
      taps_along_a_path(graph, other, helper, dot)
      reach.a_tap_keeps_the_target_out_of_reach(tap(third, other), helpers, target, helper)
    } else {
      links.unlinked_taps_commute(graph, helper, other)
      links.unlinked_taps_commute(tap(graph, helper), dot, other)
    }
  }
}

proof fn any_partner_will_do(
  graph: Links,
  dot: Dot,
  helpers: Dots,
  target: Network,
  one: Dot,
  other: Dot,
) {
  require is_partner(graph, dot, helpers, one), is_partner(graph, dot, helpers, other)
  require never_leaves(tap(tap(graph, one), dot), helpers, target)
  claim never_leaves(tap(tap(graph, other), dot), helpers, target)

  if one == other { return }
  third = tap(tap(graph, one), dot)
  taps_by_two_partners(graph, dot, one, other)
  reach.a_tap_keeps_the_target_out_of_reach(third, helpers, target, other)
  reach.a_tap_keeps_the_target_out_of_reach(tap(third, other), helpers, target, one)
  reach.a_tap_keeps_the_target_out_of_reach(tap(tap(graph, other), dot), helpers, target, other)
}

// Runs of taps that give the same word.

pub proof fn linked_taps_pivot(graph: Links, a: Dot, b: Dot) {
  require is_linked(graph, a, b)
  claim tap(tap(tap(graph, a), b), a) == tap(tap(tap(graph, b), a), b)

  left = tap(tap(tap(graph, a), b), a)
  right = tap(tap(tap(graph, b), a), b)
  links.links_go_both_ways(graph)
  prove every x in 0..16, y in 0..16 { is_linked(left, x, y) == is_linked(right, x, y) }
  links.links_decide_the_word(left, right)
}

proof fn taps_along_a_path(graph: Links, a: Dot, b: Dot, c: Dot) {
  require is_linked(graph, a, b), is_linked(graph, b, c), not is_linked(graph, a, c), a != c
  claim tap(tap(tap(graph, a), b), c) == tap(tap(tap(tap(graph, b), c), a), b)

  left = tap(tap(tap(graph, a), b), c)
  right = tap(tap(tap(tap(graph, b), c), a), b)
  links.links_go_both_ways(graph)
  prove every x in 0..16, y in 0..16 { is_linked(left, x, y) == is_linked(right, x, y) }
  links.links_decide_the_word(left, right)
}

proof fn taps_by_two_partners(graph: Links, dot: Dot, a: Dot, b: Dot) {
  require is_linked(graph, dot, a), is_linked(graph, dot, b), a != b
  claim tap(tap(tap(graph, b), dot), b) == tap(tap(tap(tap(graph, a), dot), b), a)

  left = tap(tap(tap(graph, b), dot), b)
  right = tap(tap(tap(tap(graph, a), dot), b), a)
  links.links_go_both_ways(graph)
  prove every x in 0..16, y in 0..16 { is_linked(left, x, y) == is_linked(right, x, y) }
  links.links_decide_the_word(left, right)
}
