// Why a sweep that doesn't meet the target has tried every graph that could leave it.
part of sweep

spec fn Batch.graph(self, at: Int) -> Links {
  Links { across: @across.get(at) else 0, within: @within.get(at) else 0 }
}

// Whether it's one of the first `end` graphs.
spec fn Batch.has(self, end: Int, graph: Links) -> Bool {
  any at in 0..end { @graph(at) == graph }
}

spec fn Batch.misses(self, dots: Dots, target: Network) -> Bool {
  every at in 0..@size { never_leaves(@graph(at), dots, target) }
}

// Turning one dial.

// Whether a partner's tap and then the dot's make `turned`.
spec fn is_unblocked(turned: Links, graph: Links, dot: Dot, helpers: Dots) -> Bool {
  opaque

  any helper in 0..16 {
    is_partner(graph, dot, helpers, helper) and turned == tap(tap(graph, helper), dot)
  }
}

spec fn has_no_partner(graph: Links, dot: Dot, helpers: Dots) -> Bool {
  opaque

  every helper in 0..16 { not is_partner(graph, dot, helpers, helper) }
}

spec fn Batch.has_turned(self, end: Int, graph: Links, dot: Dot, helpers: Dots) -> Bool {
  @has(end, graph)
    and @has(end, tap(graph, dot))
    and (has_no_partner(graph, dot, helpers)
      or any at in 0..end { is_unblocked(@graph(at), graph, dot, helpers) })
}

proof fn the_highest_partner_unblocks(graph: Links, dot: Dot, helpers: Dots, partner: Dot) {
  spec partners = u64(neighbors(graph, dot) & helpers)

  require partner == 63 - (partners | 1).leading_zeros()

  claim if partners != 0 {
    is_unblocked(tap(tap(graph, partner), dot), graph, dot, helpers)
  }

  claim if partners == 0 { has_no_partner(graph, dot, helpers) }

  common_dots(neighbors(graph, dot), helpers, partner)
}

proof fn common_dots(a: Dots, b: Dots, highest: Dot) {
  require highest == 63 - (u64(a & b) | 1).leading_zeros()
  claim if a & b != 0 { has(a, highest) and has(b, highest) } by bits
  claim if a & b == 0 {
    every dot in 0..16 { not (has(a, dot) and has(b, dot)) }
  } by bits
}

proof fn a_turn_misses_nothing(from: Batch, to: Batch, dots: Dots, dot: Dot, helpers: Dots) {
  require is_split(dots, dot, helpers)
  require every at in 0..from.size { to.has_turned(to.size, from.graph(at), dot, helpers) }
  claim every target: Network {
    if to.misses(helpers, target) { from.misses(dots, target) }
  } by {
    prove every at in 0..from.size { never_leaves(from.graph(at), dots, target) } by {
      splitting.three_graphs_cover_a_dot(from.graph(at), dots, dot, helpers, target)
    }
  }
}

// The last two dials.

spec fn is_pair(pair: Dots, a: Dot, b: Dot) -> Bool {
  a != b and pair == links.only(a) | links.only(b)
}

spec fn whose_turn(first: Dot, second: Dot, step: Int) -> Dot {
  if step % 2 == 0 { first } else { second }
}

// The graph after this many taps on two dots in turn.
spec fn alternated(graph: Links, first: Dot, second: Dot, steps: Int) -> Links {
  if steps <= 0 { return graph }
  tap(alternated(graph, first, second, steps - 1), whose_turn(first, second, steps - 1))
}

proof fn a_pair_is_linked(graph: Links, pair: Dots, a: Dot, b: Dot) {
  require is_pair(pair, a, b)
  claim (neighbors(graph, a) & pair != 0) == is_linked(graph, a, b)

  prove every dots: Dots { (dots & pair != 0) == (has(dots, a) or has(dots, b)) } by bits
}

proof fn a_step_is_noted(noted: u64, are_linked: Bool, step: Int) {
  require 0 <= step < 6

  spec all = if are_linked { u64(0b11_1111) } else { u64(0b1111) }
  claim if (noted | (all & (u64(1) << step))) & 0xff == 0 {
    noted & 0xff == 0 and not are_linked and step >= 4
  } by bits
}

proof fn a_tap_passes_neighbors_on(graph: Links, pair: Dots, a: Dot, b: Dot) {
  require is_pair(pair, a, b)

  spec passed_on = if is_linked(graph, a, b) { ~pair } else { u16(0) }
  claim graph.xor(among(neighbors(graph, a))) == tap(graph, a)
  claim is_linked(graph, b, a) == is_linked(graph, a, b)
  claim is_linked(tap(graph, a), a, b) == is_linked(graph, a, b)
  claim is_linked(tap(graph, a), b, a) == is_linked(graph, a, b)
  claim neighbors(tap(graph, a), a) == neighbors(graph, a)
  claim neighbors(tap(graph, a), b) == neighbors(graph, b) ^ (neighbors(graph, a) & passed_on)

  prove every dot in 0..16 {
    has(passed_on, dot) == (is_linked(graph, a, b) and dot != a and dot != b)
  }

  same_dots(neighbors(tap(graph, a), a), neighbors(graph, a), 0, 0)
  same_dots(neighbors(tap(graph, a), b), neighbors(graph, b), neighbors(graph, a), passed_on)
}

proof fn same_dots(dots: Dots, a: Dots, b: Dots, mask: Dots) {
  require every dot in 0..16 {
    has(dots, dot) == (has(a, dot) != (has(b, dot) and has(mask, dot)))
  }

  claim dots == a ^ (b & mask) by bits
}

proof fn alternating_taps_cover_a_pair(graph: Links, pair: Dots, a: Dot, b: Dot, target: Network) {
  require is_pair(pair, a, b)
  claim if every step in 0..6 {
    if is_linked(graph, a, b) or step < 4 { not leaves(alternated(graph, a, b, step), target) }
  } {
    never_leaves(graph, pair, target)
  } by {
    after_a = tap(graph, a)
    after_b = tap(graph, b)
    after_ba = tap(after_b, a)
    prove alternated(graph, a, b, 0) == graph
    prove alternated(graph, a, b, 2) == tap(after_a, b)
    links.tapping_twice_restores_the_word(after_b, a)
    if is_linked(graph, a, b) {
      splitting.linked_taps_pivot(graph, a, b)
      links.tapping_twice_restores_the_word(after_ba, b)
      prove alternated(graph, a, b, 5) == after_b
      two_graphs_cover_one_dot(after_ba, b, target)
    } else {
      links.unlinked_taps_commute(graph, a, b)
    }

    two_graphs_cover_one_dot(graph, b, target)
    two_graphs_cover_one_dot(after_a, b, target)
    prove is_split(pair, a, links.only(b)) by bits
    prove every dot in 0..16 { has(links.only(b), dot) == (dot == b) } by bits
    splitting.three_graphs_cover_a_dot(graph, pair, a, links.only(b), target)
  }
}

proof fn two_graphs_cover_one_dot(graph: Links, dot: Dot, target: Network) {
  require not leaves(graph, target), not leaves(tap(graph, dot), target)
  claim never_leaves(graph, links.only(dot), target)

  splitting.three_graphs_cover_a_dot(graph, links.only(dot), dot, 0, target)
}
