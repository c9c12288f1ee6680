// What taps can make of a graph, in the terms that the searches' claims use. None of this runs.
import ./links { Dot, Dots, Links, among, has, tap }
import ./network { Network }

// Whether this many taps on these dots, or fewer, can turn one graph into the other.
pub spec fn is_within(from: Links, to: Links, dots: Dots, taps: Int) -> Bool {
  decreases taps

  if taps < 0 { return false }
  from == to or any dot in 0..16 {
    has(dots, dot) and is_within(tap(from, dot), to, dots, taps - 1)
  }
}

// Whether removing the dots that the target lacks would leave just the target.
pub spec fn leaves(graph: Links, target: Network) -> Bool {
  graph.masked(among(target.dots)) == target.links
}

// Whether this many taps on these dots, or fewer, can make a graph that leaves the target.
pub spec fn can_leave(from: Links, dots: Dots, target: Network, taps: Int) -> Bool {
  any end: Links { is_within(from, end, dots, taps) and leaves(end, target) }
}

// A number of taps, which unlike an Int has no limit.
pub spec data Taps { count: Int }

pub spec fn is_reachable(from: Links, to: Links, dots: Dots) -> Bool {
  any taps: Taps { is_within(from, to, dots, taps.count) }
}

// Whether no number of taps on these dots makes a graph that leaves the target.
pub spec fn never_leaves(from: Links, dots: Dots, target: Network) -> Bool {
  every taps: Taps { not can_leave(from, dots, target, taps.count) }
}

// Where a search begins, and which dots it taps.
pub spec data Origin { seeds: List<Links>, dots: Dots }

// Where a search from a puzzle's start begins.
pub spec fn origin_of(start: Network) -> Origin {
  Origin { seeds: [start.links], dots: start.dots }
}

// Whether the graph is this many taps from a seed, or fewer.
pub spec fn Origin.is_near(self, graph: Links, taps: Int) -> Bool {
  opaque

  any seed in @seeds { is_within(graph, seed, @dots, taps) }
}

pub spec fn Origin.is_in_layer(self, graph: Links, depth: Int) -> Bool {
  @is_near(graph, depth) and not @is_near(graph, depth - 1)
}

pub proof fn only_seeds_take_no_taps(origin: Origin, graph: Links) {
  claim origin.is_near(graph, 0) == origin.seeds.has(graph)
  claim not origin.is_near(graph, -1)
}

pub proof fn near_stays_near(origin: Origin, graph: Links, taps: Int, more: Int) {
  claim if origin.is_near(graph, taps) { taps >= 0 }
  claim if origin.is_near(graph, taps) and taps <= more { origin.is_near(graph, more) }

  prove every seed in origin.seeds {
    if is_within(graph, seed, origin.dots, taps) and taps <= more {
      is_within(graph, seed, origin.dots, more)
    }
  } by {
    more_taps_reach_as_far(graph, seed, origin.dots, taps, more)
  }
}

pub proof fn a_tap_moves_one_layer(origin: Origin, graph: Links, dot: Dot, taps: Int) {
  require has(origin.dots, dot)
  claim if origin.is_near(tap(graph, dot), taps) { origin.is_near(graph, taps + 1) }
  claim if origin.is_near(graph, taps) { origin.is_near(tap(graph, dot), taps + 1) }

  links.tapping_twice_restores_the_word(graph, dot)
}

pub proof fn a_tap_leads_nearer(origin: Origin, graph: Links, taps: Int) {
  require origin.is_near(graph, taps + 1), not origin.is_near(graph, taps), taps >= 0
  claim any dot in 0..16 {
    has(origin.dots, dot) and origin.is_near(tap(graph, dot), taps)
  }
}

pub proof fn more_taps_reach_as_far(from: Links, to: Links, dots: Dots, taps: Int, more: Int) {
  require is_within(from, to, dots, taps), taps <= more
  claim is_within(from, to, dots, more)
  decreases taps

  prove every dot in 0..16 {
    if has(dots, dot) and is_within(tap(from, dot), to, dots, taps - 1) {
      is_within(from, to, dots, more)
    }
  } by {
    more_taps_reach_as_far(tap(from, dot), to, dots, taps - 1, more - 1)
  }
}

pub proof fn routes_join(
  from: Links,
  middle: Links,
  to: Links,
  dots: Dots,
  first: Int,
  second: Int,
) {
  require is_within(from, middle, dots, first), is_within(middle, to, dots, second)
  claim is_within(from, to, dots, first + second)
  decreases first

  if from == middle {
    more_taps_reach_as_far(from, to, dots, second, first + second)
  }

  prove every dot in 0..16 {
    if has(dots, dot) and is_within(tap(from, dot), middle, dots, first - 1) {
      is_within(from, to, dots, first + second)
    }
  } by {
    routes_join(tap(from, dot), middle, to, dots, first - 1, second)
  }
}

pub proof fn routes_reverse(from: Links, to: Links, dots: Dots, taps: Int) {
  require is_within(from, to, dots, taps)
  claim is_within(to, from, dots, taps)
  decreases taps

  prove every dot in 0..16 {
    if has(dots, dot) and is_within(tap(from, dot), to, dots, taps - 1) {
      is_within(to, from, dots, taps)
    }
  } by {
    routes_reverse(tap(from, dot), to, dots, taps - 1)
    links.tapping_twice_restores_the_word(from, dot)
    routes_join(to, tap(from, dot), from, dots, taps - 1, 1)
  }
}

pub proof fn routes_split(from: Links, to: Links, dots: Dots, first: Int, second: Int) {
  require is_within(from, to, dots, first + second), first >= 0, second >= 0
  claim any middle: Links {
    is_within(from, middle, dots, first) and is_within(middle, to, dots, second)
  }

  decreases first

  if first > 0 {
    prove every dot in 0..16 {
      if has(dots, dot) and is_within(tap(from, dot), to, dots, first + second - 1) {
        any middle: Links {
          is_within(from, middle, dots, first) and is_within(middle, to, dots, second)
        }
      }
    } by {
      routes_split(tap(from, dot), to, dots, first - 1, second)
    }
  }
}

pub proof fn routes_stay_among(from: Links, to: Links, dots: Dots, taps: Int) {
  require is_within(from, to, dots, taps), links.is_among(from, dots)
  claim links.is_among(to, dots)
  decreases taps

  prove every dot in 0..16 {
    if has(dots, dot) and is_within(tap(from, dot), to, dots, taps - 1) { links.is_among(to, dots) }
  } by {
    links.taps_stay_among(from, dots, dot)
    routes_stay_among(tap(from, dot), to, dots, taps - 1)
  }
}

pub proof fn more_taps_leave_as_much(
  from: Links,
  dots: Dots,
  target: Network,
  taps: Int,
  more: Int,
) {
  claim if can_leave(from, dots, target, taps) and taps <= more {
    can_leave(from, dots, target, more)
  }

  prove every end: Links {
    if is_within(from, end, dots, taps) and taps <= more { is_within(from, end, dots, more) }
  } by {
    more_taps_reach_as_far(from, end, dots, taps, more)
  }
}

pub proof fn one_seed_is_near(start: Network, taps: Int) {
  claim every graph: Links {
    origin_of(start).is_near(graph, taps) == is_within(start.links, graph, start.dots, taps)
  } by {
    if is_within(start.links, graph, start.dots, taps) {
      routes_reverse(start.links, graph, start.dots, taps)
    }
  }
}

pub proof fn an_empty_layer_is_the_last(origin: Origin, depth: Int, graph: Links, taps: Int) {
  require depth >= 0, every other: Links { not origin.is_in_layer(other, depth) }
  require origin.is_near(graph, taps)
  claim origin.is_near(graph, depth - 1)
  decreases taps

  near_stays_near(origin, graph, taps, depth)
  if taps <= depth { return }
  if origin.is_near(graph, taps - 1) {
    an_empty_layer_is_the_last(origin, depth, graph, taps - 1)
    return
  }

  a_tap_leads_nearer(origin, graph, taps - 1)
  prove every dot in 0..16 {
    if has(origin.dots, dot) and origin.is_near(tap(graph, dot), taps - 1) {
      origin.is_near(graph, depth)
    }
  } by {
    an_empty_layer_is_the_last(origin, depth, tap(graph, dot), taps - 1)
    a_tap_moves_one_layer(origin, graph, dot, depth - 1)
  }
}

pub proof fn a_tap_keeps_the_target_out_of_reach(
  graph: Links,
  dots: Dots,
  target: Network,
  dot: Dot,
) {
  require has(dots, dot)
  claim never_leaves(tap(graph, dot), dots, target) == never_leaves(graph, dots, target)

  links.tapping_twice_restores_the_word(graph, dot)
  prove every taps: Taps {
    if can_leave(tap(graph, dot), dots, target, taps.count) {
      can_leave(graph, dots, target, Taps { count: taps.count + 1 }.count)
    }
  }

  prove every taps: Taps {
    if can_leave(graph, dots, target, taps.count) {
      can_leave(tap(graph, dot), dots, target, Taps { count: taps.count + 1 }.count)
    }
  }
}

pub proof fn routes_go_on(from: Links, to: Links, dots: Dots, taps: Int, dot: Dot) {
  require is_within(from, to, dots, taps), has(dots, dot)
  claim is_within(from, tap(to, dot), dots, taps + 1)

  routes_join(from, to, tap(to, dot), dots, taps, 1)
}

pub proof fn absent_dots_add_nothing(start: Network, end: Links) {
  require is_reachable(start.links, end, 0xffff)
  claim is_reachable(start.links, end, start.dots)

  prove every taps: Taps {
    if is_within(start.links, end, 0xffff, taps.count) {
      is_within(start.links, end, start.dots, taps.count)
    }
  } by {
    routes_skip_absent_dots(start.links, end, start.dots, taps.count)
  }
}

proof fn routes_skip_absent_dots(from: Links, to: Links, dots: Dots, taps: Int) {
  require is_within(from, to, 0xffff, taps), links.is_among(from, dots)
  claim is_within(from, to, dots, taps)
  decreases taps

  prove every dot in 0..16 {
    if is_within(tap(from, dot), to, 0xffff, taps - 1) { is_within(from, to, dots, taps) }
  } by {
    links.taps_stay_among(from, dots, dot)
    routes_skip_absent_dots(tap(from, dot), to, dots, taps - 1)
    if not has(dots, dot) {
      links.tapping_an_absent_dot_does_nothing(from, dots, dot)
      more_taps_reach_as_far(from, to, dots, taps - 1, taps)
    }
  }
}
