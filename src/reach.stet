// What taps can make of a graph, in the terms that the searches' claims use. None of this runs.
import ./links { Dot, Dots, Links, has, tap }

// Whether this many taps on these dots, or fewer, can turn one graph into the other.
pub spec fn is_within(from: Links, to: Links, dots: Dots, taps: Int) -> Bool {
  decreases taps

  if taps < 0 { return false }
  from == to or any dot in 0..16 {
    has(dots, dot) and is_within(tap(from, dot), to, dots, taps - 1)
  }
}

// Where a search begins, and which dots it taps.
pub spec data Origin { seeds: List<Links>, dots: Dots }

// Whether the graph is this many taps from a seed, or fewer.
pub spec fn Origin.is_near(self, graph: Links, taps: Int) -> Bool {
  opaque

  any seed in @seeds { is_within(graph, seed, @dots, taps) }
}

pub spec fn Origin.is_in_layer(self, graph: Links, depth: Int) -> Bool {
  @is_near(graph, depth) and not @is_near(graph, depth - 1)
}

pub proof fn only_seeds_take_no_taps(origin: Origin, graph: Links) {
  claim origin.is_near(graph, 0) == origin.seeds.has(graph)
  claim not origin.is_near(graph, -1)
}

pub proof fn near_stays_near(origin: Origin, graph: Links, taps: Int, more: Int) {
  claim if origin.is_near(graph, taps) { taps >= 0 }
  claim if origin.is_near(graph, taps) and taps <= more { origin.is_near(graph, more) }

  prove every seed in origin.seeds {
    if is_within(graph, seed, origin.dots, taps) and taps <= more {
      is_within(graph, seed, origin.dots, more)
    }
  } by {
    more_taps_reach_as_far(graph, seed, origin.dots, taps, more)
  }
}

pub proof fn a_tap_moves_one_layer(origin: Origin, graph: Links, dot: Dot, taps: Int) {
  require has(origin.dots, dot)
  claim if origin.is_near(tap(graph, dot), taps) { origin.is_near(graph, taps + 1) }
  claim if origin.is_near(graph, taps) { origin.is_near(tap(graph, dot), taps + 1) }

  links.tapping_twice_restores_the_word(graph, dot)
}

pub proof fn a_tap_leads_nearer(origin: Origin, graph: Links, taps: Int) {
  require origin.is_near(graph, taps + 1), not origin.is_near(graph, taps), taps >= 0
  claim any dot in 0..16 {
    has(origin.dots, dot) and origin.is_near(tap(graph, dot), taps)
  }
}

pub proof fn more_taps_reach_as_far(from: Links, to: Links, dots: Dots, taps: Int, more: Int) {
  require is_within(from, to, dots, taps), taps <= more
  claim is_within(from, to, dots, more)
  decreases taps

  prove every dot in 0..16 {
    if has(dots, dot) and is_within(tap(from, dot), to, dots, taps - 1) {
      is_within(from, to, dots, more)
    }
  } by {
    more_taps_reach_as_far(tap(from, dot), to, dots, taps - 1, more - 1)
  }
}

pub proof fn routes_join(
  from: Links,
  middle: Links,
  to: Links,
  dots: Dots,
  first: Int,
  second: Int,
) {
  require is_within(from, middle, dots, first), is_within(middle, to, dots, second)
  claim is_within(from, to, dots, first + second)
  decreases first

  if from == middle {
    more_taps_reach_as_far(from, to, dots, second, first + second)
  }

  prove every dot in 0..16 {
    if has(dots, dot) and is_within(tap(from, dot), middle, dots, first - 1) {
      is_within(from, to, dots, first + second)
    }
  } by {
    routes_join(tap(from, dot), middle, to, dots, first - 1, second)
  }
}

pub proof fn routes_reverse(from: Links, to: Links, dots: Dots, taps: Int) {
  require is_within(from, to, dots, taps)
  claim is_within(to, from, dots, taps)
  decreases taps

  prove every dot in 0..16 {
    if has(dots, dot) and is_within(tap(from, dot), to, dots, taps - 1) {
      is_within(to, from, dots, taps)
    }
  } by {
    routes_reverse(tap(from, dot), to, dots, taps - 1)
    links.tapping_twice_restores_the_word(from, dot)
    prove is_within(from, from, dots, 0)
    routes_join(to, tap(from, dot), from, dots, taps - 1, 1)
  }
}

pub proof fn routes_split(from: Links, to: Links, dots: Dots, first: Int, second: Int) {
  require is_within(from, to, dots, first + second), first >= 0, second >= 0
  claim any middle: Links {
    is_within(from, middle, dots, first) and is_within(middle, to, dots, second)
  }

  decreases first

  prove is_within(from, from, dots, first)
  prove is_within(to, to, dots, second)

  if first > 0 {
    prove every dot in 0..16 {
      if has(dots, dot) and is_within(tap(from, dot), to, dots, first + second - 1) {
        any middle: Links {
          is_within(from, middle, dots, first) and is_within(middle, to, dots, second)
        }
      }
    } by {
      routes_split(tap(from, dot), to, dots, first - 1, second)
    }
  }
}
