// Why each target is new in the first layer that leaves it.
part of targets

// Whether a graph that's within this many taps leaves these links on the kept dots.
pub spec fn is_left(target: Links, origin: Origin, kept: Dots, taps: Int) -> Bool {
  any graph: Links {
    origin.is_near(graph, taps) and graph.masked(among(kept)) == target
  }
}

// Whether it takes just this many taps to leave them.
pub spec fn is_first_left(target: Links, origin: Origin, kept: Dots, taps: Int) -> Bool {
  is_left(target, origin, kept, taps) and not is_left(target, origin, kept, taps - 1)
}

// Whether it has every target that takes this many taps or fewer, and no other.
pub spec fn Targets.has_seen(self, origin: Origin, taps: Int) -> Bool {
  have_seen(@parts, origin, @kept, taps)
}

// Whether the last layer added this target.
pub spec fn Targets.is_new(self, target: Links) -> Bool {
  any part in @parts {
    any at in part.first_new..part.targets.graphs.size { part.targets.graphs[at] == target }
  }
}

// Whether each target is in its own part.
pub spec fn Targets.is_divided(self) -> Bool {
  every index, part in @parts {
    every target in part.targets.graphs { part_of(target) == index }
  }
}

spec fn have_seen(parts: [Part], origin: Origin, kept: Dots, taps: Int) -> Bool {
  parts.size == 1 << part_bits
    and (every index, part in parts {
      every target in part.targets.graphs {
        part_of(target) == index and is_left(target, origin, kept, taps)
      }
    })
    and every target: Links {
      if is_left(target, origin, kept, taps) {
        holds(parts[part_of(target)].targets.graphs, target)
      }
    }
}

// Whether the target belongs in another part, or is in this one, or is waiting to be added.
spec fn Part.covers(self, batch: [Links], index: Int, target: Links) -> Bool {
  part_of(target) != index or holds(@targets.graphs, target) or batch.has(target)
}

// Whether all that's been added, or is waiting, belongs in this part and is left by this layer.
spec fn Part.is_adding(
  self,
  before: Part,
  batch: [Links],
  index: Int,
  origin: Origin,
  kept: Dots,
  depth: Int,
) -> Bool {
  (was, now) = (before.targets.graphs, @targets.graphs)
  @first_new == was.size
    and was.size <= now.size
    and (every at in 0..was.size { now[at] == was[at] })
    and (every at in was.size..now.size {
      part_of(now[at]) == index and is_left(now[at], origin, kept, depth)
    })
    and every target in batch {
      part_of(target) == index and is_left(target, origin, kept, depth)
    }
}

spec fn Part.has_added(
  self,
  before: Part,
  index: Int,
  origin: Origin,
  kept: Dots,
  depth: Int,
) -> Bool {
  @is_adding(before, [], index, origin, kept, depth) and every graph: Links {
    if origin.is_in_layer(graph, depth) { @covers([], index, graph.masked(among(kept))) }
  }
}

proof fn no_target_is_nearer_than_a_seed(parts: [Part], origin: Origin, kept: Dots) {
  require parts.size == 1 << part_bits, every part in parts { part.targets.graphs.is_empty() }
  claim have_seen(parts, origin, kept, -1)

  prove every graph: Links { not origin.is_near(graph, -1) }
}

proof fn each_target_is_seen_in_its_first_layer(
  before: [Part],
  after: [Part],
  origin: Origin,
  kept: Dots,
  depth: Size,
) {
  require have_seen(before, origin, kept, depth - 1), after.size == before.size
  require every index, part in after { part.has_added(before[index], index, origin, kept, depth) }
  claim have_seen(after, origin, kept, depth)
  claim every index, part in after {
    every at in part.first_new..part.targets.graphs.size {
      is_left(part.targets.graphs[at], origin, kept, depth)
        and not is_left(part.targets.graphs[at], origin, kept, depth - 1)
    }
  } by {
    prove not holds(before[index].targets.graphs, part.targets.graphs[at])
  }

  claim every target: Links {
    if is_first_left(target, origin, kept, depth) {
      any part in after {
        any at in part.first_new..part.targets.graphs.size { part.targets.graphs[at] == target }
      }
    }
  } by {
    if is_first_left(target, origin, kept, depth) {
      part = after[part_of(target)]
      a_target_has_no_tag(target, origin, kept, depth)
      prove holds(part.targets.graphs, target)
      prove every at, found in part.targets.graphs {
        if found.untagged() == target { found == target and at >= part.first_new }
      } by {
        a_target_has_no_tag(found, origin, kept, depth)
      }
    }
  }

  prove every target: Links {
    if is_left(target, origin, kept, depth - 1) { is_left(target, origin, kept, depth) }
  } by {
    a_target_stays_left(target, origin, kept, depth - 1, depth)
  }

  prove every graph: Links {
    if origin.is_near(graph, depth) {
      holds(after[part_of(graph.masked(among(kept)))].targets.graphs, graph.masked(among(kept)))
    }
  }
}

proof fn a_target_has_no_tag(target: Links, origin: Origin, kept: Dots, taps: Int) {
  claim if is_left(target, origin, kept, taps) { target.untagged() == target }
}

pub proof fn a_target_stays_left(target: Links, origin: Origin, kept: Dots, taps: Int, more: Int) {
  claim if is_left(target, origin, kept, taps) and taps <= more {
    is_left(target, origin, kept, more)
  }

  prove every graph: Links {
    if origin.is_near(graph, taps) and taps <= more { origin.is_near(graph, more) }
  } by {
    reach.near_stays_near(origin, graph, taps, more)
  }
}
