// Why a family's layers have every graph that they should, and no other.
part of family

// What the shards hold.

spec fn are_shards(shards: [Shard]) -> Bool {
  shards.size == shard_count and every shard in shards {
    shard.first <= shard.end and shard.end == shard.set.graphs.size
  }
}

spec fn is_stored(shards: [Shard], graph: Links) -> Bool {
  shards.size == shard_count and holds(shards[shard_of(graph)].set.graphs, graph)
}

spec fn has_layers(shards: [Shard], origin: Origin, depth: Int) -> Bool {
  are_shards(shards)
    and (every index, shard in shards {
      every at, entry in shard.set.graphs {
        shard_of(entry) == index
          and leads_back(entry, origin)
          and origin.is_near(entry.untagged(), depth)
          and origin.is_near(entry.untagged(), depth - 1) == (at < shard.first)
      }
    })
    and every graph: Links {
      if origin.is_near(graph, depth) { graph.untagged() == graph and is_stored(shards, graph) }
    }
}

// Whether the entry's tag names a tap that leads to the layer before, unless it's a seed.
spec fn leads_back(entry: Links, origin: Origin) -> Bool {
  graph = entry.untagged()
  if entry.tag() == 0 { return origin.is_near(graph, 0) }
  dot = Int(entry.tag()) - 1
  dot < 16 and has(origin.dots, dot) and every taps: Size {
    if origin.is_near(graph, taps) { taps > 0 and origin.is_near(tap(graph, dot), taps - 1) }
  }
}

// What the code does to them.

spec fn Outbox.has(self, graph: Links) -> Bool {
  @by_shard.size == shard_count and @by_shard[shard_of(graph)].has(graph)
}

spec fn is_skipped(entry: Links, dot: Dot) -> Bool {
  last = Int(entry.tag()) - 1
  dot <= last < 16 and not links.is_linked(entry.untagged(), last, dot)
}

spec fn is_child(made: Links, graph: Links, dots: Dots) -> Bool {
  any dot in 0..16 { has(dots, dot) and made == child(graph, dot) }
}

spec fn Outbox.has_only_taps_of(self, graphs: [Links], dots: Dots) -> Bool {
  @by_shard.size == shard_count and every index, sent in @by_shard {
    every made in sent {
      shard_of(made) == index and any graph in graphs { is_child(made, graph, dots) }
    }
  }
}

spec fn Outbox.has_each_tap(self, graph: Links, dots: Dots, except: Dots) -> Bool {
  every dot in 0..16 {
    if has(dots, dot) and not is_skipped(graph, dot) and not has(except, dot) {
      @has(child(graph, dot))
    }
  }
}

spec fn Outbox.has_taps_of(self, graphs: [Links], dots: Dots, wanted: Shards) -> Bool {
  @has_only_taps_of(graphs, dots)
    and if wanted == all_shards {
      every graph in graphs { @has_each_tap(graph, dots, 0) }
    }
}

spec fn Shard.has_collected(self, before: Shard, outboxes: [Outbox], index: Int) -> Bool {
  (was, now) = (before.set.graphs, @set.graphs)
  @first == before.first
    and @end == before.end
    and was.size <= now.size
    and (every at in 0..was.size { now[at] == was[at] })
    and (every outbox in outboxes { 0 <= index < outbox.by_shard.size })
    and (every at in was.size..now.size {
      any outbox in outboxes { outbox.by_shard[index].has(now[at]) }
    })
    and (every outbox in outboxes {
      every made in outbox.by_shard[index] { holds(now, made) }
    })
}

spec fn is_from_frontier(made: Links, shards: [Shard], dots: Dots) -> Bool {
  any shard in shards {
    any at in shard.first..shard.set.graphs.size { is_child(made, shard.set.graphs[at], dots) }
  }
}

// Whether all that's been added to the shards came from tapping the frontier.
spec fn have_only_taps(before: [Shard], after: [Shard], dots: Dots) -> Bool {
  before.size == shard_count and after.size == shard_count and every index in 0..shard_count {
    before[index].set.graphs.size <= after[index].set.graphs.size
      and (every at in 0..before[index].set.graphs.size {
        after[index].set.graphs[at] == before[index].set.graphs[at]
      })
      and every at in before[index].set.graphs.size..after[index].set.graphs.size {
        shard_of(after[index].set.graphs[at]) == index
          and is_from_frontier(after[index].set.graphs[at], before, dots)
      }
  }
}

spec fn are_growing(before: [Shard], after: [Shard], dots: Dots) -> Bool {
  have_only_taps(before, after, dots) and every index in 0..shard_count {
    after[index].first == before[index].first and after[index].end == before[index].end
  }
}

spec fn is_tapped(graph: Links, shards: [Shard], dots: Dots) -> Bool {
  every dot in 0..16 {
    if has(dots, dot) and not is_skipped(graph, dot) { is_stored(shards, child(graph, dot)) }
  }
}

// Whether this many of each shard's frontier have been tapped.
spec fn have_tapped(before: [Shard], after: [Shard], dots: Dots, done: Int) -> Bool {
  every shard in before {
    every at in shard.first..shard.set.graphs.size {
      if at < shard.first + done { is_tapped(shard.set.graphs[at], after, dots) }
    }
  }
}

spec fn is_next_layer(before: [Shard], after: [Shard], dots: Dots) -> Bool {
  are_shards(after)
    and have_only_taps(before, after, dots)
    and (every index in 0..shard_count { after[index].first == before[index].set.graphs.size })
    and every shard in before {
      every at in shard.first..shard.set.graphs.size {
        is_tapped(shard.set.graphs[at], after, dots)
      }
    }
}

proof fn a_round_taps_a_batch(
  first: [Shard],
  before: [Shard],
  after: [Shard],
  outboxes: [Outbox],
  dots: Dots,
  wanted: Shards,
  done: Size,
  batch_size: Size,
) {
  require are_shards(first), are_growing(first, before, dots)
  require after.size == shard_count, outboxes.size == shard_count
  require if wanted == all_shards { have_tapped(first, before, dots, done) }
  require every index in 0..shard_count {
    outboxes[index].has_taps_of(before[index].batch(done, batch_size), dots, wanted)
  }

  require every index in 0..shard_count {
    after[index].has_collected(before[index], outboxes, index)
  }

  claim are_growing(first, after, dots)
  claim if wanted == all_shards { have_tapped(first, after, dots, done + batch_size) }

  prove every index in 0..shard_count {
    every at in before[index].set.graphs.size..after[index].set.graphs.size {
      shard_of(after[index].set.graphs[at]) == index
        and is_from_frontier(after[index].set.graphs[at], first, dots)
    }
  } by {
    made = after[index].set.graphs[at]
    prove every source in 0..shard_count {
      if outboxes[source].by_shard[index].has(made) {
        shard_of(made) == index and is_from_frontier(made, first, dots)
      }
    } by {
      batch_is_in_frontier(first[source], before[source], done, batch_size)
    }
  }

  prove every graph: Links {
    if is_stored(before, graph) { is_stored(after, graph) }
  }

  prove every index in 0..shard_count {
    every at in first[index].first..first[index].set.graphs.size {
      if wanted == all_shards and at < first[index].first + done + batch_size {
        is_tapped(first[index].set.graphs[at], after, dots)
      }
    }
  } by {
    graph = first[index].set.graphs[at]
    if at >= first[index].first + done {
      prove before[index].batch(done, batch_size)[at - first[index].first - done] == graph
      prove outboxes[index].has_each_tap(graph, dots, 0)
    }
  }
}

proof fn batch_is_in_frontier(first: Shard, now: Shard, done: Size, batch_size: Size) {
  require now.first == first.first, now.end == first.end, first.end == first.set.graphs.size
  require every at in 0..first.end { now.set.graphs[at] == first.set.graphs[at] }
  claim every graph in now.batch(done, batch_size) {
    any at in first.first..first.set.graphs.size { first.set.graphs[at] == graph }
  }
}

// Why that makes the layers.

proof fn seeds_are_the_first_layer(shards: [Shard], origin: Origin) {
  require are_shards(shards)
  require every seed in origin.seeds { seed.untagged() == seed and is_stored(shards, seed) }
  require every index, shard in shards {
    shard.first == 0
      and every entry in shard.set.graphs { origin.seeds.has(entry) and shard_of(entry) == index }
  }

  claim has_layers(shards, origin, 0)

  prove every graph: Links {
    origin.is_near(graph, 0) == origin.seeds.has(graph) and not origin.is_near(graph, -1)
  }
}

proof fn a_child_is_a_tap(entry: Links, dot: Dot) {
  claim child(entry, dot).untagged() == tap(entry.untagged(), dot)
  claim child(entry, dot).tag() == dot + 1
}

proof fn tags_are_not_stored(shards: [Shard], graph: Links) {
  claim is_stored(shards, graph.untagged()) == is_stored(shards, graph)
}

proof fn no_graph_is_missed(before: [Shard], after: [Shard], origin: Origin, depth: Size) {
  require has_layers(before, origin, depth), is_next_layer(before, after, origin.dots)
  claim has_layers(after, origin, depth + 1)

  prove every index in 0..shard_count {
    every at, entry in after[index].set.graphs {
      shard_of(entry) == index
        and leads_back(entry, origin)
        and origin.is_near(entry.untagged(), depth + 1)
        and origin.is_near(entry.untagged(), depth) == (at < after[index].first)
    }
  } by {
    if at < before[index].set.graphs.size {
      prove entry == before[index].set.graphs[at]
      reach.near_stays_near(origin, entry.untagged(), depth, depth + 1)
    } else {
      a_new_entry_is_not_older(before, after, origin, depth, index, at)
      a_new_entry_is_in_the_next_layer(before, origin, depth, entry)
    }
  }

  prove every graph: Links {
    if origin.is_near(graph, depth + 1) { graph.untagged() == graph and is_stored(after, graph) }
  } by {
    if not origin.is_near(graph, depth) {
      prove every dot in 0..16 {
        if has(origin.dots, dot) and origin.is_near(tap(graph, dot), depth) {
          graph.untagged() == graph and is_stored(after, graph)
        }
      } by {
        skipped_taps_are_made_anyway(before, after, origin, depth, tap(graph, dot), dot)
        links.tapping_twice_restores_the_word(graph, dot)
        links.taps_ignore_tags(tap(graph, dot), dot)
      }
    }
  }
}

proof fn older_graphs_are_kept(
  before: [Shard],
  after: [Shard],
  origin: Origin,
  depth: Size,
  graph: Links,
) {
  require has_layers(before, origin, depth), have_only_taps(before, after, origin.dots)
  require origin.is_near(graph, depth)
  claim graph.untagged() == graph and is_stored(after, graph)

  prove is_stored(before, graph)
}

proof fn a_new_entry_is_not_older(
  before: [Shard],
  after: [Shard],
  origin: Origin,
  depth: Size,
  index: Int,
  at: Int,
) {
  require has_layers(before, origin, depth), have_only_taps(before, after, origin.dots)
  require 0 <= index < shard_count,
    before[index].set.graphs.size <= at < after[index].set.graphs.size
  claim not origin.is_near(after[index].set.graphs[at].untagged(), depth)

  entry = after[index].set.graphs[at]
  tags_are_not_stored(before, entry)
  prove every earlier in 0..before[index].set.graphs.size {
    before[index].set.graphs[earlier].untagged() != entry.untagged()
  } by {
    prove before[index].set.graphs[earlier] == after[index].set.graphs[earlier]
  }
}

proof fn a_new_entry_is_in_the_next_layer(
  before: [Shard],
  origin: Origin,
  depth: Size,
  entry: Links,
) {
  require has_layers(before, origin, depth), is_from_frontier(entry, before, origin.dots)
  require not origin.is_near(entry.untagged(), depth)
  claim origin.is_near(entry.untagged(), depth + 1) and leads_back(entry, origin)

  prove every parent: Links, dot: Dot {
    if origin.is_near(parent.untagged(), depth)
        and has(origin.dots, dot)
        and entry == child(parent, dot) {
      origin.is_near(entry.untagged(), depth + 1) and leads_back(entry, origin)
    }
  } by {
    a_child_leads_back(parent, dot, origin, depth)
  }
}

proof fn a_child_leads_back(parent: Links, dot: Dot, origin: Origin, depth: Size) {
  require origin.is_near(parent.untagged(), depth), has(origin.dots, dot)
  require not origin.is_near(child(parent, dot).untagged(), depth)
  claim origin.is_near(child(parent, dot).untagged(), depth + 1)
  claim leads_back(child(parent, dot), origin)

  graph = child(parent, dot).untagged()
  a_child_is_a_tap(parent, dot)
  reach.a_tap_moves_one_layer(origin, parent.untagged(), dot, depth)
  links.tapping_twice_restores_the_word(parent.untagged(), dot)
  prove every taps: Size {
    if origin.is_near(graph, taps) { taps > 0 and origin.is_near(tap(graph, dot), taps - 1) }
  } by {
    reach.near_stays_near(origin, graph, taps, depth)
    reach.near_stays_near(origin, parent.untagged(), depth, taps - 1)
  }
}

// The argument for `worth_tapping`. A tap that's skipped commutes with the higher one that made the
// graph, so its result is also that higher tap on another graph, and so on up to one that's made.
proof fn skipped_taps_are_made_anyway(
  before: [Shard],
  after: [Shard],
  origin: Origin,
  depth: Size,
  graph: Links,
  dot: Dot,
) {
  require has_layers(before, origin, depth), is_next_layer(before, after, origin.dots)
  require origin.is_near(graph, depth), has(origin.dots, dot)
  claim is_stored(after, tap(graph, dot))
  decreases 16 - dot

  if origin.is_near(tap(graph, dot), depth) {
    older_graphs_are_kept(before, after, origin, depth, tap(graph, dot))
    return
  }

  reach.a_tap_moves_one_layer(origin, graph, dot, depth - 1)
  shard = before[shard_of(graph)]
  prove every at, entry in shard.set.graphs {
    if entry.untagged() == graph { is_stored(after, tap(graph, dot)) }
  } by {
    prove at >= shard.first and leads_back(entry, origin)
    if not is_skipped(entry, dot) {
      a_child_is_a_tap(entry, dot)
      tags_are_not_stored(after, child(entry, dot))
    } else {
      last = Int(entry.tag()) - 1
      reach.near_stays_near(origin, tap(graph, last), depth - 1, depth)
      other = tap(tap(graph, last), dot)
      reach.a_tap_moves_one_layer(origin, tap(graph, last), dot, depth - 1)
      skipped_taps_are_made_anyway(before, after, origin, depth, other, last)
      links.unlinked_taps_commute(graph, last, dot)
      links.tapping_twice_restores_the_word(tap(graph, dot), last)
    }
  }
}
