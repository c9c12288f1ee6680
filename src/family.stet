// The graphs that taps can make from some seeds, found a layer at a time on all cores. Layer n has
// the graphs that are n taps from the nearest seed, and the last layer so far is the frontier.
//
// The graphs are divided among shards by their hash. Each shard first taps some of its frontier
// and sorts the results into an outbox, and then collects what's meant for it from every outbox. A
// thread only edits its own outbox or shard, so there are no locks, and every run is the same.
part proofs/family

import parallel
import ./graph_set { GraphSet, grew_from, holds }
import ./links { Dot, Dots, Links, each_dot, has, neighbors, only, take_lowest, tap }
import ./network { Network }
import ./reach { Origin, origin_of }

const shard_bits = 6
pub const shard_count = 1 << shard_bits

// A set of shards, with a bit for each.
pub type Shards = u64
const all_shards: Shards = u64.max_value()

// How many graphs a shard taps before the results are collected. It keeps the outboxes small.
// Like the hash and the number of shards, it affects the order of a layer, and so what's printed.
pub const default_batch_size = 1024

// The set has the layers in order, and `first..end` is its part of the frontier. A graph's tag is
// one more than the dot whose tap first made it, or 0 for a seed.
type Shard { set: GraphSet, first: Size, end: Size }
  claim @first <= @end <= @set.graphs.size

type Outbox { by_shard: List<List<Links>> }

pub type Family {
  dots: Dots,
  shards: List<Shard>,

  // The number of the frontier's layer.
  pub readonly depth: Size,
  pub readonly origin: ProofOnly<Origin>,
}
  // It has every graph that's within `depth` taps of a seed, and no other. The frontier is those
  // that take just that many.
  claim @origin.dots == @dots and has_layers(@shards, @origin, @depth)

// The seeds can only have links among these dots.
pub fn Family.new(dots: Dots, seeds: [Links]) -> Family {
  proved require every seed in seeds { seed.untagged() == seed }
  claim result.depth == 0 and result.origin == Origin { seeds, dots }

  var outbox = Outbox()
  for at, seed in seeds {
    invariant outbox.by_shard.size == shard_count
    invariant every index, sent in outbox.by_shard {
      every graph in sent { seeds.has(graph) and shard_of(graph) == index }
    }

    invariant every earlier in 0..at { outbox.has(seeds[earlier]) }

    outbox.by_shard[shard_of(seed)].push(seed)
  }

  shards = List.filled_by(shard_count, index => Shard(outbox.by_shard[index]))
  proof seeds_are_the_first_layer(shards, Origin { seeds, dots })
  Family { dots, shards, depth: 0, origin: proof_only(Origin { seeds, dots }) }
}

pub fn Family.of(start: Network) -> Family {
  claim result.depth == 0 and result.origin == origin_of(start)

  Family(start.dots, [start.links])
}

// The number of graphs that have been found.
pub fn Family.size(self) -> Int { @shards.sum(shard => shard.set.graphs.size) }

pub fn Family.frontier_size(self) -> Int { @shards.sum(shard => shard.frontier().size) }

// No tap led to a new graph, so the family is complete.
pub fn Family.is_exhausted(self) -> Bool {
  claim if result {
    every graph: Links { not @origin.is_in_layer(graph, @depth) }
  }

  @frontier_size() == 0
}

// Adds the next layer.
pub fn Family.advance(edit self, batch_size: Size = default_batch_size) {
  claim @depth == old @depth + 1 and @origin == old @origin

  spec before = @shards
  add_layer(edit @shards, @dots, all_shards, batch_size)
  proof no_graph_is_missed(before, @shards, @origin, @depth)
  @depth += 1
}

// Taps the frontier, and keeps the results that belong in the wanted shards as the new one.
fn add_layer(edit shards: [Shard], dots: Dots, wanted: Shards, batch_size: Size) {
  proved require are_shards(shards)
  claim if wanted == all_shards { is_next_layer(old shards, shards, dots) }

  var outboxes = List.filled_by(shard_count, _ => Outbox()), done = 0
  while shards.any(shard => shard.frontier().size > done) {
    // The shards have gained nothing but the frontier's taps, and have all those of its first
    // graphs.
    invariant are_growing(old shards, shards, dots)
    invariant if wanted == all_shards { have_tapped(old shards, shards, dots, done) }

    outboxes.parallel_each((index, edit outbox) => {
      outbox.fill(dots, wanted, shards[index].batch(done, batch_size))
    })

    spec before = shards
    shards.parallel_each((index, edit shard) => shard.collect(outboxes, index))

    proof a_round_taps_a_batch(old shards, before, shards, outboxes, dots, wanted, done, batch_size)
    done += batch_size
  }

  for edit shard in shards {
    (shard.first, shard.end) = (shard.end, shard.set.graphs.size)
  }
}

pub fn Family.has(self, graph: Links) -> Bool {
  claim result == @origin.is_near(graph.untagged(), @depth)
  claim never panics
  claim terminates

  @shards[shard_of(graph)].set.position(graph) is not none
}

// Returns a shard's part of the frontier, with the graphs' tags.
pub fn Family.frontier_in(self, shard: Size) -> [Links] {
  require shard < shard_count
  claim every entry in result { @origin.is_in_layer(entry.untagged(), @depth) }
  claim every graph: Links {
    if @origin.is_in_layer(graph, @depth) and shard_of(graph) == shard {
      any entry in result { entry.untagged() == graph }
    }
  }

  @shards[shard].frontier()
}

// Returns the first graph of the frontier that passes the test.
pub fn Family.find_in_frontier(self, test: pure fn(Links) -> Bool) -> Links? {
  claim if result is some(found) { @origin.is_in_layer(found, @depth) and test(found) }
  claim if result is none {
    every graph: Links {
      if @origin.is_in_layer(graph, @depth) { not test(graph) }
    }
  }

  index = try parallel.find_where(@shards, shard => shard.find(test) is not none)
  @shards[index].find(test)
}

// Returns the fewest taps that turn a graph of the family into a seed.
pub fn Family.taps_to_seed(self, from: Links) -> List<Dot> {
  claim if @origin.is_near(from, @depth) { result.size <= @depth }
  claim if @origin.is_near(from, @depth) { @origin.is_near(from, result.size) }

  follow_tags(@shards, from)
}

// A tap undoes itself, so each graph's tag leads back a layer.
fn follow_tags(shards: [Shard], from: Links) -> List<Dot> {
  claim every origin: Origin, depth: Size {
    if has_layers(shards, origin, depth) and origin.is_near(from, depth) {
      result.size <= depth and origin.is_near(from, result.size)
    }
  }

  var taps = List<Dot>(), graph = from
  loop {
    invariant every origin: Origin, depth: Size {
      if has_layers(shards, origin, depth) and origin.is_near(from, depth) {
        taps.size <= depth and origin.is_near(graph, depth - taps.size)
      }
    }

    invariant every origin: Origin, depth: Size, rest: Size {
      if has_layers(shards, origin, depth)
          and origin.is_near(from, depth)
          and origin.is_near(graph, rest) {
        origin.is_near(from, taps.size + rest)
      }
    }

    set = shards[shard_of(graph)].set
    position = set.position(graph) else panic("the graph isn't in the family")
    prove every origin: Origin, depth: Size {
      if has_layers(shards, origin, depth) and origin.is_near(from, depth) {
        set.graphs[position].untagged() == graph and leads_back(set.graphs[position], origin)
      }
    } by {
      reach.near_stays_near(origin, graph, depth - taps.size, depth)
    }

    dot = last_tap(set.graphs[position]) else return taps
    prove every origin: Origin, depth: Size, rest: Size {
      if has_layers(shards, origin, depth)
          and origin.is_near(from, depth)
          and origin.is_near(tap(graph, dot), rest) {
        origin.is_near(from, taps.size + 1 + rest)
      }
    } by {
      reach.a_tap_moves_one_layer(origin, graph, dot, rest)
    }

    taps.push(dot)
    graph = tap(graph, dot)
  }
}

// Returns what `taps_to_seed` would for a graph of layer `depth`, once the family had advanced that
// far. It leaves out that layer, and the shards of the one before that have none of its neighbors.
pub fn Family.taps_to_seed_from_beyond(
  take self,
  from: Links,
  depth: Size,
  batch_size: Size,
) -> List<Dot> {
  if depth <= @depth { return @taps_to_seed(from) }

  while @depth + 2 < depth { @advance(batch_size) }

  // With part of a layer, the shards are no longer a Family.
  (dots, is_two_short) = (@dots, @depth + 2 == depth)
  var shards = take @shards
  if is_two_short {
    var nearby: Shards = 0
    each_dot(dots, dot => { nearby |= u64(1) << shard_of(tap(from, dot)) })
    add_layer(edit shards, dots, nearby, batch_size)
  }

  dot = first_tap_into(shards, dots, from, batch_size) else panic("the graph isn't in that layer")
  var taps = follow_tags(shards, tap(from, dot))
  taps.insert(0, dot)
  taps
}

// Returns the dot whose tap would make this graph first, if `advance` added the next layer.
fn first_tap_into(shards: [Shard], dots: Dots, graph: Links, batch_size: Size) -> Dot? {
  var ways = List<(Int, Int, Int, Dot)>()
  each_dot(dots, dot => {
    parent = tap(graph, dot)
    shard = shards[shard_of(parent)]
    position = shard.set.position(parent) else return
    rank = position - shard.first
    if rank >= 0 and has(worth_tapping(shard.set.graphs[position]), dot) {
      ways.push((rank / batch_size, shard_of(parent), rank, dot))
    }
  })

  ways.min().map(way => way.3)
}

fn Shard.new(seeds: [Links]) -> Shard {
  claim result.first == 0 and result.end == result.set.graphs.size
  claim every graph in result.set.graphs { seeds.has(graph) }
  claim every seed in seeds { holds(result.set.graphs, seed) }

  var set = GraphSet()
  set.add_all(seeds)
  Shard { first: 0, end: set.graphs.size, set }
}

fn Shard.frontier(self) -> [Links] { @set.graphs[@first..@end] }

// Returns the next graphs to tap, once this many of the frontier have been.
fn Shard.batch(self, done: Size, size: Size) -> [Links] {
  frontier = @frontier()
  frontier[min(done, frontier.size)..].first_items(size)
}

fn Shard.collect(edit self, outboxes: [Outbox], index: Size) {
  claim @has_collected(old self, outboxes, index)

  for outbox in outboxes { @set.add_all(outbox.by_shard[index]) }
}

fn Shard.find(self, test: pure fn(Links) -> Bool) -> Links? {
  @frontier().first_where(graph => test(graph.untagged()))?.untagged()
}

fn Outbox.new() -> Outbox {
  claim result.by_shard.size == shard_count
  claim every sent in result.by_shard { sent.is_empty() }

  Outbox { by_shard: List.filled_by(shard_count, _ => List<Links>()) }
}

fn Outbox.fill(edit self, dots: Dots, wanted: Shards, graphs: [Links]) {
  proved require @by_shard.size == shard_count
  claim @has_taps_of(graphs, dots, wanted)

  for edit results in @by_shard { results.clear() }
  for at, graph in graphs {
    invariant @has_only_taps_of(graphs, dots)
    invariant if wanted == all_shards {
      every earlier in 0..at { @has_each_tap(graphs[earlier], dots, 0) }
    }

    var rest = dots & worth_tapping(graph)
    while rest != 0 {
      invariant @has_only_taps_of(graphs, dots)
      invariant every dot in 0..16 {
        if has(rest, dot) { has(dots, dot) }
      }

      invariant if wanted == all_shards { @has_each_tap(graph, dots, rest) }

      dot = take_lowest(edit rest)
      made = child(graph, dot)
      shard = shard_of(made)
      if (wanted >> shard) & 1 == 1 { @by_shard[shard].push(made) }
    }
  }
}

inline fn child(graph: Links, dot: Dot) -> Links { tap(graph, dot).tagged(u8(dot + 1)) }

// Leaves out the last tap, which would only go back, and each lower dot that isn't linked to it.
// Those two taps can be made in either order, so the graph that they'd make can also be reached by
// ending on the higher one. The highest tap that leads into a graph is never left out, so no graph
// is missed or found late, as `skipped_taps_are_made_anyway` proves.
pub inline fn worth_tapping(graph: Links) -> Dots {
  claim every dot in 0..16 { has(result, dot) != is_skipped(graph, dot) }

  last = last_tap(graph) else return 0xffff
  higher = ~(only(last) | (only(last) - 1))
  proof links.taps_ignore_tags(graph, last)
  prove every dot in 0..16 { has(higher, dot) == (dot > last) } by bits
  higher | neighbors(graph, last)
}

pub inline fn last_tap(graph: Links) -> Dot? {
  if graph.tag() == 0 { none } else { graph.tag() - 1 }
}

pub inline fn shard_of(graph: Links) -> Int {
  claim 0 <= result < shard_count

  Int(graph_set.hash(graph) >> (64 - shard_bits))
}
