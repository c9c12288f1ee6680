// The graphs that taps can make from some seeds, found a layer at a time on all cores. Layer n has
// the graphs that are n taps from the nearest seed, and the last layer so far is the frontier.
//
// The graphs are divided among shards by their hash. Each shard first taps some of its frontier
// and sorts the results into an outbox, and then collects what's meant for it from every outbox. A
// thread only edits its own outbox or shard, so there are no locks, and every run is the same.
import parallel
import ./graph_set { GraphSet }
import ./links { Dot, Dots, Links, each_dot, neighbors, only, tap }

const shard_bits = 6
pub const shard_count = 1 << shard_bits

// A set of shards, with a bit for each.
pub type Shards = u64

// How many graphs a shard taps before the results are collected. It keeps the outboxes small.
// Like the hash and the number of shards, it affects the order of a layer, and so what's printed.
pub const default_batch_size = 1024

// The set has the layers in order, and `first..end` is its part of the frontier. A graph's tag is
// one more than the dot whose tap first made it, or 0 for a seed.
type Shard { set: GraphSet, first: Size, end: Size }

type Outbox { by_shard: List<List<Links>> }

pub type Family {
  dots: Dots,
  shards: List<Shard>,

  // The number of the frontier's layer.
  pub readonly depth: Size,
}

// The seeds can only have links among these dots.
pub fn Family.new(dots: Dots, seeds: [Links]) -> Family {
  var outbox = Outbox()
  for seed in seeds { outbox.by_shard[shard_of(seed)].push(seed) }

  shards = List.filled_by(shard_count, index => {
    var set = GraphSet()
    set.add_all(outbox.by_shard[index])
    Shard { first: 0, end: set.graphs.size, set }
  })

  Family { dots, shards, depth: 0 }
}

// The number of graphs that have been found.
pub fn Family.size(self) -> Int { @shards.sum(shard => shard.set.graphs.size) }

pub fn Family.frontier_size(self) -> Int { @shards.sum(shard => shard.frontier().size) }

// No tap led to a new graph, so the family is complete.
pub fn Family.is_exhausted(self) -> Bool { @frontier_size() == 0 }

// Adds the next layer.
pub fn Family.advance(edit self, batch_size: Size = default_batch_size) {
  @advance_shards(u64.max_value(), batch_size)
}

fn Family.advance_shards(edit self, wanted: Shards, batch_size: Size) {
  var outboxes = List.filled_by(shard_count, _ => Outbox()), done = 0
  while @shards.any(shard => shard.frontier().size > done) {
    outboxes.parallel_each((index, edit outbox) => {
      frontier = @shards[index].frontier()
      outbox.fill(@dots, wanted, frontier[min(done, frontier.size)..].first_items(batch_size))
    })

    @shards.parallel_each((index, edit shard) => {
      for outbox in outboxes { shard.set.add_all(outbox.by_shard[index]) }
    })

    done += batch_size
  }

  for edit shard in @shards {
    (shard.first, shard.end) = (shard.end, shard.set.graphs.size)
  }

  @depth += 1
}

pub fn Family.has(self, graph: Links) -> Bool {
  @shards[shard_of(graph)].set.position(graph) is not none
}

pub inline fn Family.each_in_frontier(self, visit: fn(Links)) {
  for shard in @shards {
    for graph in shard.frontier() { visit(graph.untagged()) }
  }
}

// Returns the first graph of the frontier that passes the test.
pub fn Family.find_in_frontier(self, test: pure fn(Links) -> Bool) -> Links? {
  index = try parallel.find_where(@shards, shard => shard.find(test) is not none)
  @shards[index].find(test)
}

// Returns the fewest taps that turn a graph of the family into a seed. A tap undoes itself, so each
// graph's tag leads back a layer.
pub fn Family.taps_to_seed(self, from: Links) -> List<Dot> {
  var taps = List<Dot>(), graph = from
  loop {
    set = @shards[shard_of(graph)].set
    position = set.position(graph) else panic("the graph isn't in the family")
    dot = last_tap(set.graphs[position]) else return taps
    taps.push(dot)
    graph = tap(graph, dot)
  }
}

// Returns what `taps_to_seed` would for a graph of layer `depth`, once the family had advanced that
// far. It leaves out that layer, and the shards of the one before that have none of its neighbors.
pub fn Family.taps_to_seed_from_beyond(
  take self,
  from: Links,
  depth: Size,
  batch_size: Size,
) -> List<Dot> {
  if depth <= @depth { return @taps_to_seed(from) }

  while @depth + 2 < depth { @advance(batch_size) }
  if @depth + 2 == depth {
    var nearby: Shards = 0
    each_dot(@dots, dot => { nearby |= u64(1) << shard_of(tap(from, dot)) })
    @advance_shards(nearby, batch_size)
  }

  dot = @first_tap_into(from, batch_size) else panic("the graph isn't in that layer")
  var taps = @taps_to_seed(tap(from, dot))
  taps.insert(0, dot)
  taps
}

// Returns the dot whose tap would make this graph first, if `advance` added the next layer.
fn Family.first_tap_into(self, graph: Links, batch_size: Size) -> Dot? {
  var ways = List<(Int, Int, Int, Dot)>()
  each_dot(@dots, dot => {
    parent = tap(graph, dot)
    shard = @shards[shard_of(parent)]
    position = shard.set.position(parent) else return
    rank = position - shard.first
    if rank >= 0 and links.has(worth_tapping(shard.set.graphs[position]), dot) {
      ways.push((rank / batch_size, shard_of(parent), rank, dot))
    }
  })

  ways.min().map(way => way.3)
}

fn Shard.frontier(self) -> [Links] { @set.graphs[@first..@end] }

fn Shard.find(self, test: pure fn(Links) -> Bool) -> Links? {
  @frontier().first_where(graph => test(graph.untagged()))?.untagged()
}

fn Outbox.new() -> Outbox {
  Outbox { by_shard: List.filled_by(shard_count, _ => List<Links>()) }
}

fn Outbox.fill(edit self, dots: Dots, wanted: Shards, graphs: [Links]) {
  for edit results in @by_shard { results.clear() }
  for graph in graphs {
    each_dot(dots & worth_tapping(graph), dot => {
      tapped = tap(graph, dot)
      shard = shard_of(tapped)
      if (wanted >> shard) & 1 == 1 { @by_shard[shard].push(tapped.tagged(u8(dot + 1))) }
    })
  }
}

// Leaves out the last tap, which would only go back, and each lower dot that isn't linked to it.
// Those two taps can be made in either order, so the graph that they'd make can also be reached by
// ending on the higher one. The highest tap that leads into a graph is never left out, so no graph
// is missed or found late.
pub inline fn worth_tapping(graph: Links) -> Dots {
  last = last_tap(graph) else return 0xffff
  higher = ~(only(last) | (only(last) - 1))
  higher | neighbors(graph, last)
}

pub inline fn last_tap(graph: Links) -> Dot? {
  if graph.tag() == 0 { none } else { graph.tag() - 1 }
}

pub inline fn shard_of(graph: Links) -> Int { Int(graph_set.hash(graph) >> (64 - shard_bits)) }
