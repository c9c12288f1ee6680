// The graphs that taps can make from some seeds, found a layer at a time on all cores. Layer n has
// the graphs that are n taps from the nearest seed, and the last layer so far is the frontier.
//
// The graphs are divided among shards by their hash. Each shard first taps some of its frontier
// and sorts the results into an outbox, and then collects what's meant for it from every outbox. A
// thread only edits its own outbox or shard, so there are no locks, and every run is the same.
import parallel
import ./graph_set { GraphSet }
import ./links { Dot, Dots, Links, each_dot, has, max_dots, tap }

const shard_bits = 6
const shard_count = 1 << shard_bits

// How many graphs a shard taps before the results are collected. It keeps the outboxes small.
const default_batch_size = 1024

// Layer n is the part of the set from layer_bounds[n] up to layer_bounds[n + 1].
type Shard { set: GraphSet, layer_bounds: List<Size> }

type Outbox { by_shard: List<List<Links>> }

pub type Family {
  dots: Dots,
  shards: List<Shard>,

  // The number of the frontier's layer.
  pub readonly depth: Size,
}

// The seeds can only have links among these dots.
pub fn Family.new(dots: Dots, seeds: [Links]) -> Family {
  var outbox = Outbox()
  for seed in seeds { outbox.post(seed) }

  shards = List.filled_by(shard_count, index => {
    var set = GraphSet()
    set.add_all(outbox.by_shard[index])
    Shard { layer_bounds: [0, set.graphs.size], set }
  })

  Family { dots, shards, depth: 0 }
}

// The number of graphs that have been found.
pub fn Family.size(self) -> Int { @shards.sum(shard => shard.set.graphs.size) }

pub fn Family.frontier_size(self) -> Int { @shards.sum(shard => shard.layer(@depth).size) }

// No tap led to a new graph, so the family is complete.
pub fn Family.is_exhausted(self) -> Bool { @frontier_size() == 0 }

// Adds the next layer.
pub fn Family.advance(edit self, batch_size: Size = default_batch_size) {
  var outboxes = List.filled_by(shard_count, _ => Outbox()), done = 0
  while @shards.any(shard => shard.layer(@depth).size > done) {
    outboxes.parallel_each((index, edit outbox) => {
      frontier = @shards[index].layer(@depth)
      outbox.fill(@dots, frontier[min(done, frontier.size)..].first_items(batch_size))
    })

    @shards.parallel_each((index, edit shard) => {
      for outbox in outboxes { shard.set.add_all(outbox.by_shard[index]) }
    })

    done += batch_size
  }

  for edit shard in @shards { shard.layer_bounds.push(shard.set.graphs.size) }
  @depth += 1
}

// Returns the graph's layer, or none if it hasn't been found.
pub fn Family.distance(self, graph: Links) -> Size? {
  shard = @shards[shard_of(graph)]
  position = try shard.set.position(graph)
  shard.layer_bounds.partition_point(bound => bound <= position) - 1
}

// Returns the first graph of the frontier that passes the test.
pub fn Family.find_in_frontier(self, test: pure fn(Links) -> Bool) -> Links? {
  shard = @shards[try parallel.find_where(@shards, each_one => each_one.layer(@depth).any(test))]
  shard.layer(@depth).first_where(test)
}

// Returns the fewest taps that turn a graph of the family into a seed. A tap undoes itself, so the
// way back is found by trying each, and no graph has to remember where it came from.
pub fn Family.taps_to_seed(self, from: Links) -> List<Dot> {
  var taps = List<Dot>(), graph = from
  for layer in reverse 0..(@distance(from) else panic("the graph isn't in the family")) {
    dot = @tap_into(layer, graph) else panic("a graph has no way back to the layer before it")
    taps.push(dot)
    graph = tap(graph, dot)
  }

  taps
}

fn Family.tap_into(self, layer: Size, graph: Links) -> Dot? {
  for dot in 0..max_dots {
    if has(@dots, dot) and @distance(tap(graph, dot)) == layer { return dot }
  }

  none
}

fn Shard.layer(self, number: Size) -> [Links] {
  @set.graphs[@layer_bounds[number]..@layer_bounds[number + 1]]
}

fn Outbox.new() -> Outbox {
  Outbox { by_shard: List.filled_by(shard_count, _ => List<Links>()) }
}

fn Outbox.fill(edit self, dots: Dots, graphs: [Links]) {
  for edit results in @by_shard { results.clear() }
  for graph in graphs { each_dot(dots, dot => @post(tap(graph, dot))) }
}

inline fn Outbox.post(edit self, graph: Links) { @by_shard[shard_of(graph)].push(graph) }

inline fn shard_of(graph: Links) -> Int { Int(graph_set.hash(graph) >> (64 - shard_bits)) }
