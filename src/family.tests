import random
import ./links { among }
import ./network { Move, Network }
import ./plain
import ./samples

type DotCount = Int where 1 <= it <= 6
type OneToThree = Int where 1 <= it <= 3

// The batches are tiny, so that a layer takes several.
test "each layer is what a plain search finds" (
  seed: u32,
  dot_count: DotCount,
  seed_count: OneToThree,
  batch_size: OneToThree,
) {
  var rng = random.new(seed)
  dots = samples.random_dots(edit rng, dot_count)
  var starts = List<Network>()
  for _ in 0..seed_count { starts.push(samples.random_network(edit rng, dots)) }
  expected = plain.distances(starts.map(plain.unpacked))

  var family = Family(dots, starts.map(start => start.links))
  while not family.is_exhausted() {
    expect family.frontier_size() == expected.count((_, distance) => distance == family.depth)
    family.advance(batch_size)
  }

  expect family.size() == expected.size
  for shard in family.shards {
    for graph in shard.set.graphs {
      expect family.taps_to_seed(graph).size == expected[plain.unpacked(Network(dots, graph))]
    }
  }
}

test "the way back takes one tap for each layer" (seed: u32, depth: OneToThree) {
  var rng = random.new(seed)
  start = samples.random_network(edit rng, 0xffff)
  var family = Family.of(start)
  for _ in 0..depth { family.advance() }

  graph = family.find_in_frontier(_ => true) else panic("a random family of 16 dots ran out early")
  taps = family.taps_to_seed(graph)
  expect taps.size == depth
  expect Network(start.dots, graph).after_all(taps.map(dot => Move.tap(dot))) == start
}

test "a complete graph's family is itself and a star for each dot" {
  var family = Family(0xffff, [among(0xffff)])
  family.advance()
  expect family.frontier_size() == 16
  family.advance()
  expect family.is_exhausted() and family.size() == 17
  expect not family.has(links.no_links)
}

test "a family that's behind finds the same way back" (
  seed: u32,
  depth: OneToThree,
  batch_size: OneToThree,
) {
  var rng = random.new(seed)
  start = samples.random_network(edit rng, 0xffff)
  behind = Family.of(start)
  var family = copy behind
  for _ in 0..depth { family.advance(batch_size) }
  frontier = plain.frontier(family)

  graph = rng.choice(frontier) else panic("a random family of 16 dots ran out early")
  expect behind.taps_to_seed_from_beyond(graph, depth, batch_size) == family.taps_to_seed(graph)
}
