import random
import ./family { Family }
import ./flood { Flood }
import ./matching
import ./plain
import ./samples

type DotCount = Int where 9 <= it <= 10
type Depth = Int where 0 <= it <= 11

test "a replay has a listing's order and taps" (
  seed: u32,
  dot_count: DotCount,
  deepest: Depth,
  batch: samples.Batch,
) {
  var rng = random.new(seed)
  start = samples.random_start(edit rng, dot_count)
  chart = Chart(start)
  var flood = Flood(chart, matching.settings(start, start))
  var family = Family.of(start)
  var settings = flood.frontier(chart), listed: List<Links> = [start.links], depth = 0
  while depth < deepest {
    flood.advance(chart)
    family.advance(batch.graphs)
    if flood.is_exhausted() { break }

    (settings, depth) = (flood.frontier(chart), depth + 1)
    listed = plain.frontier(family)
  }

  states = State(start.links).at_each(settings)
  chosen = rng.choice(states) else panic("the layer is empty")
  var replay = Replay(chart, flood.seal(), State(start.links), batch.graphs)
  expect replay.taps_to_seed(chosen, depth) == family.taps_to_seed(chosen.links)
  expect replay.first(states, depth).links == listed[0]

  shard = shard_of(chosen.links)
  in_shard = states.filter(state => shard_of(state.links) == shard)
  expect replay.in_order(in_shard, depth, in_shard.size).map(state => state.links.untagged())
    == listed.filter(graph => shard_of(graph) == shard)
}
