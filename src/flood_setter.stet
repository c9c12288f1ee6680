// Sets the puzzle that `setter.by_listing` would, in a family that's too large to list.
//
// A flood finds the layer and its new targets, and a replay then orders just enough of them.
import random
import ./chart { Chart }
import ./dials { Dials, State }
import ./family { shard_count, shard_of }
import ./flood { Flood }
import ./graph_set { GraphSet }
import ./links { Dots, Links, among }
import ./network { Network }
import ./rated { Rated, TapCount }
import ./replay { Replay }
import ./setter { NoPuzzle, Request }
import ./skipping
import ./targets as all_targets { part_bits, part_of }
import ./twins { Twins }

// A layer that has new targets, the generator as a listing would have it there, and if they've been
// collected, the settings that leave those targets.
type Candidates { depth: TapCount, rng: random.Rng, settings: List<Dials>? }

// Returns none if the request doesn't suit a flood.
pub fn choose(request: Request, seeds: [Dials]) -> Rated? {
  claim if succeeds and result is some(rated) { request.is_met_by(rated) }

  twins = try Twins.find(request.start, request.kept, max_matches(request.start))
  chart = Chart(request.start)
  var flooded = Flood(chart, seeds)
  var last = try last_candidates(request, twins, chart, edit flooded)
  if last.settings is none {
    // It was a large layer, and it takes another flood to go back to it.
    flooded = Flood(chart, seeds)
    while flooded.depth() < last.depth { flooded.advance(chart) }
    last.settings = new_settings(twins, chart, flooded)
  }

  start = State(request.start.links)
  var order = Replay(chart, flooded.seal(), start, request.batch_size)
  graphs = start.at_each(last.settings else panic("the settings have just been collected"))
  target = pick_as_listed(graphs, last.depth, request.kept, edit order, edit last.rng)
  Rated(request.start, request.kept, target, last.depth)
}

// More than this would cost about as much as listing the family.
fn max_matches(start: Network) -> Int { max(3.pow(start.dots.count_ones()) / 16, 20_000) }

// Floods as far as the layer that's wanted, or else to the end, and returns the last with new
// targets.
fn last_candidates(
  request: Request,
  twins: Twins,
  chart: Chart,
  edit flooded: Flood,
) -> Candidates? {
  claim if succeeds and result is some(last) and request.wanted is some(taps) { last.depth == taps }

  var rng = random.new(request.seed), hardest: Candidates? = none
  loop {
    flooded.advance(chart)
    if flooded.is_exhausted() { break }
    if not flooded.any_in_frontier(chart, setting => is_new(setting, twins, chart, flooded)) {
      continue
    }

    depth = flooded.depth()
    is_wanted = request.wanted == depth
    could_be_last = request.wanted is none and flooded.small_layers.has(depth)
    settings: List<Dials>? = if is_wanted or could_be_last {
      new_settings(twins, chart, flooded)
    } else {
      none
    }

    found = Candidates { depth, rng, settings }
    if is_wanted { return found }
    hardest = found

    // A listing would pick here, among no more targets than the layer has graphs.
    if not skipping.skip_pick(edit rng, flooded.frontier_size()) { return none }
  }

  last = hardest else fail NoPuzzle.taps_change_nothing
  if request.wanted is some(taps) { fail NoPuzzle.wrong_length(taps, last.depth) }
  last
}

fn new_settings(twins: Twins, chart: Chart, flooded: Flood) -> List<Dials> {
  flooded.frontier_where(chart, setting => is_new(setting, twins, chart, flooded))
}

// Whether no earlier layer has the target that this setting leaves.
inline fn is_new(setting: Dials, twins: Twins, chart: Chart, flooded: Flood) -> Bool {
  not twins.any(setting, twin => flooded.has_passed(chart.position(twin)))
}

// Returns the target that `pick_new` would. Its part is in the order of the first graph that leaves
// each target, so only one shard's graphs have to be put in order.
fn pick_as_listed(
  graphs: [State],
  depth: Size,
  kept: Dots,
  edit order: Replay,
  edit rng: random.Rng,
) -> Links {
  kept_links = among(kept)
  var targets = GraphSet(), first_shards = List<u8>()
  for state in graphs {
    position = targets.add(state.links.masked(kept_links))
    first_shards.grow_to(targets.graphs.size, shard_count)
    first_shards[position] = min(first_shards[position], u8(shard_of(state.links)))
  }

  var counts = [[0; shard_count]; 1 << part_bits]
  for position, target in targets.graphs { counts[part_of(target)][first_shards[position]] += 1 }

  part = rng.weighted(counts.map(by_shard => F64(by_shard.sum()))) else panic("no target is new")
  var index = rng.below(counts[part].sum()), shard = 0
  while index >= counts[part][shard] {
    index -= counts[part][shard]
    shard += 1
  }

  finalists = graphs.filter(state => {
    target = state.links.masked(kept_links)
    shard_of(state.links) == shard
      and part_of(target) == part
      and targets.position(target) is some(position)
      and first_shards[position] == shard
  })

  repeats = Set.of(finalists.map(state => state.links)).size - counts[part][shard]
  ordered = order.in_order(finalists, depth, index + 1 + repeats)
  Set.of(ordered.map(state => state.links.masked(kept_links))).keys()[index]
}
