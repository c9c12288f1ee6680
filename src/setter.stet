// Chooses a target for a starting network, so that the puzzle takes a given number of taps.
//
// A seed has to keep setting the same puzzle, and `by_listing` defines which. `by_flooding` makes
// the same choice in a large family, without listing it.
import random
import ./chart { Chart }
import ./dials { Dials, State }
import ./family { Family, default_batch_size, shard_count, shard_of }
import ./flood { Flood }
import ./graph_set { GraphSet }
import ./links { Dots, Links, among }
import ./listing
import ./network { Network }
import ./plan
import ./rated { Rated, TapCount, a_new_target_takes_that_many_taps }
import ./replay { BatchSize, Replay }
import ./targets { Targets, part_bits, part_of }
import ./twins { Twins }

pub type NoPuzzle = taps_change_nothing | wrong_length(wanted: TapCount, most: TapCount)

data Request { start: Network, kept: Dots, wanted: TapCount?, seed: u64, batch_size: BatchSize }
  where kept & ~start.dots == 0

spec fn Request.has_dots_of(self, rated: Rated) -> Bool {
  rated.puzzle.start == @start and rated.puzzle.target.dots == @kept
}

spec fn Request.is_met_by(self, rated: Rated) -> Bool {
  @has_dots_of(rated) and if @wanted is some(taps) { rated.taps == taps }
}

// Picks at random among the targets on the kept dots that take exactly `wanted` taps, or if that's
// none, among those that take the most.
pub fn choose(start: Network, kept: Dots, wanted: TapCount?, seed: u64) -> Rated {
  require kept & ~start.dots == 0
  claim if succeeds {
    result.puzzle.start == start and result.puzzle.target.dots == kept
  }

  claim if succeeds and wanted is some(taps) { result.taps == taps }

  // A listed puzzle takes the taps that it says. That a flooded one does too is only tested.
  claim if succeeds and by_flooding never called { result.is_right() }
  claim if start.dots.count_ones() < 9 { by_flooding never called }

  request = Request { start, kept, wanted, seed, batch_size: default_batch_size }
  if by_listing(request, plan.setting_limit(wanted)) is some(rated) { return rated }
  if plan.flood_seeds(start) is some(seeds) and by_flooding(request, seeds) is some(rated) {
    return rated
  }

  by_listing(request, listing.no_limit) else panic("no frontier is that large")
}

// Returns none before it would tap a frontier of more than `limit` graphs.
fn by_listing(request: Request, limit: Int) -> Rated? {
  claim if succeeds and result is some(rated) { request.is_met_by(rated) and rated.is_right() }

  var rng = random.new(request.seed), hardest: Rated? = none
  var family = Family.of(request.start)
  var seen = Targets(request.kept)
  while not family.is_exhausted() {
    // It has seen every target that takes fewer taps, so one that's new takes just this many.
    invariant seen.kept == request.kept and seen.has_seen(family.origin, family.depth - 1)
    invariant if hardest is some(rated) { request.has_dots_of(rated) and rated.is_right() }

    seen.add_frontier(family)
    if family.depth > 0 and seen.pick_new(edit rng) is some(target) {
      proof a_new_target_takes_that_many_taps(request.start, request.kept, target, family.depth)
      hardest = Rated(request.start, request.kept, target, family.depth)
      if request.wanted == family.depth { return hardest }
    }

    // With few dots kept, every possible target may have turned up already.
    if seen.size().bit_width() > among(request.kept).count() { break }

    if family.frontier_size() > limit { return none }
    family.advance(request.batch_size)
  }

  rated = hardest else fail NoPuzzle.taps_change_nothing
  if request.wanted is some(taps) { fail NoPuzzle.wrong_length(taps, rated.taps) }
  rated
}

// A layer that has new targets, the generator as a listing would have it there, and if they've been
// collected, the settings that leave those targets.
type Candidates { depth: TapCount, rng: random.Rng, settings: List<Dials>? }

// Returns none if the request doesn't suit a flood.
fn by_flooding(request: Request, seeds: [Dials]) -> Rated? {
  claim if succeeds and result is some(rated) { request.is_met_by(rated) }

  twins = try Twins.find(request.start, request.kept, max_matches(request.start))
  map = Chart(request.start)
  var flooded = Flood(map, seeds)
  var last = try last_candidates(request, twins, map, edit flooded)
  if last.settings is none {
    // It was a large layer, and it takes another flood to go back to it.
    flooded = Flood(map, seeds)
    while flooded.depth() < last.depth { flooded.advance(map) }
    last.settings = new_settings(twins, map, flooded)
  }

  start = State(request.start.links)
  var order = Replay(map, flooded.seal(), start, request.batch_size)
  graphs = start.at_each(last.settings else panic("the settings have just been collected"))
  target = pick_as_listed(graphs, last.depth, request.kept, edit order, edit last.rng)
  Rated(request.start, request.kept, target, last.depth)
}

// More than this would cost about as much as listing the family.
fn max_matches(start: Network) -> Int { max(3.pow(start.dots.count_ones()) / 16, 20_000) }

// Floods as far as the layer that's wanted, or else to the end, and returns the last with new
// targets.
fn last_candidates(request: Request, twins: Twins, map: Chart, edit flooded: Flood) -> Candidates? {
  claim if succeeds and result is some(last) and request.wanted is some(taps) { last.depth == taps }

  var rng = random.new(request.seed), hardest: Candidates? = none
  loop {
    flooded.advance(map)
    if flooded.is_exhausted() { break }
    if not flooded.any_in_frontier(map, setting => is_new(setting, twins, map, flooded)) {
      continue
    }

    depth = flooded.depth()
    is_wanted = request.wanted == depth
    could_be_last = request.wanted is none and flooded.small_layers.has(depth)
    settings: List<Dials>? = if is_wanted or could_be_last {
      new_settings(twins, map, flooded)
    } else {
      none
    }

    found = Candidates { depth, rng, settings }
    if is_wanted { return found }
    hardest = found

    // `pick_new` draws twice. How many targets it would have chosen among is unknown here.
    _ = rng.next()
    if could_be_redrawn(rng.next(), flooded.frontier_size()) { return none }
  }

  last = hardest else fail NoPuzzle.taps_change_nothing
  if request.wanted is some(taps) { fail NoPuzzle.wrong_length(taps, last.depth) }
  last
}

fn new_settings(twins: Twins, map: Chart, flooded: Flood) -> List<Dials> {
  flooded.frontier_where(map, setting => is_new(setting, twins, map, flooded))
}

// Whether no earlier layer has the target that this setting leaves.
inline fn is_new(setting: Dials, twins: Twins, map: Chart, flooded: Flood) -> Bool {
  not twins.any(setting, twin => flooded.has_passed(map.position(twin)))
}

// `Rng.below(n)` only draws again if the draw times n, modulo 2^64, is less than n. Returns false
// if that can't happen for any n up to `most`, which is so for all but about one draw in a million.
// Euclid's algorithm goes through the multiples that come closer to 0 than any smaller one.
fn could_be_redrawn(draw: u64, most: Int) -> Bool {
  var earlier: (i128, i128) = (0, 1 << 64), closest: (i128, i128) = (1, draw)
  while closest.0 <= most {
    if closest.1 < most { return true }
    times = earlier.1 / closest.1
    (earlier, closest) = (closest, (earlier.0 + times * closest.0, earlier.1 % closest.1))
  }

  false
}

// Returns the target that `pick_new` would. Its part is in the order of the first graph that leaves
// each target, so only one shard's graphs have to be put in order.
fn pick_as_listed(
  graphs: [State],
  depth: Size,
  kept: Dots,
  edit order: Replay,
  edit rng: random.Rng,
) -> Links {
  kept_links = among(kept)
  var targets = GraphSet(), first_shards = List<u8>()
  for state in graphs {
    position = targets.add(state.links.masked(kept_links))
    first_shards.grow_to(targets.graphs.size, shard_count)
    first_shards[position] = min(first_shards[position], u8(shard_of(state.links)))
  }

  var counts = [[0; shard_count]; 1 << part_bits]
  for position, target in targets.graphs { counts[part_of(target)][first_shards[position]] += 1 }

  part = rng.weighted(counts.map(by_shard => F64(by_shard.sum()))) else panic("no target is new")
  var index = rng.below(counts[part].sum()), shard = 0
  while index >= counts[part][shard] {
    index -= counts[part][shard]
    shard += 1
  }

  finalists = graphs.filter(state => {
    target = state.links.masked(kept_links)
    shard_of(state.links) == shard
      and part_of(target) == part
      and targets.position(target) is some(position)
      and first_shards[position] == shard
  })

  repeats = Set.of(finalists.map(state => state.links)).size - counts[part][shard]
  ordered = order.in_order(finalists, depth, index + 1 + repeats)
  Set.of(ordered.map(state => state.links.masked(kept_links))).keys()[index]
}
