import ./matching
import ./notation
import ./plain

type KeptCount = Int where 1 <= it <= 6
type FewTaps = Int where 1 <= it <= 7

test "a puzzle takes the taps that were asked for" (
  seed: u32,
  kept_count: KeptCount,
  wanted: FewTaps?,
) {
  var rng = random.new(seed)
  start = plain.random_network(edit rng, plain.random_dots(edit rng, 6))
  kept = plain.random_dots(edit rng, kept_count, pool: start.dots)

  var taps_by_target = Map<plain.Graph, Int>()
  for graph, moves in plain.distances([plain.unpacked(start)], removable: start.dots & ~kept) {
    if graph.dots == kept { taps_by_target[graph] = moves - (6 - kept_count) }
  }

  most = taps_by_target.values().max() else panic("removals alone make one target")
  taps = wanted else most
  if most == 0 {
    expect choose(start, kept, wanted, seed) fails :taps_change_nothing
  } else if taps_by_target.values().has(taps) {
    rated = choose(start, kept, wanted, seed)
    expect rated.puzzle.start == start and rated.taps == taps
    expect taps_by_target.get(plain.unpacked(rated.puzzle.target)) == taps
  } else {
    expect choose(start, kept, wanted, seed) fails NoPuzzle.wrong_length(taps, most)
  }
}

test "different seeds reach every target" {
  start = Network(0b1111, among(0b1111))
  targets = List.filled_by(40, seed => choose(start, start.dots, 1, u64(seed)).puzzle.target.links)
  expect Set.of(targets).size == 4
}

type DotCount = Int where 9 <= it <= 10
type RemovalCount = Int where 0 <= it <= 6
type AnyTaps = Int where 1 <= it <= 12

test "flooding sets the same puzzle as listing" (
  seed: u32,
  dot_count: DotCount,
  removal_count: RemovalCount,
  wanted: AnyTaps?,
  size_choice: u8,
) {
  var rng = random.new(seed)
  start = plain.random_network(edit rng, plain.random_dots(edit rng, dot_count))
  kept = plain.random_dots(edit rng, dot_count - removal_count, pool: start.dots)
  request = Request { start, kept, wanted, seed, batch_size: [1, 3, 8, 1024][size_choice % 4] }
  seeds = matching.settings(start, start)
  expected = by_listing(request, listing.no_limit) catch reason {
    flooded = by_flooding(request, seeds) catch same_reason {
      expect same_reason == reason
      return
    }

    expect flooded is none
    return
  }

  // Only a family with a great many twins is declined.
  expect by_flooding(request, seeds) == expected
    or Twins.find(start, kept, max_matches(start)) is none
}

// A plain search finds targets that take 2, 3, 4 and 6 taps here, but none that takes 1 or 5.
// `choose` would list a family with so many twins, so this lifts the limit on them.
test "a flood goes on past a layer that has no new target" {
  (names, start) = notation.read_start("A-B-C-D-E-F-G-H-I-A")
  kept = names.read_dots("A B E")
  twins = Twins.find(start, kept, Int.max_value()) else panic("there's no limit")
  map = Chart(start)
  var flooded = Flood(map, matching.settings(start, start))

  wanted: TapCount? = each(none, 1, 2, 5, 6)
  request = Request { start, kept, wanted, seed: 1, batch_size: default_batch_size }
  if wanted is some(taps) and taps is 1 | 5 {
    expect last_candidates(request, twins, map, edit flooded) fails NoPuzzle.wrong_length(taps, 6)
  } else {
    expect last_candidates(request, twins, map, edit flooded)?.depth == (wanted else 6)
  }
}

test "a pick draws twice" (seed: u64, sizes: List<u16>, count: u32) {
  var picking = random.new(seed), skipping = random.new(seed)
  _ = picking.weighted(sizes.map(size => F64(size)) + [1.0])
  _ = picking.below(Int(count) + 1)
  _ = skipping.next()
  if not could_be_redrawn(skipping.next(), Int(count) + 1) {
    expect picking.next() == skipping.next()
  }
}

// These draws are at or near a fraction of 2^64, so a multiple of them is close to 0.
test "a draw that could be rejected is noticed" (top: u8, bottom: u8, nudge: u8, most: u8) {
  draw = u64.wrap((i128(top) << 64) / (i128(bottom) + 1) + i128(nudge % 4))
  for n in 1..=Int(most) {
    if draw *% u64(n) < u64(n) { expect could_be_redrawn(draw, most) }
  }

  expect not could_be_redrawn(0x9e37_79b9_7f4a_7c15, 20_000_000)
}
