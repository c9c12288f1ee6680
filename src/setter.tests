import ./plain
import ./samples

type KeptCount = Int where 1 <= it <= 6
type FewTaps = Int where 1 <= it <= 7

test "a puzzle takes the taps that were asked for" (
  seed: u32,
  kept_count: KeptCount,
  wanted: FewTaps?,
) {
  var rng = random.new(seed)
  (start, kept) = samples.start_and_kept(edit rng, 6, kept_count)

  var taps_by_target = Map<plain.Graph, Int>()
  for graph, moves in plain.distances([plain.unpacked(start)], removable: start.dots & ~kept) {
    if graph.dots == kept { taps_by_target[graph] = moves - (6 - kept_count) }
  }

  most = taps_by_target.values().max() else panic("removals alone make one target")
  taps = wanted else most
  if most == 0 {
    expect choose(start, kept, wanted, seed) fails :taps_change_nothing
  } else if taps_by_target.values().has(taps) {
    rated = choose(start, kept, wanted, seed)
    expect rated.puzzle.start == start and rated.taps == taps
    expect taps_by_target.get(plain.unpacked(rated.puzzle.target)) == taps
  } else {
    expect choose(start, kept, wanted, seed) fails NoPuzzle.wrong_length(taps, most)
  }
}

test "different seeds reach every target" {
  start = Network(0b1111, among(0b1111))
  targets = List.filled_by(40, seed => choose(start, start.dots, 1, u64(seed)).puzzle.target.links)
  expect Set.of(targets).size == 4
}
