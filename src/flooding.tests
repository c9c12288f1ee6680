import random
import ./matching
import ./network { Network }
import ./samples

type DotCount = Int where 9 <= it <= 11
type RemovalCount = Int where 0 <= it <= 4

fn check_against_listing(puzzles: [Puzzle], batch_size: BatchSize) {
  start = puzzles[0].start
  far = puzzles.map(puzzle => Far { puzzle, goals: matching.settings(start, puzzle.target) })
  found = fewest_taps(far, matching.settings(start, start), batch_size)
  expect found.size == puzzles.size
  for index, taps in found {
    expect listing.fewest_taps(puzzles[index], batch_size: batch_size) is :met(listed)
      and listed == taps
  }
}

fn scrambled_puzzle(seed: u32, dot_count: Size, removal_count: Size) -> Puzzle {
  var rng = random.new(seed)
  samples.random_puzzle(edit rng, dot_count, removal_count, :reachable)
}

test "flooding chooses the same taps as listing" (
  seed: u32,
  dot_count: DotCount,
  removal_count: RemovalCount,
  batch: samples.Batch,
) {
  given = scrambled_puzzle(seed, dot_count, removal_count)
  check_against_listing([given], batch.graphs)
}

// Only these have a frontier that outnumbers the completions.
test "with one removal, the ends meet where a listing's would" (seed: u32, dot_count: DotCount) {
  check_against_listing([scrambled_puzzle(seed, dot_count, 1)], 4)
}

// What the replay has kept from a nearer or a farther target mustn't change the next one's taps.
test "targets that share a flood each get a listing's taps" (
  seed: u32,
  is_one_removal: Bool,
  batch: samples.Batch,
) {
  var rng = random.new(seed)
  (start, kept) = samples.start_and_kept(edit rng, 9, if is_one_removal { 8 } else { 7 })
  var puzzles = List<Puzzle>(), tapped = start
  for _ in 0..6 {
    puzzles.push(Puzzle { start, target: Network(kept, tapped.links) })
    for _ in 0..8 { tapped = tapped.after(:tap(rng.below(16))) }
  }

  rng.shuffle(edit puzzles)
  check_against_listing(puzzles, batch.graphs)
}

test "the bounds on the completions' frontier hold, however much has been listed" (seed: u32) {
  var end = Completions(scrambled_puzzle(seed, 7, 1), family.default_batch_size)
  end.depth = 1 + Int(seed % 4)
  var bounds = List<(Int, Int)>()
  while end.listed.depth < end.depth {
    bounds.push(end.frontier_bounds())
    end.listed.advance()
  }

  for (least, most) in bounds { expect least <= end.listed.frontier_size() <= most }
}
