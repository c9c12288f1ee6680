import ./listing
import ./matching
import ./notation
import ./samples

type DotCount = Int where 9 <= it <= 10
type RemovalCount = Int where 0 <= it <= 6
type AnyTaps = Int where 1 <= it <= 12

test "flooding sets the same puzzle as listing" (
  seed: u32,
  dot_count: DotCount,
  removal_count: RemovalCount,
  wanted: AnyTaps?,
  batch: samples.Batch,
) {
  var rng = random.new(seed)
  (start, kept) = samples.start_and_kept(edit rng, dot_count, dot_count - removal_count)
  request = Request { start, kept, wanted, seed, batch_size: batch.graphs }
  seeds = matching.settings(start, start)
  expected = setter.by_listing(request, listing.no_limit) catch reason {
    flooded = choose(request, seeds) catch same_reason {
      expect same_reason == reason
      return
    }

    expect flooded is none
    return
  }

  // Only a family with a great many twins is declined.
  expect choose(request, seeds) == expected or Twins.find(start, kept, max_matches(start)) is none
}

// A plain search finds targets that take 2, 3, 4 and 6 taps here, but none that takes 1 or 5.
// `setter.choose` would list a family with so many twins, so this lifts the limit on them.
test "a flood goes on past a layer that has no new target" {
  (names, start) = notation.read_start("A-B-C-D-E-F-G-H-I-A")
  kept = names.read_dots("A B E")
  twins = Twins.find(start, kept, Int.max_value()) else panic("there's no limit")
  chart = Chart(start)
  var flooded = Flood(chart, matching.settings(start, start))

  wanted: TapCount? = each(none, 1, 2, 5, 6)
  request = Request { start, kept, wanted, seed: 1, batch_size: family.default_batch_size }
  if wanted is some(taps) and taps is 1 | 5 {
    expect last_candidates(request, twins, chart, edit flooded) fails NoPuzzle.wrong_length(taps, 6)
  } else {
    expect last_candidates(request, twins, chart, edit flooded)?.depth == (wanted else 6)
  }
}
