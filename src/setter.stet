// Chooses a target for a starting network, so that the puzzle takes a given number of taps.
//
// A seed has to keep setting the same puzzle, and `by_listing` defines which. flood_setter.stet
// makes the same choice in a large family, without listing it.
import random
import ./family { Family, default_batch_size }
import ./flood_setter
import ./links { Dots, among }
import ./listing
import ./network { Network }
import ./plan
import ./rated { Rated, TapCount, a_new_target_takes_that_many_taps }
import ./replay { BatchSize }
import ./targets { Targets }

pub type NoPuzzle = taps_change_nothing | wrong_length(wanted: TapCount, most: TapCount)

pub data Request { start: Network, kept: Dots, wanted: TapCount?, seed: u64, batch_size: BatchSize }
  where kept & ~start.dots == 0

spec fn Request.has_dots_of(self, rated: Rated) -> Bool {
  rated.puzzle.start == @start and rated.puzzle.target.dots == @kept
}

pub spec fn Request.is_met_by(self, rated: Rated) -> Bool {
  @has_dots_of(rated) and if @wanted is some(taps) { rated.taps == taps }
}

// Picks at random among the targets on the kept dots that take exactly `wanted` taps, or if that's
// none, among those that take the most.
pub fn choose(start: Network, kept: Dots, wanted: TapCount?, seed: u64) -> Rated {
  require kept & ~start.dots == 0
  claim if succeeds {
    result.puzzle.start == start and result.puzzle.target.dots == kept
  }

  claim if succeeds and wanted is some(taps) { result.taps == taps }

  // A listed puzzle takes the taps that it says. That a flooded one does too is only tested.
  claim if succeeds and flood_setter.choose never called { result.is_right() }
  claim if start.dots.count_ones() < 9 { flood_setter.choose never called }

  request = Request { start, kept, wanted, seed, batch_size: default_batch_size }
  if by_listing(request, plan.setting_limit(wanted)) is some(rated) { return rated }
  if plan.flood_seeds(start) is some(seeds) and flood_setter.choose(request, seeds) is some(rated) {
    return rated
  }

  by_listing(request, listing.no_limit) else panic("no frontier is that large")
}

// Returns none before it would tap a frontier of more than `limit` graphs.
pub fn by_listing(request: Request, limit: Int) -> Rated? {
  claim if succeeds and result is some(rated) { request.is_met_by(rated) and rated.is_right() }

  var rng = random.new(request.seed), hardest: Rated? = none
  var family = Family.of(request.start)
  var seen = Targets(request.kept)
  while not family.is_exhausted() {
    // It has seen every target that takes fewer taps, so one that's new takes just this many.
    invariant seen.kept == request.kept and seen.has_seen(family.origin, family.depth - 1)
    invariant if hardest is some(rated) { request.has_dots_of(rated) and rated.is_right() }

    seen.add_frontier(family)
    if family.depth > 0 and seen.pick_new(edit rng) is some(target) {
      proof a_new_target_takes_that_many_taps(request.start, request.kept, target, family.depth)
      hardest = Rated(request.start, request.kept, target, family.depth)
      if request.wanted == family.depth { return hardest }
    }

    // With few dots kept, every possible target may have turned up already.
    if seen.size().bit_width() > among(request.kept).count() { break }

    if family.frontier_size() > limit { return none }
    family.advance(request.batch_size)
  }

  rated = hardest else fail NoPuzzle.taps_change_nothing
  if request.wanted is some(taps) { fail NoPuzzle.wrong_length(taps, rated.taps) }
  rated
}
