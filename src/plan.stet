// Decides how far to list, and when to flood instead. Both find the same answer, so nothing here
// changes what's printed, but only how long it takes.
import ./chart
import ./dials { Dials, first_frame }
import ./flooding { Far }
import ./listing
import ./matching
import ./network { Network }
import ./puzzle { Puzzle }

// Listing up to a frontier of the first size takes well under a millisecond, and up to the second
// about as long as it takes to set up a flood.
const costs_little = 1000
const costs_a_flood = 30_000

// A layer as near as this is often quicker to list than to flood.
const near_taps = 7

// With more settings than this for each graph, one listing is quicker.
const max_symmetry = 8

// Returns the largest frontier to list before a puzzle counts as far. Listing goes on while a layer
// costs less than matching would. Tapping a graph and looking up the results costs about as much as
// matching 8.
pub fn survey_limit(puzzle: Puzzle) -> Int {
  max(costs_little, matching.cost(puzzle.start.dots, puzzle.target.dots) / 8)
}

// Returns the largest frontier to list before trying a flood, to set a puzzle of this many taps.
pub fn setting_limit(wanted: Int?) -> Int {
  if wanted is some(taps) and taps <= near_taps { costs_a_flood } else { costs_little }
}

// Returns all the settings of the start's graph, or none if its family is better listed. A flood
// costs as much for a small family as for a large one, and each symmetry makes a family smaller.
// `listings` is how many the flood would take the place of.
pub fn flood_seeds(start: Network, listings: Size = 1) -> List<Dials>? {
  if start.dots.count_ones() < chart.min_dots { return none }

  settings = matching.settings(start, start)
  if settings.size <= max_symmetry * listings { settings } else { none }
}

// How to solve some far puzzles that have the same start and kept dots. Each is listed as far as
// `listing_limit` says, and those that are left are flooded from the seeds.
pub type Plan { pub readonly seeds: List<Dials>?, shares_a_flood: Bool }

pub fn Plan.new(puzzles: [Far]) -> Plan {
  require not puzzles.is_empty()

  // With nothing to remove, the two ends meet halfway, and there's little for the puzzles to share.
  first = puzzles[0].puzzle
  sharing = if first.has_removals() { puzzles.size } else { 1 }
  Plan { seeds: flood_seeds(first.start, sharing), shares_a_flood: sharing > 1 }
}

// Returns none if the puzzle should go straight to a flood.
pub fn Plan.listing_limit(self, far: Far) -> Int? {
  if @seeds is none { return listing.no_limit }
  if not @shares_a_flood and seems_near(far) { costs_a_flood } else { none }
}

// Each dial that's wrong takes a tap or two. A listing is cheap for about six layers at each end,
// and with removals only the start's end moves.
fn seems_near(far: Far) -> Bool {
  most_wrong = if far.puzzle.has_removals() { 6 } else { 10 }
  far.goals.any(goal => dials.differing(goal, first_frame.dials).count_ones() <= most_wrong)
}
