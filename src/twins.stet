// Finds the settings of a family that leave the same target on the kept dots.
//
// Fixing the removed dots' dials cuts the family into slices. Taps on kept dots reach all of a
// slice, so a few matches for each slice give the twins of every setting in it.
import ./dials { Dials, State, bits_of }
import ./links { Dots }
import ./matching { Match }
import ./network { Network }

// With more slices than this gives, even looking for their matches takes too long.
const max_removed = 8

// The matches of each slice, by the dials of the removed dots.
pub type Twins { removed: Dots, by_slice: Map<Dials, List<Match>> }

type TooMany {}

// Returns none if there are more than `max_matches`.
pub fn Twins.find(start: Network, kept: Dots, max_matches: Int) -> Twins? {
  removed = start.dots & ~kept
  if removed.count_ones() > max_removed { return none }

  var slices = List<State>()
  State(start.links).each_setting(removed, kept, state => slices.push(state))

  var matches = List.filled_by(slices.size, _ => List<Match>()), count = 0
  matching.each_match(start, kept, slices, (slice, pair) => {
    count += 1
    if count > max_matches { fail TooMany {} }
    matches[slice].push(pair)
  }) catch _ {
    return none
  }

  var by_slice = Map<Dials, List<Match>>()
  for slice, pairs in take matches {
    by_slice[slices[slice].frame.dials & bits_of(removed)] = pairs
  }

  Twins { removed, by_slice }
}

// Whether any setting with the same target passes the test. That includes this one.
pub inline fn Twins.any(self, setting: Dials, test: fn(Dials) -> Bool) -> Bool {
  @by_slice[setting & bits_of(@removed)].any(pair => test(pair.paired(setting)))
}
