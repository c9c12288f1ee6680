// Moves the generator past a pick without making it, so that later picks match a listing's.
import random

// Draws as `Targets.pick_new` would among up to `most` targets. Returns false if the number of
// draws could depend on how many there are, and the generator is then no use.
pub fn skip_pick(edit rng: random.Rng, most: Int) -> Bool {
  // One draw chooses a part, and the next a target in it.
  _ = rng.next()
  not could_be_redrawn(rng.next(), most)
}

// `Rng.below(n)` only draws again if the draw times n, modulo 2^64, is less than n. Returns false
// if that can't happen for any n up to `most`, which is so for all but about one draw in a million.
// Euclid's algorithm goes through the multiples that come closer to 0 than any smaller one.
fn could_be_redrawn(draw: u64, most: Int) -> Bool {
  var earlier: (i128, i128) = (0, 1 << 64), closest: (i128, i128) = (1, draw)
  while closest.0 <= most {
    if closest.1 < most { return true }
    times = earlier.1 / closest.1
    (earlier, closest) = (closest, (earlier.0 + times * closest.0, earlier.1 % closest.1))
  }

  false
}
