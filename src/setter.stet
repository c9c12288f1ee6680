// Chooses a target for a starting network, so that the puzzle takes a given number of taps.
import random
import ./family { Family }
import ./graph_set { GraphSet }
import ./links { Dots, Links, among }
import ./network { Network }
import ./puzzle { Puzzle }

// The targets are divided among several sets by their hash, so that threads can fill them.
const part_bits = 3
const batch_size = 4096

pub type TapCount = Int where it >= 1

// A shortest solution to the puzzle has this many taps.
pub data Rated { puzzle: Puzzle, taps: TapCount }

pub type NoPuzzle = taps_change_nothing | wrong_length(wanted: TapCount, most: TapCount)

// The targets that have been seen, of which those from `first_new` on came from the last layer.
type Part { targets: GraphSet, first_new: Size }

// Picks at random among the targets on the kept dots that take exactly `wanted` taps, or if that's
// none, among those that take the most.
pub fn choose(start: Network, kept: Dots, wanted: TapCount?, seed: u64) -> Rated {
  require kept & ~start.dots == 0

  var rng = random.new(seed), hardest: Rated? = none
  var family = Family(start.dots, [start.links])
  var parts = List.filled_by(1 << part_bits, _ => Part { targets: GraphSet(), first_new: 0 })
  while not family.is_exhausted() {
    // Many graphs can leave the same target, and the first layer that has one is its difficulty.
    parts.parallel_each((index, edit part) => part.add_frontier(index, family, among(kept)))
    if family.depth > 0 and pick_new(parts, edit rng) is some(target) {
      rated = Rated { puzzle: Puzzle { start, target: Network(kept, target) }, taps: family.depth }
      if wanted == rated.taps { return rated }
      hardest = rated
    }

    family.advance()
  }

  rated = hardest else fail NoPuzzle.taps_change_nothing
  if wanted is some(taps) { fail NoPuzzle.wrong_length(taps, rated.taps) }
  rated
}

fn Part.add_frontier(edit self, index: Int, family: Family, kept_links: Links) {
  @first_new = @targets.graphs.size

  var batch = List<Links>()
  family.each_in_frontier(graph => {
    target = graph.masked(kept_links)
    if graph_set.hash(target) >> (64 - part_bits) == u64(index) { batch.push(target) }
    if batch.size == batch_size {
      @targets.add_all(batch)
      batch.clear()
    }
  })

  @targets.add_all(batch)
}

fn Part.new_targets(self) -> [Links] { @targets.graphs[@first_new..] }

fn pick_new(parts: [Part], edit rng: random.Rng) -> Links? {
  index = try rng.weighted(parts.map(part => F64(part.new_targets().size)))
  rng.choice(parts[index].new_targets())
}
