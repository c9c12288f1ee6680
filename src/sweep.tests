import random
import ./family { Family }
import ./plain

type DotCount = Int where 2 <= it <= 10
type RemovalCount = Int where 0 <= it <= 8

test "it sees the graphs that a search by layers does" (
  seed: u32,
  dot_count: DotCount,
  removal_count: RemovalCount,
  is_scrambled: Bool,
) {
  var rng = random.new(seed)
  start = plain.random_network(edit rng, plain.random_dots(edit rng, dot_count))
  kept = plain.random_dots(edit rng, max(dot_count - removal_count, 1), pool: start.dots)
  source = if is_scrambled {
    plain.scrambled(edit rng, start)
  } else {
    plain.random_network(edit rng, kept)
  }

  target = Network(kept, source.links)
  var family = Family.of(start), has_target = false
  while not family.is_exhausted() {
    if family.find_in_frontier(graph => Network(kept, graph) == target) is not none {
      has_target = true
    }

    family.advance()
  }

  expect exhaust(start, target) == Tally { graphs: family.size(), has_target }
}
