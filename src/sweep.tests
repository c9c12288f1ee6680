import random
import ./family { Family }
import ./puzzle { Puzzle }
import ./samples

type DotCount = Int where 2 <= it <= 10
type RemovalCount = Int where 0 <= it <= 8

test "it sees the graphs that a search by layers does" (
  seed: u32,
  dot_count: DotCount,
  removal_count: RemovalCount,
  kind: samples.TargetKind,
) {
  var rng = random.new(seed)
  Puzzle { start, target } = samples.random_puzzle(edit rng, dot_count, removal_count, kind)
  var family = Family.of(start), has_target = false
  while not family.is_exhausted() {
    if family.find_in_frontier(graph => Network(target.dots, graph) == target) is not none {
      has_target = true
    }

    family.advance()
  }

  expect exhaust(start, target) == Tally { graphs: family.size(), has_target }
}
