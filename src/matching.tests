import random
import ./puzzle { Puzzle }
import ./samples

type DotCount = Int where 1 <= it <= 7
type RemovalCount = Int where 0 <= it <= 5

test "the settings are all those that leave the target" (
  seed: u32,
  dot_count: DotCount,
  removal_count: RemovalCount,
  kind: samples.TargetKind,
) {
  var rng = random.new(seed)
  Puzzle { start, target } = samples.random_puzzle(edit rng, dot_count, removal_count, kind)

  var expected = List<Dials>()
  State(start.links).each_setting(start.dots, 0, state => {
    if Network(target.dots, state.links) == target { expected.push(state.frame.dials) }
  })

  expect settings(start, target).sorted() == expected.sorted()
}

test "a star has a setting for each even set of its points, and a long ring has one" {
  var star = links.no_links, ring = links.link(0, 15)
  for dot in 1..16 {
    star = star.xor(links.link(0, dot))
    ring = ring.xor(links.link(dot - 1, dot))
  }

  expect settings(Network(0xff, star), Network(0xff, star)).size == 128
  expect settings(Network(0xffff, ring), Network(0xffff, ring)) == [first_frame.dials]
}
