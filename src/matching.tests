import random
import ./plain

type DotCount = Int where 1 <= it <= 7
type RemovalCount = Int where 0 <= it <= 5

test "the settings are all those that leave the target" (
  seed: u32,
  dot_count: DotCount,
  removal_count: RemovalCount,
  is_scrambled: Bool,
) {
  var rng = random.new(seed)
  start = plain.random_network(edit rng, plain.random_dots(edit rng, dot_count))
  kept = plain.random_dots(edit rng, max(dot_count - removal_count, 1), pool: start.dots)
  target = if is_scrambled {
    Network(kept, plain.scrambled(edit rng, start).links)
  } else {
    plain.random_network(edit rng, kept)
  }

  var expected = List<Dials>()
  State(start.links).each_setting(start.dots, 0, state => {
    if Network(kept, state.links) == target { expected.push(state.frame.dials) }
  })

  expect settings(start, target).sorted() == expected.sorted()
}

test "a star has a setting for each even set of its points, and a long ring has one" {
  var star = links.no_links, ring = links.link(0, 15)
  for dot in 1..16 {
    star = star.xor(links.link(0, dot))
    ring = ring.xor(links.link(dot - 1, dot))
  }

  expect settings(Network(0xff, star), Network(0xff, star)).size == 128
  expect settings(Network(0xffff, ring), Network(0xffff, ring)) == [first_frame.dials]
}
