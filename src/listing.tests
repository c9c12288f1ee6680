import ./links { link }

test "the completions are every choice of the free links" {
  found = completions(link(0, 1), link(0, 9).xor(link(9, 15)))
  expect found.size == 4 and Set.of(found).size == 4
  expect found.all(graph => graph.masked(among(0b11)) == link(0, 1))
}
