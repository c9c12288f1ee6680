import random
import ./links { link }
import ./plain
import ./samples

test "tapping the middle of a star links all of its points" {
  star = link(0, 3).xor(link(0, 8)).xor(link(0, 15))
  dots = only(0) | only(3) | only(8) | only(15)
  expect Network(dots, star).after(:tap(0)) == Network(dots, among(dots))
  expect Network(dots, star).after(:tap(8)) == Network(dots, star)
  expect Network(dots, star).after(:remove(0)) == Network(dots & ~only(0))
}

test "moves do what they do to a plain graph" (seed: u32, moves: List<Move>) {
  var rng = random.new(seed)
  var network = samples.random_network(edit rng, 0xffff)
  var expected = plain.unpacked(network)
  for move in moves {
    network = network.after(move)
    expected = expected.after(move)
    expect plain.unpacked(network) == expected
  }
}
