import random
import ./network { Network }
import ./plain
import ./samples

fn plain_distance(from: Network, target: Network) -> Int? {
  distances = plain.distances([plain.unpacked(from)], removable: from.dots & ~target.dots)
  distances.get(plain.unpacked(target))
}

test "after any play, the advice agrees with a plain search" (seed: u32) {
  var rng = random.new(seed)
  Puzzle { start, target } = samples.random_puzzle(edit rng, 6, 3, :arbitrary)

  var played = List<Move>(), now = start
  for _ in 0..rng.below(30) {
    dot = rng.below(16)
    if not now.has_dot(dot) { continue }
    move: Move = if target.has_dot(dot) or rng.chance(0.5) { :tap(dot) } else { :remove(dot) }
    played.push(move)
    now = now.after(move)
  }

  match advise(Puzzle { start, target }, played) {
    :go_on(remaining) => {
      expect plain_distance(now, target) == remaining.size
      expect now.after_all(remaining) == target
    }
    :take_back(index) => {
      expect plain_distance(start.after_all(played[..index]), target) is not none
      expect plain_distance(start.after_all(played[..index + 1]), target) is none
    }
    :unreachable(searched) => {
      expect plain_distance(start, target) is none
      expect searched == plain.distances([plain.unpacked(start)]).size
    }
  }
}
