// Draws the networks and puzzles that the tests are run on.
import random
import ./family { default_batch_size }
import ./links { Dots, link, no_links, only }
import ./network { Network }
import ./puzzle { Puzzle }

// Picks this many dots of the pool, so that small networks use every part of the word.
pub fn random_dots(edit rng: random.Rng, count: Size, pool: Dots = 0xffff) -> Dots {
  var candidates = List<Int>(), dots: Dots = 0
  links.each_dot(pool, dot => candidates.push(dot))
  for dot in rng.sample(candidates, count) { dots |= only(dot) }
  dots
}

// Returns a network that may be sparse, dense or in between.
pub fn random_network(edit rng: random.Rng, dots: Dots) -> Network {
  density = 0.2 + 0.6 * rng.float()
  var chosen = no_links
  for a in 0..16 {
    for b in 0..a {
      if rng.chance(density) { chosen = chosen.xor(link(a, b)) }
    }
  }

  Network(dots, chosen)
}

// Returns a network of the same family.
pub fn scrambled(edit rng: random.Rng, start: Network) -> Network {
  var network = start
  for _ in 0..100 { network = network.after(:tap(rng.below(16))) }
  network
}

pub fn random_start(edit rng: random.Rng, dot_count: Size) -> Network {
  random_network(edit rng, random_dots(edit rng, dot_count))
}

// Returns a start, and the dots that its targets keep.
pub fn start_and_kept(edit rng: random.Rng, dot_count: Size, kept_count: Size) -> (Network, Dots) {
  start = random_start(edit rng, dot_count)
  (start, random_dots(edit rng, kept_count, pool: start.dots))
}

pub type TargetKind =
  | reachable  // what's left of a scrambled start
  | arbitrary  // any network on the kept dots, which is seldom reachable if there are many

// It makes fewer removals if no dot would be left.
pub fn random_puzzle(
  edit rng: random.Rng,
  dot_count: Size,
  removal_count: Size,
  kind: TargetKind,
) -> Puzzle {
  (start, kept) = start_and_kept(edit rng, dot_count, max(dot_count - removal_count, 1))
  target = match kind {
    :reachable => Network(kept, scrambled(edit rng, start).links)
    :arbitrary => random_network(edit rng, kept)
  }

  Puzzle { start, target }
}

// How many graphs a shard taps in one round. Small batches make a layer take many rounds, as a
// large family's would, and with the program's own size the last layers take one.
pub table Batch | graphs: Size {
  one           | 1
  three         | 3
  eight         | 8
  usual         | default_batch_size
}
