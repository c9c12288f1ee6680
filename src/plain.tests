// The game as SPEC.md words it, a link at a time, for the tests to compare the packed code with.
import random
import ./family { Family, shard_count }
import ./links { Dots, Links, link, no_links, only }
import ./network { Move, Network }

// rows[a] has bit b set if a is linked to b.
pub data Graph { dots: u16, rows: [u16; 16] }

pub fn Graph.has_dot(self, dot: Int) -> Bool { (@dots >> dot) & 1 == 1 }

pub fn Graph.has_link(self, a: Int, b: Int) -> Bool { (@rows[a] >> b) & 1 == 1 }

fn Graph.toggle(edit self, a: Int, b: Int) {
  @rows[a] ^= u16(1) << b
  @rows[b] ^= u16(1) << a
}

pub fn Graph.after(self, move: Move) -> Graph {
  var next = self
  match move {
    :tap(dot) => for a in 0..16 {
      if not @has_link(dot, a) { continue }
      for b in 0..a {
        if @has_link(dot, b) { next.toggle(a, b) }
      }
    }
    :remove(dot) => {
      next.dots &= ~(u16(1) << dot)
      for other in 0..16 {
        if @has_link(dot, other) { next.toggle(dot, other) }
      }
    }
  }

  next
}

// Returns every graph that can be reached, with the fewest moves that it takes. A move is any tap,
// or the removal of one of the `removable` dots, in any order.
pub fn distances(starts: [Graph], removable: u16 = 0) -> Map<Graph, Int> {
  var found = Map<Graph, Int>(), queue = Deque<Graph>()
  for start in starts {
    found[start] = 0
    queue.push_back(start)
  }

  while queue.pop_front() is some(graph) {
    for move in graph.moves(removable) {
      next = graph.after(move)
      if found.has(next) { continue }
      found[next] = found[graph] + 1
      queue.push_back(next)
    }
  }

  found
}

fn Graph.moves(self, removable: u16) -> List<Move> {
  var moves = List<Move>()
  for dot in 0..16 {
    if not @has_dot(dot) { continue }
    moves.push(:tap(dot))
    if (removable >> dot) & 1 == 1 { moves.push(:remove(dot)) }
  }

  moves
}

pub fn Graph.packed(self) -> Network {
  var all = no_links
  for a in 0..16 {
    for b in 0..a {
      if @has_link(a, b) { all = all.xor(link(a, b)) }
    }
  }

  Network(@dots, all)
}

pub fn unpacked(network: Network) -> Graph {
  var rows = [u16(0); 16]
  for a in 0..16 {
    for b in 0..16 {
      if network.has_link(a, b) { rows[a] |= u16(1) << b }
    }
  }

  Graph { dots: network.dots, rows }
}

// Picks this many dots of the pool, so that small networks use every part of the word.
pub fn random_dots(edit rng: random.Rng, count: Size, pool: Dots = 0xffff) -> Dots {
  var candidates = List<Int>(), dots: Dots = 0
  links.each_dot(pool, dot => candidates.push(dot))
  for dot in rng.sample(candidates, count) { dots |= only(dot) }
  dots
}

// Returns a network that may be sparse, dense or in between.
pub fn random_network(edit rng: random.Rng, dots: Dots) -> Network {
  density = 0.2 + 0.6 * rng.float()
  var chosen = no_links
  for a in 0..16 {
    for b in 0..a {
      if rng.chance(density) { chosen = chosen.xor(link(a, b)) }
    }
  }

  Network(dots, chosen)
}

// Returns a network of the same family.
pub fn scrambled(edit rng: random.Rng, start: Network) -> Network {
  var network = start
  for _ in 0..100 { network = network.after(:tap(rng.below(16))) }
  network
}

// Returns the graphs of a family's frontier, in order and without their tags.
pub fn frontier(family: Family) -> List<Links> {
  var graphs = List<Links>()
  for shard in 0..shard_count {
    graphs.append(family.frontier_in(shard).map(graph => graph.untagged()))
  }

  graphs
}
