// The game as SPEC.md words it, a link at a time, for the tests to compare the packed code with.
import ./family { Family, shard_count }
import ./links { Links, link, no_links }
import ./network { Move, Network }

// rows[a] has bit b set if a is linked to b.
pub data Graph { dots: u16, rows: [u16; 16] }

pub fn Graph.has_dot(self, dot: Int) -> Bool { (@dots >> dot) & 1 == 1 }

pub fn Graph.has_link(self, a: Int, b: Int) -> Bool { (@rows[a] >> b) & 1 == 1 }

fn Graph.toggle(edit self, a: Int, b: Int) {
  @rows[a] ^= u16(1) << b
  @rows[b] ^= u16(1) << a
}

pub fn Graph.after(self, move: Move) -> Graph {
  var next = self
  match move {
    :tap(dot) => for a in 0..16 {
      if not @has_link(dot, a) { continue }
      for b in 0..a {
        if @has_link(dot, b) { next.toggle(a, b) }
      }
    }
    :remove(dot) => {
      next.dots &= ~(u16(1) << dot)
      for other in 0..16 {
        if @has_link(dot, other) { next.toggle(dot, other) }
      }
    }
  }

  next
}

// Returns every graph that can be reached, with the fewest moves that it takes. A move is any tap,
// or the removal of one of the `removable` dots, in any order.
pub fn distances(starts: [Graph], removable: u16 = 0) -> Map<Graph, Int> {
  var found = Map<Graph, Int>(), queue = Deque<Graph>()
  for start in starts {
    found[start] = 0
    queue.push_back(start)
  }

  while queue.pop_front() is some(graph) {
    for move in graph.moves(removable) {
      next = graph.after(move)
      if found.has(next) { continue }
      found[next] = found[graph] + 1
      queue.push_back(next)
    }
  }

  found
}

fn Graph.moves(self, removable: u16) -> List<Move> {
  var moves = List<Move>()
  for dot in 0..16 {
    if not @has_dot(dot) { continue }
    moves.push(:tap(dot))
    if (removable >> dot) & 1 == 1 { moves.push(:remove(dot)) }
  }

  moves
}

pub fn Graph.packed(self) -> Network {
  var all = no_links
  for a in 0..16 {
    for b in 0..a {
      if @has_link(a, b) { all = all.xor(link(a, b)) }
    }
  }

  Network(@dots, all)
}

pub fn unpacked(network: Network) -> Graph {
  var rows = [u16(0); 16]
  for a in 0..16 {
    for b in 0..16 {
      if network.has_link(a, b) { rows[a] |= u16(1) << b }
    }
  }

  Graph { dots: network.dots, rows }
}

// Returns the graphs of a family's frontier, in order and without their tags.
pub fn frontier(family: Family) -> List<Links> {
  var graphs = List<Links>()
  for shard in 0..shard_count {
    graphs.append(family.frontier_in(shard).map(graph => graph.untagged()))
  }

  graphs
}
