// A network of dots and links, and the moves that change it.
import ./links { Dot, Dots, Links, among, has, is_among, is_linked, neighbors, no_links, only }

pub type Move = tap(Dot) | remove(Dot)

pub fn Move.dot(self) -> Dot {
  match self {
    :tap(dot) | :remove(dot) => dot
  }
}

pub type Network { pub readonly dots: Dots, pub readonly links: Links }
  // Every link joins two different dots of the network.
  claim every a in 0..16, b in 0..16 {
    if is_linked(@links, a, b) { a != b and has(@dots, a) and has(@dots, b) }
  }
  // The word has nothing else in it, so equal networks have equal words.
  claim is_among(@links, @dots) and @links.untagged() == @links

// Returns the network of these dots, with those of the links that join two of them.
pub fn Network.new(dots: Dots, all_links: Links = no_links) -> Network {
  claim result.dots == dots and result.links == all_links.masked(among(dots))
  claim every a in 0..16, b in 0..16 {
    is_linked(result.links, a, b) == (is_linked(all_links, a, b) and has(dots, a) and has(dots, b))
  } by bits

  Network { dots, links: all_links.masked(among(dots)) }
}

pub fn Network.has_dot(self, dot: Dot) -> Bool { has(@dots, dot) }

pub fn Network.has_link(self, a: Dot, b: Dot) -> Bool {
  claim result == is_linked(@links, a, b)
  claim if a == b { not result }

  has(neighbors(@links, a), b)
}

// A move on a dot that isn't in the network changes nothing.
pub fn Network.after(self, move: Move) -> Network {
  // A tap keeps every dot, and toggles just the links among the dot's neighbors.
  claim if move is :tap(dot) {
    result.dots == @dots and result.links == links.tap(@links, dot)
  }

  // A removal takes away that dot and its links, and nothing else.
  claim if move is :remove(dot) {
    every a in 0..16, b in 0..16 {
      has(result.dots, a) == (has(@dots, a) and a != dot)
        and is_linked(result.links, a, b) == (is_linked(@links, a, b) and a != dot and b != dot)
    }
  }

  claim never panics

  proof links.taps_stay_among(@links, @dots, move.dot())
  proof links.taps_ignore_tags(@links, move.dot())
  match move {
    :tap(dot) => Network { dots: @dots, links: links.tap(@links, dot) }
    :remove(dot) => Network.new(links.without(@dots, dot), @links)
  }
}

pub fn Network.after_all(self, moves: [Move]) -> Network {
  claim result == @after_playing(moves)

  var network = self
  for move in moves { network = network.after(move) }

  network
}

pub spec fn Network.after_playing(self, moves: [Move]) -> Network {
  last = moves.last() else return self
  @after_playing(moves[..moves.size - 1]).after(last)
}

pub proof fn tapping_twice_restores_the_network(network: Network, dot: Dot) {
  claim network.after(:tap(dot)).after(:tap(dot)) == network

  links.tapping_twice_restores_the_word(network.links, dot)
}
