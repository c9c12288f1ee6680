// Compares the search that large puzzles get with a listing, on networks of 12 to 16 dots.
//
// The unit tests aren't optimized, so they stop at 11. By itself this runs round 0, which leaves
// out the slowest sizes. slow/large_networks.sh gives it later rounds, which have every size.
import random
import /src/chart { Chart }
import /src/family { Family, default_batch_size, shard_count, shard_of }
import /src/flood { Flood }
import /src/flooding { Far }
import /src/graph_set { GraphSet }
import /src/hint
import /src/links { Dot, Dots, Links, each_dot, link, no_links, only }
import /src/listing { Ending }
import /src/matching
import /src/network { Move, Network }
import /src/puzzle { Puzzle }
import /src/rated { Rated, TapCount }
import /src/search
import /src/setter
import /src/sweep

// How many of the dots have no links, how many pieces the rest are in, how likely a link is beyond
// those of a ring through each piece, and up to how many dots a listing is quick.
table Shape           | lone_dots: Size | pieces: Size | density: F64 | quick_dots: Size {
  dense               | 0               | 1            | 0.5          | 14
  sparse              | 0               | 1            | 0.05         | 14
  lone_dot            | 1               | 1            | 0.3          | 15
  three_lone_dots     | 3               | 1            | 0.3          | 16
  two_pieces          | 0               | 2            | 0.15         | 15
  pieces_and_lone_dot | 1               | 2            | 0.0          | 16
  three_pieces        | 0               | 3            | 0.0          | 16
}

// The ends meet in another way with none, with one and with more, and `set` only floods up to
// eight.
const removal_counts = [0, 1, 2, 4, 0, 1, 3, 7]

data Mismatch { what: Text }

fn check(is_right: Bool, what: Str) {
  if not is_right { fail Mismatch { what } }
}

fn dot_list(dots: Dots) -> List<Dot> {
  var all = List<Dot>()
  each_dot(dots, dot => all.push(dot))
  all
}

fn random_dots(edit rng: random.Rng, count: Size, pool: Dots) -> Dots {
  var dots: Dots = 0
  for dot in rng.sample(dot_list(pool), count) { dots |= only(dot) }
  dots
}

fn random_network(edit rng: random.Rng, dots: Dots, shape: Shape) -> Network {
  var order = dot_list(dots), chosen = no_links
  rng.shuffle(edit order)
  linked = order[shape.lone_dots..]
  for piece in linked.chunks(linked.size.ceil_div(shape.pieces)) {
    for j, a in piece {
      for i, b in piece[..j] {
        is_in_ring = j - i == 1 or j - i == piece.size - 1
        if is_in_ring or rng.chance(shape.density) { chosen = chosen.xor(link(a, b)) }
      }
    }
  }

  Network(dots, chosen)
}

fn random_taps(edit rng: random.Rng, dots: Dots, count: Size) -> List<Move> {
  all = dot_list(dots)
  var taps = List<Move>()
  for _ in 0..count { taps.push(:tap(all[rng.below(all.size)])) }
  taps
}

fn taps_in(moves: [Move]) -> List<Dot> {
  moves.filter(move => move is :tap(_)).map(move => move.dot())
}

// Returns the taps of a shortest solution, or none if there's no solution.
fn check_solve(given: Puzzle) -> List<Dot>? {
  (start, target) = (given.start, given.target)
  ending = listing.fewest_taps(given)
  outcome = search.solve(given)
  goals = matching.settings(start, target)
  tally = sweep.exhaust(start, target)
  :met(taps) = ending else {
    :exhausted(family) = ending else panic("the listing had no limit")
    found = family.size()
    check(outcome == :unreachable(found), "solve's refusal")
    check(goals.is_empty() and not tally.has_target and tally.graphs == found, "a sweep's refusal")
    return none
  }

  check(outcome is :solved(moves) and taps_in(moves) == taps, "solve's taps")
  check(not goals.is_empty() and tally.has_target, "finding the target")

  // `solve` lists a near puzzle or a symmetric network, so it may not have used a flood.
  (far, seeds) = (Far { puzzle: given, goals }, matching.settings(start, start))
  check(flooding.fewest_taps([far], seeds, default_batch_size) == [taps], "a flood's taps")
  taps
}

fn check_set(start: Network, kept: Dots, wanted: TapCount?, seed: u64) -> Rated {
  rated = setter.choose(start, kept, wanted, seed) catch _ { fail Mismatch { what: "setting" } }
  check(rated.puzzle.start == start and rated.puzzle.target.dots == kept, "a new puzzle's dots")
  check(rated.taps == (wanted else rated.taps), "the taps that were asked for")
  check(check_solve(rated.puzzle)?.size == rated.taps, "the taps that a new puzzle takes")
  rated
}

// Returns the last layer of the start's family that leaves a target which no earlier one does.
// A flood goes alongside, since a solution only shows the few settings that it passes through.
fn check_layers(start: Network, kept: Dots) -> Int {
  var family = Family.of(start), most = 0
  var targets = List.filled_by(shard_count, _ => GraphSet())
  (chart, seeds) = (Chart(start), matching.settings(start, start))
  var flooded = Flood(chart, seeds)
  while not family.is_exhausted() {
    check(flooded.frontier_size() == family.frontier_size(), "the size of a flood's layer")
    check(flooded.frontier(chart).size == seeds.size * family.frontier_size(), "a layer's settings")

    var left = List.filled_by(shard_count, _ => List<Links>())
    for shard in 0..shard_count {
      for graph in family.frontier_in(shard) {
        target = Network(kept, graph).links
        left[shard_of(target)].push(target)
      }
    }

    known = targets.sum(set => set.graphs.size)
    targets.parallel_each((shard, edit set) => set.add_all(left[shard]))
    if targets.sum(set => set.graphs.size) > known { most = family.depth }
    family.advance()
    flooded.advance(chart)
  }

  check(flooded.is_exhausted(), "the end of a flood")
  most
}

// The hardest target comes between others, so the replay that they share goes both ways.
fn check_solve_all(edit rng: random.Rng, hardest: Puzzle) {
  var all = List<Puzzle>()
  for tap_count in [200, 2, 12, 200, 30, 200] {
    tapped = hardest.start.after_all(random_taps(edit rng, hardest.start.dots, tap_count))
    all.push(Puzzle { ..hardest, target: Network(hardest.target.dots, tapped.links) })
  }

  all.insert(3, hardest)
  check(search.solve_all(all) == all.map(search.solve), "solving puzzles together")
}

// The visitor taps at random, and then removes the dots with a few more taps after each.
fn check_hint(edit rng: random.Rng, given: Puzzle) {
  var played = random_taps(edit rng, given.start.dots, 3)
  for dot in dot_list(given.start.dots & ~given.target.dots) {
    played.push(:remove(dot))
    played.append(random_taps(edit rng, given.target.dots, 2))
  }

  advice = hint.advise(given, played) catch _ { fail Mismatch { what: "a legal move" } }
  match advice {
    :go_on(moves) =>
      check(listed_after(given, played) is :met(taps) and taps == taps_in(moves), "a hint")
    :take_back(index) => {
      check(listed_after(given, played[..index]) is :met(_), "the play before a dead end")
      check(listed_after(given, played[..index + 1]) is :exhausted(_), "a dead end")
    }
    :unreachable(_) => fail Mismatch { what: "a hint's refusal" }
  }
}

fn listed_after(given: Puzzle, played: [Move]) -> Ending {
  listing.fewest_taps(Puzzle { ..given, start: given.start.after_all(played) })
}

fn check_network(round: Size, shape: Shape, dot_count: Size) {
  seed = u64(1000 * round + 20 * Int(shape) + dot_count)
  var rng = random.new(seed)
  start = random_network(edit rng, random_dots(edit rng, dot_count, 0xffff), shape)
  removals = removal_counts[(round + 3 * Int(shape) + dot_count) % removal_counts.size]
  kept = random_dots(edit rng, dot_count - removals, start.dots)

  most_taps = check_layers(start, kept)
  hardest = check_set(start, kept, none, seed)
  check(hardest.taps == most_taps, "the taps of the hardest puzzle")
  check_hint(edit rng, hardest.puzzle)
  _ = check_set(start, kept, max(hardest.taps - 3, 1), seed)

  scrambled = start.after_all(random_taps(edit rng, start.dots, 200))
  _ = check_solve(Puzzle { start, target: Network(kept, scrambled.links) })

  // With one link toggled, the target is nearly always unreachable, but only just.
  pair = dot_list(random_dots(edit rng, 2, kept))
  _ = check_solve(Puzzle {
    start,
    target: Network(kept, scrambled.links.xor(link(pair[0], pair[1]))),
  })

  check_solve_all(edit rng, hardest.puzzle)
}

fn main() -> u8 {
  (first, last) = match Env.args().map(arg => arg.to_int()) {
    [] => (0, 0)
    [some(first), some(last)] if 0 <= first <= last => (first, last)
    else => {
      Log.line("give the first and the last round, or nothing")
      return 2
    }
  }

  for round in first..=last {
    for shape in Shape.all {
      most_dots = if round == 0 { shape.quick_dots } else { 16 }
      for dot_count in 12..=most_dots {
        check_network(round, shape, dot_count) catch mismatch {
          Log.line("round {round}, {shape.name}, {dot_count} dots: {mismatch.what} went wrong")
          return 1
        }
      }
    }
  }

  0
}
