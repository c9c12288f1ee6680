import random
import ./network { Network }
import ./notation
import ./plain
import ./puzzle as puzzles
import ./samples

type DotCount = Int where 1 <= it <= 7
type RemovalCount = Int where 0 <= it <= 3

// The plain search tries removals between the taps too, and only goes forward.
fn check_against_plain(given: Puzzle) {
  start = plain.unpacked(given.start)
  target = plain.unpacked(given.target)
  distances = plain.distances([start], removable: start.dots & ~target.dots)
  match solve(given) {
    :solved(moves) => {
      expect distances.get(target) == moves.size

      var graph = start
      for move in moves {
        expect graph.has_dot(move.dot())
        graph = graph.after(move)
      }

      expect graph == target
    }
    :unreachable(searched) => {
      expect not distances.has(target)
      expect searched == distances.count((graph, _) => graph.dots == start.dots)
    }
  }
}

test "a scrambled start is solved in the fewest moves" (
  seed: u32,
  dot_count: DotCount,
  removal_count: RemovalCount,
) {
  var rng = random.new(seed)
  check_against_plain(samples.random_puzzle(edit rng, dot_count, removal_count, :reachable))
}

test "any target is solved, or else every reachable graph is counted" (
  seed: u32,
  dot_count: DotCount,
  removal_count: RemovalCount,
) {
  var rng = random.new(seed)
  check_against_plain(samples.random_puzzle(edit rng, dot_count, removal_count, :arbitrary))
}

// Small starts seldom have a frontier that outnumbers the completions, but this one does.
test "the two ends meet when a dot has to be removed" {
  (_, start) = notation.read_start("A-B-C-D-E-F-G-H-A-D B-F C-H")
  distances = plain.distances([plain.unpacked(start)], removable: 1)
  for moves in 5..=8 {
    far = distances.filter_map((graph, distance) => {
      if distance == moves and not graph.has_dot(0) { graph } else { none }
    })

    expect not far.is_empty()
    for graph in far.first_items(5) {
      expect solve(Puzzle { start, target: graph.packed() }) is :solved(found)
        and found.size == moves
    }
  }
}

fn solve_text(start: Str, target: Str) -> Outcome {
  (_, given) = puzzles.read("start: {start}\ntarget: {target}")
  solve(given)
}

test "small puzzles that can be checked by hand" {
  expect solve_text("A-B", "B-A") == :solved([])
  expect solve_text("A-B-C", "A-B") == :solved([:remove(2)])
  expect solve_text("A-B-C", "A-C") == :solved([:tap(1), :remove(1)])
  expect solve_text("A-B C-D", "A-C") == :unreachable(1)
}

// These sizes are published: a ring of five has 132 equivalent graphs, and a ring of six has 372.
test "the start's end is exhausted, even if the target's runs out first" {
  expect solve_text("A-B-C-D-E-A", "A B C D E") == :unreachable(132)
  expect solve_text("A-B-C-D-E-F-A", "A-B A-C A-D A-E A-F") == :unreachable(372)
}

test "a survey that lists nothing agrees with one that lists everything" (
  seed: u32,
  removal_count: RemovalCount,
) {
  var rng = random.new(seed)
  given = samples.random_puzzle(edit rng, 8, removal_count, :arbitrary)
  match survey(given, listing.no_limit) {
    :unreachable(searched) => expect survey(given, 0) == :unreachable(searched)
    else => expect survey(given, 0) is :near(_) | :far(_)
  }
}

// Some of the targets are near, some are far, and some are nearly always unreachable.
test "puzzles with one start are solved together just as they are alone" (
  seed: u32,
  removal_count: RemovalCount,
  targets: [u8; 4],
) {
  var rng = random.new(seed)
  (start, kept) = samples.start_and_kept(edit rng, 10, 10 - removal_count)
  var all = List<Puzzle>()
  for choice in targets {
    network = match choice % 4 {
      0 => start.after(:tap(rng.below(16)))
      1 => samples.random_network(edit rng, kept)
      else => samples.scrambled(edit rng, start)
    }

    all.push(Puzzle { start, target: Network(kept, network.links) })
  }

  expect solve_all(all) == all.map(solve)
}

expect solve_all([]).is_empty()
