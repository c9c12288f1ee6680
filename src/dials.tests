import random
import ./links { each_dot }
import ./network { Network }
import ./plain
import ./samples

type DotCount = Int where 1 <= it <= 6

// Returns each setting that taps can reach, and checks that it always comes with the same state.
fn reachable(start: Network) -> Map<Dials, State> {
  var found = Map<Dials, State>(), waiting: List<State> = [State(start.links)]
  while waiting.pop() is some(state) {
    if found.get(state.frame.dials) is some(earlier) {
      expect earlier == state
      continue
    }

    found[state.frame.dials] = state
    each_dot(start.dots, dot => waiting.push(state.after_tap(dot)))
  }

  found
}

test "the dials determine the graph, and each graph has as many settings" (
  seed: u32,
  dot_count: DotCount,
) {
  var rng = random.new(seed), counts = Map<Links, Int>()
  start = samples.random_start(edit rng, dot_count)
  for _, state in reachable(start) { counts.increment(state.links) }
  expect counts.size == plain.distances([plain.unpacked(start)]).size
  expect Set.of(counts.values()).size == 1
}

test "each setting of some dials is visited once" (seed: u32, dot_count: DotCount, chosen: Dots) {
  var rng = random.new(seed), visited = List<Dials>()
  start = samples.random_start(edit rng, dot_count)
  all = reachable(start)
  varied = start.dots & chosen
  State(start.links).each_setting(varied, start.dots & ~varied, state => {
    expect all.get(state.frame.dials) == state
    visited.push(state.frame.dials & bits_of(varied))
  })

  expect visited.sorted() == Set.of(all.keys().map(set => set & bits_of(varied))).keys().sorted()
}

test "a graph is rebuilt from its dials" (seed: u32, taps: List<Dot>) {
  var rng = random.new(seed)
  var state = State(samples.random_network(edit rng, 0xffff).links)
  var rebuilt = copy state
  for dot in taps { state = state.after_tap(dot) }
  rebuilt.turn_to(state.frame.dials)
  expect rebuilt == state
}

test "two linked dots can both reach their blocked positions" {
  var state = State(links.link(2, 11))
  wanted = first_frame.dials ^ bits_of(only(2) | only(11))
  state.turn_to(wanted)
  expect state.frame.dials == wanted
}
