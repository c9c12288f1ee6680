import random
import ./dials { State }
import ./family { Family }
import ./matching
import ./plain
import ./samples

type DotCount = Int where 9 <= it <= 11
type Depth = Int where 0 <= it <= 6

test "each layer is what a listing finds" (seed: u32, dot_count: DotCount) {
  var rng = random.new(seed)
  start = samples.random_start(edit rng, dot_count)
  chart = Chart(start)
  var flood = Flood(chart, matching.settings(start, start))
  var family = Family.of(start), frontiers = List<List<Dials>>()
  while not family.is_exhausted() {
    frontier = flood.frontier(chart)
    graphs = Set.of(State(start.links).at_each(frontier).map(state => state.links))
    expect flood.frontier_size() == family.frontier_size() and graphs.size == flood.frontier_size()
    for graph in plain.frontier(family) { expect graphs.has(graph) }
    expect not frontier.any(setting => flood.has_passed(chart.position(setting)))
    for earlier in frontiers {
      position = chart.position(earlier[0])
      expect flood.has_passed(position) and not flood.frontier_has(position)
    }

    frontiers.push(frontier)
    flood.advance(chart)
    family.advance()
  }

  expect flood.is_exhausted()
}

test "a sealed flood has each setting in one plane" (seed: u32, depth: Depth) {
  var rng = random.new(seed)
  start = samples.random_start(edit rng, 10)
  chart = Chart(start)
  var flood = Flood(chart, matching.settings(start, start))
  var frontiers: List<List<Dials>> = [flood.frontier(chart)]
  for _ in 0..depth {
    flood.advance(chart)
    frontiers.push(flood.frontier(chart))
  }

  layers = flood.seal()
  for layer, frontier in frontiers {
    for setting in frontier {
      for other in 0..3 {
        expect is_marked(layers.plane(layer + other), chart.position(setting)) == (other == 0)
      }
    }
  }
}
