// Finds the taps that listing.stet would, for a puzzle whose layers are too large to list.
//
// Floods find the layers and where the two ends meet, and replays then choose among the ties.
import ./chart { Chart }
import ./dials { Dials, State }
import ./family { Family }
import ./flood { Flood }
import ./links { Dot, Links }
import ./listing
import ./puzzle { Puzzle }
import ./replay { BatchSize, Replay }

// A puzzle whose target is too far to list, and all the settings that leave that target.
pub data Far { puzzle: Puzzle, goals: List<Dials> } where goals.size > 0

// The first layer that leaves a target, and its settings that do.
data Arrival { distance: Size, goals: List<Dials> } where goals.size > 0

// Returns the taps for each of the puzzles, which have the same start and kept dots. The seeds are
// all the settings of that start's graph.
pub fn fewest_taps(puzzles: [Far], seeds: [Dials], batch_size: BatchSize) -> List<List<Dot>> {
  require not puzzles.is_empty()
  require every far in puzzles { far.puzzle.is_like(puzzles[0].puzzle) }

  if puzzles[0].puzzle.has_removals() { return with_removals(puzzles, seeds, batch_size) }
  puzzles.map(far => without_removals(far, seeds, batch_size))
}

fn without_removals(far: Far, seeds: [Dials], batch_size: BatchSize) -> List<Dot> {
  chart = Chart(far.puzzle.start)
  var from_start = Flood(chart, seeds)
  var from_target = Flood(chart, far.goals)
  var meeting = from_start.meeting(from_target, chart)
  while meeting.is_empty() {
    is_targets_turn = from_target.frontier_size() < from_start.frontier_size()
    edit smaller = if is_targets_turn { from_target } else { from_start }
    advance(edit smaller, chart)
    meeting = from_start.meeting(from_target, chart)
  }

  start = State(far.puzzle.start.links)
  (start_depth, target_depth) = (from_start.depth(), from_target.depth())
  is_target_smaller = from_target.frontier_size() < from_start.frontier_size()
  var forward = Replay(chart, from_start.seal(), start, batch_size)
  var backward = Replay(chart, from_target.seal(), start.at_each(far.goals[..1])[0], batch_size)

  graphs = start.at_each(meeting)
  middle = if is_target_smaller {
    backward.first(graphs, target_depth)
  } else {
    forward.first(graphs, start_depth)
  }

  forward.taps_to_seed(middle, start_depth).reversed() + backward.taps_to_seed(middle, target_depth)
}

// Nearly all of a target's completions are in other families, so no chart has them. The flood goes
// all the way to the goals, and the target's end works back from those that it reached. A tie can
// replay most of the family, so the targets share one flood and one replay.
fn with_removals(puzzles: [Far], seeds: [Dials], batch_size: BatchSize) -> List<List<Dot>> {
  start = puzzles[0].puzzle.start
  chart = Chart(start)
  var from_start = Flood(chart, seeds)
  arrivals = flood_to_each(edit from_start, chart, puzzles)
  sizes = copy from_start.sizes
  var forward = Replay(chart, from_start.seal(), State(start.links), batch_size)
  puzzles.map(far => work_back(far.puzzle, arrivals[far.puzzle], sizes, edit forward, batch_size))
}

// A sealed flood can't tell a layer from the third after it, so each arrival is noted on the way.
fn flood_to_each(edit from_start: Flood, chart: Chart, puzzles: [Far]) -> Map<Puzzle, Arrival> {
  var arrivals = Map<Puzzle, Arrival>()
  loop {
    for far in puzzles {
      if arrivals.has(far.puzzle) { continue }
      goals = far.goals.filter(goal => from_start.frontier_has(chart.position(goal)))
      if goals.size > 0 {
        arrivals[far.puzzle] = Arrival { distance: from_start.depth(), goals }
      }
    }

    if puzzles.all(far => arrivals.has(far.puzzle)) { return arrivals }
    advance(edit from_start, chart)
  }
}

// `sizes` has the size of each of the start's layers.
fn work_back(
  puzzle: Puzzle,
  arrival: Arrival,
  sizes: [Int],
  edit forward: Replay,
  batch_size: BatchSize,
) -> List<Dot> {
  distance = arrival.distance
  var graphs = State(puzzle.start.links).at_each(arrival.goals)

  var depth = 0
  while depth < distance and not listing.outnumbers_completions(sizes[depth], puzzle) { depth += 1 }
  if depth == distance {
    return forward.taps_to_seed(forward.first(graphs, depth), depth).reversed()
  }

  var from_target = Completions(puzzle, batch_size)
  while depth + from_target.depth < distance {
    if from_target.is_smaller_than(sizes[depth]) {
      graphs = forward.parents(graphs, distance - from_target.depth)
      from_target.depth += 1
    } else {
      depth += 1
    }
  }

  middle = if from_target.is_smaller_than(sizes[depth]) {
    from_target.first(graphs)
  } else {
    forward.first(graphs, depth)
  }

  forward.taps_to_seed(middle, depth).reversed() + from_target.taps_to_seed(middle.links)
}

fn advance(edit end: Flood, chart: Chart) {
  end.advance(chart)
  if end.is_exhausted() { panic("the target has a setting, but no taps lead to it") }
}

// The target's end, whose frontier is layer `depth`. Layers are only listed when bounds on their
// sizes won't do, so `listed` may be behind.
type Completions { puzzle: Puzzle, batch_size: BatchSize, listed: Family, depth: Size }

fn Completions.new(puzzle: Puzzle, batch_size: BatchSize) -> Completions {
  seeds = listing.completions(puzzle.target.links, puzzle.free_links())
  Completions { puzzle, batch_size, listed: Family(puzzle.start.dots, seeds), depth: 0 }
}

fn Completions.is_smaller_than(edit self, size: Int) -> Bool {
  loop {
    (least, most) = @frontier_bounds()
    if most < size { return true }
    if least >= size { return false }
    @listed.advance(@batch_size)
  }
}

// Returns the fewest and the most graphs that the frontier could have.
fn Completions.frontier_bounds(self) -> (Int, Int) {
  var most = @listed.frontier_size(), most_before = @listed.size() - most
  if @listed.depth == @depth { return (most, most) }

  for _ in @listed.depth..@depth {
    most_before += most
    most *= @puzzle.start.dots.count_ones()
  }

  // Taps on kept dots turn the target's completions into all those of the graph that they make from
  // it.
  var nearby = Family.of(@puzzle.target)
  for _ in 0..@depth { nearby.advance() }
  ((nearby.size() << @puzzle.free_links().count()) - most_before, most)
}

// Returns the one of these graphs of the frontier that comes first in it.
fn Completions.first(edit self, graphs: [State]) -> State {
  while @listed.depth < @depth { @listed.advance(@batch_size) }
  by_links = Map.of(graphs, state => (state.links, state))
  found = @listed.find_in_frontier(graph => by_links.has(graph)) else panic("the ends don't meet")
  by_links[found]
}

fn Completions.taps_to_seed(take self, from: Links) -> List<Dot> {
  (take @listed).taps_to_seed_from_beyond(from, @depth, @batch_size)
}
