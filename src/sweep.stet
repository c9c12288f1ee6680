// Makes every graph of a family by taps, and compares each with a target.
//
// It goes through the dials' settings in turn, so it needs no record of the graphs that it has
// made.
import parallel
import ./dials { State }
import ./links { Dot, Dots, Links, among, lowest, neighbors, tap }
import ./network { Network }

// Each job goes through the settings of this many dials, which keeps its graphs in the nearest
// cache.
const job_dots = 9
const jobs_at_once = 27

// How many graphs are tapped side by side.
const lanes = 8

pub data Tally { graphs: Int, has_target: Bool }

// What a job saw, in settings.
data Counts { all: Int, starts: Int, targets: Int }

pub fn exhaust(start: Network, target: Network) -> Tally {
  require start.dots.count_ones() >= 2

  inner = lowest(start.dots, job_dots)
  var jobs = List<Links>()
  State(start.links).each_setting(start.dots & ~inner, inner, state => jobs.push(state.links))

  counts =
    parallel.map(jobs.chunks(jobs_at_once).list(), batch => run(batch, inner, start.links, target))

  // Each graph has as many settings as the start does.
  Tally {
    graphs: counts.sum(job => job.all) / counts.sum(job => job.starts),
    has_target: counts.any(job => job.targets > 0),
  }
}

// Some graphs, with the halves of their words apart, as vector instructions need them.
data Lanes { across: [u64; lanes], within: [u64; lanes] }

const no_lanes = Lanes { across: [0; lanes], within: [0; lanes] }

// The same for any number of graphs. There's room for a few more past `size`.
type Batch { across: List<u64>, within: List<u64>, size: Size }

// Goes through the settings of the inner dials, from each of the graphs.
simd fn run(origins: [Links], inner: Dots, start: Links, target: Network) -> Counts {
  room = List.filled(3.pow(inner.count_ones() - 2) + lanes, u64(0))
  var batch = Batch { across: room, within: room, size: 0 }
  var spare = copy batch, counts = Counts { all: 0, starts: 0, targets: 0 }
  for origin in origins {
    batch.put(0, origin)
    batch.size = 1

    var rest = inner
    while rest.count_ones() > 2 {
      dot = rest.trailing_zeros()
      rest &= rest - 1
      spare.turn_dial(batch, dot, rest)
      swap(edit batch, edit spare)
    }

    batch.count(rest, start, target, edit counts)
  }

  counts
}

// Becomes the graphs of `from` with the dot's dial in each position, as in `State.each_setting`.
inline fn Batch.turn_dial(edit self, from: Batch, dot: Dot, helpers: Dots) {
  var end = 0
  for at in 0..from.size by lanes {
    graphs = from.lanes_at(at)
    var open = no_lanes, blocked = no_lanes, can_unblock = [u64(0); lanes]
    for lane in 0..lanes {
      graph = graphs.graph(lane)
      partners = u64(neighbors(graph, dot) & helpers)
      can_unblock[lane] = if partners != 0 { 1 } else { 0 }
      partner: Dot = 63 - (partners | 1).leading_zeros()
      open.set(lane, tap(graph, dot))
      blocked.set(lane, tap(tap(graph, partner), dot))
    }

    used = min(from.size - at, lanes)
    @put_lanes(end, graphs)
    @put_lanes(end + used, open)
    end += 2 * used
    for lane in 0..used {
      @put(end, blocked.graph(lane))
      end += Int(can_unblock[lane] == 1)
    }
  }

  @size = end
}

// Tapping two dots in turn goes through six settings if they're linked, and four if they aren't.
inline fn Batch.count(self, pair: Dots, start: Links, target: Network, edit counts: Counts) {
  first: Dot = pair.trailing_zeros()
  second: Dot = pair.bit_width() - 1
  kept_links = among(target.dots)

  for at in 0..@size by lanes {
    // Each of these has a bit for each step at which a lane's graph is one to count.
    var all = [u64(0); lanes], starts = [u64(0); lanes], targets = [u64(0); lanes]
    graphs = @lanes_at(at)
    for lane in 0..lanes {
      // A tap on either dot only changes the other's neighbors, so they needn't be read again.
      var graph = graphs.graph(lane)
      var tapping = neighbors(graph, first), waiting = neighbors(graph, second)
      is_linked = tapping & pair != 0
      passed_on = if is_linked { ~pair } else { 0 }
      all[lane] = if lane >= @size - at { 0 } else if is_linked { 0b11_1111 } else { 0b1111 }
      for step in 0..6 {
        bit = all[lane] & (u64(1) << step)
        starts[lane] |= if are_same(graph, start) { bit } else { 0 }
        targets[lane] |= if are_same(graph.masked(kept_links), target.links) { bit } else { 0 }
        graph = graph.xor(among(tapping))
        (tapping, waiting) = (waiting ^ (tapping & passed_on), tapping)
      }
    }

    counts.all += count_steps(all)
    counts.starts += count_steps(starts)
    counts.targets += count_steps(targets)
  }
}

inline fn count_steps(steps: [u64; lanes]) -> Int {
  var joined: u64 = 0
  for lane in 0..lanes { joined |= (steps[lane] & 0xff) << (8 * lane) }
  joined.count_ones()
}

inline fn Batch.lanes_at(self, at: Size) -> Lanes {
  (across, within) = (@across[at..at + lanes], @within[at..at + lanes])
  var graphs = no_lanes
  for lane in 0..lanes {
    graphs.set(lane, Links { across: across[lane], within: within[lane] })
  }

  graphs
}

inline fn Batch.put_lanes(edit self, at: Size, graphs: Lanes) {
  @across[at..at + lanes].copy_from(graphs.across)
  @within[at..at + lanes].copy_from(graphs.within)
}

inline fn Batch.put(edit self, at: Size, graph: Links) {
  (@across[at], @within[at]) = (graph.across, graph.within)
}

inline fn Lanes.graph(self, lane: Size) -> Links {
  Links { across: @across[lane], within: @within[lane] }
}

inline fn Lanes.set(edit self, lane: Size, graph: Links) {
  (@across[lane], @within[lane]) = (graph.across, graph.within)
}

// This is `==` without a branch.
inline fn are_same(a: Links, b: Links) -> Bool {
  (a.across ^ b.across) | (a.within ^ b.within) == 0
}
