// Makes every graph of a family by taps, and compares each with a target.
//
// It goes through the settings of the dials (dials.stet) in turn, so it needs no record of the
// graphs that it has made. splitting.stet shows why that misses none.
part proofs/sweep

import parallel
import ./links { Dot, Dots, Links, among, has, is_linked, neighbors, take_lowest, tap }
import ./network { Network }
import ./reach { leaves, never_leaves }
import ./splitting { is_partner, is_split }

// Each job goes through the settings of this many dials, which keeps its graphs in the nearest
// cache.
const job_dots = 9
const jobs_at_once = 27

// How many graphs are tapped side by side.
const lanes = 8

pub data Tally { graphs: Int, has_target: Bool }

// What a job saw, in settings.
data Counts { all: Size, starts: Size, targets: Size }

pub fn exhaust(start: Network, target: Network) -> Tally {
  require start.dots.count_ones() >= 2
  claim if not result.has_target { never_leaves(start.links, start.dots, target) }

  var jobs = Batch(start.dots, job_dots), spare = copy jobs
  inner = jobs.turn_dials(start.links, start.dots, job_dots, edit spare)
  counts = parallel.filled_by(jobs.size.ceil_div(jobs_at_once), share => {
    first = share * jobs_at_once
    run(jobs, first, min(first + jobs_at_once, jobs.size), inner, start.links, target)
  })

  prove if every share in counts { share.targets == 0 } {
    every at in 0..jobs.size { never_leaves(jobs.graph(at), inner, target) }
  } by {
    prove every at in 0..jobs.size { never_leaves(jobs.graph(at), inner, target) } by {
      prove counts[at / jobs_at_once].targets == 0
    }
  }

  // Each graph has as many settings as the start does.
  Tally {
    graphs: counts.sum(job => job.all) / counts.sum(job => job.starts),
    has_target: counts.any(job => job.targets > 0),
  }
}

// Some graphs, with the halves of their words apart, as vector instructions need them.
data Lanes { across: [u64; lanes], within: [u64; lanes] }

const no_lanes = Lanes { across: [0; lanes], within: [0; lanes] }

// The same for any number of graphs. There's room for a few more past `size`.
type Batch { across: List<u64>, within: List<u64>, size: Size }

// Goes through the settings of the inner dials, from each of the jobs in `first..end`.
simd fn run(
  jobs: Batch,
  first: Size,
  end: Size,
  inner: Dots,
  start: Links,
  target: Network,
) -> Counts {
  proved require inner.count_ones() >= 2
  claim if result.targets == 0 {
    every at in first..end { never_leaves(jobs.graph(at), inner, target) }
  }

  var batch = Batch(inner, 2), spare = copy batch, counts = Counts { all: 0, starts: 0, targets: 0 }
  for job in first..end {
    origin = Links { across: jobs.across[job], within: jobs.within[job] }
    pair = batch.turn_dials(origin, inner, 2, edit spare)
    batch.count(pair, start, target, edit counts)
  }

  counts
}

// Has room for the settings of all but `left` of these dots' dials.
inline fn Batch.new(dots: Dots, left: Size) -> Batch {
  room = List.filled(3.pow(max(dots.count_ones() - left, 0)) + lanes, u64(0))
  Batch { across: room, within: room, size: 0 }
}

// Becomes the origin with each setting of all but `left` of these dots' dials, and returns the dots
// that are left.
inline fn Batch.turn_dials(
  edit self,
  origin: Links,
  dots: Dots,
  left: Size,
  edit spare: Batch,
) -> Dots {
  claim result.count_ones() == min(dots.count_ones(), left)
  claim every target: Network {
    if @misses(result, target) { never_leaves(origin, dots, target) }
  }

  @put(0, origin)
  @size = 1

  var rest = dots
  while rest.count_ones() > left {
    // Taps on the rest of the dots can make from the batch all that taps can make from the origin.
    invariant every target: Network {
      if @misses(rest, target) { never_leaves(origin, dots, target) }
    }

    spec unturned = rest
    dot = take_lowest(edit rest)
    spare.turn_dial(self, dot, rest)
    proof a_turn_misses_nothing(self, spare, unturned, dot, rest)
    swap(edit self, edit spare)
  }

  rest
}

// Becomes the graphs of `from` with the dot's dial in each position, as in `State.each_setting`.
inline fn Batch.turn_dial(edit self, from: Batch, dot: Dot, helpers: Dots) {
  claim every at in 0..from.size { @has_turned(@size, from.graph(at), dot, helpers) }

  var end = 0
  for at in 0..from.size by lanes {
    invariant end >= 0
    invariant every earlier in 0..min(at, from.size) {
      @has_turned(end, from.graph(earlier), dot, helpers)
    }

    graphs = from.lanes_at(at)
    var open = no_lanes, blocked = no_lanes, can_unblock = [u64(0); lanes]
    for lane in 0..lanes {
      invariant every done in 0..lane {
        open.graph(done) == tap(graphs.graph(done), dot)
          and if can_unblock[done] == 1 {
            is_unblocked(blocked.graph(done), graphs.graph(done), dot, helpers)
          } else {
            has_no_partner(graphs.graph(done), dot, helpers)
          }
      }

      graph = graphs.graph(lane)
      partners = u64(neighbors(graph, dot) & helpers)
      can_unblock[lane] = if partners != 0 { 1 } else { 0 }
      partner: Dot = 63 - (partners | 1).leading_zeros()
      proof the_highest_partner_unblocks(graph, dot, helpers, partner)
      open.set(lane, tap(graph, dot))
      blocked.set(lane, tap(tap(graph, partner), dot))
    }

    spec before = self
    spec first = end
    used = min(from.size - at, lanes)
    @put_lanes(end, graphs)
    @put_lanes(end + used, open)
    end += 2 * used
    for lane in 0..used {
      invariant first + 2 * used <= end
      invariant every kept in 0..first { @graph(kept) == before.graph(kept) }
      invariant every done in 0..used {
        @graph(first + done) == graphs.graph(done)
          and @graph(first + used + done) == open.graph(done)
      }

      invariant every done in 0..lane {
        if can_unblock[done] == 1 { @has(end, blocked.graph(done)) }
      }

      @put(end, blocked.graph(lane))
      end += Int(can_unblock[lane] == 1)
    }

    prove every graph: Links {
      if before.has(first, graph) { @has(end, graph) }
    }

    prove every earlier in 0..at { @has_turned(end, from.graph(earlier), dot, helpers) }
    prove every next in at..at + used { @has_turned(end, from.graph(next), dot, helpers) } by {
      lane = next - at
      prove from.graph(next) == graphs.graph(lane)
    }
  }

  @size = end
}

// Tapping two dots in turn goes through six settings if they're linked, and four if they aren't.
inline fn Batch.count(self, pair: Dots, start: Links, target: Network, edit counts: Counts) {
  proved require pair.count_ones() == 2
  claim if counts.targets == 0 { old counts.targets == 0 and @misses(pair, target) }

  first: Dot = pair.trailing_zeros()
  second: Dot = pair.bit_width() - 1
  prove is_pair(pair, first, second) by bits
  kept_links = among(target.dots)

  for at in 0..@size by lanes {
    invariant if counts.targets == 0 {
      old counts.targets == 0
        and every earlier in 0..min(at, @size) { never_leaves(@graph(earlier), pair, target) }
    }

    // Each of these has a bit for each step at which a lane's graph is one to count.
    var all = [u64(0); lanes], starts = [u64(0); lanes], targets = [u64(0); lanes]
    graphs = @lanes_at(at)
    for lane in 0..lanes {
      invariant every done in 0..lane {
        if done < @size - at and targets[done] & 0xff == 0 {
          never_leaves(graphs.graph(done), pair, target)
        }
      }

      // A tap on either dot only changes the other's neighbors, so they needn't be read again.
      var graph = graphs.graph(lane)
      var tapping = neighbors(graph, first), waiting = neighbors(graph, second)
      are_linked = tapping & pair != 0
      passed_on = if are_linked { ~pair } else { 0 }
      all[lane] = if lane >= @size - at { 0 } else if are_linked { 0b11_1111 } else { 0b1111 }
      spec origin = graph
      proof a_pair_is_linked(origin, pair, first, second)
      for step in 0..6 {
        invariant graph == alternated(origin, first, second, step)
        invariant tapping == neighbors(graph, whose_turn(first, second, step))
        invariant waiting == neighbors(graph, whose_turn(second, first, step))
        invariant are_linked == is_linked(graph, first, second)
        invariant if lane < @size - at and targets[lane] & 0xff == 0 {
          every done in 0..step {
            if are_linked or done < 4 {
              not leaves(alternated(origin, first, second, done), target)
            }
          }
        }

        proof a_tap_passes_neighbors_on(
          graph,
          pair,
          whose_turn(first, second, step),
          whose_turn(second, first, step),
        )
        proof a_step_is_noted(targets[lane], are_linked, step)
        bit = all[lane] & (u64(1) << step)
        starts[lane] |= if are_same(graph, start) { bit } else { 0 }
        targets[lane] |= if are_same(graph.masked(kept_links), target.links) { bit } else { 0 }
        graph = graph.xor(among(tapping))
        (tapping, waiting) = (waiting ^ (tapping & passed_on), tapping)
      }

      proof alternating_taps_cover_a_pair(origin, pair, first, second, target)
    }

    counts.all += count_steps(all)
    counts.starts += count_steps(starts)
    counts.targets += count_steps(targets)
    prove every next in at..min(at + lanes, @size) { @graph(next) == graphs.graph(next - at) }
    prove if counts.targets == 0 {
      every earlier in 0..min(at + lanes, @size) { never_leaves(@graph(earlier), pair, target) }
    }
  }
}

inline fn count_steps(steps: [u64; lanes]) -> Size {
  claim if result == 0 {
    every lane in 0..lanes { steps[lane] & 0xff == 0 }
  }

  var joined: u64 = 0
  for lane in 0..lanes { joined |= (steps[lane] & 0xff) << (8 * lane) }
  joined.count_ones()
}

inline fn Batch.lanes_at(self, at: Size) -> Lanes {
  claim every lane in 0..lanes { result.graph(lane) == @graph(at + lane) }

  (across, within) = (@across[at..at + lanes], @within[at..at + lanes])
  var graphs = no_lanes
  for lane in 0..lanes {
    graphs.set(lane, Links { across: across[lane], within: within[lane] })
  }

  graphs
}

inline fn Batch.put_lanes(edit self, at: Size, graphs: Lanes) {
  claim every kept in 0..at { @graph(kept) == (old self).graph(kept) }
  claim every lane in 0..lanes { @graph(at + lane) == graphs.graph(lane) }

  @across[at..at + lanes].copy_from(graphs.across)
  @within[at..at + lanes].copy_from(graphs.within)
}

inline fn Batch.put(edit self, at: Size, graph: Links) {
  claim every kept in 0..at { @graph(kept) == (old self).graph(kept) }
  claim @graph(at) == graph

  (@across[at], @within[at]) = (graph.across, graph.within)
}

inline fn Lanes.graph(self, lane: Size) -> Links {
  Links { across: @across[lane], within: @within[lane] }
}

inline fn Lanes.set(edit self, lane: Size, graph: Links) {
  (@across[lane], @within[lane]) = (graph.across, graph.within)
}

// This is `==` without a branch.
inline fn are_same(a: Links, b: Links) -> Bool {
  claim result == (a == b) by bits

  (a.across ^ b.across) | (a.within ^ b.within) == 0
}
