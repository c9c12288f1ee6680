// Makes every graph of a family by taps, and compares each with a target.
//
// It goes through the dials' settings in turn, so it never makes one twice and stores none.
import parallel
import ./dials { State }
import ./links { Dot, Dots, Links, among, has, lowest, neighbors, tap }
import ./network { Network }

// Each job goes through the settings of this many dials, and `finish` does the last two of them.
const job_dots = 9

pub data Tally { graphs: Int, has_target: Bool }

// What a job saw, in settings.
data Counts { all: u64, starts: u64, targets: u64 }

pub fn exhaust(start: Network, target: Network) -> Tally {
  require start.dots.count_ones() >= 2

  inner = lowest(start.dots, job_dots)
  last_two = lowest(inner, 2)
  var jobs = List<State>()
  State(start.links).each_setting(start.dots & ~inner, inner, state => jobs.push(state))

  counts = parallel.map(jobs, job => {
    var graphs = List<Links>()
    job.each_setting(inner & ~last_two, last_two, state => graphs.push(state.links))
    finish(graphs, last_two, start.links, target)
  })

  // Each graph has as many settings as the start does.
  Tally {
    graphs: Int(counts.sum(job => job.all) / counts.sum(job => job.starts)),
    has_target: counts.any(job => job.targets > 0),
  }
}

// Tapping two dots in turn goes through six settings if they're linked, and four if they aren't.
simd fn finish(graphs: [Links], pair: Dots, start: Links, target: Network) -> Counts {
  first: Dot = pair.trailing_zeros()
  second: Dot = pair.bit_width() - 1
  kept_links = among(target.dots)

  var all: u64 = 0, starts: u64 = 0, targets: u64 = 0
  for origin in graphs {
    is_linked = u64(has(neighbors(origin, first), second))
    var graph = origin
    for step in 0..6 {
      weight: u64 = if step < 4 { 1 } else { is_linked }
      all += weight
      starts += if graph == start { weight } else { 0 }
      targets += if graph.masked(kept_links) == target.links { weight } else { 0 }
      graph = tap(graph, if step % 2 == 0 { first } else { second })
    }
  }

  Counts { all, starts, targets }
}
