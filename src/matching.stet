// Finds where in a family a target can be met, without a search by layers.
//
// It works from both ends. The start's end tries every setting of some of the dials, the target's
// end tries every setting of the others, and they match where the links among the kept dots agree.
// That takes thousands of graphs at each end, where the family has millions.
import ./dials { Dials, Frame, State, bits_of, differing, first_frame }
import ./graph_set { GraphSet }
import ./links { Dot, Dots, Links, among, has, lowest }
import ./network { Network }

// Two states whose links among the kept dots agree. They still do after the same taps on kept dots,
// so one match pairs up all the settings that such taps can reach.
pub data Match { from: Frame, to: Frame }

// Returns the setting that's paired with this one. Each dial's three positions are renamed, so that
// those of `from` become those of `to`.
pub inline fn Match.paired(self, setting: Dials) -> Dials {
  claim every dot in 0..16 {
    if @from.is_sound_at(dot) and dials.position(setting, dot) == dials.position(@from.dials, dot) {
      dials.position(result, dot) == dials.position(@to.dials, dot)
    }
  } by bits

  (bits_of(differing(setting, @from.blocked)) & @to.dials)
    ^ (bits_of(differing(setting, @from.dials)) & @to.blocked)
}

// A tap at both ends doesn't change how a dial is paired, if its dot is a neighbor at both or at
// neither. That's why one match will do for all the settings that taps on kept dots reach.
pub proof fn a_tap_keeps_the_pairing(
  pair: Match,
  tapped: Dot,
  from_linked: Dots,
  to_linked: Dots,
  setting: Dials,
) {
  require not has(from_linked, tapped), not has(to_linked, tapped)

  spec after = Match {
    from: pair.from.after_tap(tapped, from_linked),
    to: pair.to.after_tap(tapped, to_linked),
  }

  claim every dot in 0..16 {
    if pair.from.is_sound_at(dot)
        and dials.position(setting, dot) != 0
        and has(from_linked, dot) == has(to_linked, dot) {
      dials.position(after.paired(setting), dot) == dials.position(pair.paired(setting), dot)
    }
  } by bits
}

// Returns every setting of the start's family whose graph leaves the target on the target's dots.
pub fn settings(start: Network, target: Network) -> List<Dials> {
  var found = List<Dials>()
  each_match(start, target.dots, [State(target.links)], (_, pair) => {
    found.push(pair.paired(first_frame.dials))
  })

  found
}

// Returns how many graphs the start's end of `settings` has to try, at most.
pub fn cost(start: Dots, kept: Dots) -> Int {
  3.pow((start & ~targets_share(start, kept, 1)).count_ones())
}

// Visits each way to match one of the targets with the start's family, with the target's index.
pub fn each_match<E>(start: Network, kept: Dots, targets: [State], visit: fn(Int, Match) fails E) {
  share = targets_share(start.dots, kept, targets.size)
  kept_links = among(kept)

  // For each graph of the set, `latest` has the head of the chain of ways that made it.
  var graphs = GraphSet(), latest = List<Int?>(), ways = List<Way>()
  for index, target in targets {
    target.each_setting(share, 0, state => {
      position = graphs.add(state.links.masked(kept_links))
      latest.grow_to(graphs.graphs.size, none)
      ways.push(Way { target: index, frame: state.frame, earlier: latest[position] })
      latest[position] = ways.size - 1
    })
  }

  var meetings = List<(Size, Frame)>()
  State(start.links).each_setting(start.dots & ~share, share, state => {
    if graphs.position(state.links.masked(kept_links)) is some(position) {
      meetings.push((position, state.frame))
    }
  })

  for (position, frame) in meetings {
    var next = latest[position]
    while next is some(at) {
      visit(ways[at].target, Match { from: ways[at].frame, to: frame })
      next = ways[at].earlier
    }
  }
}

// How the targets' end made a graph, and the previous way that it made the same one.
type Way { target: Int, frame: Frame, earlier: Int? }

// Returns the dots whose dials the targets' end tries, so that the two ends have about equal work.
fn targets_share(start: Dots, kept: Dots, target_count: Size) -> Dots {
  var count = 0
  while target_count * 3.pow(count) < 3.pow(start.count_ones() - count) {
    count += 1
    if 2 * count >= start.count_ones() { break }
  }

  lowest(kept, count)
}
