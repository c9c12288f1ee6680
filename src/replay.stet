// Works out the order in which a listing (family.stet) would have found some graphs, and by which
// taps.
//
// That order decides among equally short solutions, and which puzzle a seed sets. A listing taps a
// layer in turns: a batch of shard 0, a batch of shard 1 and so on, round after round. So the front
// of a layer only depends on the front of the one before, once a flood has said which graphs are in
// it. A replay takes just the turns that it needs, which is usually a fraction of the first round.
import parallel
import ./chart { Chart, Vector, is_marked, prefetch }
import ./dials { Dials, Frame, State }
import ./family { Shards, default_batch_size, last_tap, shard_count, shard_of, worth_tapping }
import ./flood { Layers }
import ./graph_set { GraphSet }
import ./links { Dot, Dots, Links, each_dot, max_dots, tap }

// How many turns are taken side by side. Each has to divide the number of shards. Most layers only
// need a few turns, but one that gets past its first round usually needs many.
const first_round_turns = 4
const later_round_turns = 16

// The most taps that one turn can make.
const max_taps = max_dots * default_batch_size

// How many graphs ahead a shard fetches its slots.
const prefetch_distance = 8

// How many graphs have their bits fetched before any of those is read.
const group_size = 32

// The front of a shard's part of a layer, which is all that came from the first `turns_read` turns.
type Shard { set: GraphSet, frames: List<Frame>, turns_read: Size }

// A tap on a dot of the graph at some index of a batch.
type Tap = u16

inline fn pack_tap(index: Size, dot: Size) -> Tap { Tap(max_dots * index + dot) }

// Returns the index and the dot.
inline fn unpack_tap(packed: Tap) -> (Size, Dot) { (packed / max_dots, packed % max_dots) }

// A turn's taps that lead into the next layer. Those for shard s are at `starts[s]..starts[s + 1]`.
type Turn { taps: List<Tap>, starts: [u16; shard_count + 1] }

// The front of a layer, and the turns that have been taken on it, which tapped this many graphs.
type Front { shards: List<Shard>, turns: List<Turn>, tapped: Size }

pub type BatchSize = Int where 1 <= it <= default_batch_size

pub type Replay {
  chart: read Chart,
  layers: Layers,
  seed: State,
  batch_size: BatchSize,
  fronts: List<Front>,

  // The layers that have been counted by shard, and whether one round would tap all of each.
  takes_one_round: Map<Int, Bool>,
}

pub fn Replay.new(chart: Chart, take layers: Layers, seed: State, batch_size: BatchSize) -> Replay {
  var fronts = List.filled_by(layers.sizes.size, _ => {
    shards = List.filled_by(shard_count, _ => Shard())
    Front { shards, turns: [], tapped: 0 }
  })

  fronts[0].shards[shard_of(seed.links)].add(seed)
  Replay { chart, layers, seed, batch_size, fronts, takes_one_round: Map() }
}

// Returns the one of these graphs of a layer that comes first in it.
pub fn Replay.first(edit self, graphs: [State], depth: Size) -> State {
  shard = graphs.map(state => shard_of(state.links)).min() else panic("there's no graph")
  in_shard = graphs.filter(state => shard_of(state.links) == shard)
  found = if in_shard.size == 1 { in_shard[0] } else { @in_order(in_shard, depth, 1)[0] }
  State { ..found, links: found.links.untagged() }
}

// Returns the taps that a listing would follow from a graph of this layer to the seed.
pub fn Replay.taps_to_seed(edit self, from: State, depth: Size) -> List<Dot> {
  var taps = List<Dot>(), state = from
  for layer in reverse 1..=depth {
    back = @taps_back(state, layer)
    dot = if back.count_ones() == 1 {
      back.trailing_zeros()
    } else {
      last_tap(@in_order([state], layer, 1)[0].links) else panic("only a seed has no tag")
    }

    taps.push(dot)
    state = state.after_tap(dot)
  }

  taps
}

// Returns the first `count` of some graphs that are in one shard of a layer, with their tags. A
// graph that's given twice counts once.
pub fn Replay.in_order(edit self, graphs: [State], depth: Size, count: Size) -> List<State> {
  var wanted = GraphSet()
  for state in graphs { _ = wanted.add(state.links) }
  enough = min(count, wanted.graphs.size)

  shard = @fronts[depth].shards[shard_of(graphs[0].links)]
  var found = shard.among(0, shard.frames.size, wanted)
  if found.size < enough { found = @order_by_parents(graphs, wanted, depth, enough) }
  found.truncate(enough)
  found
}

// Goes through the turns that tap these graphs' parents, until it has made `count` of the graphs.
fn Replay.order_by_parents(
  edit self,
  graphs: [State],
  wanted: GraphSet,
  depth: Size,
  count: Size,
) -> List<State> {
  var groups = List.filled_by(shard_count, _ => List<State>())
  var parents = GraphSet()
  var shards: Shards = 0
  for parent in @parents(graphs, depth) {
    groups[shard_of(parent.links)].push(parent)
    shards |= u64(1) << shard_of(parent.links)
    _ = parents.add(parent.links)
  }

  is_one_round = @is_small_and_late(depth - 1)
  var made = Shard(), start = 0
  while start < @layers.sizes[depth - 1] {
    if not is_one_round { @extend(depth - 1, shards, start + @batch_size) }
    for shard, group in groups {
      if group.is_empty() { continue }
      batch = if is_one_round {
        @in_order(group, depth - 1, group.size)
      } else {
        @fronts[depth - 1].shards[shard].among(start, @batch_size, parents)
      }

      for parent in batch {
        each_dot(@chart.dots & worth_tapping(parent.links), dot => {
          if wanted.position(tap(parent.links, dot)) is not none { made.add(child(parent, dot)) }
        })
      }

      if made.frames.size >= count { return made.among(0, count, wanted) }
    }

    start += @batch_size
  }

  panic("a graph isn't in the layer")
}

// Returns the graphs of the layer before that are one tap from any of these.
pub fn Replay.parents(self, graphs: [State], depth: Size) -> List<State> {
  var seen = GraphSet(), parents = List<State>()
  for state in graphs {
    each_dot(@taps_back(state, depth), dot => {
      parent = state.after_tap(dot)
      if seen.add(parent.links) == parents.size { parents.push(parent) }
    })
  }

  parents
}

// Returns the dots whose taps lead from a graph of this layer to the one before.
fn Replay.taps_back(self, state: State, depth: Size) -> Dots {
  require depth > 0

  marked_dots(@layers.plane(depth - 1), @chart.after_each_tap(state.frame, @chart.dots))
}

// Whether this is one of the small layers near a family's end, and one round would tap all of it.
// Replaying its turns would take the whole family, since a batch that isn't full only ends when the
// layer before does.
fn Replay.is_small_and_late(edit self, depth: Size) -> Bool {
  settings = @layers.small_layers.get(depth) else return false
  if @takes_one_round.get(depth) is some(answer) { return answer }

  var counts = [0; shard_count]
  for state in @seed.at_each(settings) { counts[shard_of(state.links)] += 1 }
  answer = counts.all(count => count <= @batch_size * @layers.symmetry)
  @takes_one_round[depth] = answer
  answer
}

// Lengthens the front of these shards, until each has `size` graphs or all that it ever will.
fn Replay.extend(edit self, depth: Size, shards: Shards, size: Size) {
  if depth == 0 { return }

  loop {
    is_whole = @fronts[depth - 1].tapped == @layers.sizes[depth - 1]
    var is_enough = true, could_be_enough = true
    for index, shard in @fronts[depth].shards {
      if (shards >> index) & 1 == 0 or shard.frames.size >= size { continue }
      unread = @fronts[depth - 1].turns[shard.turns_read..].sum(turn => turn.taps_for(index).size)
      if unread > 0 or not is_whole { is_enough = false }
      if shard.frames.size + unread < size { could_be_enough = false }
    }

    if is_enough { return }
    if not could_be_enough and not is_whole {
      @take_turns(depth - 1)
      continue
    }

    batch_size = @batch_size
    @fronts.edit_two(depth - 1, depth, (before, front) => {
      front.shards.parallel_each((index, edit shard) => {
        if (shards >> index) & 1 == 1 { shard.read_turns(index, before, batch_size, size) }
      })
    })
  }
}

fn Replay.take_turns(edit self, depth: Size) {
  taken = @fronts[depth].turns.size
  (start, first) = (taken / shard_count * @batch_size, taken % shard_count)
  turns_at_once = if start == 0 { first_round_turns } else { later_round_turns }
  @extend(depth, u64((1 << turns_at_once) - 1) << first, start + @batch_size)

  shards = @fronts[depth].shards[first..first + turns_at_once]
  plane = @layers.plane(depth + 1)
  turns = parallel.map(shards, shard => {
    (from, to) = shard.batch(start, @batch_size)
    Turn(@chart, plane, shard.set.graphs[from..to], shard.frames[from..to])
  })

  tapped = shards.sum(shard => (shard.frames.size - start).clamp(0, @batch_size))
  @fronts[depth].turns.append(turns)
  @fronts[depth].tapped += tapped
}

// `plane` has the next layer.
simd fn Turn.new(chart: Chart, plane: [Vector], graphs: [Links], frames: [Frame]) -> Turn {
  require graphs.size == frames.size, graphs.size <= default_batch_size

  var taps = [Tap(0); max_taps], count = 0
  for index, dots in onward_dots(chart, plane, graphs, frames)[..graphs.size] {
    list_taps(index, dots, edit taps[count..count + max_dots])
    count += dots.count_ones()
  }

  // This is a counting sort, which keeps each shard's taps in order.
  var shards = [u8(0); max_taps], starts = [u16(0); shard_count + 1]
  for i, made in taps[..count] {
    (index, dot) = unpack_tap(made)
    shard = shard_of(tap(graphs[index], dot))
    shards[i] = u8(shard)
    starts[shard + 1] += 1
  }

  for shard in 0..shard_count { starts[shard + 1] += starts[shard] }

  var sorted = List.filled(count, Tap(0)), ends = copy starts
  for i, shard in shards[..count] {
    sorted[ends[shard]] = taps[i]
    ends[shard] += 1
  }

  Turn { taps: sorted, starts }
}

// Returns the dots that a listing would tap in each graph, and that lead into the plane. Most of
// these reads miss the cache, so they're kept apart from any branch that would wait for them.
inline fn onward_dots(
  chart: Chart,
  plane: [Vector],
  graphs: [Links],
  frames: [Frame],
) -> [Dots; default_batch_size] {
  var onward = [Dots(0); default_batch_size], positions = [[u32(0); max_dots]; group_size]
  for first in 0..graphs.size by group_size {
    group = min(graphs.size - first, group_size)
    for i in 0..group {
      positions[i] = chart.after_each_tap(frames[first + i], worth_tapping(graphs[first + i]))
      for position in positions[i] { prefetch(plane, position) }
    }

    for i in 0..group { onward[first + i] = marked_dots(plane, positions[i]) }
  }

  onward
}

// Writes a tap for each of the dots, followed by junk. Writing eight at a time saves a branch that
// can't be predicted.
inline fn list_taps(index: Size, dots: Dots, edit taps: [Tap]) {
  var rest = dots
  for first in [0, 8] {
    for i in first..first + 8 {
      taps[i] = pack_tap(index, rest.trailing_zeros())
      rest &= rest -% 1
    }

    if rest == 0 { return }
  }
}

// Returns the dots whose positions are marked.
inline fn marked_dots(plane: [Vector], positions: [u32; max_dots]) -> Dots {
  var dots: Dots = 0
  for dot in 0..max_dots { dots |= u16(is_marked(plane, positions[dot])) << dot }
  dots
}

inline fn Turn.taps_for(self, shard: Size) -> [Tap] { @taps[@starts[shard]..@starts[shard + 1]] }

// Adds what the next turns on the layer before made for this shard, until it has `size` graphs.
fn Shard.read_turns(edit self, index: Size, before: Front, batch_size: BatchSize, size: Size) {
  var parents = List<(State, Dot)>()
  while @frames.size < size and @turns_read < before.turns.size {
    // Another core has the parents, so they're all fetched before any is used.
    parents.clear()
    while @frames.size + parents.size < size and @turns_read < before.turns.size {
      source = before.shards[@turns_read % shard_count]
      start = @turns_read / shard_count * batch_size
      for made in before.turns[@turns_read].taps_for(index) {
        (at, dot) = unpack_tap(made)
        parents.push((source.state(start + at), dot))
      }

      @turns_read += 1
    }

    @set.reserve(parents.size)
    @frames.reserve(parents.size)
    children = parents.map(((parent, dot)) => child(parent, dot))
    for i, state in children {
      if children.get(i + prefetch_distance) is some(later) { @set.prefetch(later.links) }
      @add(state)
    }
  }
}

fn Shard.new() -> Shard { Shard { set: GraphSet(), frames: [], turns_read: 0 } }

// Returns where the graphs from `start` on begin and end, if it takes at most `size` of them.
fn Shard.batch(self, start: Size, size: Size) -> (Size, Size) {
  (min(start, @frames.size), min(start + size, @frames.size))
}

// Returns those of a batch's graphs that are wanted.
fn Shard.among(self, start: Size, size: Size, wanted: GraphSet) -> List<State> {
  var found = List<State>()
  (from, to) = @batch(start, size)
  for at in from..to {
    if wanted.position(@set.graphs[at]) is not none { found.push(@state(at)) }
  }

  found
}

inline fn child(parent: State, dot: Dot) -> State {
  tapped = parent.after_tap(dot)
  State { ..tapped, links: tapped.links.tagged(u8(dot + 1)) }
}

inline fn Shard.add(edit self, state: State) {
  if @set.add(state.links) == @frames.size { @frames.push(state.frame) }
}

inline fn Shard.state(self, at: Size) -> State {
  State { links: @set.graphs[at], frame: @frames[at] }
}
