// Works out the order in which a listing (family.stet) would have found some graphs, and by which
// taps.
//
// That order decides among equally short solutions, and which puzzle a seed sets. A listing taps a
// layer in turns: a batch of shard 0, a batch of shard 1 and so on, round after round. So the front
// of a layer only depends on the front of the one before, once a flood has said which graphs are in
// it. A replay takes just the turns that it needs, which is usually a fraction of the first round.
import parallel
import ./chart { Chart, Row }
import ./dials { Dials, Frame, State }
import ./family { default_batch_size, last_tap, shard_count, shard_of, worth_tapping }
import ./flood { Layers, is_marked }
import ./graph_set { GraphSet }
import ./links { Dot, Links, each_dot, tap }

// How many turns are taken side by side. It has to divide the number of shards.
const turns_at_once = 4

// The front of a shard's part of a layer, which is all that came from the first `turns_read` turns.
type Shard { set: GraphSet, frames: List<Frame>, turns_read: Size }

// A tap on the graph at this index of a batch.
type Tap = u16

// A turn's taps that lead into the next layer. Those for shard s are at `starts[s]..starts[s + 1]`.
type Turn { taps: List<Tap>, starts: [u16; shard_count + 1] }

// The front of a layer, and the turns that have been taken on it, which tapped this many graphs.
type Front { shards: List<Shard>, turns: List<Turn>, tapped: Size }

pub type BatchSize = Int where 1 <= it <= default_batch_size

pub type Replay {
  chart: read Chart,
  layers: Layers,
  seed: State,
  batch_size: BatchSize,
  fronts: List<Front>,

  // The layers that have been counted by shard, and whether one round would tap all of each.
  takes_one_round: Map<Int, Bool>,
}

pub fn Replay.new(chart: Chart, take layers: Layers, seed: State, batch_size: BatchSize) -> Replay {
  var fronts = List.filled_by(layers.sizes.size, _ => {
    shards = List.filled_by(shard_count, _ => Shard { set: GraphSet(), frames: [], turns_read: 0 })
    Front { shards, turns: [], tapped: 0 }
  })

  fronts[0].shards[shard_of(seed.links)].add(seed)
  Replay { chart, layers, seed, batch_size, fronts, takes_one_round: Map() }
}

// Returns the one of these graphs of a layer that comes first in it.
pub fn Replay.first(edit self, graphs: [State], depth: Size) -> State {
  shard = graphs.map(state => shard_of(state.links)).min() else panic("there's no graph")
  in_shard = graphs.filter(state => shard_of(state.links) == shard)
  found = if in_shard.size == 1 { in_shard[0] } else { @in_order(in_shard, depth, 1)[0] }
  State { ..found, links: found.links.untagged() }
}

// Returns the taps that a listing would follow from a graph of this layer to the seed.
pub fn Replay.taps_to_seed(edit self, from: State, depth: Size) -> List<Dot> {
  var taps = List<Dot>(), state = from
  for layer in reverse 1..=depth {
    dot = last_tap(@in_order([state], layer, 1)[0].links) else panic("only a seed has no tag")
    taps.push(dot)
    state = state.after_tap(dot)
  }

  taps
}

// Returns the first `count` of some graphs that are in one shard of a layer, with their tags. A
// graph that's given twice counts once.
pub fn Replay.in_order(edit self, graphs: [State], depth: Size, count: Size) -> List<State> {
  var wanted = GraphSet()
  for state in graphs { _ = wanted.add(state.links) }
  enough = min(count, wanted.graphs.size)
  if depth > 0 and @is_last_round(depth - 1) {
    return @order_by_parents(graphs, wanted, depth, enough)
  }

  shard = shard_of(graphs[0].links)
  var found = List<State>(), at = 0
  while found.size < enough {
    if at == @fronts[depth].shards[shard].frames.size { @extend(depth, shard, shard + 1, at + 1) }
    state = @fronts[depth].shards[shard].state(at)
    if wanted.position(state.links) is not none { found.push(state) }
    at += 1
  }

  found
}

// Returns the graphs of the layer before that are one tap from any of these.
pub fn Replay.parents(self, graphs: [State], depth: Size) -> List<State> {
  require depth > 0

  var seen = GraphSet(), parents = List<State>()
  plane = @layers.plane(depth - 1)
  for state in graphs {
    each_dot(@chart.dots, dot => {
      if not is_marked(plane, @chart.position(state.frame.turned(dot))) { return }
      parent = state.after_tap(dot)
      if seen.add(parent.links) == parents.size { parents.push(parent) }
    })
  }

  parents
}

// Whether this is one of the small layers near a family's end, and one round would tap all of it.
// Replaying its turns would take the whole family, since a batch that isn't full only ends when the
// layer before does.
fn Replay.is_last_round(edit self, depth: Size) -> Bool {
  settings = @layers.small_layers.get(depth) else return false
  if @takes_one_round.get(depth) is some(answer) { return answer }

  var counts = [0; shard_count]
  for state in @seed.at_each(settings) { counts[shard_of(state.links)] += 1 }
  answer = counts.all(count => count <= @batch_size * @layers.symmetry)
  @takes_one_round[depth] = answer
  answer
}

// With only one round, the parents are tapped in the order of their shards.
fn Replay.order_by_parents(
  edit self,
  graphs: [State],
  wanted: GraphSet,
  depth: Size,
  count: Size,
) -> List<State> {
  var parents = @parents(graphs, depth), seen = GraphSet(), found = List<State>()
  parents.sort_by_int(parent => shard_of(parent.links))
  for group in parents.chunks_by(parent => shard_of(parent.links)) {
    for parent in @in_order(group, depth - 1, group.size) {
      each_dot(@chart.dots & worth_tapping(parent.links), dot => {
        child = parent.after_tap(dot)
        if wanted.position(child.links) is not none and seen.add(child.links) == found.size {
          found.push(State { ..child, links: child.links.tagged(u8(dot + 1)) })
        }
      })
    }

    if found.size >= count { break }
  }

  found.truncate(count)
  found
}

// Lengthens the front of these shards, until each has `size` graphs or all that it ever will.
fn Replay.extend(edit self, depth: Size, first: Size, end: Size, size: Size) {
  if depth == 0 { return }

  loop {
    is_whole = @fronts[depth - 1].tapped == @layers.sizes[depth - 1]
    var is_enough = true, could_be_enough = true
    for index in first..end {
      shard = @fronts[depth].shards[index]
      unread = @fronts[depth - 1].turns[shard.turns_read..].sum(turn => turn.taps_for(index).size)
      if shard.frames.size < size and (unread > 0 or not is_whole) { is_enough = false }
      if shard.frames.size + unread < size { could_be_enough = false }
    }

    if is_enough { return }
    if not could_be_enough and not is_whole {
      @take_turns(depth - 1)
      continue
    }

    batch_size = @batch_size
    @fronts.edit_two(depth - 1, depth, (before, front) => {
      front.shards[first..end].parallel_each((i, edit shard) => {
        shard.read_turns(first + i, before, batch_size, size)
      })
    })
  }
}

fn Replay.take_turns(edit self, depth: Size) {
  taken = @fronts[depth].turns.size
  (round, first) = (taken / shard_count, taken % shard_count)
  @extend(depth, first, first + turns_at_once, (round + 1) * @batch_size)

  shards = @fronts[depth].shards[first..first + turns_at_once]
  plane = @layers.plane(depth + 1)
  start = round * @batch_size
  turns = parallel.map(shards, shard => {
    end = min(start + @batch_size, shard.frames.size)
    Turn(@chart, plane, shard.set.graphs[min(start, end)..end], shard.frames[min(start, end)..end])
  })

  tapped = shards.sum(shard => (shard.frames.size - start).clamp(0, @batch_size))
  @fronts[depth].turns.append(turns)
  @fronts[depth].tapped += tapped
}

// `plane` has the next layer.
fn Turn.new(chart: Chart, plane: [Row], graphs: [Links], frames: [Frame]) -> Turn {
  // Most of these reads miss the cache, so nothing waits for one with a branch.
  var taps = List.filled(16 * graphs.size + 1, Tap(0)), count = 0
  for index, frame in frames {
    position = chart.position(frame.dials)
    open = frame.dials ^ frame.blocked
    each_dot(chart.dots & worth_tapping(graphs[index]), dot => {
      taps[count] = Tap(16 * index + dot)
      count += Int(is_marked(plane, position + chart.shift(dot, frame.dials, open)))
    })
  }

  // This is a counting sort, which keeps each shard's taps in order.
  var starts = [u16(0); shard_count + 1]
  shards = taps[..count].map(made => u8(shard_of(tap(graphs[made >> 4], made & 15))))
  for shard in shards { starts[shard + 1] += 1 }
  for shard in 0..shard_count { starts[shard + 1] += starts[shard] }

  var sorted = List.filled(count, Tap(0)), ends = copy starts
  for i, shard in shards {
    sorted[ends[shard]] = taps[i]
    ends[shard] += 1
  }

  Turn { taps: sorted, starts }
}

inline fn Turn.taps_for(self, shard: Size) -> [Tap] { @taps[@starts[shard]..@starts[shard + 1]] }

// Adds what the next turns on the layer before made for this shard, until it has `size` graphs.
fn Shard.read_turns(edit self, index: Size, before: Front, batch_size: BatchSize, size: Size) {
  while @frames.size < size and @turns_read < before.turns.size {
    source = before.shards[@turns_read % shard_count]
    start = @turns_read / shard_count * batch_size
    for made in before.turns[@turns_read].taps_for(index) {
      dot: Dot = made & 15
      child = source.state(start + (made >> 4)).after_tap(dot)
      @add(State { ..child, links: child.links.tagged(u8(dot + 1)) })
    }

    @turns_read += 1
  }
}

inline fn Shard.add(edit self, state: State) {
  if @set.add(state.links) == @frames.size { @frames.push(state.frame) }
}

inline fn Shard.state(self, at: Size) -> State {
  State { links: @set.graphs[at], frame: @frames[at] }
}
