// The layers of a family, held as three bits for each setting of the dials.
//
// A tap changes one digit of a setting, so a few masks and shifts tap a whole row of graphs at
// once. A flood knows what's in each layer, but not in what order a listing would have found it.
import parallel
import ./chart {
  Cells, Chart, Position, Vector, block_of, block_rows, block_vectors, is_marked, load, mark,
  min_dots, no_cells, row_cells, store, vector_cells, zeros,
}
import ./dials { Dials }
import ./family
import ./links { max_dots }

// How many blocks a thread takes at a time.
const job_blocks = 81

// How many vectors fill a page of memory, and a huge one.
const page_vectors = 32
const huge_page_vectors = 512 * page_vectors

// The most blocks that a tap can lead into one from. Each digit that chooses the block has two
// other values.
const max_sources = 2 * (max_dots - min_dots)

// A listing can't tap more graphs than this in one round.
const max_small_layer = family.shard_count * family.default_batch_size

// How many of a block's settings are in the frontier, and whether all of them have been reached.
data Block { in_frontier: u16 = 0, is_full: Bool = false }

// Layer n is marked in plane n % 3. A tap moves at most one layer, so that's enough to tell where
// it leads. The planes are named for how they stand to the frontier, and trade names as it
// advances. Until the flood is sealed, the frontier is marked in `next` too, which sets it apart.
pub type Flood {
  previous: List<Vector>,
  current: List<Vector>,
  next: List<Vector>,
  blocks: List<Block>,

  // How many settings each graph has.
  symmetry: Int where it >= 1,

  // The number of graphs in each layer so far.
  pub readonly sizes: List<Int>,

  // The settings of each small layer that came after a larger one, by its number.
  pub readonly small_layers: Map<Int, List<Dials>>,
}

// The seeds have to be all the settings of one graph.
pub fn Flood.new(chart: Chart, seeds: [Dials]) -> Flood {
  require not seeds.is_empty()

  var flood = Flood {
    previous: empty_plane(chart),
    current: empty_plane(chart),
    next: empty_plane(chart),
    blocks: List.filled(chart.block_count, Block {}),
    symmetry: seeds.size,
    sizes: [1],
    small_layers: Map(),
  }

  for seed in seeds {
    position = chart.position(seed)
    mark(edit flood.current, position)
    mark(edit flood.next, position)
    flood.blocks[block_of(position)].in_frontier += 1
  }

  flood
}

// Reading a new page before it's written would make the system stop every core to replace it.
fn empty_plane(chart: Chart) -> List<Vector> {
  var plane = List.filled(chart.block_count * block_vectors, zeros)
  plane.parallel_chunks(huge_page_vectors, (_, edit part) => {
    for at in 0..part.size by page_vectors { part[at][0] = 0 }
  })

  plane
}

// The number of the frontier's layer.
pub fn Flood.depth(self) -> Size { @sizes.size - 1 }

pub fn Flood.frontier_size(self) -> Int { @sizes[@depth()] }

pub fn Flood.is_exhausted(self) -> Bool { @frontier_size() == 0 }

// Adds the next layer.
pub fn Flood.advance(edit self, chart: Chart) {
  before = copy @blocks
  edit blocks = @blocks[..]
  edit next = @next[..]
  edit previous = @previous[..]
  parallel.each_index(before.size.ceil_div(job_blocks), job => {
    advance_blocks(
      chart,
      job * job_blocks,
      before,
      @current,
      edit blocks.chunk_up_to(job, job_blocks),
      edit next.chunk_up_to(job, job_blocks * block_vectors),
      edit previous.chunk_up_to(job, job_blocks * block_vectors),
    )
  })

  swap(edit @previous, edit @current)
  swap(edit @current, edit @next)
  size = @blocks.sum(block => Int(block.in_frontier)) / @symmetry
  is_small = size < @frontier_size() and size <= max_small_layer
  @sizes.push(size)
  if is_small { @small_layers[@depth()] = @frontier(chart) }
}

pub inline fn Flood.frontier_has(self, position: Position) -> Bool {
  is_marked(@current, position) and is_marked(@next, position)
}

// Whether the setting is in a layer before the frontier.
pub inline fn Flood.has_passed(self, position: Position) -> Bool {
  is_marked(@previous, position) or is_marked(@current, position) != is_marked(@next, position)
}

// Returns the frontier's settings that pass the test.
pub fn Flood.frontier_where(self, chart: Chart, test: pure fn(Dials) -> Bool) -> List<Dials> {
  from_each_block(chart, (block, edit settings) => {
    for setting in @frontier_in(chart, block) {
      if test(setting) { settings.push(setting) }
    }
  })
}

pub fn Flood.frontier(self, chart: Chart) -> List<Dials> { @frontier_where(chart, _ => true) }

pub fn Flood.any_in_frontier(self, chart: Chart, test: pure fn(Dials) -> Bool) -> Bool {
  blocks = List.filled_by(chart.block_count, block => block)
  parallel.find_where(blocks, block => @frontier_in(chart, block).any(test)) is not none
}

fn Flood.frontier_in(self, chart: Chart, block: Size) -> List<Dials> {
  var settings = List<Dials>()
  if @blocks[block].in_frontier > 0 { list_common(chart, block, @current, @next, edit settings) }

  settings
}

// Returns the settings that both floods have reached, if they hadn't met before the last advance.
pub fn Flood.meeting(self, other: Flood, chart: Chart) -> List<Dials> {
  from_each_block(chart, (block, edit settings) => {
    if @blocks[block].in_frontier > 0 and other.blocks[block].in_frontier > 0 {
      list_common(chart, block, @current, other.current, edit settings)
    }
  })
}

simd fn list_common(
  chart: Chart,
  block: Size,
  a: [Vector],
  b: [Vector],
  edit settings: List<Dials>,
) {
  chart.list_block(block, edit settings, at => both(a[at], b[at]))
}

// A flood that has stopped, with each setting marked in just its own layer's plane.
pub type Layers {
  planes: [List<Vector>; 3],
  pub readonly symmetry: Int,
  pub readonly sizes: List<Int>,
  pub readonly small_layers: Map<Int, List<Dials>>,
}

pub fn Flood.seal(take self) -> Layers {
  depth = @depth()
  Flood { previous, current, next, blocks, symmetry, sizes, small_layers } = take self
  var cleared = next
  cleared.parallel_chunks(job_blocks * block_vectors, (first, edit part) => {
    for at in 0..part.size by block_vectors {
      if blocks[(first + at) / block_vectors].in_frontier == 0 { continue }
      unmark(edit part[at..at + block_vectors], current[first + at..])
    }
  })

  planes = match depth % 3 {
    0 => [current, cleared, previous]
    1 => [previous, current, cleared]
    else => [cleared, previous, current]
  }

  Layers { planes, symmetry, sizes, small_layers }
}

// Returns the plane that has this layer, along with every third one before and after it.
pub fn Layers.plane(self, depth: Size) -> [Vector] { @planes[depth % 3] }

fn from_each_block(chart: Chart, add: pure fn(Size, edit List<Dials>)) -> List<Dials> {
  parallel
    .filled_by(chart.block_count.ceil_div(job_blocks), job => {
      var settings = List<Dials>()
      for block in job * job_blocks..min((job + 1) * job_blocks, chart.block_count) {
        add(block, edit settings)
      }

      settings
    })
    .flatten()
}

// Finds the next layer in the blocks from `first` on. The edited slices begin there too.
simd fn advance_blocks(
  chart: Chart,
  first: Size,
  before: [Block],
  current: [Vector],
  edit blocks: [Block],
  edit next: [Vector],
  edit previous: [Vector],
) {
  var reachable = no_cells, marked = no_cells, within = no_cells, sources = [u32(0); max_sources]
  for i, edit block in blocks {
    index = first + i
    is_source = block.in_frontier > 0
    own = current[index * block_vectors..][..block_vectors]
    edit own_next = next[i * block_vectors..][..block_vectors]
    if block.is_full {
      if is_source { unmark(edit own_next, own) }
      block.in_frontier = 0
      continue
    }

    source_count = find_sources(before, index, edit sources)
    if source_count == 0 and not is_source { continue }

    chart.mark_reachable(index, edit reachable)
    if is_source { tap_within_block(own, edit marked, edit within) } else { within = no_cells }

    edit own_previous = previous[i * block_vectors..][..block_vectors]
    block = mark_new_layer(reachable, own, edit own_next, edit own_previous, part => {
      var tapped = load(within, vector_cells * part)
      for source in sources[..source_count] { tapped = either(tapped, current[Int(source) + part]) }
      tapped
    })
  }
}

// Finds the blocks that differ from this one in one digit, and have some of the frontier. It writes
// the index of each one's first vector, and returns how many there are.
inline fn find_sources(blocks: [Block], index: Size, edit sources: [u32; max_sources]) -> Size {
  var count = 0, step = 1, digits = index
  while step < blocks.size {
    digit = digits % 3
    for other in [
      index + ((digit + 1) % 3 - digit) * step,
      index + ((digit + 2) % 3 - digit) * step,
    ] {
      sources[count] = u32(other * block_vectors)
      count += Int(blocks[other].in_frontier > 0)
    }

    (step, digits) = (step * 3, digits / 3)
  }

  count
}

// Sets `within` to where taps lead without leaving the block. `marked` is just room to work in.
inline fn tap_within_block(own: [Vector], edit marked: Cells, edit within: Cells) {
  for at in 0..block_vectors { store(edit marked, vector_cells * at, own[at]) }
  for row in 0..block_rows {
    store(edit within, row_cells * row, tapped_within(marked, row))
  }
}

// Marks the block's reachable settings that a tap leads to, and that no layer has yet, as the new
// frontier. `tapped_in` returns where taps lead in each of the block's vectors.
inline fn mark_new_layer(
  reachable: Cells,
  current: [Vector],
  edit next: [Vector],
  edit previous: [Vector],
  tapped_in: fn(Size) -> Vector,
) -> Block {
  var counts = zeros, missing = zeros
  for part in 0..block_vectors {
    tapped = tapped_in(part)
    var for_next = next[part], for_previous = previous[part]
    for cell in 0..vector_cells {
      seen = current[part][cell] | for_next[cell] | for_previous[cell]
      unseen = reachable[vector_cells * part + cell] & ~seen
      fresh = tapped[cell] & unseen
      for_next[cell] = (for_next[cell] & ~current[part][cell]) | fresh
      for_previous[cell] |= fresh
      counts[cell] += u32(fresh.count_ones())
      missing[cell] |= unseen & ~fresh
    }

    (next[part], previous[part]) = (for_next, for_previous)
  }

  var count: u32 = 0, any_missing: u32 = 0
  for cell in 0..vector_cells {
    count += counts[cell]
    any_missing |= missing[cell]
  }

  Block { in_frontier: u16(count), is_full: any_missing == 0 }
}

inline fn unmark(edit vectors: [Vector], marks: [Vector]) {
  for at, edit vector in vectors {
    for cell in 0..vector_cells { vector[cell] &= ~marks[at][cell] }
  }
}

// Returns the bits of a row that are one digit away from a marked bit of the same block, along with
// some that are marked themselves.
inline fn tapped_within(block: Cells, row: Size) -> Vector {
  marked = load(block, row_cells * row)
  var result = zeros
  for cell in 0..vector_cells {
    bits = marked[cell]
    result[cell] = spread(bits, 1, 0x124_9249) | spread(bits, 3, 0x1c_0e07) | spread(bits, 9, 0x1ff)
  }

  for mate in 0..6 {
    for cell in 0..vector_cells { result[cell] |= marked[mates[mate][cell]] }
    result = either(result, load(block, row_cells * Int(mates[mate][row])))
  }

  result
}

// Copies each bit to the others of its three, which are `step` apart. `firsts` has the first of
// each.
inline fn spread(bits: u32, step: Int, firsts: u32) -> u32 {
  any = (bits | (bits >> step) | (bits >> (2 * step))) & firsts
  any | (any << step) | (any << (2 * step))
}

// For each number below 27, the six that differ from it in one digit. The padding has itself.
const mates: [[u8; vector_cells]; 6] = list_mates()

fn list_mates() -> [[u8; vector_cells]; 6] {
  var all = [[u8(0); vector_cells]; 6]
  for mate in 0..6 {
    step = 3.pow(mate / 2)
    for index in 0..vector_cells {
      digit = index / step % 3
      other = index + ((digit + 1 + mate % 2) % 3 - digit) * step
      all[mate][index] = u8(if index < 27 { other } else { index })
    }
  }

  all
}

inline fn either(a: Vector, b: Vector) -> Vector {
  var result = zeros
  for cell in 0..vector_cells { result[cell] = a[cell] | b[cell] }
  result
}

inline fn both(a: Vector, b: Vector) -> Vector {
  var result = zeros
  for cell in 0..vector_cells { result[cell] = a[cell] & b[cell] }
  result
}
