// Gives each setting of a family's dials a bit of its own, and knows which settings can be reached.
//
// A setting is a number in base 3, with a digit for each dot. The first three digits choose one of
// 27 bits in a cell, the next three one of 27 cells in a row, and the next three one of 27 rows in
// a block. The rest choose the block. A block's 729 cells lie end to end, in 23 vectors of 32.
import masks
import ./dials { Dials, Frame, bits_of, first_frame }
import ./links { Dot, Dots, max_dots }
import ./network { Network }

// A smaller network wouldn't fill a block.
pub const min_dots = 9

const cell_bits = 32
pub const vector_cells = 32
const vector_bits = vector_cells * cell_bits

pub const row_cells = 27
pub const block_rows = 27
pub const block_vectors = 23

pub type Vector = [u32; vector_cells]
pub const zeros: Vector = [0; vector_cells]

// A block, in a form that a row can be read from or written to.
pub type Cells = [u32; vector_cells * block_vectors]
pub const no_cells: Cells = [0; vector_cells * block_vectors]

// The index of a bit in a plane, which is the vectors of all the blocks, end to end.
pub type Position = Int where 0 <= it < 1 << 26

pub inline fn block_of(position: Position) -> Size { vector_of(position) / block_vectors }

inline fn vector_of(position: Position) -> Size { position / vector_bits }

inline fn cell_of(position: Position) -> Size { position / cell_bits % vector_cells }

inline fn bit_of(position: Position) -> Size { position % cell_bits }

pub inline fn is_marked(plane: [Vector], position: Position) -> Bool {
  (plane[vector_of(position)][cell_of(position)] >> bit_of(position)) & 1 == 1
}

pub fn mark(edit plane: [Vector], position: Position) {
  plane[vector_of(position)][cell_of(position)] |= u32(1) << bit_of(position)
}

pub inline fn prefetch(plane: [Vector], position: Position) {
  plane[vector_of(position)].prefetch(cell_of(position))
}

pub type Chart {
  pub readonly dots: Dots,
  pub readonly block_count: Size,

  // The dot of each digit, and how far a step of each dot's dial moves a position.
  digit_dots: List<Dot>,
  steps: [i32; max_dots],

  // The sum of the steps for each set of low dots, and for each set of high ones.
  step_sums: [[i32; 256]; 2],

  // The `turns` for each bit of a cell, and for each cell of a block.
  bit_turns: List<Dials>,
  cell_turns: List<Dials>,

  // The reachable settings, in the rows whose digits are all 0 or 1. See `mark_reachable`.
  basis: List<Vector>,
}

pub fn Chart.new(start: Network) -> Chart {
  require start.dots.count_ones() >= min_dots

  var digit_dots = List<Dot>(), steps = [i32(0); max_dots]

  // A listing skips fewer taps on higher dots, so those get the digits that stay in a cache line.
  for dot in reverse 0..max_dots {
    if not start.has_dot(dot) { continue }
    steps[dot] = i32(digit_step(digit_dots.size))
    digit_dots.push(dot)
  }

  var step_sums = [[i32(0); 256]; 2]
  for half in 0..2 {
    for set in 1..256 {
      step_sums[half][set] =
        step_sums[half][set & (set - 1)] + steps[8 * half + u8(set).trailing_zeros()]
    }
  }

  Chart {
    dots: start.dots,
    block_count: 3.pow(digit_dots.size - min_dots),
    bit_turns: List.filled_by(27, bit => turns(digit_dots[..3], bit)),
    cell_turns: List.filled_by(
      block_rows * row_cells,
      cell => turns(digit_dots[3..min_dots], cell),
    ),
    basis: basis_rows(pairing_parities(start, digit_dots)),
    digit_dots,
    steps,
    step_sums,
  }
}

fn digit_step(digit: Size) -> Int {
  if digit < 3 { return 3.pow(digit) }
  if digit < min_dots { return cell_bits * 3.pow(digit - 3) }
  vector_bits * block_vectors * 3.pow(digit - min_dots)
}

pub inline fn Chart.position(self, setting: Dials) -> Position {
  @step_sum(u16.wrap(setting)) + 2 * @step_sum(u16(setting >> 16)) - @step_sum(0xffff)
}

// Returns the position that a tap on each of these dots leads to. Other dots get the frame's own.
pub inline fn Chart.after_each_tap(self, frame: Frame, dots: Dots) -> [u32; max_dots] {
  here = i32(@position(frame.dials))
  tapped = frame.dials ^ (frame.blocked & bits_of(dots))
  var positions = [u32(0); max_dots]
  for dot in 0..max_dots {
    turn = dials.position(tapped, dot) - dials.position(frame.dials, dot)
    positions[dot] = u32(here + turn * @steps[dot])
  }

  positions
}

// Appends the setting of each bit that `marks` returns for the block's vectors.
pub inline fn Chart.list_block(
  self,
  block: Size,
  edit settings: List<Dials>,
  marks: fn(Size) -> Vector,
) {
  first = first_frame.dials ^ turns(@digit_dots[min_dots..], block)
  for index in 0..block_vectors {
    cells = marks(block * block_vectors + index)
    var occupied = masks.bitmask_x32(cell => cells[cell] != 0)
    while occupied != 0 {
      cell = occupied.trailing_zeros()
      occupied &= occupied - 1

      var rest = cells[cell]
      while rest != 0 {
        settings.push(
          first ^ @cell_turns[vector_cells * index + cell] ^ @bit_turns[rest.trailing_zeros()]
        )
        rest &= rest - 1
      }
    }
  }
}

// Sets the bits of the block's reachable settings.
//
// With the other dials fixed, a dial's three positions have either two reachable settings or none.
// So the bits for a digit of 2 are the XOR of those for 0 and 1, and the basis gives all the rest.
pub inline fn Chart.mark_reachable(self, block: Size, edit cells: Cells) {
  var rows = [zeros; block_rows]
  var ones = 0, twos = 0, rest = block, bit = 1
  while rest > 0 {
    if rest % 3 == 1 { ones |= bit }
    if rest % 3 == 2 { twos |= bit }
    (rest, bit) = (rest / 3, bit * 2)
  }

  for corner in 0..8 {
    var sum = zeros, choice = twos
    loop {
      sum = xor(sum, @basis[8 * (ones | choice) + corner])
      if choice == 0 { break }
      choice = (choice - 1) & twos
    }

    rows[corners[corner]] = sum
  }

  for (sum, a, b) in sums { rows[sum] = xor(rows[a], rows[b]) }

  // Each row's spare cells are overwritten by the next row.
  for row in 0..block_rows { store(edit cells, row_cells * row, rows[row]) }
}

pub inline fn load(cells: Cells, first: Size) -> Vector {
  var vector = zeros
  for cell in 0..vector_cells { vector[cell] = cells[first + cell] }
  vector
}

pub inline fn store(edit cells: Cells, first: Size, vector: Vector) {
  for cell in 0..vector_cells { cells[first + cell] = vector[cell] }
}

inline fn xor(a: Vector, b: Vector) -> Vector {
  var result = zeros
  for cell in 0..vector_cells { result[cell] = a[cell] ^ b[cell] }
  result
}

// The three-digit numbers that have no 2, and how to get each of the others from two earlier ones.
const corners = [0, 1, 3, 4, 9, 10, 12, 13]
const sums: List<(Int, Int, Int)> = list_sums()

fn list_sums() -> List<(Int, Int, Int)> {
  var all = List<(Int, Int, Int)>()
  for index in 0..27 {
    step = [1, 3, 9].first_where(step => index / step % 3 == 2) else continue
    all.push((index, index - step, index - 2 * step))
  }

  all
}

inline fn Chart.step_sum(self, dots: Dots) -> Int {
  Int(@step_sums[0][u8.wrap(dots)]) + Int(@step_sums[1][u8(dots >> 8)])
}

// Returns the bits in which these dots' dials differ from their first setting, if their digits
// spell this number.
fn turns(digit_dots: [Dot], number: Size) -> Dials {
  var bits: Dials = 0, rest = number
  for dot in digit_dots {
    bits |= [Dials(0), 0x0001_0001, 0x0001_0000][rest % 3] << dot
    rest /= 3
  }

  bits
}

// A set of dots can all be turned to their blocked positions, with the others unmoved, just if
// there's an odd number of ways to pair them off along links. Returns that for each set of digits,
// as 0 or 1.
fn pairing_parities(start: Network, digit_dots: [Dot]) -> List<u8> {
  var parities = List.filled(1 << digit_dots.size, u8(0))
  parities[0] = 1
  for last, dot in digit_dots {
    for partner in 0..last {
      if not start.has_link(dot, digit_dots[partner]) { continue }
      run = 1 << partner
      for others in 0..1 << last by 2 * run {
        for set in others..others + run { parities[(1 << last) + run + set] ^= parities[set] }
      }
    }
  }

  parities
}

fn basis_rows(parities: [u8]) -> List<Vector> {
  var cells = List<u32>()
  for pattern in 0..256 {
    var bits = [u32(0); 8], cell: u32 = 0
    for corner in 0..8 { bits[corner] = u32((pattern >> corner) & 1) }
    for index, bit in filled_in(bits) { cell |= bit << index }
    cells.push(cell)
  }

  List.filled_by(parities.size / 64, row => {
    var corner_cells = [u32(0); 8]
    for corner in 0..8 {
      var pattern = 0
      for bit in 0..8 { pattern |= Int(parities[64 * row + 8 * corner + bit]) << bit }
      corner_cells[corner] = cells[pattern]
    }

    filled_in(corner_cells)
  })
}

fn filled_in(at_corners: [u32; 8]) -> Vector {
  var row = zeros
  for corner in 0..8 { row[corners[corner]] = at_corners[corner] }
  for (sum, a, b) in sums { row[sum] = row[a] ^ row[b] }
  row
}
