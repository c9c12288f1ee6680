// The links among 16 dots, packed into one 128-bit word.
//
// Dots 0 to 7 are the low dots, and 8 to 15 the high ones. Each half of the word is an 8 by 8 grid
// of bits, with a byte for each row:
// - `across` has a row for each low dot and a column for each high one.
// - `within` has the links between low dots above its diagonal, and those between high dots below
//   it. The diagonal is spare, so there's no bit for a link from a dot to itself.
//
// In this layout, a few multiplications give the mask of all the links among any set of dots.

pub const max_dots = 16

pub type Dot = Int where 0 <= it < max_dots

// A set of dots, with a bit for each.
pub type Dots = u16

pub data Links { across: u64, within: u64 }

pub const no_links = Links { across: 0, within: 0 }

const first_column: u64 = 0x0101_0101_0101_0101
const diagonal: u64 = 0x8040_2010_0804_0201
const above_diagonal: u64 = 0x0080_c0e0_f0f8_fcfe
const below_diagonal: u64 = 0x7f3f_1f0f_0703_0100

// Toggles every link among the dot's neighbors.
pub inline fn tap(links: Links, dot: Dot) -> Links {
  claim every a in 0..16, b in 0..16 {
    is_linked(result, a, b)
      == (is_linked(links, a, b)
        != (a != b and is_linked(links, dot, a) and is_linked(links, dot, b)))
  } by bits

  claim result.tag() == links.tag() by bits

  links.xor(among(neighbors(links, dot)))
}

pub proof fn tapping_twice_restores_the_word(links: Links, dot: Dot) {
  claim tap(tap(links, dot), dot) == links by bits
}

pub proof fn taps_ignore_tags(links: Links, dot: Dot) {
  claim tap(links, dot).untagged() == tap(links.untagged(), dot) by bits
  claim neighbors(links.untagged(), dot) == neighbors(links, dot) by bits
}

// A listing relies on this to try such a pair of taps in only one order.
pub proof fn unlinked_taps_commute(links: Links, a: Dot, b: Dot) {
  require not is_linked(links, a, b)
  claim tap(tap(links, a), b) == tap(tap(links, b), a)

  // Neither tap changes the other dot's neighbors, so the same links are toggled.
  links_go_both_ways(links)
  links_decide_the_word(tap(tap(links, a), b), tap(tap(links, b), a))
}

pub inline fn neighbors(links: Links, dot: Dot) -> Dots {
  claim every other in 0..16 { has(result, other) == is_linked(links, dot, other) } by bits

  // No dot is ever its own neighbor.
  claim not has(result, dot) by bits

  // This has no branch, since a search can't predict which half a dot is in.
  index = dot & 7
  is_high = u64(0) -% u64(dot >> 3)
  own_half = links.within & (above_diagonal ^ (~diagonal & is_high))
  near = row(own_half, index) | column(own_half, index)
  as_low = join(near, row(links.across, index))
  as_high = join(column(links.across, index), near)
  as_low ^ ((as_low ^ as_high) & u16.wrap(is_high))
}

// Returns every link that's possible between two of these dots.
pub inline fn among(dots: Dots) -> Links {
  claim every a in 0..16, b in 0..16 {
    is_linked(result, a, b) == (a != b and has(dots, a) and has(dots, b))
  } by bits

  low = u8.wrap(dots)
  high = u8(dots >> 8)
  within = (grid(low, low) & above_diagonal) | (grid(high, high) & below_diagonal)
  Links { across: grid(low, high), within }
}

// Whether the word has no tag, and no link but those between two of these dots.
pub spec fn is_among(links: Links, dots: Dots) -> Bool { links.masked(among(dots)) == links }

pub proof fn among_means_linked_only_there(links: Links, dots: Dots) {
  spec stays_there = every a in 0..16, b in 0..16 {
    if is_linked(links, a, b) { has(dots, a) and has(dots, b) }
  }

  claim is_among(links, dots) == (stays_there and links.untagged() == links)

  masks_keep_common_links(links, dots)
  links_decide_the_word(links.masked(among(dots)), links)
}

pub proof fn masks_keep_common_links(links: Links, dots: Dots) {
  claim links.masked(among(dots)).untagged() == links.masked(among(dots)) by bits
  claim every a in 0..16, b in 0..16 {
    is_linked(links.masked(among(dots)), a, b)
      == (is_linked(links, a, b) and has(dots, a) and has(dots, b))
  } by bits
}

pub proof fn links_decide_the_word(x: Links, y: Links) {
  claim if every a in 0..16, b in 0..16 { is_linked(x, a, b) == is_linked(y, a, b) } {
    x.untagged() == y.untagged()
  } by bits

  claim if x.untagged() == y.untagged() and x.tag() == y.tag() { x == y } by bits
}

pub proof fn links_go_both_ways(links: Links) {
  claim every a in 0..16, b in 0..16 { is_linked(links, a, b) == is_linked(links, b, a) }
}

pub proof fn xor_toggles_links(x: Links, y: Links) {
  claim every a in 0..16, b in 0..16 {
    is_linked(x.xor(y), a, b) == (is_linked(x, a, b) != is_linked(y, a, b))
  } by bits
}

pub proof fn xor_toggles_one_link(links: Links, a: Dot, b: Dot) {
  require b < a

  spec toggled = links.xor(link(a, b))
  claim (toggled.untagged() == toggled) == (links.untagged() == links) by bits
  claim every x in 0..16, y in 0..16 {
    if y < x {
      is_linked(toggled, x, y) == (is_linked(links, x, y) != (x == a and y == b))
    }
  } by bits
}

pub proof fn tapping_an_absent_dot_does_nothing(links: Links, dots: Dots, dot: Dot) {
  require is_among(links, dots), not has(dots, dot)
  claim tap(links, dot) == links

  among_means_linked_only_there(links, dots)
  links_decide_the_word(tap(links, dot), links)
}

// Removing other dots first doesn't change what a tap does to those that are kept.
pub proof fn taps_commute_with_masks(links: Links, kept: Dots, dot: Dot) {
  require has(kept, dot)
  claim tap(links, dot).masked(among(kept)) == tap(links.masked(among(kept)), dot)

  masks_keep_common_links(links, kept)
  masks_keep_common_links(tap(links, dot), kept)
  links_decide_the_word(tap(links, dot).masked(among(kept)), tap(links.masked(among(kept)), dot))
}

pub proof fn taps_stay_among(links: Links, dots: Dots, dot: Dot) {
  require is_among(links, dots)
  claim is_among(tap(links, dot), dots)

  among_means_linked_only_there(tap(links, dot), dots)
  taps_ignore_tags(links, dot)
}

pub inline fn Links.xor(self, other: Links) -> Links {
  Links { across: @across ^ other.across, within: @within ^ other.within }
}

pub inline fn Links.masked(self, mask: Links) -> Links {
  Links { across: @across & mask.across, within: @within & mask.within }
}

// The spare bits can carry a byte along with a graph, at no cost in space.
pub inline fn Links.tagged(self, tag: u8) -> Links {
  claim result.tag() == tag and result.untagged() == @untagged() by bits

  Links { ..self, within: (@within & ~diagonal) | ((u64(tag) *% first_column) & diagonal) }
}

pub inline fn Links.tag(self) -> u8 { u8(((@within & diagonal) *% first_column) >> 56) }

pub inline fn Links.untagged(self) -> Links { Links { ..self, within: @within & ~diagonal } }

pub fn Links.count(self) -> Int { @across.count_ones() + @within.count_ones() }

// Returns the word that has just the link between these two dots.
pub fn link(a: Dot, b: Dot) -> Links { among(only(a) | only(b)) }

pub inline fn only(dot: Dot) -> Dots { u16(1) << dot }

pub fn without(dots: Dots, dot: Dot) -> Dots {
  claim every other in 0..16 { has(result, other) == (has(dots, other) and other != dot) } by bits

  dots & ~only(dot)
}

pub inline fn has(dots: Dots, dot: Dot) -> Bool { (dots >> dot) & 1 == 1 }

// Returns the first `count` of the dots, or all of them if there are fewer.
pub fn lowest(dots: Dots, count: Int) -> Dots {
  var rest = dots
  for _ in 0..min(count, dots.count_ones()) { rest &= rest - 1 }
  dots ^ rest
}

// Removes the lowest of the dots, and returns it.
pub inline fn take_lowest(edit dots: Dots) -> Dot {
  require dots != 0
  claim has(old dots, result) by bits
  claim every dot in 0..16 { has(dots, dot) == (has(old dots, dot) and dot != result) } by bits
  claim dots.count_ones() == (old dots).count_ones() - 1 by bits

  dot = dots.trailing_zeros()
  dots &= dots - 1
  dot
}

// Calls `visit` with each of the dots, in rising order.
pub inline fn each_dot(dots: Dots, visit: fn(Dot)) {
  var rest = dots
  while rest != 0 {
    visit(rest.trailing_zeros())
    rest &= rest - 1
  }
}

inline fn join(low: u8, high: u8) -> Dots { u16(low) | (u16(high) << 8) }

inline fn row(bits: u64, index: Int) -> u8 {
  require 0 <= index < 8

  u8.wrap(bits >> (8 * index))
}

// The multiplication moves the first bit of each row into the top byte, with no carries.
inline fn column(bits: u64, index: Int) -> u8 {
  require 0 <= index < 8

  u8((((bits >> index) & first_column) *% 0x0102_0408_1020_4080) >> 56)
}

// Returns the grid that has a bit wherever one of these rows crosses one of these columns.
inline fn grid(rows: u8, columns: u8) -> u64 {
  // Each row's bit is put on the diagonal, carried to the top of its byte, and shifted to the
  // bottom.
  on_diagonal = (u64(rows) *% first_column) & diagonal
  (((on_diagonal +% 0x7f7f_7f7f_7f7f_7f7f) >> 7) & first_column) *% u64(columns)
}

// The layout, a link at a time. The claims say that the masks and multiplications agree with it.
pub spec fn is_linked(links: Links, a: Dot, b: Dot) -> Bool {
  lesser = min(a, b)
  greater = max(a, b)
  if a == b {
    false
  } else if greater < 8 {
    is_set(links.within, lesser, greater)
  } else if lesser < 8 {
    is_set(links.across, lesser, greater - 8)
  } else {
    is_set(links.within, greater - 8, lesser - 8)
  }
}

spec fn is_set(bits: u64, row_index: Int, column_index: Int) -> Bool {
  require 0 <= row_index < 8, 0 <= column_index < 8

  (bits >> (8 * row_index + column_index)) & 1 == 1
}
