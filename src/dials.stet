// A 32-bit address for each graph of a family.
//
// Give each dot a dial with three positions. Of the two that it isn't in, one is open and the other
// is blocked. A tap turns the dot's dial to the open position, and makes each neighbor's open and
// blocked positions trade places. Then the dials determine the graph, whatever taps led to them,
// and each setting that can be reached is one dial away from its neighbors. (In the literature, the
// settings are the Eulerian vectors of Bouchet's isotropic system.)
//
// A family with symmetries has several settings for each graph, and the same number for them all.
import ./links { Dot, Dots, Links, has, neighbors, only, tap }
import ./reach

// A position from 1 to 3 for each dot, with the low bits in the low half and the high bits in the
// high half. The XOR of two different positions is the third.
pub type Dials = u32

pub data Frame { dials: Dials, blocked: Dials }

// Every dial is at 1, with 2 blocked.
pub const first_frame = Frame { dials: 0x0000_ffff, blocked: 0xffff_0000 }

// Whether the dot's dial is in one of its three positions, with another one blocked.
pub spec fn Frame.is_sound_at(self, dot: Dot) -> Bool {
  (now, blocked) = (position(@dials, dot), position(@blocked, dot))
  now != 0 and blocked != 0 and now != blocked
}

pub spec fn Frame.open_at(self, dot: Dot) -> i32 { position(@dials, dot) ^ position(@blocked, dot) }

// A graph, and where the taps that made it left the dials.
pub data State { links: Links, frame: Frame }

pub fn State.new(start: Links) -> State {
  claim every dot in 0..16 { result.frame.is_sound_at(dot) } by bits

  State { links: start, frame: first_frame }
}

pub inline fn State.after_tap(self, dot: Dot) -> State {
  State { links: tap(@links, dot), frame: @frame.after_tap(dot, neighbors(@links, dot)) }
}

pub inline fn Frame.after_tap(self, dot: Dot, linked: Dots) -> Frame {
  // A flood relies on a tap turning that dot's dial and no other.
  claim every other in 0..16 {
    position(result.dials, other)
      == if other == dot { @open_at(other) } else { position(@dials, other) }
  } by bits

  claim every other in 0..16 {
    position(result.blocked, other)
      == if has(linked, other) { @open_at(other) } else { position(@blocked, other) }
  } by bits

  claim every other in 0..16 {
    if @is_sound_at(other) and not has(linked, dot) { result.is_sound_at(other) }
  } by bits

  Frame { dials: @turned(dot), blocked: @blocked ^ (@dials & bits_of(linked)) }
}

// So a flood from the target's end retraces the steps of one from the start's.
pub proof fn tapping_twice_restores_the_dials(state: State, dot: Dot) {
  claim state.after_tap(dot).after_tap(dot) == state
}

// Returns the dials as a tap would leave them.
pub inline fn Frame.turned(self, dot: Dot) -> Dials { @dials ^ (@blocked & bits_of(only(dot))) }

// Taps until the dials are at a setting that's known to be in the family.
pub inline fn State.turn_to(edit self, wanted: Dials) {
  claim @frame.dials == wanted
  claim reach.is_reachable(old @links, @links, 0xffff)

  spec var taps = 0
  loop {
    wrong = differing(@frame.dials, wanted)
    if wrong == 0 { return }

    // If every wrong dial needs its blocked position, then each that's linked to another wrong one
    // can free it by a tap, and there has to be such a pair.
    ready = wrong & differing(@frame.blocked, wanted)
    dot: Dot = if ready != 0 { ready.trailing_zeros() } else { first_linked(@links, wrong) }
    proof reach.routes_go_on(old @links, @links, 0xffff, taps, dot)
    spec taps += 1
    self = @after_tap(dot)
  }
}

// Returns the state at each of these settings of the family. It's quickest if each setting is like
// the one before.
pub fn State.at_each(self, settings: [Dials]) -> List<State> {
  var states = List.filled(settings.size, self)
  states.parallel_chunks(1024, (first, edit part) => {
    var state = copy self
    for i, edit item in part {
      state.turn_to(settings[first + i])
      item = state
    }
  })

  states
}

// Visits one state for each way that the dials of `varied` can be set, by taps on those dots and on
// `helpers`. The helpers' dials end up anywhere, and the rest don't move.
pub fn State.each_setting(self, varied: Dots, helpers: Dots, visit: fn(State)) {
  if varied == 0 { return visit(self) }

  dot = varied.trailing_zeros()
  rest = varied & (varied - 1)
  @each_setting(rest, helpers, visit)
  @after_tap(dot).each_setting(rest, helpers, visit)

  // Only a tap on a neighbor opens the blocked position.
  partners = neighbors(@links, dot) & (rest | helpers)
  if partners != 0 {
    @after_tap(partners.trailing_zeros()).after_tap(dot).each_setting(rest, helpers, visit)
  }
}

pub inline fn position(setting: Dials, dot: Dot) -> i32 {
  i32(((setting >> dot) & 1) | ((setting >> (15 + dot)) & 2))
}

// Returns both bits of each of these dots' dials.
pub inline fn bits_of(dots: Dots) -> Dials { u32(dots) | (u32(dots) << 16) }

// Returns the dots whose dials the two have in different positions.
pub inline fn differing(a: Dials, b: Dials) -> Dots { u16.wrap((a ^ b) | ((a ^ b) >> 16)) }

fn first_linked(graph: Links, dots: Dots) -> Dot {
  for dot in 0..links.max_dots {
    if has(dots, dot) and neighbors(graph, dot) & dots != 0 { return dot }
  }

  panic("no taps lead to that setting of the dials")
}
