// A set of packed graphs that keeps them in the order in which they were added.
//
// The graphs lie end to end in one list, at 16 bytes each. Beside it is a hash table with open
// addressing, whose slots take only 4 bytes, so its empty ones cost little. Graphs that differ only
// in their tags count as the same, and the first is kept.
import ./links { Links }

// A slot has a graph's position plus one in its low bits. The others hold a fingerprint, taken from
// the graph's hash, which saves reading most of the graphs that don't match.
const position_bits = 24
const position_mask: u32 = (1 << position_bits) - 1
const empty: u32 = 0

const initial_slots = 16

// How many graphs `add_all` fetches into the cache at once.
const group_size = 32

// At least a quarter of the slots are empty, so a search soon reaches one.
pub type GraphSet { pub readonly graphs: List<Links>, slots: List<u32> }
  where slots.size.is_power_of_two()
  claim has_no_repeats(@graphs)
  claim is_table_of(@slots, @graphs, @graphs.size)

// Whether the list has this graph, with any tag.
pub spec fn holds(graphs: [Links], graph: Links) -> Bool {
  any at in 0..graphs.size { graphs[at].untagged() == graph.untagged() }
}

pub spec fn has_no_repeats(graphs: [Links]) -> Bool {
  every a in 0..graphs.size, b in 0..graphs.size {
    if graphs[a].untagged() == graphs[b].untagged() { a == b }
  }
}

// Whether `after` is `before` with some of the candidates appended, tags and all.
pub spec fn grew_from(before: [Links], after: [Links], candidates: [Links]) -> Bool {
  before.size <= after.size
    and (every at in 0..before.size { after[at] == before[at] })
    and (every at in before.size..after.size { candidates.has(after[at]) })
}

pub fn GraphSet.new() -> GraphSet {
  claim result.graphs.is_empty()

  GraphSet { graphs: [], slots: List.filled(initial_slots, empty) }
}

// A set uses the low 40 bits, which leaves the top ones to choose among several sets.
pub inline fn hash(graph: Links) -> u64 { mix(mix(graph.across) ^ graph.untagged().within) }

pub fn GraphSet.position(self, graph: Links) -> Size? {
  claim (result is not none) == holds(@graphs, graph)
  claim if result is some(at) {
    at < @graphs.size and @graphs[at].untagged() == graph.untagged()
  }

  claim never panics
  claim terminates

  slot = @slots[find_slot(@slots, @graphs, graph, hash(graph))]
  if slot == empty { none } else { position_in(slot) }
}

pub inline fn GraphSet.prefetch(self, graph: Links) { @slots.prefetch(home(@slots, hash(graph))) }

// Appends the graph if it's new, and returns its position.
pub inline fn GraphSet.add(edit self, graph: Links) -> Size {
  claim @graphs == if holds(old @graphs, graph) { old @graphs } else { old @graphs + [graph] }
  claim result < @graphs.size and @graphs[result].untagged() == graph.untagged()

  @make_slots(1)
  @put(graph, hash(graph))
}

// Appends those of the graphs that are new.
pub fn GraphSet.add_all(edit self, candidates: [Links]) {
  claim grew_from(old @graphs, @graphs, candidates)
  claim every graph in candidates { holds(@graphs, graph) }

  // A lookup reads a slot and then a graph, and in a large set neither is in the cache. Taking each
  // step for a whole group lets those reads overlap.
  var hashes = [u64(0); group_size]
  for first in 0..candidates.size by group_size {
    group = candidates[first..].first_items(group_size)
    @make_slots(group.size)

    for i, graph in group {
      hashes[i] = hash(graph)
      @slots.prefetch(home(@slots, hashes[i]))
    }

    for i in 0..group.size {
      @graphs.prefetch(Int(@slots[home(@slots, hashes[i])] & position_mask) - 1)
    }

    for i, graph in group {
      invariant grew_from(old @graphs, @graphs, candidates)
      invariant @graphs.size + group.size - i < @slots.size
      invariant every at in 0..first + i { holds(@graphs, candidates[at]) }

      _ = @put(graph, hashes[i])
    }
  }
}

inline fn GraphSet.put(edit self, graph: Links, hashed: u64) -> Size {
  proved require hashed == hash(graph), @graphs.size + 1 < @slots.size
  claim @slots.size == old @slots.size
  claim @graphs == if holds(old @graphs, graph) { old @graphs } else { old @graphs + [graph] }
  claim result < @graphs.size and @graphs[result].untagged() == graph.untagged()

  at = find_slot(@slots, @graphs, graph, hashed)
  if @slots[at] == empty {
    @slots[at] = slot_for(@graphs.size, hashed)
    @graphs.push(graph)
  }

  position_in(@slots[at])
}

// Makes room for this many more graphs.
pub fn GraphSet.reserve(edit self, count: Size) {
  claim @graphs == old @graphs

  @make_slots(count)
  @graphs.reserve(count)
}

inline fn GraphSet.make_slots(edit self, count: Size) {
  claim @graphs == old @graphs and @graphs.size + count < @slots.size

  if 4 * (@graphs.size + count) > 3 * @slots.size { @grow(@graphs.size + count) }
}

fn GraphSet.grow(edit self, graph_count: Size) {
  claim @graphs == old @graphs and graph_count < @slots.size

  var size = @slots.size
  while 4 * graph_count > 3 * size { size *= 2 }

  // This step and those in the loop keep the proof's search short.
  prove @graphs.size < size
  var larger = List.filled(size, empty)
  for position, graph in @graphs {
    invariant larger.size == size and is_table_of(larger, @graphs, position)

    hashed = hash(graph)
    at = find_slot(larger, @graphs, graph, hashed)

    // No graph is repeated, so none takes another's slot.
    prove larger[at] == empty
    proof a_filled_slot_hides_no_other(larger, @graphs, position, at)
    larger[at] = slot_for(position, hashed)
    prove larger.count(slot => slot == empty) == size - position - 1
    prove every slot in larger { is_in_range(slot, position + 1) }
    prove is_found(larger, position, hashed)
    prove every earlier in 0..position { is_found(larger, earlier, hash(@graphs[earlier])) }
  }

  @slots = larger
}

// Returns the index of the graph's slot, or else of the empty one where it belongs.
inline fn find_slot(slots: [u32], graphs: [Links], graph: Links, hashed: u64) -> Int {
  proved require slots.size.is_power_of_two(), slots.has(empty)
  proved require every slot in slots { is_in_range(slot, graphs.size) }
  claim never panics
  claim terminates
  claim 0 <= result < slots.size
  claim slots[result] == empty or is_slot_of(slots[result], graphs, graph, hashed)
  claim every other in 0..slots.size {
    if is_passed(home(slots, hashed), other, result) {
      slots[other] != empty and not is_slot_of(slots[other], graphs, graph, hashed)
    }
  }

  spec gap = slots.find(empty) else 0
  var at = home(slots, hashed)
  loop {
    decreases if at <= gap { gap - at } else { gap + slots.size - at }

    slot = slots[at]
    if slot == empty { return at }
    if slot & ~position_mask == fingerprint(hashed)
        and graphs[position_in(slot)].untagged() == graph.untagged() {
      return at
    }

    at = (at + 1) & (slots.size - 1)
  }
}

inline fn home(slots: [u32], hashed: u64) -> Int {
  proved require 0 < slots.size
  claim never panics

  Int(hashed & u64(slots.size - 1))
}

inline fn fingerprint(hashed: u64) -> u32 { u32.wrap(hashed >> 8) & ~position_mask }

inline fn position_in(slot: u32) -> Size { Int(slot & position_mask) - 1 }

inline fn slot_for(position: Size, hashed: u64) -> u32 {
  require position < position_mask
  claim result != empty and points_to(result, position, hashed)

  fingerprint(hashed) | u32(position + 1)
}

// Makes each bit affect both ends of the result. The factor is 2^64 over the golden ratio.
inline fn mix(bits: u64) -> u64 {
  factor = u64(0x9e37_79b9_7f4a_7c15)
  (bits *% factor) ^ bits.mul_high(factor)
}

// Whether the slots index the first `count` graphs, so that a search finds each of them.
spec fn is_table_of(slots: [u32], graphs: [Links], count: Int) -> Bool {
  0 <= count < slots.size
    and count <= graphs.size
    and slots.count(slot => slot == empty) == slots.size - count
    and (every slot in slots { is_in_range(slot, count) })
    and (every position in 0..count { is_found(slots, position, hash(graphs[position])) })
}

// Whether a search from this hash's home meets the position's slot before any empty one.
spec fn is_found(slots: [u32], position: Int, hashed: u64) -> Bool {
  require 0 < slots.size

  any at in 0..slots.size {
    points_to(slots[at], position, hashed) and every other in 0..slots.size {
      if is_passed(home(slots, hashed), other, at) { slots[other] != empty }
    }
  }
}

// Whether a search that goes from `first` to `last`, perhaps round the end, passes over `at`.
spec fn is_passed(first: Int, at: Int, last: Int) -> Bool {
  if first <= last { first <= at < last } else { first <= at or at < last }
}

spec fn is_in_range(slot: u32, count: Int) -> Bool {
  slot == empty or 1 <= Int(slot & position_mask) <= count
}

spec fn points_to(slot: u32, position: Int, hashed: u64) -> Bool {
  slot & ~position_mask == fingerprint(hashed) and Int(slot & position_mask) == position + 1
}

spec fn is_slot_of(slot: u32, graphs: [Links], graph: Links, hashed: u64) -> Bool {
  position = Int(slot & position_mask) - 1
  points_to(slot, position, hashed)
    and 0 <= position < graphs.size
    and graphs[position].untagged() == graph.untagged()
}

proof fn a_filled_slot_hides_no_other(slots: [u32], graphs: [Links], count: Size, at: Size) {
  require slots.size <= 1 << 48,
    is_table_of(slots, graphs, count),
    at < slots.size,
    slots[at] == empty
  claim every slot: u32 {
    if slot != empty {
      every position in 0..count {
        is_found(slots.with_item_at(at, slot), position, hash(graphs[position]))
      }
    }
  }
}
