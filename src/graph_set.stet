// A set of packed graphs that keeps them in the order in which they were added.
//
// The graphs lie end to end in one list, at 16 bytes each. Beside it is a hash table with open
// addressing, whose slots take only 4 bytes, so its empty ones cost little. Graphs that differ only
// in their tags count as the same, and the first is kept.
import ./links { Links }

// A slot has a graph's position plus one in its low bits. The others hold a fingerprint, taken from
// the graph's hash, which saves reading most of the graphs that don't match.
const position_bits = 24
const position_mask: u32 = (1 << position_bits) - 1
const empty: u32 = 0

const initial_slots = 16

// How many graphs `add_all` fetches into the cache at once.
const group_size = 32

// At least a quarter of the slots are empty, so a search soon reaches one.
pub type GraphSet { pub readonly graphs: List<Links>, slots: List<u32> }
  where slots.size.is_power_of_two()

pub fn GraphSet.new() -> GraphSet {
  GraphSet { graphs: [], slots: List.filled(initial_slots, empty) }
}

// A set uses the low 40 bits, which leaves the top ones to choose among several sets.
pub inline fn hash(graph: Links) -> u64 { mix(mix(graph.across) ^ graph.untagged().within) }

pub fn GraphSet.position(self, graph: Links) -> Size? {
  slot = @slots[find_slot(@slots, @graphs, graph, hash(graph))]
  if slot == empty { none } else { position_in(slot) }
}

pub inline fn GraphSet.prefetch(self, graph: Links) { @slots.prefetch(home(@slots, hash(graph))) }

// Appends the graph if it's new, and returns its position.
pub inline fn GraphSet.add(edit self, graph: Links) -> Size {
  @make_slots(1)
  @put(graph, hash(graph))
}

// Appends those of the graphs that are new.
pub fn GraphSet.add_all(edit self, candidates: [Links]) {
  // A lookup reads a slot and then a graph, and in a large set neither is in the cache. Taking each
  // step for a whole group lets those reads overlap.
  var hashes = [u64(0); group_size]
  for group in candidates.chunks(group_size) {
    @make_slots(group.size)

    for i, graph in group {
      hashes[i] = hash(graph)
      @slots.prefetch(home(@slots, hashes[i]))
    }

    for i in 0..group.size {
      @graphs.prefetch(Int(@slots[home(@slots, hashes[i])] & position_mask) - 1)
    }

    for i, graph in group { _ = @put(graph, hashes[i]) }
  }
}

inline fn GraphSet.put(edit self, graph: Links, hashed: u64) -> Size {
  at = find_slot(@slots, @graphs, graph, hashed)
  if @slots[at] == empty {
    @slots[at] = slot_for(@graphs.size, hashed)
    @graphs.push(graph)
  }

  position_in(@slots[at])
}

// Makes room for this many more graphs.
pub fn GraphSet.reserve(edit self, count: Size) {
  @make_slots(count)
  @graphs.reserve(count)
}

inline fn GraphSet.make_slots(edit self, count: Size) {
  if 4 * (@graphs.size + count) > 3 * @slots.size { @grow(@graphs.size + count) }
}

fn GraphSet.grow(edit self, graph_count: Size) {
  var size = @slots.size
  while 4 * graph_count > 3 * size { size *= 2 }

  var larger = List.filled(size, empty)
  for position, graph in @graphs {
    hashed = hash(graph)
    larger[find_slot(larger, @graphs, graph, hashed)] = slot_for(position, hashed)
  }

  @slots = larger
}

// Returns the index of the graph's slot, or else of the empty one where it belongs.
inline fn find_slot(slots: [u32], graphs: [Links], graph: Links, hashed: u64) -> Int {
  var at = home(slots, hashed)
  loop {
    slot = slots[at]
    if slot == empty { return at }
    if slot & ~position_mask == fingerprint(hashed)
        and graphs[position_in(slot)].untagged() == graph.untagged() {
      return at
    }

    at = (at + 1) & (slots.size - 1)
  }
}

inline fn home(slots: [u32], hashed: u64) -> Int { Int(hashed & u64(slots.size - 1)) }

inline fn fingerprint(hashed: u64) -> u32 { u32.wrap(hashed >> 8) & ~position_mask }

inline fn position_in(slot: u32) -> Size { Int(slot & position_mask) - 1 }

inline fn slot_for(position: Size, hashed: u64) -> u32 {
  require position < position_mask

  fingerprint(hashed) | u32(position + 1)
}

// Makes each bit affect both ends of the result. The factor is 2^64 over the golden ratio.
inline fn mix(bits: u64) -> u64 {
  factor = u64(0x9e37_79b9_7f4a_7c15)
  (bits *% factor) ^ bits.mul_high(factor)
}
