// The targets that a family's graphs leave on the kept dots, found a layer at a time.
//
// Many graphs can leave the same target, and the first layer that has one is its difficulty.
part proofs/targets

import random
import ./family { Family, shard_count, shard_of }
import ./graph_set { GraphSet, holds }
import ./links { Dots, Links, among }
import ./reach { Origin }

// The targets are divided among several sets by their hash, so that threads can fill them.
pub const part_bits = 3
const targets_at_once = 4096

// The targets that have been seen, of which those from `first_new` on came from the last layer.
type Part { targets: GraphSet, first_new: Size }

pub type Targets { pub readonly kept: Dots, parts: List<Part> }

pub fn Targets.new(kept: Dots) -> Targets {
  claim result.kept == kept
  claim every origin: Origin { result.has_seen(origin, -1) } by {
    no_target_is_nearer_than_a_seed(result.parts, origin, kept)
  }

  parts = List.filled_by(1 << part_bits, _ => Part { targets: GraphSet(), first_new: 0 })
  Targets { kept, parts }
}

// The number of targets that have been seen.
pub fn Targets.size(self) -> Int { @parts.sum(part => part.targets.graphs.size) }

// Adds the targets that the family's frontier leaves.
pub fn Targets.add_frontier(edit self, family: Family) {
  proved require @has_seen(family.origin, family.depth - 1)
  claim @kept == old @kept and @has_seen(family.origin, family.depth)
  claim every target: Links {
    @is_new(target) == is_first_left(target, family.origin, @kept, family.depth)
  }

  spec before = @parts
  kept = @kept
  edit parts = @parts
  parts.parallel_each((index, edit part) => {
    invariant every later in index..parts.size { identical(parts[later], before[later]) }

    part.add_frontier(index, family, kept)
  })

  proof each_target_is_seen_in_its_first_layer(before, parts, family.origin, kept, family.depth)
}

// Returns the targets that the last layer added.
pub fn Targets.new_targets(self) -> List<Links> {
  proved require @is_divided()
  claim result.all_distinct(target => target)
  claim every target: Links { result.has(target) == @is_new(target) }

  var all = List<Links>()
  for index, part in @parts {
    invariant every target: Links {
      all.has(target) == (@is_new(target) and part_of(target) < index)
    }

    all.extend(part.new_targets())
  }

  all
}

// Picks one of the targets that the last layer added.
pub fn Targets.pick_new(self, edit rng: random.Rng) -> Links? {
  claim if result is some(target) { @is_new(target) }

  index = try rng.weighted(@parts.map(part => F64(part.new_targets().size)))
  rng.choice(@parts[index].new_targets())
}

fn Part.add_frontier(edit self, index: Int, family: Family, kept: Dots) {
  claim @has_added(old self, index, family.origin, kept, family.depth)

  @first_new = @targets.graphs.size

  var batch = List<Links>()
  kept_links = among(kept)
  for shard in 0..shard_count {
    invariant @is_adding(old self, batch, index, family.origin, kept, family.depth)
    invariant every graph: Links {
      if family.origin.is_in_layer(graph, family.depth) and shard_of(graph) < shard {
        @covers(batch, index, graph.masked(kept_links))
      }
    }

    graphs = family.frontier_in(shard)
    for at, graph in graphs {
      invariant @is_adding(old self, batch, index, family.origin, kept, family.depth)
      invariant every other: Links {
        if family.origin.is_in_layer(other, family.depth) and shard_of(other) < shard {
          @covers(batch, index, other.masked(kept_links))
        }
      }

      invariant every done in 0..at {
        @covers(batch, index, graphs[done].untagged().masked(kept_links))
      }

      target = graph.untagged().masked(kept_links)
      if part_of(target) == index { batch.push(target) }
      if batch.size == targets_at_once {
        @targets.add_all(batch)
        batch.clear()
      }
    }
  }

  @targets.add_all(batch)
}

fn Part.new_targets(self) -> [Links] { @targets.graphs[@first_new..] }

pub inline fn part_of(target: Links) -> Int {
  claim 0 <= result < 1 << part_bits

  Int(graph_set.hash(target) >> (64 - part_bits))
}
