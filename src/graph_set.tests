// There are only 256 of these, so many are repeated.
fn small_graph(byte: u8) -> Links { Links { across: byte >> 4, within: (byte & 15) << 1 } }

test "it holds what the built-in Set does, in the same order" (batches: List<List<u8>>, probe: u8) {
  var set = GraphSet(), model = Set<Links>()
  for batch in batches {
    set.add_all(batch.map(small_graph))
    model.extend(batch.map(small_graph))
    expect set.graphs == model.keys()
    expect set.position(small_graph(probe)) == model.keys().find(small_graph(probe))
  }
}

test "graphs with the same slot and fingerprint are told apart, past the table's end" {
  var set = GraphSet(), colliding = List<Links>(), across: u64 = 0
  while colliding.size < 4 {
    graph = Links { across, within: 0 }
    if home(set.slots, hash(graph)) == initial_slots - 1 and fingerprint(hash(graph)) == 0 {
      colliding.push(graph)
    }

    across += 1
  }

  set.add_all(colliding[..3])
  set.add_all(colliding[..3])
  expect set.slots.size == initial_slots
  expect colliding.map(graph => set.position(graph)) == [0, 1, 2, none]
}

test "nothing is lost as the table grows" {
  graphs = List.filled_by(5000, i => Links { across: u64(i) << 40, within: 2 })
  var set = GraphSet()
  set.add_all(graphs + graphs)
  expect set.graphs == graphs
  for position, graph in graphs { expect set.position(graph) == position }
}

test "a tag doesn't make a graph new" (byte: u8, first_tag: u8, second_tag: u8) {
  graph = small_graph(byte)
  var set = GraphSet()
  set.add_all([graph.tagged(first_tag), graph.tagged(second_tag)])
  expect set.graphs == [graph.tagged(first_tag)] and set.position(graph) == 0
}

test "add returns the position of a new graph or an old one" (bytes: List<u8>) {
  var set = GraphSet(), model = Set<Links>()
  for graph in bytes.map(small_graph) {
    model.add(graph)
    expect set.add(graph) == model.keys().find(graph)
  }
}
