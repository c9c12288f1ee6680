import random
import ./dials { State }
import ./samples

type DotCount = Int where min_dots <= it <= 11

test "the reachable bits are the settings that taps make" (seed: u32, dot_count: DotCount) {
  var rng = random.new(seed)
  start = samples.random_start(edit rng, dot_count)
  chart = Chart(start)

  var listed = List<Dials>(), cells = no_cells
  for block in 0..chart.block_count {
    chart.mark_reachable(block, edit cells)
    chart.list_block(block, edit listed, at => load(cells, 32 * (at % block_vectors)))
  }

  var expected = List<Dials>()
  State(start.links).each_setting(start.dots, 0, state => expected.push(state.frame.dials))
  expected.sort_by_int(setting => chart.position(setting))
  expect listed == expected
}

test "a tap shifts the position, and the position leads back to the dials" (
  seed: u32,
  taps: List<Dot>,
) {
  var rng = random.new(seed)
  start = samples.random_network(edit rng, 0xffff)
  chart = Chart(start)

  var state = State(start.links), position = 0
  for dot in taps {
    expect chart.after_each_tap(state.frame, ~links.only(dot))[dot] == position
    position = chart.after_each_tap(state.frame, 0xffff)[dot]
    state = state.after_tap(dot)
    expect position == chart.position(state.frame.dials)
  }

  var found = List<Dials>(), marked = zeros
  marked[position / 32 % 32] = u32(1) << (position % 32)
  vector = position / 1024
  chart.list_block(vector / block_vectors, edit found, at => if at == vector {
    marked
  } else {
    zeros
  })

  expect found == [state.frame.dials]
}
