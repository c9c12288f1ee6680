// The claims stop at a list of moves. This follows the printed text, as a visitor would.
import random
import ./plain { Graph }
import ./puzzle as puzzles
import ./samples
import ./search

// These aren't in the order that the program gives them, so its dots aren't numbered as ours are.
const names: List<Text> = ["q10", "b", "q2", "B", "tap", "Zoë", "7"]

fn written(graph: Graph) -> Text {
  var words = List<Text>()
  for a, name in names {
    if graph.has_dot(a) { words.push(name) }
    for b in 0..a {
      if graph.has_link(a, b) { words.push("{name}-{names[b]}") }
    }
  }

  words.join(" ")
}

fn dot_named(name: Str) -> Int {
  names.find_where(known => known == name) else panic("no such name")
}

// Makes the move on a line such as "1. tap B links A-C", and checks what the line says it does.
fn follow(before: Graph, line: Str) -> Graph {
  words = line.words().list()
  dot = dot_named(words[2])
  after = before.after(if words[1] == "tap" { :tap(dot) } else { :remove(dot) })

  var is_linking = false, listed = Set<(Int, Int)>()
  for word in words[3..] {
    if word == "links" or word == "unlinks" { is_linking = word == "links" }
    (first, some(second)) = word.cut('-') else continue
    (a, b) = (dot_named(first), dot_named(second))
    expect after.has_link(a, b) == is_linking
    listed.add((max(a, b), min(a, b)))
  }

  for a in 0..names.size {
    for b in 0..a {
      expect listed.has((a, b)) == (before.has_link(a, b) != after.has_link(a, b))
    }
  }

  after
}

type KeptCount = Int where 1 <= it <= 7

test "the printed moves turn the start that was written into the target" (
  seed: u32,
  kept_count: KeptCount,
) {
  var rng = random.new(seed)
  start = samples.random_network(edit rng, 0b111_1111)
  kept = samples.random_dots(edit rng, kept_count, pool: start.dots)
  target = plain.unpacked(Network(kept, samples.scrambled(edit rng, start).links))

  var graph = plain.unpacked(start)
  (read_names, given) = puzzles.read("start: {written(graph)}\ntarget: {written(target)}")
  for line in solution(read_names, given, search.solve(given)).lines()[4..] {
    if not line.is_blank() { graph = follow(graph, line) }
  }

  expect graph == target
}
