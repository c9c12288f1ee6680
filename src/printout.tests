import random
import ./network { Network }
import ./notation
import ./plain
import ./puzzle as puzzles
import ./samples
import ./viewer

fn sections(page: Str) -> List<Str> { page.split_text("<section ").list()[1..] }

fn captions(section: Str) -> List<Text> {
  section.split_text("<figcaption>").list()[1..].map(rest => Text(rest.cut('<').0))
}

type RemovalCount = Int where 0 <= it <= 3

test "the pages show each card's file, and the moves that solve prints for it" (
  seed: u32,
  removal_count: RemovalCount,
) {
  var rng = random.new(seed)
  (names, lone) = notation.read_start("q10 b q2 B tap Zoë 7")
  start = samples.random_network(edit rng, lone.dots)
  to_remove = samples.random_dots(edit rng, removal_count, pool: start.dots)
  request = pack.Request {
    start,
    kept: start.dots & ~to_remove,
    count: 4,
    taps: pack.any_taps,
    seed,
  }

  cards = pack.choose(request).cards catch few { few.fit }
  all = files(names, Pack { cards, seed })
  (visitors, staff) = (sections(all["cards.html"]), sections(all["answers.html"]))
  expect all.size == cards.size + 2 and visitors.size == cards.size and staff.size == cards.size

  for index, card in cards {
    (read_names, given) = puzzles.read(all["card-{index + 1}.txt"])
    expect given == card.puzzle and read_names == names
    printed = report.solution(read_names, given, search.solve(given)).lines()
    length = printed[3].trim_prefix("A shortest solution ").trim_suffix(":")
    for section in [visitors[index], staff[index]] {
      expect section.contains(">Card {index + 1}<") and section.contains("It {length}.")
    }

    // A visitor sees no mark but the crosses.
    expect captions(visitors[index]) == ["Start", "Target"]
    expect viewer.views(visitors[index]).map(view => view.contents(names))
      == [(start, Marks { to_remove }), (given.target, Marks {})]

    steps = printed[4..].map(line => line.words().list()[..3].join(" "))
    expect captions(staff[index]) == ["Start"] + steps

    var graph = plain.unpacked(start)
    var expected: List<(Network, Marks)> = [(start, Marks { to_remove })]
    for step in steps {
      move = names.read_moves(step.cut(' ').1 else "")[0]
      graph = graph.after(move)
      expected.push((graph.packed(), Marks { tapped: if move is :tap(dot) { dot } else { none } }))
    }

    expect viewer.views(staff[index]).map(view => view.contents(names)) == expected
    expect graph.packed() == given.target
  }

  var places = Map<Text, viewer.Point>()
  for view in viewer.views(all["cards.html"] + all["answers.html"]) {
    for circle in view.circles {
      expect places.get_or_insert(view.name_at(circle.center), circle.center) == circle.center
    }
  }
}

test "the pages stand alone" {
  (names, start) = notation.read_start("A-B-C-D")
  made = pack.choose(pack.Request { start, kept: 0b1101, count: 2, taps: pack.any_taps, seed: 1 })
  page = files(names, made)[each("cards.html", "answers.html")]
  for word in ["<script", "<link", "<img", "href", "src", "url(", "@import", "http"] {
    expect not page.contains(word)
  }
}
