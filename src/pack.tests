import ./notation
import ./plain { Graph }
import ./samples

// Returns the taps that each fit target takes, by a plain search. As README.md defines it, a target
// is fit if its taps are in the range, and every kept dot that has a link in the start still has
// one.
fn fit_targets(request: Request) -> Map<Graph, Int> {
  start = plain.unpacked(request.start)
  removed = start.dots & ~request.kept
  var fit = Map<Graph, Int>()
  for graph, moves in plain.distances([start], removable: removed) {
    taps = moves - removed.count_ones()
    var is_fit = graph.dots == request.kept and request.taps.low <= taps <= request.taps.high
    for dot in 0..16 {
      if graph.has_dot(dot) and start.rows[dot] != 0 and graph.rows[dot] == 0 { is_fit = false }
    }

    if is_fit { fit[graph] = taps }
  }

  fit
}

// Goes round the tap counts until it has taken this many, and returns them in rising order.
fn dealt(take unused: List<Int>, count: Int) -> List<Int> {
  var taken = List<Int>()
  while taken.size < count {
    for taps in 1..20 {
      if taken.size < count and unused.find(taps) is some(at) { taken.push(unused.remove(at)) }
    }
  }

  taken.sorted()
}

type DotCount = Int where 1 <= it <= 6
type FewTaps = Int where 1 <= it <= 7

// Asks for one card, from a start of six dots.
fn random_request(
  edit rng: random.Rng,
  kept_count: DotCount,
  ends: (FewTaps, FewTaps)?,
) -> Request {
  (start, kept) = samples.start_and_kept(edit rng, 6, kept_count)
  taps = if ends is some((a, b)) { TapRange { low: min(a, b), high: max(a, b) } } else { any_taps }
  Request { start, kept, count: 1, taps, seed: 0 }
}

test "a pack is what going round a plain search's tap counts gives" (
  seed: u32,
  kept_count: DotCount,
  count: CardCount,
  ends: (FewTaps, FewTaps)?,
) {
  var rng = random.new(seed)
  asked = Request { ..random_request(edit rng, kept_count, ends), count, seed }
  fit = fit_targets(asked)

  // Beside the size that was drawn, this tries one that a first round may fill, and the sizes on
  // each side of a refusal.
  for size in [count, 3, fit.size, fit.size + 1].filter_map(size => CardCount.of(size)) {
    request = Request { ..asked, count: size }
    if fit.size < size {
      expect choose(request) fails TooFew { fit: found } and found.size == fit.size
      continue
    }

    cards = choose(request).cards
    expect cards.map(card => Int(card.taps)) == dealt(fit.values(), size)
    expect Set.of(cards.map(card => card.puzzle.target.links)).size == size
    for card in cards {
      expect card.puzzle.start == asked.start
        and fit.get(plain.unpacked(card.puzzle.target)) == card.taps
    }
  }
}

test "different seeds reach every fit target" {
  (_, start) = notation.read_start("A-B-C-D")
  var reached = Set<Links>()
  for seed in 0..40 {
    pack = choose(Request { start, kept: start.dots, count: 4, taps: any_taps, seed: u64(seed) })
    reached.extend(pack.cards.map(card => card.puzzle.target.links))
  }

  expect reached.size == 10
}

test "a chosen target gets a card just if a plain search finds it fit" (
  seed: u32,
  kept_count: DotCount,
  ends: (FewTaps, FewTaps)?,
) {
  var rng = random.new(seed)
  request = random_request(edit rng, kept_count, ends)
  start = plain.unpacked(request.start)
  removed = start.dots & ~request.kept
  (fit, moves) = (fit_targets(request), plain.distances([start], removable: removed))

  // The first needs no taps, the second is in reach, and the third often isn't.
  for source in [
    request.start,
    samples.scrambled(edit rng, request.start),
    samples.random_network(edit rng, request.kept),
  ] {
    target = Network(request.kept, source.links)
    graph = plain.unpacked(target)
    if fit.get(graph) is some(taps) {
      expect rate(request, target)
        == Rated { puzzle: Puzzle { start: request.start, target }, taps }
      continue
    }

    _ = rate(request, target) catch unfit {
      expect match unfit {
        :unreachable => not moves.has(graph)
        :stranded(dot) =>
          moves.has(graph) and graph.has_dot(dot) and start.rows[dot] != 0 and graph.rows[dot] == 0
        :wrong_length(taps) => moves.get(graph) == taps + removed.count_ones()
      }

      continue
    }

    panic("an unfit target got a card")
  }
}

type FewCards = Int where 1 <= it <= 12

test "an included target replaces the last card, or the one that has it already" (
  seed: u32,
  kept_count: DotCount,
  count: FewCards,
  ends: (FewTaps, FewTaps)?,
) {
  var rng = random.new(seed)
  request = Request { ..random_request(edit rng, kept_count, ends), count, seed }
  chosen = choose(request) catch _ { return }
  fit = fit_targets(request)

  // This tries each of the pack's own targets, and some that it may not have.
  own = chosen.cards.map(card => plain.unpacked(card.puzzle.target))
  for graph in own + rng.sample(fit.keys(), min(fit.size, 5)) {
    ours = Rated {
      puzzle: Puzzle { start: request.start, target: graph.packed() },
      taps: fit[graph],
    }

    others = chosen.cards.filter(card => card != ours).first_items(count - 1)

    Pack { cards, included_at, .. } = include(request, chosen, ours.puzzle.target)
    expect cards.size == count and included_at is some(at) and cards[at] == ours
    expect cards
      == others.filter(card => card.taps <= ours.taps)
        + [ours]
        + others.filter(card => card.taps > ours.taps)
  }
}
