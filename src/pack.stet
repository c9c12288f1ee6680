// Chooses the cards of a pack.
//
// It always lists the family, however large, since only a listing is proved to find every target in
// its own layer. A seed has to keep choosing the same cards.
part proofs/pack

import random
import ./family { Family, default_batch_size }
import ./links { Dot, Dots, Links, among, has, is_linked, max_dots, neighbors }
import ./listing
import ./network { Network }
import ./puzzle as puzzles { Puzzle }
import ./rated { Rated, TapCount }
import ./reach { origin_of }
import ./search
import ./targets { Targets, is_first_left, is_left }

pub type CardCount = Int where 1 <= it <= 100

// It includes both ends.
pub data TapRange { low: TapCount, high: TapCount } where low <= high

pub TapRange is Shown {
  fn text(self) -> Text { "{@low}-{@high}" }
}

pub TapRange is FromText {
  misfit = "must be a number of taps, or a range LOW-HIGH with 1 <= LOW <= HIGH"

  fn read(text: Str) -> TapRange? {
    (first, last) = text.cut('-')
    low = try first.to_int()
    high = try (last else first).to_int()
    if 1 <= low <= high { TapRange { low, high } } else { none }
  }
}

pub const any_taps = TapRange { low: 1, high: Int.max_value() }

pub data Request { start: Network, kept: Dots, count: CardCount, taps: TapRange, seed: u64 }
  where kept & ~start.dots == 0

// Whether the card is for this pack's start and kept dots, its target takes just the taps that it
// says, those are in range, and every kept dot that has a link in the start has one in the target.
pub spec fn Request.is_fit(self, card: Rated) -> Bool {
  (start, target) = (card.puzzle.start, card.puzzle.target)
  start == @start
    and target.dots == @kept
    and card.puzzle.takes_at_most(card.taps)
    and not card.puzzle.takes_at_most(card.taps - 1)
    and @taps.low <= card.taps <= @taps.high
    and every dot in 0..16 {
      if has(@kept, dot) and has_a_link(start.links, dot) { has_a_link(target.links, dot) }
    }
}

// Whether there are as many cards as were asked for, with the fewest taps first, and their targets
// are fit and all different.
pub spec fn Request.is_met_by(self, cards: [Rated]) -> Bool {
  cards.size == @count
    and cards.is_sorted_by(card => card.taps)
    and cards.all_distinct(card => card.puzzle.target.links)
    and every card in cards { @is_fit(card) and card.is_right() }
}

spec fn has_a_link(graph: Links, dot: Dot) -> Bool {
  any other in 0..16 { is_linked(graph, dot, other) }
}

// The cards, with the fewest taps first, and how they were set. `included_at` is the index of the
// card whose target staff chose.
pub data Pack { cards: List<Rated>, seed: u64, included_at: Size? = none }
  where if included_at is some(at) { at < cards.size }

// These are all the fit targets that there are.
pub data TooFew { fit: List<Rated> }

// A card, and which round of the tap counts would take it, from 0.
data Candidate { card: Rated, round: Size }

pub fn choose(request: Request) -> Pack {
  claim if succeeds { request.is_met_by(result.cards) }
  claim if succeeds { result.seed == request.seed and result.included_at is none }

  // A refusal counts each fit target once, and there are too few.
  claim if fails TooFew { fit } {
    fit.size < request.count
      and fit.all_distinct(card => card.puzzle.target.links)
      and every card: Rated { fit.has(card) == request.is_fit(card) }
  }

  var chosen = candidates(request)
  if chosen.size < request.count { fail TooFew { fit: chosen.map(candidate => candidate.card) } }

  // Sorts are stable, so each round still goes up through the tap counts.
  chosen.sort_by(candidate => candidate.round)
  chosen.truncate(request.count)
  chosen.sort_by(candidate => candidate.card.taps)
  Pack { cards: chosen.map(candidate => candidate.card), seed: request.seed }
}

// Why a target that staff chose can't go on a card.
pub type Unfit = unreachable | stranded(Dot) | wrong_length(taps: Size)

// Whether that's true of the target.
pub spec fn Request.rules_out(self, target: Network, unfit: Unfit) -> Bool {
  if target.dots != @kept { return false }
  puzzle = Puzzle { start: @start, target }
  match unfit {
    :unreachable => puzzle.is_out_of_reach() and puzzle.has_no_solution()
    :stranded(dot) => not puzzle.is_out_of_reach()
      and has(@kept, dot)
      and has_a_link(@start.links, dot)
      and not has_a_link(target.links, dot)
    :wrong_length(taps) => puzzle.takes_at_most(taps)
      and not puzzle.takes_at_most(taps - 1)
      and not (@taps.low <= taps <= @taps.high)
  }
}

spec fn without(cards: [Rated], at: Int) -> [Rated] {
  if 0 <= at < cards.size { cards[..at] + cards[at + 1..] } else { cards }
}

// Returns the pack with one of its cards swapped for one with a target that staff chose.
pub fn include(request: Request, pack: Pack, target: Network) -> Pack {
  require target.dots == request.kept
  proved require request.is_met_by(pack.cards)

  // It's still a pack, and the target is on the last of the cards that take as many taps.
  claim if succeeds { request.is_met_by(result.cards) and result.seed == pack.seed }
  claim if succeeds {
    result.included_at is some(at)
      and result.cards[at].puzzle.target == target
      and every later in at + 1..result.cards.size {
        result.cards[at].taps < result.cards[later].taps
      }
  }

  // The others keep their order. The card that's gone had the same target, or else was the last.
  claim if succeeds and result.included_at is some(at) {
    any gone in 0..pack.cards.size {
      without(result.cards, at) == without(pack.cards, gone)
        and (pack.cards[gone].puzzle.target == target or gone == pack.cards.size - 1)
    }
  }

  claim if fails Unfit(unfit) { request.rules_out(target, unfit) }

  ours = rate(request, target)

  // The last card makes room, unless that would leave two with the same target.
  var cards = copy pack.cards
  cards.remove(cards.find_where(card => card.puzzle.target == target) else (cards.size - 1))
  at = cards.find_where(card => card.taps > ours.taps) else cards.size
  cards.insert(at, ours)
  Pack { cards, seed: pack.seed, included_at: at }
}

fn rate(request: Request, target: Network) -> Rated {
  require target.dots == request.kept
  claim if succeeds {
    result.puzzle.target == target and request.is_fit(result) and result.is_right()
  }

  claim if fails Unfit(unfit) { request.rules_out(target, unfit) }

  // A listing would take seconds to run out in a large family, so this is settled first.
  puzzle = Puzzle { start: request.start, target }
  proof puzzles.removals_can_come_last(puzzle)
  if search.exhausted_without_target(puzzle) is not none { fail Unfit.unreachable }
  if request.stranded_dot(target.links) is some(dot) { fail Unfit.stranded(dot) }

  :met(taps) =
    listing.fewest_taps(puzzle) else panic("the target is in reach, but no taps lead to it")
  if not (request.taps.low <= taps.size <= request.taps.high) { fail Unfit.wrong_length(taps.size) }
  Rated { puzzle, taps: taps.size }
}

// Goes up through the tap counts, and draws enough fit targets from each to fill the pack alone.
fn candidates(request: Request) -> List<Candidate> {
  claim request.are_sound(result)
  claim if result.size < request.count {
    every card: Rated {
      if request.is_fit(card) { has_card(result, card) }
    }
  }

  var rng = random.new(request.seed), found = List<Candidate>()
  var family = Family.of(request.start), seen = Targets(request.kept)
  while not family.is_exhausted() {
    // It has enough of the fit targets that take fewer taps, or else all of them.
    invariant seen.kept == request.kept and seen.has_seen(family.origin, family.depth - 1)
    invariant request.have_drawn(found, family.depth - 1)

    seen.add_frontier(family)
    if family.depth >= request.taps.low {
      spec before = found
      drawn = draw(request, seen.new_targets(), edit rng)
      found.append(request.in_rounds(drawn, family.depth))
      proof a_layer_adds_its_own_targets(request, before, drawn, found, family.depth)
    }

    first_round_fills_it = found.count(candidate => candidate.round == 0) >= request.count
    if first_round_fills_it or family.depth >= request.taps.high { return found }
    family.advance()
  }

  proof no_card_is_past_an_empty_layer(request, family.depth)
  found
}

// Draws targets that keep their dots linked, until it has a pack's worth or there are no more.
fn draw(request: Request, take pool: List<Links>, edit rng: random.Rng) -> List<Links> {
  proved require pool.all_distinct(target => target)
  claim result.all_distinct(target => target)
  claim every target in result { (old pool).has(target) and not request.strands(target) }
  claim if result.size < request.count {
    every target in old pool { result.has(target) or request.strands(target) }
  }

  var drawn = List<Links>()
  while drawn.size < request.count and not pool.is_empty() {
    invariant pool.all_distinct(target => target) and drawn.all_distinct(target => target)
    invariant every target in pool { (old pool).has(target) and not drawn.has(target) }
    invariant every target in old pool {
      pool.has(target) or drawn.has(target) or request.strands(target)
    }

    target = pool.swap_remove(rng.below(pool.size))
    if request.stranded_dot(target) is none { drawn.push(target) }
  }

  drawn
}

// Returns a kept dot that has a link in the start, but none in the target.
fn Request.stranded_dot(self, target: Links) -> Dot? {
  claim (result is not none) == @strands(target)
  claim if result is some(dot) {
    has(@kept, dot) and has_a_link(@start.links, dot) and not has_a_link(target, dot)
  }

  proof neighbors_are_links(target)
  for dot in 0..max_dots {
    if has(@kept, dot) and neighbors(@start.links, dot) != 0 and neighbors(target, dot) == 0 {
      return dot
    }
  }

  none
}

fn Request.in_rounds(self, drawn: [Links], taps: TapCount) -> List<Candidate> {
  claim result.size == drawn.size
  claim every at, target in drawn { result[at].card == Rated(@start, @kept, target, taps) }

  List.filled_by(drawn.size, round => Candidate {
    card: Rated(@start, @kept, drawn[round], taps),
    round,
  })
}
