// Chooses the cards of a pack.
//
// It always lists the family, however large, since only a listing is proved to find every target in
// its own layer. A seed has to keep choosing the same cards.
import random
import ./family { Family }
import ./links { Dots, Links, has, max_dots, neighbors }
import ./network { Network }
import ./puzzle { Puzzle }
import ./setter { Rated, TapCount }
import ./targets { Targets }

pub type CardCount = Int where 1 <= it <= 100

// It includes both ends.
pub data TapRange { low: TapCount, high: TapCount } where low <= high

pub TapRange is Shown {
  fn text(self) -> Text { "{@low}-{@high}" }
}

pub TapRange is FromText {
  misfit = "must be a number of taps, or a range LOW-HIGH with 1 <= LOW <= HIGH"

  fn read(text: Str) -> TapRange? {
    (first, last) = text.cut('-')
    low = try first.to_int()
    high = try (last else first).to_int()
    if 1 <= low <= high { TapRange { low, high } } else { none }
  }
}

pub const any_taps = TapRange { low: 1, high: Int.max_value() }

pub data Request { start: Network, kept: Dots, count: CardCount, taps: TapRange, seed: u64 }
  where kept & ~start.dots == 0

// These are all the fit targets that there are.
pub data TooFew { fit: List<Rated> }

// A card, and which round of the tap counts would take it, from 0.
data Candidate { card: Rated, round: Size }

// Returns the cards, with the fewest taps first.
pub fn choose(request: Request) -> List<Rated> {
  var chosen = candidates(request)
  if chosen.size < request.count { fail TooFew { fit: chosen.map(candidate => candidate.card) } }

  // Sorts are stable, so each round still goes up through the tap counts.
  chosen.sort_by(candidate => candidate.round)
  chosen.truncate(request.count)
  chosen.sort_by(candidate => candidate.card.taps)
  chosen.map(candidate => candidate.card)
}

// Goes up through the tap counts, and draws enough fit targets from each to fill the pack alone.
fn candidates(request: Request) -> List<Candidate> {
  var rng = random.new(request.seed), found = List<Candidate>()
  var family = Family(request.start.dots, [request.start.links]), seen = Targets(request.kept)
  while not family.is_exhausted() {
    seen.add_frontier(family)
    if family.depth >= request.taps.low {
      for round, target in draw(request, seen.new_targets(), edit rng) {
        found.push(Candidate { card: request.card(target, family.depth), round })
      }
    }

    first_round_fills_it = found.count(candidate => candidate.round == 0) >= request.count
    if first_round_fills_it or family.depth >= request.taps.high { break }
    family.advance()
  }

  found
}

// Draws targets that keep their dots linked, until it has a pack's worth or there are no more.
fn draw(request: Request, take pool: List<Links>, edit rng: random.Rng) -> List<Links> {
  var drawn = List<Links>()
  while drawn.size < request.count and not pool.is_empty() {
    target = pool.swap_remove(rng.below(pool.size))
    if not request.strands_a_dot(target) { drawn.push(target) }
  }

  drawn
}

// Whether a kept dot has a link in the start, but none in the target.
fn Request.strands_a_dot(self, target: Links) -> Bool {
  for dot in 0..max_dots {
    if has(@kept, dot) and neighbors(@start.links, dot) != 0 and neighbors(target, dot) == 0 {
      return true
    }
  }

  false
}

fn Request.card(self, target: Links, taps: TapCount) -> Rated {
  Rated { puzzle: Puzzle { start: @start, target: Network(@kept, target) }, taps }
}
