// Why the targets that are drawn are fit and all different, and why a refusal has missed none.
part of pack

spec fn Request.strands(self, target: Links) -> Bool {
  any dot in 0..16 {
    has(@kept, dot) and has_a_link(@start.links, dot) and not has_a_link(target, dot)
  }
}

spec fn has_card(found: [Candidate], card: Rated) -> Bool {
  any candidate in found { candidate.card == card }
}

spec fn Request.are_sound(self, found: [Candidate]) -> Bool {
  found.all_distinct(candidate => candidate.card.puzzle.target.links)
    and every candidate in found { @is_fit(candidate.card) and candidate.card.is_right() }
}

// Whether these are fit cards of up to this many taps, and either all of those or enough.
spec fn Request.have_drawn(self, found: [Candidate], taps: Int) -> Bool {
  @are_sound(found)
    and (every candidate in found { candidate.card.taps <= taps })
    and if found.size < @count {
      every card: Rated {
        if @is_fit(card) and card.taps <= taps { has_card(found, card) }
      }
    }
}

proof fn neighbors_are_links(graph: Links) {
  claim every dot in 0..16 { (neighbors(graph, dot) != 0) == has_a_link(graph, dot) } by bits
}

proof fn taps_leave_a_cards_target(request: Request, card: Rated, taps: Int) {
  require card.puzzle.start == request.start, card.puzzle.target.dots == request.kept
  claim card.puzzle.takes_at_most(taps)
    == is_left(card.puzzle.target.links, origin_of(request.start), request.kept, taps)

  reach.one_seed_is_near(request.start, taps)
}

proof fn a_fit_target_can_be_drawn(request: Request, card: Rated) {
  require request.is_fit(card)

  spec target = card.puzzle.target.links
  claim is_first_left(target, origin_of(request.start), request.kept, card.taps)
  claim not request.strands(target)
    and card == Rated(request.start, request.kept, target, card.taps)

  taps_leave_a_cards_target(request, card, card.taps)
}

proof fn a_layer_adds_its_own_targets(
  request: Request,
  before: [Candidate],
  drawn: [Links],
  after: [Candidate],
  taps: Size,
) {
  spec origin = origin_of(request.start)

  require request.have_drawn(before, taps - 1), request.taps.low <= taps <= request.taps.high
  require drawn.all_distinct(target => target)
  require every target in drawn {
    is_first_left(target, origin, request.kept, taps) and not request.strands(target)
  }

  require if drawn.size < request.count {
    every target: Links {
      if is_first_left(target, origin, request.kept, taps) {
        drawn.has(target) or request.strands(target)
      }
    }
  }

  require after.size == before.size + drawn.size
  require every at, candidate in before { after[at] == candidate }
  require every at, target in drawn {
    after[before.size + at].card == Rated(request.start, request.kept, target, taps)
  }

  claim request.have_drawn(after, taps)

  prove every at in before.size..after.size {
    request.is_fit(after[at].card)
      and after[at].card.is_right()
      and after[at].card.taps == taps
      and after[at].card.puzzle.target.links == drawn[at - before.size]
  } by {
    rated.a_new_target_takes_that_many_taps(
      request.start,
      request.kept,
      drawn[at - before.size],
      taps,
    )
  }

  // An earlier card's target takes fewer taps, so it isn't drawn again.
  prove every candidate in before {
    is_left(candidate.card.puzzle.target.links, origin, request.kept, taps - 1)
  } by {
    targets.a_target_stays_left(
      candidate.card.puzzle.target.links,
      origin,
      request.kept,
      candidate.card.taps,
      taps - 1,
    )
  }

  prove every card: Rated {
    if request.is_fit(card) and card.taps == taps and drawn.size < request.count {
      has_card(after, card)
    }
  } by {
    a_fit_target_can_be_drawn(request, card)
  }
}

proof fn no_card_is_past_an_empty_layer(request: Request, depth: Size) {
  spec origin = origin_of(request.start)

  require every graph: Links { not origin.is_in_layer(graph, depth) }

  claim every card: Rated {
    if request.is_fit(card) { card.taps < depth }
  } by {
    if request.is_fit(card) {
      a_fit_target_can_be_drawn(request, card)
      prove every graph: Links {
        if origin.is_near(graph, card.taps) { origin.is_near(graph, depth - 1) }
      } by {
        reach.an_empty_layer_is_the_last(origin, depth, graph, card.taps)
      }

      targets.a_target_stays_left(
        card.puzzle.target.links,
        origin,
        request.kept,
        depth - 1,
        card.taps - 1,
      )
    }
  }
}
