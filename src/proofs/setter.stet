// Why a target that's new in a layer takes just that many taps.
part of setter

spec fn Request.has_dots_of(self, rated: Rated) -> Bool {
  rated.puzzle.start == @start and rated.puzzle.target.dots == @kept
}

spec fn Request.is_met_by(self, rated: Rated) -> Bool {
  @has_dots_of(rated) and if @wanted is some(taps) { rated.taps == taps }
}

proof fn a_new_target_takes_that_many_taps(request: Request, target: Links, taps: Size) {
  require taps > 0, is_first_left(target, origin_of(request.start), request.kept, taps)

  claim request.rated(target, taps).is_right()

  puzzle = request.rated(target, taps).puzzle
  reach.one_seed_is_near(request.start, taps)
  reach.one_seed_is_near(request.start, taps - 1)
  prove puzzle.target.links == target
  prove puzzle.takes_at_most(taps) and not puzzle.takes_at_most(taps - 1)
  puzzles.removals_can_come_last(puzzle)
}
