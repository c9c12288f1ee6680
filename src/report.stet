// The text that the commands print.
import unicode
import ./hint { Hint, IllegalMove }
import ./links { Dots }
import ./network { Move, Network }
import ./notation { Names }
import ./pack { Pack, TapRange, Unfit }
import ./puzzle { Puzzle }
import ./rated { Rated }
import ./search { Outcome }
import ./setter { NoPuzzle }

pub fn solution(names: Names, puzzle: Puzzle, outcome: Outcome) -> Text {
  puzzle.text(names) + "\n" + match outcome {
    :unreachable(searched) => unreachable(searched)
    :solved(moves) if moves.is_empty() => "The start is already the target.\n"
    :solved(moves) =>
      "A shortest solution takes {tally(moves)}:\n{steps(names, puzzle.start, moves)}"
  }
}

// Gives away only the next move.
pub fn advice(names: Names, puzzle: Puzzle, played: [Move], hint: Hint) -> Text {
  now = puzzle.start.after_all(played)
  position = "now:    {names.network_text(now)}\ntarget: {names.network_text(puzzle.target)}\n\n"
  position + match hint {
    :go_on(remaining) => match remaining {
      [] => "Solved!\n"
      [next, ..] => "You can finish with {tally(remaining)}.\n"
        + "Next, {names.move_text(next)}. That {effect(names, now, next)}.\n"
    }
    :take_back(index) => "This is a dead end. "
      + "Go back to just before move {index + 1} ({names.move_text(played[index])}).\n"
    :unreachable(searched) => unreachable(searched)
  }
}

pub fn illegal_move(names: Names, illegal: IllegalMove) -> Text {
  name = names.name(illegal.dot)
  "move {illegal.index + 1}: " + match illegal.foul {
    :already_removed => "{name} has already been removed"
    :kept_by_target => "the target keeps {name}, so it can't be removed"
  }
}

// A puzzle's file, which says how hard it is but not how to solve it.
pub fn new_puzzle(names: Names, rated: Rated, seed: u64) -> Text {
  "# This takes {length(rated)}. It was set with {seed_option(seed)}.\n" + rated.puzzle.text(names)
}

pub fn card_file(names: Names, pack: Pack, index: Size) -> Text {
  card = pack.cards[index]
  "# Card {index + 1} takes {length(card)}. Its pack was set with {pack_options(names, pack)}.\n"
    + card.puzzle.text(names)
}

pub fn new_pack(pack: Pack) -> Text {
  var text = ""
  for index, card in pack.cards { text.add("Card {index + 1} takes {length(card)}.\n") }
  if your_card(pack) is some(sentence) { text.add("{sentence}\n") }
  text + "The pack was set with {seed_option(pack.seed)}.\n"
}

// The options that a pack's files name, so that it can be made again.
pub fn pack_options(names: Names, pack: Pack) -> Text {
  at = pack.included_at else return seed_option(pack.seed)
  "{seed_option(pack.seed)} --include \"{names.network_text(pack.cards[at].puzzle.target)}\""
}

// Says which card has the included target, if there's one.
pub fn your_card(pack: Pack) -> Text? {
  pack.included_at.map(at => "Your target is on card {at + 1}.")
}

fn seed_option(seed: u64) -> Text { "--seed {seed}" }

pub fn no_pack(fit: Int, wanted: Int) -> Text {
  "can't make {wanted.with_noun("card", "cards")} from only "
    + fit.with_noun("fit target", "fit targets")
}

// Names the first dot that's missing or extra.
pub fn wrong_dots(names: Names, target: Network, kept: Dots) -> Text {
  require target.dots != kept

  dot = (target.dots ^ kept).trailing_zeros()
  if target.has_dot(dot) {
    "the target has the extra dot {names.name(dot)}, which --remove takes away"
  } else {
    "the target is missing the dot {names.name(dot)}, which --remove doesn't take away"
  }
}

pub fn unfit_target(names: Names, unfit: Unfit, range: TapRange) -> Text {
  match unfit {
    :unreachable => "the target is unreachable, as no moves can make it from the start"
    :stranded(dot) =>
      "the target isn't fit, as {names.name(dot)} has a link in the start but none in the target"
    :wrong_length(0) => "the target isn't fit, as it needs no taps"
    :wrong_length(taps) =>
      "the target isn't fit, as it takes {counts(taps, 0)}, which is outside --taps {range}"
  }
}

pub fn no_puzzle(reason: NoPuzzle) -> Text {
  match reason {
    :taps_change_nothing =>
      "no puzzle can be set, as taps never change the links among the kept dots"
    :wrong_length(wanted, most) =>
      "no target takes exactly {counts(wanted, 0)}: the hardest takes {most}"
  }
}

fn unreachable(searched: Int) -> Text {
  networks = if searched == 1 {
    "the only network"
  } else {
    "all {searched.with_commas()} networks"
  }

  "The target is unreachable. The search tried {networks} that taps can make from the start.\n"
}

// For example, "3 taps and 2 removals".
pub fn length(rated: Rated) -> Text {
  counts(rated.taps, rated.puzzle.start.dots.count_ones() - rated.puzzle.target.dots.count_ones())
}

fn tally(moves: [Move]) -> Text {
  taps = moves.count(move => move is :tap(_))
  counts(taps, moves.size - taps)
}

// For example, "2 taps and 1 removal".
fn counts(taps: Int, removals: Int) -> Text {
  var parts = List<Text>()
  if taps > 0 { parts.push(taps.with_noun("tap", "taps")) }
  if removals > 0 { parts.push(removals.with_noun("removal", "removals")) }
  parts.join(" and ")
}

fn steps(names: Names, start: Network, moves: [Move]) -> Text {
  var rows = List<List<Text>>(), network = start
  for i, move in moves {
    rows.push(["{i + 1}.", names.move_text(move), effect(names, network, move)])
    network = network.after(move)
  }

  unicode.format_table(rows, [:right])
}

// For example, "links A-C and unlinks A-D C-D".
fn effect(names: Names, before: Network, move: Move) -> Text {
  after = before.after(move)
  changed = before.links.xor(after.links)
  added = names.link_words(changed.masked(after.links))
  lost = names.link_words(changed.masked(before.links))

  var parts = List<Text>()
  if not added.is_empty() { parts.push("links {added.join(" ")}") }
  if not lost.is_empty() { parts.push("unlinks {lost.join(" ")}") }
  if parts.is_empty() { "changes no links" } else { parts.join(" and ") }
}
