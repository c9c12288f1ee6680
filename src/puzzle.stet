// A puzzle, and the file that staff write it in:
//
//     # Link the two ends, and measure the middle.
//     start:  A-B-C
//     target: A-C
part proofs/puzzle

import ./links { Dot, Dots, Links, among, has, is_linked, tap }
import ./network { Move, Network }
import ./notation { Names }
import ./reach { Taps, can_leave, is_within, never_leaves }

// The target has no dot that the start lacks.
pub data Puzzle { start: Network, target: Network } where target.dots & ~start.dots == 0

pub spec fn Puzzle.is_solved_by(self, moves: [Move]) -> Bool {
  @start.after_playing(moves) == @target
}

// Whether the moves give the target, and never remove a dot that it keeps.
pub spec fn is_solution(moves: [Move], from: Network, target: Network) -> Bool {
  from.after_playing(moves) == target and every move in moves {
    if move is :remove(dot) { not target.has_dot(dot) }
  }
}

// Whether no moves at all can solve it, with taps and removals in any order.
pub spec fn Puzzle.has_no_solution(self) -> Bool {
  every moves: List<Move> { not @is_solved_by(moves) }
}

// Whether no solution has fewer moves than this, with taps and removals in any order.
pub spec fn Puzzle.needs_moves(self, count: Int) -> Bool {
  every moves: List<Move> {
    if @is_solved_by(moves) { count <= moves.size }
  }
}

pub spec fn Puzzle.removal_count(self) -> Int {
  @start.dots.count_ones() - @target.dots.count_ones()
}

// Whether this many taps or fewer, and then the removals, can solve it.
pub spec fn Puzzle.takes_at_most(self, taps: Int) -> Bool {
  can_leave(@start.links, @start.dots, @target, taps)
}

// Whether no taps, however many, can be followed by the removals to solve it.
pub spec fn Puzzle.is_out_of_reach(self) -> Bool {
  never_leaves(@start.links, @start.dots, @target)
}

pub data BadFile { message: Text }

type Label = start | target

// What follows a label in the file.
type Entry { line_number: Int, text: Str }

pub fn read(file: Str) -> (Names, Puzzle) {
  var entries = Map<Label, Entry>()
  for index, line in file.trim_prefix("\u{feff}").lines() {
    line_number = index + 1
    content = without_comment(line) else fail at_line(
      line_number,
      "a name can't contain #, and a comment needs a space before it",
    )
    if content.is_blank() { continue }

    (word, rest) = content.cut(':')
    (some(label), some(text)) = (Label.from_name(word.trim()), rest)
      else fail at_line(line_number, "expected \"start:\" or \"target:\", and then a network")
    if entries.has(label) { fail at_line(line_number, "there's already a {label.name}") }
    entries[label] = Entry { line_number, text }
  }

  first = entries.get(:start) else fail BadFile { message: "there's no \"start:\" line" }
  last = entries.get(:target) else fail BadFile { message: "there's no \"target:\" line" }
  (names, start) = notation.read_start(first.text) catch mistake {
    fail at_line(first.line_number, mistake.message())
  }

  target = names.read(last.text) catch mistake { fail at_line(last.line_number, mistake.message()) }
  (names, Puzzle { start, target })
}

// Returns none if the line has a `#` that neither starts a comment nor is inside one.
fn without_comment(line: Str) -> Str? {
  claim if result is some(kept) { line.starts_with(kept) and not kept.has('#') }

  // Whatever is dropped is a comment, and takes no part of a word with it.
  claim if result is some(kept) { kept.size == line.size or starts_comment(line, kept.size) }
  claim (result is none) == (line.find('#') is some(first) and not starts_comment(line, first))

  (before, some(_)) = line.cut('#') else return line
  if before.is_empty() or before.ends_with(" ") or before.ends_with("\t") { before } else { none }
}

spec fn starts_comment(line: [u8], at: Int) -> Bool {
  0 <= at < line.size and line[at] == '#' and (at == 0 or line[at - 1] is ' ' | '\t')
}

pub fn Puzzle.has_removals(self) -> Bool { @start.dots != @target.dots }

// Whether the two have the same start and keep the same dots, as the cards of a pack do.
pub fn Puzzle.is_like(self, other: Puzzle) -> Bool {
  @start == other.start and @target.dots == other.target.dots
}

// Returns the links that touch a dot which has to be removed, and so don't matter to the target.
pub fn Puzzle.free_links(self) -> Links { among(@start.dots).xor(among(@target.dots)) }

pub fn Puzzle.text(self, names: Names) -> Text {
  "start:  {names.network_text(@start)}\ntarget: {names.network_text(@target)}\n"
}

fn at_line(line_number: Int, message: Str) -> BadFile {
  BadFile { message: "line {line_number}: {message}" }
}
