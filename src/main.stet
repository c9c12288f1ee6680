// The rewire command. This is the only module that reads, saves or prints anything.
import cli
import cores
import file_trees
import io
import system
import ./hint
import ./links { Dots }
import ./network { Network }
import ./notation { Names }
import ./pack
import ./printout
import ./puzzle { Puzzle }
import ./rated { TapCount }
import ./report
import ./search
import ./setter

// Sets and solves puzzles about rewiring a network. Tapping a dot toggles every link among its
// neighbors, and removing a dot takes its links with it. A puzzle's file looks like this:
//
//     start:  A-B-C
//     target: A-C
type Command =
  // print a shortest solution
  | solve(file: cli.FileOrDash)
  // give the next move after those so far, such as: tap B remove B
  | hint(file: cli.FileOrDash, moves: List<Text>)
  // make a puzzle from a starting network, such as A-B-C-D-A
  | set(start: Text, SetOptions)
  // make a folder of puzzle cards to print, and their answers
  | pack(start: Text, PackOptions)

data SetOptions {
  taps: TapCount?,     // how many taps it should take (default: as many as possible)
  remove: List<Text>,  // dots that have to be removed, such as B,C
  seed: u64?,          // set the same puzzle as an earlier run
}

data PackOptions {
  cards: pack.CardCount,  // how many cards to make
  out: cli.File,          // the folder to create
  taps: pack.TapRange?,   // how many taps a card may take, such as 3 or 2-5 (default: any number)
  remove: List<Text>,     // dots that have to be removed, such as B,C
  seed: u64?,             // make the same pack as an earlier run
  include: Text?,         // a target of your own for one of the cards, such as B-A-D-C
}

Command is cli.Cli
SetOptions is cli.Cli { remove as "--remove DOTS" }

PackOptions is cli.Cli {
  out as "--out FOLDER",
  taps as "--taps LOW-HIGH",
  remove as "--remove DOTS",
  include as "--include TARGET"
}

// A seed that's chosen for the user is short enough to copy by hand.
const fresh_seeds = 1_000_000

// `is_positive` is false if the text says that what was asked for can't be done.
data Answer { text: Text, is_positive: Bool }

data BadInput { message: Text }
data NotSaved { message: Text }

fn read_puzzle(file: cli.FileOrDash) -> (Names, Puzzle) {
  contents = io.reader_or_stdin(file.path()).read_all() catch e { fail BadInput { message: "{e}" } }
  text = contents.utf8() else fail BadInput { message: "the puzzle isn't UTF-8 text" }
  puzzle.read(text) catch bad { fail BadInput { message: bad.message } }
}

fn solve(file: cli.FileOrDash) -> Answer {
  (names, given) = read_puzzle(file)
  outcome = search.solve(given)
  Answer { text: report.solution(names, given, outcome), is_positive: outcome is :solved(_) }
}

fn give_hint(file: cli.FileOrDash, words: [Text]) -> Answer {
  (names, given) = read_puzzle(file)
  played = names.read_moves(words.join(" ")) catch mistake { fail misread(mistake) }
  advice = hint.advise(given, played) catch illegal {
    fail BadInput { message: report.illegal_move(names, illegal) }
  }

  Answer { text: report.advice(names, given, played, advice), is_positive: advice is :go_on(_) }
}

// Returns the start, and the dots that its targets keep.
fn read_start(text: Str, remove: [Text]) -> (Names, Network, Dots) {
  (names, start) = notation.read_start(text) catch mistake { fail misread(mistake) }
  removed = names.read_dots(remove.join(" ")) catch mistake { fail misread(mistake) }
  if removed == start.dots {
    fail BadInput { message: "the target has to keep at least one dot" }
  }

  (names, start, start.dots & ~removed)
}

fn set(start_text: Str, options: SetOptions) -> Answer {
  (names, start, kept) = read_start(start_text, options.remove)
  seed = options.seed else u64(Random.below(fresh_seeds))
  rated = setter.choose(start, kept, options.taps, seed) catch reason {
    fail BadInput { message: report.no_puzzle(reason) }
  }

  Answer { text: report.new_puzzle(names, rated, seed), is_positive: true }
}

fn make_pack(start_text: Str, options: PackOptions) -> Answer {
  (names, start, kept) = read_start(start_text, options.remove)
  refuse_if_taken(options.out)
  included = options.include.map(text => read_included(text, names, kept))

  seed = options.seed else u64(Random.below(fresh_seeds))
  taps = options.taps else pack.any_taps
  request = pack.Request { start, kept, count: options.cards, taps, seed }
  var made = pack.choose(request) catch few {
    fail BadInput { message: report.no_pack(few.fit.size, options.cards) }
  }

  if included is some(target) {
    made = pack.include(request, made, target) catch unfit {
      fail not_included(report.unfit_target(names, unfit, taps))
    }
  }

  save_folder(options.out, printout.files(names, made))
  Answer { text: report.new_pack(made), is_positive: true }
}

fn read_included(text: Str, names: Names, kept: Dots) -> Network {
  // cli lets a repeated option's last value win, and can only refuse that for every option at once.
  if Env.args().count(arg => arg.cut('=').0 == "--include") > 1 {
    fail BadInput { message: "--include can only be given once" }
  }

  target = names.read(text) catch mistake { fail not_included(mistake.message()) }
  if target.dots != kept { fail not_included(report.wrong_dots(names, target, kept)) }
  target
}

fn not_included(reason: Str) -> BadInput { BadInput { message: "--include: {reason}" } }

// This only saves waiting for a search. It's `save_folder` that never replaces anything.
fn refuse_if_taken(folder: cli.File) {
  // If the name can't even be looked up, saving will fail and say why.
  found = io.stat_no_follow(folder.path()) catch _ { return }
  if found is not none { fail taken(folder) }
}

// The folder appears whole or not at all.
fn save_folder(folder: cli.File, files: Map<Text, Text>) {
  options = system.TreeOptions { max_total_bytes: Size.largest(), mode: 0o666 }
  file_trees.save_tree_with(folder.path(), options, (edit tree) => {
    for name, text in files { tree.add_file(name, add => add(text)) }
  }) catch e {
    if e.code == "exists" { fail taken(folder) }
    if e.code == "busy" {
      fail BadInput { message: "\"{folder.text()}\" is being made by another run" }
    }

    fail NotSaved { message: "can't write the pack to \"{folder.text()}\": {e}" }
  }
}

fn taken(folder: cli.File) -> BadInput {
  BadInput { message: "\"{folder.text()}\" already exists" }
}

fn misread(mistake: notation.Mistake) -> BadInput { BadInput { message: mistake.message() } }

fn run(command: Command) -> Answer {
  match command {
    :solve(file) => solve(file)
    :hint(file, moves) => give_hint(file, moves)
    :set(start, options) => set(start, options)
    :pack(start, options) => make_pack(start, options)
  }
}

fn main() -> u8 {
  // A replay fills thousands of short lists, and faulting their pages in took 5% of its time.
  cores.use_huge_pages()

  command = cli.read<Command>("rewire") catch e { return cli.report(e) }
  answer = run(command) catch e {
    return match e {
      BadInput(bad) => io.report(2, "rewire: {system.unquoted_line(bad.message)}")
      NotSaved(lost) => io.report(3, "rewire: {system.unquoted_line(lost.message)}")
    }
  }

  io.with_stdout(add => add(answer.text)) catch e {
    return io.report(3, "rewire: the output is incomplete: {e}")
  }

  if answer.is_positive { 0 } else { 1 }
}
