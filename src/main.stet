// The rewire command. This is the only module that reads or prints anything.
import cli
import cores
import io
import system
import ./hint
import ./notation { Names }
import ./puzzle { Puzzle }
import ./report
import ./search
import ./setter

// Sets and solves puzzles about rewiring a network. Tapping a dot toggles every link among its
// neighbors, and removing a dot takes its links with it. A puzzle's file looks like this:
//
//     start:  A-B-C
//     target: A-C
type Command =
  // print a shortest solution
  | solve(file: cli.FileOrDash)
  // give the next move after those so far, such as: tap B remove B
  | hint(file: cli.FileOrDash, moves: List<Text>)
  // make a puzzle from a starting network, such as A-B-C-D-A
  | set(start: Text, SetOptions)

data SetOptions {
  taps: setter.TapCount?,  // how many taps it should take (default: as many as possible)
  remove: List<Text>,      // dots that have to be removed, such as B,C
  seed: u64?,              // set the same puzzle as an earlier run
}

Command is cli.Cli
SetOptions is cli.Cli { remove as "--remove DOTS" }

// A seed that's chosen for the user is short enough to copy by hand.
const fresh_seeds = 1_000_000

// `is_positive` is false if the text says that what was asked for can't be done.
data Answer { text: Text, is_positive: Bool }

data BadInput { message: Text }

fn read_puzzle(file: cli.FileOrDash) -> (Names, Puzzle) {
  contents = io.reader_or_stdin(file.path()).read_all() catch e { fail BadInput { message: "{e}" } }
  text = contents.utf8() else fail BadInput { message: "the puzzle isn't UTF-8 text" }
  puzzle.read(text) catch bad { fail BadInput { message: bad.message } }
}

fn solve(file: cli.FileOrDash) -> Answer {
  (names, given) = read_puzzle(file)
  outcome = search.solve(given)
  Answer { text: report.solution(names, given, outcome), is_positive: outcome is :solved(_) }
}

fn give_hint(file: cli.FileOrDash, words: [Text]) -> Answer {
  (names, given) = read_puzzle(file)
  played = names.read_moves(words.join(" ")) catch mistake { fail misread(mistake) }
  advice = hint.advise(given, played) catch illegal {
    fail BadInput { message: report.illegal_move(names, illegal) }
  }

  Answer { text: report.advice(names, given, played, advice), is_positive: advice is :go_on(_) }
}

fn set(start_text: Str, options: SetOptions) -> Answer {
  (names, start) = notation.read_start(start_text) catch mistake { fail misread(mistake) }
  removed = names.read_dots(options.remove.join(" ")) catch mistake { fail misread(mistake) }
  if removed == start.dots {
    fail BadInput { message: "the target has to keep at least one dot" }
  }

  seed = options.seed else u64(Random.below(fresh_seeds))
  rated = setter.choose(start, start.dots & ~removed, options.taps, seed) catch reason {
    fail BadInput { message: report.no_puzzle(reason) }
  }

  Answer { text: report.new_puzzle(names, rated, seed), is_positive: true }
}

fn misread(mistake: notation.Mistake) -> BadInput { BadInput { message: mistake.message() } }

fn run(command: Command) -> Answer {
  match command {
    :solve(file) => solve(file)
    :hint(file, moves) => give_hint(file, moves)
    :set(start, options) => set(start, options)
  }
}

fn main() -> u8 {
  // A replay fills thousands of short lists, and faulting their pages in took 5% of its time.
  cores.use_huge_pages()

  command = cli.read<Command>("rewire") catch e { return cli.report(e) }
  answer = run(command) catch bad {
    return io.report(2, "rewire: {system.unquoted_line(bad.message)}")
  }

  io.with_stdout(add => add(answer.text)) catch e {
    return io.report(3, "rewire: the output is incomplete: {e}")
  }

  if answer.is_positive { 0 } else { 1 }
}
