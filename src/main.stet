// The rewire command. This is the only module that reads or prints anything.
import cli
import io
import system
import ./hint
import ./notation { Names }
import ./puzzle { Puzzle }
import ./report
import ./search

// Sets and solves puzzles about rewiring a network. Tapping a dot toggles every link among its
// neighbors, and removing a dot takes its links with it. A puzzle's file looks like this:
//
//     start:  A-B-C
//     target: A-C
type Command =
  | solve(file: cli.FileOrDash)  // print a shortest solution
  // give the next move after those so far, such as: tap B remove B
  | hint(file: cli.FileOrDash, moves: List<Text>)

Command is cli.Cli

// `is_positive` is false if the text says that what was asked for can't be done.
data Answer { text: Text, is_positive: Bool }

data BadInput { message: Text }

fn read_puzzle(file: cli.FileOrDash) -> (Names, Puzzle) {
  contents = io.reader_or_stdin(file.path()).read_all() catch e { fail BadInput { message: "{e}" } }
  text = contents.utf8() else fail BadInput { message: "the puzzle isn't UTF-8 text" }
  puzzle.read(text) catch bad { fail BadInput { message: bad.message } }
}

fn solve(file: cli.FileOrDash) -> Answer {
  (names, given) = read_puzzle(file)
  outcome = search.solve(given)
  Answer { text: report.solution(names, given, outcome), is_positive: outcome is :solved(_) }
}

fn give_hint(file: cli.FileOrDash, words: [Text]) -> Answer {
  (names, given) = read_puzzle(file)
  played = names.read_moves(words.join(" ")) catch mistake {
    fail BadInput { message: mistake.message() }
  }

  advice = hint.advise(given, played) catch illegal {
    fail BadInput { message: report.illegal_move(names, illegal) }
  }

  Answer { text: report.advice(names, given, played, advice), is_positive: advice is :go_on(_) }
}

fn run(command: Command) -> Answer {
  match command {
    :solve(file) => solve(file)
    :hint(file, moves) => give_hint(file, moves)
  }
}

fn main() -> u8 {
  command = cli.read<Command>("rewire") catch e { return cli.report(e) }
  answer = run(command) catch bad {
    return io.report(2, "rewire: {system.unquoted_line(bad.message)}")
  }

  io.with_stdout(add => add(answer.text)) catch e {
    return io.report(3, "rewire: the output is incomplete: {e}")
  }

  if answer.is_positive { 0 } else { 1 }
}
