// These tests run the real main on a simulated machine. The helpers come first, and then each
// command's tests.
import server/scenarios { CommandResult, read_file, run_command, start_command, write_file }

// What `solve` prints for the one target that takes 4 taps from A-B-C-D.
const hardest_on_a_line = """
  start:  A-B B-C C-D
  target: A-B A-D C-D

  A shortest solution takes 4 taps:
  1.  tap C  links B-D
  2.  tap B  links A-C A-D and unlinks C-D
  3.  tap A  links C-D and unlinks B-C B-D
  4.  tap D  unlinks A-C

  """

type CardCount = Int where 1 <= it <= 4

fn with_tool(scene: fn()) {
  scenarios.run(main, autostart: false, files: [("relay", "start: A-B-C-D\ntarget: A-D\n")], scene)
}

fn refusal(message: Str) -> CommandResult {
  CommandResult { exit_code: 2, stderr: "rewire: {message}\n" }
}

// What `pack` prints for cards that take these many taps.
fn pack_of(taps: [Int], removals: Str, seed: Int, included_on: Int? = none) -> CommandResult {
  var stdout = ""
  for index, count in taps {
    stdout.add("Card {index + 1} takes {count.with_noun("tap", "taps")}{removals}.\n")
  }

  if included_on is some(number) { stdout.add("Your target is on card {number}.\n") }
  CommandResult { stdout: stdout + "The pack was set with --seed {seed}.\n" }
}

fn file_names() -> List<Text> {
  var names = List<Text>()
  scenarios.main_host().edit_disk(disk => { names = disk.files.keys().sorted() })
  names
}

fn saved(name: Str) -> Text { read_file(name) else panic("there's no such file") }

fn target_on(card: Str) -> Text { saved(card).lines()[2].trim_prefix("target: ") }

// Returns the options that a file says its pack was set with.
fn options_named_in(file: Str) -> Text {
  sentence = file.cut_text("pack was set with ").1 else panic("the file names no options")
  sentence.cut('.').0
}

// ## Solving

// Tapping B first is just as short. The search breaks the tie the same way on every run.
test "solve prints each move and what it does" with scenarios {
  expected = """
    start:  A-B B-C C-D
    target: A-D

    A shortest solution takes 2 taps and 2 removals:
    1.  tap C     links B-D
    2.  tap B     links A-C A-D and unlinks C-D
    3.  remove B  unlinks A-B B-C B-D
    4.  remove C  unlinks A-C

    """

  with_tool(() => {
    expect run_command("solve relay") == CommandResult { stdout: expected }
  })
}

test "solve needs no taps for these" with scenarios {
  with_tool(() => {
    expect run_command("solve -", input: "start: A-B\ntarget: B-A")
      == CommandResult { stdout: "start:  A-B\ntarget: A-B\n\nThe start is already the target.\n" }
    expect run_command("solve -", input: "start: A B\ntarget: A").stdout
      .ends_with("takes 1 removal:\n1.  remove B  changes no links\n")
  })
}

test "an unreachable target exits with 1" with scenarios {
  expected = """
    start:  A-B B-C
    target: A-B C

    The target is unreachable. The search tried all 4 networks that taps can make from the start.

    """

  with_tool(() => {
    expect run_command("solve -", input: "start: A-B-C\ntarget: A-B C")
      == CommandResult { exit_code: 1, stdout: expected }
  })
}

test "a ring can't be opened into a line" with scenarios {
  expected = """
    start:  A-B A-F B-C C-D D-E E-F
    target: A-B B-C C-D D-E E-F

    The target is unreachable. The search tried all 372 networks that taps can make from the start.

    """

  with_tool(() => {
    expect run_command("solve -", input: "start: A-B-C-D-E-F-A\ntarget: A-B-C-D-E-F\n")
      == CommandResult { exit_code: 1, stdout: expected }
  })
}

// ## Reading a puzzle, and printing

test "bad input exits with 2" with scenarios {
  with_tool(() => {
    write_file("binary", [u8(0xff)])
    expect run_command("solve binary") == refusal("the puzzle isn't UTF-8 text")
    expect run_command("solve x") == refusal("\"x\": no such file or folder")
    expect run_command("solve -", input: "start: A-A\ntarget: A")
      == refusal("line 1: A can't link to itself")
    expect run_command("").exit_code == 2
  })
}

test "a # inside a word is refused, and one after a space or a tab starts a comment"
    with scenarios {
  reason = "a name can't contain #, and a comment needs a space before it"
  advice = """
    now:    A-B A-C B-C
    target: A-C

    You can finish with 1 removal.
    Next, remove B. That unlinks A-B B-C.

    """

  with_tool(() => {
    write_file("numbered", "start:  Q#1-Q#2-Q#3\ntarget: Q#1-Q#3\n")
    expect run_command(each("solve numbered", "hint numbered")) == refusal("line 1: {reason}")

    write_file("sharp", "start:  A-B-C-D\ntarget: A-B-C#-D\n")
    expect run_command("hint sharp tap B") == refusal("line 2: {reason}")
    expect run_command("solve -", input: "# The ends\nstart:  A-B-C\ntarget: A-C#ends\n")
      == refusal("line 3: {reason}")

    write_file(
      "noted",
      "\u{feff}#two ends\n  ## indented\nstart: A-B-C\t# see note#1\ntarget: A-C #ends, as in C#-D\n",
    )
    expect run_command("hint noted tap B") == CommandResult { stdout: advice }
  })
}

test "a reader that goes away ends the tool with 141" with scenarios {
  with_tool(() => {
    process = start_command("solve relay")
    process.close_output()
    expect process.wait_for_exit(1m) == 141
  })
}

// ## Hints

test "hint gives the next move, for a visitor on any route" with scenarios {
  expected = """
    now:    A-B A-C B-C C-D
    target: A-D

    You can finish with 1 tap and 2 removals.
    Next, tap C. That links A-D B-D and unlinks A-B.

    """

  with_tool(() => {
    expect run_command("hint relay").stdout.contains("with 2 taps and 2 removals.\nNext, tap C.")
    expect run_command("hint relay tap B") == CommandResult { stdout: expected }
    expect run_command("hint relay tap B, remove B, tap C, remove C")
      == CommandResult { stdout: "now:    A-D\ntarget: A-D\n\nSolved!\n" }
  })
}

test "hint names the removal that led to a dead end" with scenarios {
  expected = """
    now:    A D
    target: A-D

    This is a dead end. Go back to just before move 2 (remove B).

    """

  with_tool(() => {
    expect run_command("hint relay tap C remove B tap D remove C")
      == CommandResult { exit_code: 1, stdout: expected }

    hopeless = run_command("hint - remove B", input: "start: A-B C\ntarget: A-C")
    expect hopeless.exit_code == 1 and hopeless.stdout.contains("tried the only network that")
  })
}

test "hint passes over a removal that did no harm" with scenarios {
  expected = """
    now:    Alice Eve
    target: Alice-Eve

    This is a dead end. Go back to just before move 3 (remove Carol).

    """

  with_tool(() => {
    write_file("five", "start: Alice-Bob-Carol-Dave-Eve\ntarget: Alice-Eve\n")
    expect run_command("hint five tap Bob remove Bob remove Carol tap Eve remove Dave")
      == CommandResult { exit_code: 1, stdout: expected }
    expect run_command("hint five tap Carol remove Carol tap Carol")
      == refusal("move 3: Carol has already been removed")
  })
}

test "hint refuses moves that can't be made" with scenarios {
  advice = "write tap or remove, and then a dot's name"
  with_tool(() => {
    expect run_command("hint relay remove A")
      == refusal("move 1: the target keeps A, so it can't be removed")
    expect run_command("hint relay remove B tap B") == refusal("move 2: B has already been removed")
    expect run_command("hint relay tap E") == refusal("the start has no dot named \"E\"")
    expect run_command("hint relay poke A") == refusal("can't read the move \"poke A\": {advice}")
    expect run_command("hint relay tap A tap") == refusal("can't read the move \"tap\": {advice}")
  })
}

// ## Setting a puzzle

test "set writes a puzzle that solve can read" with scenarios {
  expected = """
    # This takes 2 taps and 2 removals. It was set with --seed 7.
    start:  A-B B-C C-D
    target: A-D

    """

  with_tool(() => {
    expect run_command("set A-B-C-D --remove B,C --seed 7") == CommandResult { stdout: expected }

    command = "set A-B-C-D-E-F-A --taps 3 --remove A"
    file = run_command(command).stdout
    expect run_command("solve -", input: file).stdout.contains("takes 3 taps and 1 removal:")

    // The comment has the seed that sets it again.
    seed = file.lines()[0].trim_suffix(".").words().last() else panic("there's no comment")
    expect run_command("{command} --seed {seed}").stdout == file
  })
}

test "set writes numbered names in their order" with scenarios {
  expected = """
    # This takes 6 taps and 1 removal. It was set with --seed 4.
    start:  q1-q2 q1-q12 q2-q3 q3-q10 q10-q11 q11-q12
    target: q1-q3 q1-q11 q3-q10 q3-q11 q3-q12 q10-q12 q11-q12

    """

  with_tool(() => {
    expect run_command("set q1-q2-q3-q10-q11-q12-q1 --remove q2 --seed 4")
      == CommandResult { stdout: expected }
  })
}

test "set says why there's no such puzzle" with scenarios {
  with_tool(() => {
    expect run_command("set A-B-C --taps 3")
      == refusal("no target takes exactly 3 taps: the hardest takes 2")
    expect run_command("set A-B-C-D-E --taps 9 --seed 1")
      == refusal("no target takes exactly 9 taps: the hardest takes 5")
    expect run_command("set A-B")
      == refusal("no puzzle can be set, as taps never change the links among the kept dots")
    expect run_command("set A-B --remove A --remove B")
      == refusal("the target has to keep at least one dot")
    expect run_command("set A-B --remove C") == refusal("the start has no dot named \"C\"")
    expect run_command("set A-A") == refusal("A can't link to itself")
    expect run_command("set A-B-C --taps 0").exit_code == 2
  })
}

// ## Making a pack

test "pack writes cards that solve and hint can read, and never replaces a folder" with scenarios {
  with_tool(() => {
    expect run_command("pack A-B-C-D --cards 9 --out day --seed 1")
      == pack_of([1, 1, 2, 2, 2, 3, 3, 3, 4], "", 1)
    expect run_command("pack A-B-C-D-E-A --cards 9 --out day --seed 2")
      == refusal("\"day\" already exists")
    expect run_command("pack A-B-C --cards 1 --out relay") == refusal("\"relay\" already exists")
    expect saved("day/card-9.txt").lines()[0]
      == "# Card 9 takes 4 taps. Its pack was set with --seed 1."
    expect saved("day/answers.html").contains("removed. The pack was set with --seed 1.</p>")
    expect run_command("solve day/card-9.txt") == CommandResult { stdout: hardest_on_a_line }
    expect run_command("hint day/card-9.txt tap C").stdout.contains("finish with 3 taps.")
  })
}

test "pack takes a range of taps, and dots to remove" with scenarios {
  with_tool(() => {
    expect run_command("pack A-B-C-D-E-F-A --cards 4 --out a --taps 4-9 --remove A,D --seed 7")
      == pack_of([4, 4, 4, 5], " and 2 removals", 7)
    expect run_command("pack A-B-C-D-E-F --cards 4 --out b --taps 1-3 --remove C,D --seed 3")
      == pack_of([2, 3, 3, 3], " and 2 removals", 3)
    expect run_command("pack 'A-B-C Z' --cards 2 --out c --taps 2 --seed 5")
      == pack_of([2, 2], "", 5)
  })
}

test "a refused pack creates nothing" with scenarios {
  with_tool(() => {
    expect run_command("pack A-B-C-D --cards 11 --out day --seed 1")
      == refusal("can't make 11 cards from only 10 fit targets")
    expect run_command("pack B-P-D --cards 1 --out day --remove B --seed 1")
      == refusal("can't make 1 card from only 0 fit targets")
    expect run_command("pack A-A --cards 1 --out day") == refusal("A can't link to itself")
    expect run_command("pack A-B --cards 1 --out day --remove A,B")
      == refusal("the target has to keep at least one dot")

    for options in ["", "--cards 0", "--cards 101"] {
      result = run_command("pack A-B-C-D-E-F-G --out day {options}")
      expect result.exit_code == 2 and result.stdout == "" and result.stderr.contains("--cards")
    }

    for taps in ["0", "0-2", "3-2", "1-", "-1", "1-2-3", "two"] {
      result = run_command("pack A-B-C --cards 1 --out day --taps={taps}")
      expect result.exit_code == 2 and result.stdout == "" and result.stderr.contains("LOW-HIGH")
    }

    expect file_names() == ["relay"]
    expect run_command("pack A-B-C --cards 1 --out day").exit_code == 0
  })
}

// ## Including a target in a pack

test "an included target takes the last card's place" with scenarios {
  printed = """
    Card 1 takes 1 tap.
    Card 2 takes 2 taps.
    Card 3 takes 4 taps.
    Your target is on card 3.
    The pack was set with --seed 1.

    """

  with_tool(() => {
    expect run_command("pack A-B-C-D --cards 3 --out day --seed 1 --include B-A-D-C")
      == CommandResult { stdout: printed }
    expect run_command("solve day/card-3.txt") == CommandResult { stdout: hardest_on_a_line }
    expect saved("day/cards.html").contains("It takes 4 taps.")
    expect saved("day/answers.html").contains("4. tap D")

    expect run_command("pack A-B-C-D-E --cards 1 --out one --seed 2 --include 'A-B-C-D-E A-C C-E'")
      == pack_of([2], "", 2, included_on: 1)
  })
}

test "an included target goes after the others that take as many taps" with scenarios {
  ours = """
    start:  A-B A-F B-C C-D D-E E-F
    target: B-C B-F C-E E-F

    A shortest solution takes 2 taps and 2 removals:
    1.  tap A     links B-F
    2.  tap D     links C-E
    3.  remove A  unlinks A-B A-F
    4.  remove D  unlinks C-D D-E

    """

  next = """
    start:  A-B A-F B-C C-D D-E E-F
    target: B-C B-E B-F C-E C-F E-F

    A shortest solution takes 3 taps and 2 removals:
    1.  tap B     links A-C
    2.  tap A     links B-F C-F and unlinks B-C
    3.  tap F     links A-E B-C B-E C-E and unlinks A-B A-C
    4.  remove A  unlinks A-E A-F
    5.  remove D  unlinks C-D D-E

    """

  with_tool(() => {
    command = "pack A-B-C-D-E-F-A --cards 4 --out day --taps 1-4 --remove A,D --seed 7"
    expect run_command("{command} --include B-C-E-F-B")
      == pack_of([1, 2, 2, 3], " and 2 removals", 7, included_on: 3)
    expect run_command("solve day/card-3.txt") == CommandResult { stdout: ours }
    expect run_command("solve day/card-4.txt") == CommandResult { stdout: next }
  })
}

test "an included target that the seed chose too is on just one card" with scenarios {
  with_tool(() => {
    command = "pack A-B-C-D --cards 5 --seed 1"
    expect run_command("{command} --out usual") == pack_of([1, 1, 2, 3, 4], "", 1)
    expect run_command("{command} --out day --include '{target_on("usual/card-1.txt")}'")
      == pack_of([1, 1, 2, 3, 4], "", 1, included_on: 2)
    expect [1, 2, 3, 4, 5].map(number => target_on("day/card-{number}.txt"))
      == [2, 1, 3, 4, 5].map(number => target_on("usual/card-{number}.txt"))
  })
}

test "a target that can't be included is refused, and nothing is created" with scenarios {
  unreachable = "the target is unreachable, as no moves can make it from the start"
  cases: List<(Text, Text)> = [
    (
      "A-B-C-D --include A--B",
      "can't read \"A--B\": write names of letters and digits, as in A-B-C D",
    ),
    ("A-B-C-D --include=", "a network needs at least one dot"),
    ("A-B-C-D --include A-B-C-D-E", "the start has no dot named \"E\""),
    (
      "Alice-Bob-Carol-Dave --remove Bob --include Alice-Dave",
      "the target is missing the dot Carol, which --remove doesn't take away",
    ),
    (
      "A-B-C-D --remove B --include A-B-C-D",
      "the target has the extra dot B, which --remove takes away",
    ),
    ("A-B-C-D --include 'A-B A-C A-D'", unreachable),
    ("A-B-C-D --taps 1 --include 'A-B-C D'", unreachable),
    ("A-B-C-D --include D-C-B-A", "the target isn't fit, as it needs no taps"),
    ("A-B-C-D --remove D --include A-B-C", "the target isn't fit, as it needs no taps"),
    (
      "A-B-C-D --taps 1-3 --include B-A-D-C",
      "the target isn't fit, as it takes 4 taps, which is outside --taps 1-3",
    ),
    (
      "A-B-C-D --taps 2-3 --include A-B-C-D,A-C",
      "the target isn't fit, as it takes 1 tap, which is outside --taps 2-3",
    ),
    (
      "A-B-C-D --remove D --include A-B,C",
      "the target isn't fit, as C has a link in the start but none in the target",
    ),
  ]

  with_tool(() => {
    for (words, reason) in cases {
      expect run_command("pack {words} --cards 1 --out day --seed 1")
        == refusal("--include: {reason}")
    }

    expect file_names() == ["relay"]
  })
}

test "--include is given once, and doesn't rescue a pack that's refused" with scenarios {
  with_tool(() => {
    command = "pack A-B-C-D --include B-A-D-C"
    for again in ["--include B-A-D-C", "--include=A-B-C-D,A-C"] {
      expect run_command("{command} --cards 3 --out day {again}")
        == refusal("--include can only be given once")
    }

    expect run_command("{command} --cards 11 --out day")
      == refusal("can't make 11 cards from only 10 fit targets")
    expect run_command("{command} --cards 3 --out relay") == refusal("\"relay\" already exists")
    expect file_names() == ["relay"]

    // Any other option can still be repeated, and its last value is used.
    expect run_command("{command} --cards 1 --out day --seed 1 --seed 2")
      == pack_of([4], "", 2, included_on: 1)
  })
}

// ## Making a pack again

test "the seed that pack prints makes the same files again" with scenarios {
  with_tool(() => {
    command = "pack A-B-C-D-E-F-A --cards 3 --remove A"
    first = run_command("{command} --out first")
    seed = first.stdout.trim_suffix(".\n").words().last() else panic("nothing was printed")
    expect run_command("{command} --out again --seed {seed}") == first
    for name in ["card-1.txt", "card-2.txt", "card-3.txt", "cards.html", "answers.html"] {
      expect saved("again/{name}") == saved("first/{name}")
    }
  })
}

test "a pack's files name the included target, even if the seed chose it too" with scenarios {
  (include, options, number) = each(
    ("B-A-D-C", `--seed 1 --include "A-B A-D C-D"`, 3),
    ("D-B-C-D,B-A", `--seed 1 --include "A-B B-C B-D C-D"`, 1),
  )

  with_tool(() => {
    printed = run_command("pack A-B-C-D --cards 3 --out ours --seed 1 --include {include}").stdout
    expect printed.ends_with("Your target is on card {number}.\nThe pack was set with --seed 1.\n")
    expect saved("ours/card-1.txt").lines()[0]
      == "# Card 1 takes 1 tap. Its pack was set with {options}."
    expect saved("ours/answers.html")
      .contains("removed. The pack was set with {options}. Your target is on card {number}.</p>")
    expect not saved("ours/cards.html").contains("--include")
  })
}

test "a card that names the included target can still be solved" with scenarios {
  solution = """
    start:  A-B B-C C-D
    target: A-B B-C B-D C-D

    A shortest solution takes 1 tap:
    1.  tap C  links B-D

    """

  with_tool(() => {
    expect run_command("pack A-B-C-D --cards 3 --out ours --seed 1 --include 'A-B A-D C-D'")
      == pack_of([1, 2, 4], "", 1, included_on: 3)
    expect run_command("solve ours/card-1.txt") == CommandResult { stdout: solution }
  })
}

// Any target of a larger pack can be included, so some are ones that the seed chooses anyway.
test "the options that any of a pack's files names make the same files again" (
  card_count: CardCount,
  seed: u64?,
  included: u8?,
  start_choice: u8,
) with scenarios {
  start = ["A-B-C-D", "'Zoë-q10-q2-b_1 7'", "A-B-C-D-E-A --remove B --taps 1-3"][start_choice % 3]
  command = "pack {start} --cards {card_count}"
  with_tool(() => {
    var options = if seed is some(number) { "--seed {number}" } else { "" }
    if included is some(choice) {
      expect run_command("pack {start} --cards 8 --out pool --seed 1").exit_code == 0
      options.add(" --include {target_on("pool/card-{choice % 8 + 1}.txt").replace(" ", ",")}")
    }

    first = run_command("{command} --out first {options}")
    named = options_named_in(saved("first/answers.html"))
    expect run_command("{command} --out again {named}") == first

    cards = List.filled_by(card_count, index => "card-{index + 1}.txt")
    for name in cards { expect options_named_in(saved("first/{name}")) == named }
    for name in cards + ["cards.html", "answers.html"] {
      expect saved("again/{name}") == saved("first/{name}")
    }
  })
}

// ## Saving a pack

test "a pack that can't be written exits with 3, and leaves nothing" with scenarios {
  with_tool(() => {
    missing = "rewire: can't write the pack to \"no/day\": no such file or folder\n"
    expect run_command("pack A-B-C --cards 1 --out no/day")
      == CommandResult { exit_code: 3, stderr: missing }

    scenarios.main_host().edit_disk(disk => { disk.free_bytes = 200 })
    full = run_command("pack A-B-C-D --cards 9 --out day")
    expect full.exit_code == 3 and full.stdout == "" and file_names() == ["relay"]
  })
}

test "a pack is saved whole or not at all" with scenarios {
  with_tool(() => scenarios.check_all_or_nothing("pack A-B-C --cards 2 --out day --seed 1"))
}

test "of two runs that make the same folder, one is refused" with scenarios {
  with_tool(() => {
    scenarios.check_concurrent(
      "pack A-B-C --cards 2 --out day --seed 1",
      "pack X-Y-Z --cards 1 --out day --seed 2",
      busy: ["another run"],
    )
  })
}
