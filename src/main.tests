// These tests run the real main on a simulated machine.
import server/scenarios { CommandResult, run_command, start_command, write_file }

fn with_tool(scene: fn()) {
  scenarios.run(main, autostart: false, files: [("relay", "start: A-B-C-D\ntarget: A-D\n")], scene)
}

fn refusal(message: Str) -> CommandResult {
  CommandResult { exit_code: 2, stderr: "rewire: {message}\n" }
}

// Tapping B first is just as short. The search breaks the tie the same way on every run.
test "solve prints each move and what it does" with scenarios {
  expected = """
    start:  A-B B-C C-D
    target: A-D

    A shortest solution takes 2 taps and 2 removals:
    1.  tap C     links B-D
    2.  tap B     links A-C A-D and unlinks C-D
    3.  remove B  unlinks A-B B-C B-D
    4.  remove C  unlinks A-C

    """

  with_tool(() => {
    expect run_command("solve relay") == CommandResult { stdout: expected }
  })
}

test "solve needs no taps for these" with scenarios {
  with_tool(() => {
    expect run_command("solve -", input: "start: A-B\ntarget: B-A")
      == CommandResult { stdout: "start:  A-B\ntarget: A-B\n\nThe start is already the target.\n" }
    expect run_command("solve -", input: "start: A B\ntarget: A").stdout
      .ends_with("takes 1 removal:\n1.  remove B  changes no links\n")
  })
}

test "an unreachable target exits with 1" with scenarios {
  expected = """
    start:  A-B B-C
    target: A-B C

    The target is unreachable. The search tried all 4 networks that taps can make from the start.

    """

  with_tool(() => {
    expect run_command("solve -", input: "start: A-B-C\ntarget: A-B C")
      == CommandResult { exit_code: 1, stdout: expected }
  })
}

test "bad input exits with 2" with scenarios {
  with_tool(() => {
    write_file("binary", [u8(0xff)])
    expect run_command("solve binary") == refusal("the puzzle isn't UTF-8 text")
    expect run_command("solve x") == refusal("\"x\": no such file or folder")
    expect run_command("solve -", input: "start: A-A\ntarget: A")
      == refusal("line 1: A can't link to itself")
    expect run_command("").exit_code == 2
  })
}

test "hint gives the next move, for a visitor on any route" with scenarios {
  expected = """
    now:    A-B A-C B-C C-D
    target: A-D

    You can finish with 1 tap and 2 removals.
    Next, tap C. That links A-D B-D and unlinks A-B.

    """

  with_tool(() => {
    expect run_command("hint relay").stdout.contains("with 2 taps and 2 removals.\nNext, tap C.")
    expect run_command("hint relay tap B") == CommandResult { stdout: expected }
    expect run_command("hint relay tap B, remove B, tap C, remove C")
      == CommandResult { stdout: "now:    A-D\ntarget: A-D\n\nSolved!\n" }
  })
}

test "hint names the removal that led to a dead end" with scenarios {
  expected = """
    now:    A D
    target: A-D

    This is a dead end. Go back to just before move 2 (remove B).

    """

  with_tool(() => {
    expect run_command("hint relay tap C remove B tap D remove C")
      == CommandResult { exit_code: 1, stdout: expected }

    hopeless = run_command("hint - remove B", input: "start: A-B C\ntarget: A-C")
    expect hopeless.exit_code == 1 and hopeless.stdout.contains("tried the only network that")
  })
}

test "hint refuses moves that can't be made" with scenarios {
  advice = "write tap or remove, and then a dot's name"
  with_tool(() => {
    expect run_command("hint relay remove A")
      == refusal("move 1: the target keeps A, so it can't be removed")
    expect run_command("hint relay remove B tap B") == refusal("move 2: B has already been removed")
    expect run_command("hint relay tap E") == refusal("the start has no dot named \"E\"")
    expect run_command("hint relay poke A") == refusal("can't read the move \"poke A\": {advice}")
    expect run_command("hint relay tap A tap") == refusal("can't read the move \"tap\": {advice}")
  })
}

test "set writes a puzzle that solve can read" with scenarios {
  expected = """
    # This takes 2 taps and 2 removals. It was set with --seed 7.
    start:  A-B B-C C-D
    target: A-D

    """

  with_tool(() => {
    expect run_command("set A-B-C-D --remove B,C --seed 7") == CommandResult { stdout: expected }

    command = "set A-B-C-D-E-F-A --taps 3 --remove A"
    file = run_command(command).stdout
    expect run_command("solve -", input: file).stdout.contains("takes 3 taps and 1 removal:")

    // The comment has the seed that sets it again.
    seed = file.lines()[0].trim_suffix(".").words().last() else panic("there's no comment")
    expect run_command("{command} --seed {seed}").stdout == file
  })
}

test "set says why there's no such puzzle" with scenarios {
  with_tool(() => {
    expect run_command("set A-B-C --taps 3")
      == refusal("no target takes exactly 3 taps: the hardest takes 2")
    expect run_command("set A-B")
      == refusal("no puzzle can be set, as taps never change the links among the kept dots")
    expect run_command("set A-B --remove A --remove B")
      == refusal("the target has to keep at least one dot")
    expect run_command("set A-B --remove C") == refusal("the start has no dot named \"C\"")
    expect run_command("set A-A") == refusal("A can't link to itself")
    expect run_command("set A-B-C --taps 0").exit_code == 2
  })
}

test "a reader that goes away ends the tool with 141" with scenarios {
  with_tool(() => {
    process = start_command("solve relay")
    process.close_output()
    expect process.wait_for_exit(1m) == 141
  })
}
