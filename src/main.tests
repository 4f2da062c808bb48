// These tests run the real main on a simulated machine.
import server/scenarios { CommandResult, run_command, start_command, write_file }

fn with_tool(scene: fn()) {
  scenarios.run(main, autostart: false, files: [("strip", ".......\n")], scene)
}

fn refusal(message: Str) -> CommandResult {
  CommandResult { exit_code: 2, stderr: "layouts: {message}\n" }
}

test "a puzzle comes from a file or from standard input" with scenarios {
  with_tool(() => {
    from_file = run_command("strip")
    expect from_file.exit_code == 0 and from_file.stdout.starts_with("Legal layouts: 5\n")
    expect run_command("", input: ".......") == from_file
    expect run_command("-", input: ".......") == from_file
  })
}

test "it shows as many samples as were asked for, or all that there are" with scenarios {
  with_tool(() => {
    expect run_command("strip -n 0").stdout.count("Sample") == 0
    expect run_command("strip --samples 2").stdout.count("Sample") == 2
    expect run_command("strip -n 1000000000000").stdout.count("Sample") == 5
    expect run_command("strip -n -1").exit_code == 2
  })
}

test "a puzzle with no layout exits with 1" with scenarios {
  with_tool(() => {
    stdout = "Legal layouts: 0\nEvery attempt has broken a rule or a limit by the end of column 2. "
      + "Look first near row 1.\n"
    expect run_command("", input: "..") == CommandResult { exit_code: 1, stdout }
  })
}

test "a puzzle that can't be read exits with 2" with scenarios {
  with_tool(() => {
    write_file("latin1", [u8(0xc5)])
    expect run_command("latin1") == refusal("the puzzle isn't UTF-8 text")
    expect run_command("x") == refusal("\"x\": no such file or folder")
    expect run_command("", input: "") == refusal("the puzzle has no grid")
    expect run_command("", input: "...#\nacross 1 2 SOL")
      == refusal("line 2: this answer runs into the picture")
    expect run_command("-n 1", input: "##...\n.....\nmax-areas 0\n")
      == refusal("line 3: max-areas takes a whole number, 1 or more")
  })
}

test "the help describes the puzzle's format" with scenarios {
  with_tool(() => {
    expect run_command("--help").stdout.contains("across 5 2 SOL")
    expect run_command("--help").stdout.contains("max-areas 1")
  })
}

test "a reader that goes away ends the tool with 141" with scenarios {
  with_tool(() => {
    process = start_command("strip")
    process.close_output()
    expect process.wait_for_exit(1m) == 141
  })
}

const small_grid = "##...\n.....\n.....\n.....\n"

fn expect_report(options: Str, input: Str, stdout: Str) {
  with_tool(() => {
    expect run_command(options, input: input) == CommandResult { exit_code: 0, stdout }
  })
}

test "separate areas are allowed, and a sample says that it has them" with scenarios {
  expected = """
    Legal layouts: 7

    Forced squares: 8 of 18 open
       1  2  3  4  5
    1  #  # [?] .  .
    2 [?] .  .  .  .
    3  .  . [_][_][_]
    4  .  . [_][_][_]

    Clue squares  Layouts
               6        2
               7        3
               8        2

    Sample 1: 6 clue squares, 3 letters in only one word, 2 separate areas
       1  2  3  4  5
    1  #  #  v  v  v
    2  +  _  _  _  _
    3  _  >  _  _  _
    4  _  >  _  _  _

    Sample 2: 6 clue squares, 5 letters in only one word, 3 separate areas
       1  2  3  4  5
    1  #  #  +  _  _
    2  +  _  _  v  v
    3  _  >  _  _  _
    4  _  >  _  _  _

    # picture  _ letter  ? clue square  [ ] forced  . undecided
    > clue across  v clue down  + both clues

    """

  expect_report("-n 2", small_grid, expected)
}

test "with max-areas 1, the report is about the layouts that hang together" with scenarios {
  expected = """
    Legal layouts: 2

    Forced squares: 17 of 18 open
       1  2  3  4  5
    1  #  # [?][?][?]
    2 [?][?] . [_][_]
    3 [?][_][_][_][_]
    4 [?][_][_][_][_]

    Clue squares  Layouts
               7        1
               8        1

    Sample 1: 7 clue squares, 0 letters in only one word
       1  2  3  4  5
    1  #  #  v  v  v
    2  ?  +  _  _  _
    3  >  _  _  _  _
    4  >  _  _  _  _

    Sample 2: 8 clue squares, 0 letters in only one word
       1  2  3  4  5
    1  #  #  ?  v  v
    2  ?  v  +  _  _
    3  >  _  _  _  _
    4  >  _  _  _  _

    # picture  _ letter  ? clue square  [ ] forced  . undecided
    > clue across  v clue down  + both clues

    """

  expect_report("-n 2", "max-areas 1\n{small_grid}", expected)
}

test "a sample says that it has separate areas even if the limit allows them" with scenarios {
  expected = """
    Legal layouts: 6

    Forced squares: 8 of 18 open
       1  2  3  4  5
    1  #  # [?] .  .
    2 [?] .  .  .  .
    3  .  . [_][_][_]
    4  .  . [_][_][_]

    Clue squares  Layouts
               6        1
               7        3
               8        2

    Sample 1: 6 clue squares, 3 letters in only one word, 2 separate areas
       1  2  3  4  5
    1  #  #  v  v  v
    2  +  _  _  _  _
    3  _  >  _  _  _
    4  _  >  _  _  _

    # picture  _ letter  ? clue square  [ ] forced  . undecided
    > clue across  v clue down  + both clues

    """

  expect_report("-n 1", "max-areas 2\n{small_grid}", expected)
}

test "if max-areas leaves no layout, the report gives the fewest areas" with scenarios {
  with_tool(() => {
    stdout = "Legal layouts: 0\n"
      + "The letters fall into at least 3 separate areas, and max-areas is 1.\n"
    expect run_command("-n 1", input: "max-areas 1\ndown 3 1 ÖL\nacross 1 4 ÅR\n{small_grid}")
      == CommandResult { exit_code: 1, stdout }
  })
}

test "max-areas isn't blamed if there's no layout without it" with scenarios {
  with_tool(() => {
    stdout = "Legal layouts: 0\n"
      + "The words can be laid out, but not within the limits on clue squares and singles.\n"
    expect run_command("-n 1", input: "clues 11..\nmax-areas 1\n...#...\n...#...\n...#...\n")
      == CommandResult { exit_code: 1, stdout }
  })
}
