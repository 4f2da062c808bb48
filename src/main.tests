// These tests run the real main on a simulated machine.
import server/scenarios { CommandResult, run_command, start_command, write_file }

fn with_tool(scene: fn()) {
  scenarios.run(main, autostart: false, files: [("strip", ".......\n")], scene)
}

fn mistake(message: Str) -> CommandResult {
  CommandResult { exit_code: 2, stderr: "layouts: {message}\n" }
}

fn no_layout(cause: Str) -> CommandResult {
  CommandResult { exit_code: 1, stdout: "Legal layouts: 0\n{cause}\n" }
}

test "a puzzle comes from a file or from standard input" with scenarios {
  with_tool(() => {
    from_file = run_command("strip")
    expect from_file.exit_code == 0 and from_file.stdout.starts_with("Legal layouts: 5\n")
    expect run_command("", input: ".......") == from_file
    expect run_command("-", input: ".......") == from_file
  })
}

test "it shows as many samples as were asked for, or all that there are" with scenarios {
  with_tool(() => {
    expect run_command("strip -n 0").stdout.count("Sample") == 0
    expect run_command("strip --samples 2").stdout.count("Sample") == 2
    expect run_command("strip -n 1000000000000").stdout.count("Sample") == 5
    expect run_command("strip -n -1").exit_code == 2
  })
}

test "a puzzle with no layout exits with 1" with scenarios {
  with_tool(() => {
    expect run_command("", input: "..") == no_layout(
      "Every attempt has broken a rule or a limit by the end of column 2. Look first near row 1."
    )
  })
}

test "a puzzle that can't be read exits with 2" with scenarios {
  with_tool(() => {
    write_file("latin1", [u8(0xc5)])
    expect run_command("latin1") == mistake("the puzzle isn't UTF-8 text")
    expect run_command("x") == mistake("\"x\": no such file or folder")
    expect run_command("", input: "") == mistake("the puzzle has no grid")
    expect run_command("", input: "...#\nacross 1 2 SOL")
      == mistake("line 2: this answer runs into the picture")
    expect run_command("-n 1", input: "##...\n.....\nmax-areas 0\n")
      == mistake("line 3: max-areas takes a whole number, 1 or more")
  })
}

test "the help describes the puzzle's format" with scenarios {
  with_tool(() => {
    expect run_command("--help").stdout.contains("across 5 2 SOL")
    expect run_command("--help").stdout.contains("max-areas 1")
    expect run_command("--help").stdout.contains("--square ROW,COLUMN")
  })
}

test "a reader that goes away ends the tool with 141" with scenarios {
  with_tool(() => {
    process = start_command("strip")
    process.close_output()
    expect process.wait_for_exit(1m) == 141
  })
}

const small_grid = "##...\n.....\n.....\n.....\n"

fn expect_report(options: Str, input: Str, stdout: Str) {
  with_tool(() => {
    expect run_command(options, input: input) == CommandResult { exit_code: 0, stdout }
  })
}

test "a file may have comments, CR LF and an answer in small letters, and gets three samples"
    with scenarios {
  lake = "// The lake\r\n"
    + "# # . . . .\r\n".repeat(2)
    + ". . . . . .\r\n".repeat(3)
    + "\r\nacross 3 4 sjö  // the theme word\r\nlength ..5\r\n"
  stdout = """
    Legal layouts: 4

    Forced squares: 20 of 22 open
       1  2  3  4  5  6
    1  #  # [?][?][?][?]
    2  #  # [?][_][_][_]
    3 [?][?] ?  S  J  Ö
    4 [?][_][_] . [_][_]
    5 [?][_][_] . [_][_]

    Clue squares  Layouts
              10        1
              11        2
              12        1

    Sample 1: 10 clue squares, 0 letters in only one word
       1  2  3  4  5  6
    1  #  #  ?  v  v  v
    2  #  #  >  _  _  _
    3  ?  v  +  S  J  Ö
    4  >  _  _  _  _  _
    5  >  _  _  _  _  _

    Sample 2: 11 clue squares, 0 letters in only one word
       1  2  3  4  5  6
    1  #  #  ?  v  v  v
    2  #  #  >  _  _  _
    3  ?  v  +  S  J  Ö
    4  >  _  _  _  _  _
    5  >  _  _  >  _  _

    Sample 3: 11 clue squares, 1 letter in only one word
       1  2  3  4  5  6
    1  #  #  ?  v  v  v
    2  #  #  >  _  _  _
    3  ?  v  +  S  J  Ö
    4  >  _  _  >  _  _
    5  >  _  _  _  _  _

    # picture  _ letter  ? clue square  [ ] forced  . undecided
    > clue across  v clue down  + both clues

    """

  with_tool(() => {
    write_file("lake.txt", lake)
    expect run_command("lake.txt") == CommandResult { exit_code: 0, stdout }
  })
}

test "with empty-clues anywhere, a picture near an edge has layouts" with scenarios {
  input =
    "length 3..\nclues 0..12\nempty-clues anywhere\n" + "..##.\n".repeat(2) + ".....\n".repeat(3)
  expected = """
    Legal layouts: 64

    Forced squares: 3 of 21 open
       1  2  3  4  5
    1 [?][?] #  # [?]
    2  .  .  #  #  .
    3  .  .  .  .  .
    4  .  .  .  .  .
    5  .  .  .  .  .

    Clue squares  Layouts
               9        3
              10        9
              11       16
              12       36

    # picture  _ letter  ? clue square  [ ] forced  . undecided
    > clue across  v clue down  + both clues

    """

  expect_report("-n 0 -", input, expected)
}

test "the hint leads to a letter that the picture shuts in" with scenarios {
  with_tool(() => {
    expect run_command("", input: "....\n....\n....\n####\n#_##\n####\n....\n") == no_layout(
      "Every attempt has broken a rule or a limit by the end of row 5. Look first near column 3."
    )
  })
}

test "a mistake is reported ahead of an earlier answer of the wrong length" with scenarios {
  with_tool(() => {
    input = "length 4..\nacross 2 2 SOL\ndown 2 3 HAV\n" + ".....\n".repeat(5)
    expect run_command("", input: input)
      == mistake("line 3: this answer crosses another answer at a different letter")
  })
}

const small_report = """
  Legal layouts: 7

  Forced squares: 8 of 18 open
     1  2  3  4  5
  1  #  # [?] .  .
  2 [?] .  .  .  .
  3  .  . [_][_][_]
  4  .  . [_][_][_]

  Clue squares  Layouts
             6        2
             7        3
             8        2

  Sample 1: 6 clue squares, 3 letters in only one word, 2 separate areas
     1  2  3  4  5
  1  #  #  v  v  v
  2  +  _  _  _  _
  3  _  >  _  _  _
  4  _  >  _  _  _

  Sample 2: 6 clue squares, 5 letters in only one word, 3 separate areas
     1  2  3  4  5
  1  #  #  +  _  _
  2  +  _  _  v  v
  3  _  >  _  _  _
  4  _  >  _  _  _

  # picture  _ letter  ? clue square  [ ] forced  . undecided
  > clue across  v clue down  + both clues

  """

test "separate areas are allowed, and a sample says that it has them" with scenarios {
  expect_report("-n 2", small_grid, small_report)
}

const connected_report = """
  Legal layouts: 2

  Forced squares: 17 of 18 open
     1  2  3  4  5
  1  #  # [?][?][?]
  2 [?][?] . [_][_]
  3 [?][_][_][_][_]
  4 [?][_][_][_][_]

  Clue squares  Layouts
             7        1
             8        1

  Sample 1: 7 clue squares, 0 letters in only one word
     1  2  3  4  5
  1  #  #  v  v  v
  2  ?  +  _  _  _
  3  >  _  _  _  _
  4  >  _  _  _  _

  Sample 2: 8 clue squares, 0 letters in only one word
     1  2  3  4  5
  1  #  #  ?  v  v
  2  ?  v  +  _  _
  3  >  _  _  _  _
  4  >  _  _  _  _

  # picture  _ letter  ? clue square  [ ] forced  . undecided
  > clue across  v clue down  + both clues

  """

test "with max-areas 1, the report is about the layouts that hang together" with scenarios {
  expect_report("-n 2", "max-areas 1\n{small_grid}", connected_report)
}

test "a sample says that it has separate areas even if the limit allows them" with scenarios {
  expected = """
    Legal layouts: 6

    Forced squares: 8 of 18 open
       1  2  3  4  5
    1  #  # [?] .  .
    2 [?] .  .  .  .
    3  .  . [_][_][_]
    4  .  . [_][_][_]

    Clue squares  Layouts
               6        1
               7        3
               8        2

    Sample 1: 6 clue squares, 3 letters in only one word, 2 separate areas
       1  2  3  4  5
    1  #  #  v  v  v
    2  +  _  _  _  _
    3  _  >  _  _  _
    4  _  >  _  _  _

    # picture  _ letter  ? clue square  [ ] forced  . undecided
    > clue across  v clue down  + both clues

    """

  expect_report("-n 1", "max-areas 2\n{small_grid}", expected)
}

const three_areas = "max-areas 1\ndown 3 1 ÖL\nacross 1 4 ÅR\n{small_grid}"

test "if max-areas leaves no layout, the report gives the fewest areas" with scenarios {
  with_tool(() => {
    expect run_command("-n 1", input: three_areas)
      == no_layout("The letters fall into at least 3 separate areas, and max-areas is 1.")
  })
}

test "max-areas isn't blamed if there's no layout without it" with scenarios {
  with_tool(() => {
    cause = "The words can be laid out, but not within the limits on clue squares and singles."
    expect run_command("-n 1", input: "clues 11..\nmax-areas 1\n...#...\n...#...\n...#...\n")
      == no_layout(cause)
  })
}

test "if clues allows too few clue squares, the report says how many it takes" with scenarios {
  set_time_limit(120s)
  (input, cause) = each(
    (
      "length 3..8\nclues 0..20\n" + "####.....\n".repeat(4) + ".........\n".repeat(9),
      "A layout needs at least 25 clue squares, and clues allows at most 20.",
    ),
    (
      "length 2..5\nclues 12..17\nmax-areas 1\n" + "###....\n".repeat(3) + ".......\n".repeat(6),
      "A layout needs at least 18 clue squares, and clues allows at most 17.",
    ),
    ("clues 0\n...\n", "A layout needs at least 1 clue square, and clues allows at most 0."),
    ("clues 0..0\n#....\n", "A layout needs at least 1 clue square, and clues allows at most 0."),
  )

  with_tool(() => { expect run_command("", input: input) == no_layout(cause) })
}

const midsummer = "length 2..6\nclues 0..19\nmax-singles 4\nacross 6 2 SOMMAR\n"
  + "###....\n".repeat(3)
  + ".......\n".repeat(6)

test "--square says which way a square leans" with scenarios {
  expected = """
    Legal layouts: 2,128
    Row 7, column 1 is a clue square in 79% of them.

    Forced squares: 24 of 47 open
       1  2  3  4  5  6  7
    1  #  #  # [?][?][?][?]
    2  #  #  # [?][_][_][_]
    3  #  #  # [?][_][_][_]
    4 [?][?][?] .  .  .  .
    5 [?][_][_] .  .  .  .
    6  ?  S  O  M  M  A  R
    7  .  .  .  .  .  .  .
    8  .  . [_] .  . [_][_]
    9  .  . [_] .  . [_][_]

    Clue squares  Layouts
              17      110
              18      619
              19    1,399

    # picture  _ letter  ? clue square  [ ] forced  . undecided
    > clue across  v clue down  + both clues

    """

  expect_report("--square 7,1 -n 0", midsummer, expected)
}

// Returns the report with this line under its total.
fn with_line(report: Str, line: Str) -> Text { report.replace("\n\nForced", "\n{line}\n\nForced") }

test "--square says so if the square is forced" with scenarios {
  line = "Row 3, column 3 is a letter in 100% of them, so it's forced."
  expect_report("--square 3,3 -n 2", small_grid, with_line(small_report, line))
}

test "--square keeps to max-areas, and names the clue square in a tie" with scenarios {
  line = "Row 2, column 3 is a clue square in 50% of them."
  expect_report("--square 2,3 -n 2", "max-areas 1\n{small_grid}", with_line(connected_report, line))
}

test "--square rounds a half percent up" with scenarios {
  expected = """
    Legal layouts: 8
    Row 2, column 3 is a letter in 63% of them.

    Forced squares: 11 of 22 open
       1  2  3  4  5  6
    1  #  # [?][?] .  .
    2 [?][?] .  .  .  .
    3  .  . [_][_][_][_]
    4  .  . [_] . [_][_]

    Clue squares  Layouts
               8        3
               9        3
              10        2

    # picture  _ letter  ? clue square  [ ] forced  . undecided
    > clue across  v clue down  + both clues

    """

  expect_report("--square 2,3 -n 0", "max-singles 2\n##....\n......\n......\n......\n", expected)
}

test "--square says over 99% if the share rounds to 100%, but some layouts differ" with scenarios {
  expected = """
    Legal layouts: 486,336
    Row 3, column 4 is a letter in over 99% of them.

    Forced squares: 11 of 61 open
       1  2  3  4  5  6  7
    1  #  # [?] .  .  .  .
    2 [?] .  .  .  .  .  .
    3  .  . [_] .  . [_][_]
    4  .  .  .  .  .  .  .
    5  .  .  .  .  .  .  .
    6  .  .  .  .  .  .  .
    7  .  .  .  .  .  .  .
    8  .  . [_] .  . [_][_]
    9  .  . [_] .  . [_][_]

    Clue squares  Layouts
              13        2
              14       59
              15      709
              16    4,681
              17   19,185
              18   52,007
              19   95,691
              20  121,006
              21  104,544
              22   60,085
              23   22,457
              24    5,143
              25      723
              26       43
              27        1

    # picture  _ letter  ? clue square  [ ] forced  . undecided
    > clue across  v clue down  + both clues

    """

  expect_report("--square 3,4 -n 0", "max-singles 4\n##.....\n" + ".......\n".repeat(8), expected)
}

test "with no layout, --square adds no line" with scenarios {
  with_tool(() => {
    expect run_command("--square 3,4", input: three_areas)
      == no_layout("The letters fall into at least 3 separate areas, and max-areas is 1.")
    expect run_command("--square 1,1", input: "..") == run_command("", input: "..")
  })
}

fn not_open(problem: Str) -> CommandResult {
  mistake("--square takes an open square, and {problem}")
}

test "--square only takes an open square, whether or not there's a layout" with scenarios {
  with_tool(() => {
    expect run_command("--square 6,1", input: midsummer)
      == not_open("6,1 is already fixed as a clue square")
    expect run_command("--square 5,4", input: small_grid) == not_open("5,4 is outside the grid")

    (limit, exit_code) = each(("", 0), ("clues 99\n", 1))
    input = "{limit}empty-clues anywhere\nacross 1 3 SOL\n#......._\n#?......#\n"
    expect run_command("--square 2,3", input: input).exit_code == exit_code
    for (place, problem) in [
      ("0,2", "is outside the grid"),
      ("2,0", "is outside the grid"),
      ("3,2", "is outside the grid"),
      ("2,10", "is outside the grid"),
      ("1,1", "is in the picture"),
      ("2,2", "is already fixed as a clue square"),
      ("1,9", "is already fixed as a letter"),
      ("1,2", "is already fixed as a clue square"),
      ("1,4", "is already fixed as a letter"),
      ("1,6", "is already fixed as a clue square"),
    ] {
      expect run_command("--square {place}", input: input) == not_open("{place} {problem}")
    }
  })
}

test "--square takes two whole numbers with a comma between them" with scenarios {
  with_tool(() => {
    for value in [
      "",
      "1",
      "1,",
      ",2",
      "1,2,3",
      "1;2",
      "a,b",
      "1.0,2",
      "-1,2",
      "1,+2",
      "1,{"9".repeat(30)}",
    ] {
      expect run_command("strip --square={value}")
        == mistake("--square must be a row and a column of the grid, such as 7,1 (see --help)")
    }
  })
}
