import random
import /test/recount
import ./diagram { Diagram }
import ./helpers { layout_of, puzzle_of, samples_of }
import ./model { Case, Cell, Fixed }
import ./samples { best_layouts }

// Returns the report of one sweep, which has a hint even where study would name a limit.
fn report_on(written: Str) -> Text {
  given = puzzle_of(written)
  swept = Diagram(given)
  counted = Census.of(swept)
  if counted.by_clues.is_empty() {
    return Report.no_layout(cause.hint_from(given, swept)).text()
  }

  Report.counted(Summary.of(given, counted, best_layouts(given, swept, counted, 1)), none).text()
}

test "a report has the total, the forced squares, the subtotals and the samples" {
  expect report_on(".......") == """
    Legal layouts: 5

    Forced squares: 4 of 7 open
       1  2  3  4  5  6  7
    1 [?] . [_] .  . [_][_]

    Clue squares  Layouts
               1        1
               2        3
               3        1

    Sample 1: 1 clue square, 6 letters in only one word
       1  2  3  4  5  6  7
    1  >  _  _  _  _  _  _

    # picture  _ letter  ? clue square  [ ] forced  . undecided
    > clue across  v clue down  + both clues

    """
}

test "fixed answers are written in, and what the constructor fixed isn't called forced" {
  shown = report_on("across 2 2 ås|#..|...|...")
  expect shown.contains("5 of 5 open\n   1  2  3\n1  # [?][?]\n2  ?  Å  S\n3 [?][_][_]\n")
  expect shown.contains("1  #  v  v\n2  >  Å  S\n3  >  _  _\n")
}

test "a clue square may hold two clues, or if that's allowed none" {
  expect report_on("empty-clues anywhere|?__|_#?|_##").contains("1  +  _  _\n2  _  #  ?\n")
}

test "a sample's heading ends in the model's number of areas, if that's two or more" (seed: Int) {
  case = model.random_case(seed)
  given = puzzle_of(case.file())
  for found in case.layouts() {
    section = sample_section(given, layout_of(found.rows.join("|")), 1)
    ending = if found.areas < 2 { "one word" } else { "one word, {found.areas} separate areas" }
    expect section.lines()[0].ends_with(ending)
  }
}

test "squares line up under their numbers, with two digits and with wide letters" {
  shown = report_on("across 10 10 日本|{"###########|".repeat(9)}########...")
  expect shown.contains("\n    1  2  3  4  5  6  7  8  9 10 11\n")
  expect shown.contains("\n 9  #  #  #  #  #  #  #  #  #  #  #\n")
  expect shown.contains("\n10  #  #  #  #  #  #  #  #  > 日 本\n")
}

test "with no layout nothing is forced, and the report says where to look" {
  expect report_on("...#_#...")
    == "Legal layouts: 0\nEvery attempt has broken a rule or a limit by the end of column 5. "
      + "Look first near row 1.\n"
  expect report_on("clues 9|....").ends_with("not within the limits on clue squares and singles.\n")
}

// The attempt ?__?_ keeps every rule until its fifth square.
test "the hint doesn't say that every attempt has failed while one is still sound" {
  shown = report_on("length 2|#####|#####|#####|#####|...._")
  expect shown.ends_with("by the end of row 5. Look first near column 2.\n")
}

test "the hint goes by columns if the sweep does, even on a tall page" {
  shown = report_on(
    "empty-clues anywhere|" + "############|".repeat(20) + "......#.....|.....#_#....|......#....."
  )
  expect shown.ends_with("by the end of column 7. Look first near row 23.\n")
}

test "the hint finds a fault among fixed squares, in a row with hundreds of singles" {
  (clues, letters) = ("??".repeat(300) + "|", "?_".repeat(300) + "|")
  below = "{"#".repeat(600)}|".repeat(600)
  cut_short = "?_".repeat(290) + "??".repeat(10) + "|"
  shown = report_on("empty-clues anywhere|{clues}{letters}{cut_short}{below}")
  expect shown.ends_with("by the end of row 3. Look first near column 582.\n")
}

test "every attempt does have a fault by the place that the hint names" {
  set_time_limit(120s)
  var telling = 0
  for seed in 0..200 {
    case = model.spoiled_case(seed) else continue
    hint = report_on(case.file()).cut_text("by the end of ").1 else continue
    (line, digits) = hint.cut('.').0.cut(' ')
    number = digits?.to_int() else panic("the hint names no line")
    expect case.always_fails_in(((y, x)) => (if line == "row" { y } else { x }) < number)
    telling += 1
  }

  expect telling >= 50
}

// Returns a section's lines, with a single space between words or squares.
fn plain_lines(section: Str) -> List<Text> {
  section.replace("][", "] [").lines().map(line => line.words().list().join(" "))
}

// Returns the plain lines of a drawing, which has `cell_at` wherever there's no answer.
fn expected_drawing(case: Case, cell_at: fn(Cell) -> Text) -> List<Text> {
  width = case.marks[0].size
  var lines: List<Text> = [List.filled_by(width, x => "{x + 1}").join(" ")]
  for y in 0..case.marks.size {
    cells = List.filled_by(width, x => {
      is_fixed = case.answers.any(answer => answer.cells().has((y, x)))
      if is_fixed { "{model.letter_for((y, x))}" } else { cell_at((y, x)) }
    })

    lines.push("{y + 1} {cells.join(" ")}")
  }

  lines
}

test "the report shows the model's totals and forced squares, and the answers' letters" (
  seed: Int,
) {
  case = model.random_case(seed)
  layouts = case.layouts()
  sections = report_on(case.file()).split_text("\n\n").map(section => plain_lines(section))
  expect sections[0][0] == "Legal layouts: {layouts.size.with_commas()}"
  if layouts.is_empty() {
    expect sections.size == 1
    return
  }

  forced = expected_drawing(case, ((y, x)) => {
    symbol = layouts[0].rows[y][x]
    ends_answer = case.answers.any(answer => answer.ends().has((y, x)))
    if case.marks[y][x] != '.' or ends_answer { return "{Char(symbol)}" }
    if layouts.all(found => found.rows[y][x] == symbol) { "[{Char(symbol)}]" } else { "." }
  })

  (marked, undecided) = (forced.join("").count("["), forced.join("").count("."))
  expect sections[1][0] == "Forced squares: {marked} of {marked + undecided} open"
  expect sections[1][1..] == forced

  subtotals = layouts.map(found => found.clues).sorted().group_by(clues => clues)
  expect sections[2][1..] == subtotals.map((clues, group) => "{clues} {group.size.with_commas()}")
  expect layouts.any(found => {
    expected = expected_drawing(case, ((y, x)) => "{Char(found.rows[y][x])}").join("|")
    sections[3][1..].join("|").replace(">", "?").replace("v", "?").replace("+", "?") == expected
  })
}

test "the independent counter agrees on the model's puzzles" (seed: Int) {
  case = model.each_random_case(seed)
  written = case.file()
  expect recount.gist(report_on(written)) == recount.expected_gist(written)
}

// Makes a puzzle that's too large for the model. Its answer is in the last row, clear of any marks.
fn medium_case(seed: Int) -> Case {
  var rng = random.new(seed)
  (width, height) = [(6, 11), (7, 10), (8, 8), (10, 7), (11, 6)][rng.below(5)]
  marks = model.marks_with_block(edit rng, width, height - 1) + [".".repeat(width)]
  var case = Case { marks, allows_empty_clues: rng.chance(0.5) }
  if rng.chance(0.3) { case.shortest = 3 }
  if rng.chance(0.5) { case.longest = rng.between(5, 7) }
  if rng.chance(0.5) { case.most_singles = rng.between(10, 20) }
  if rng.chance(0.3) { case.fewest_clues = rng.between(16, 19) }
  if rng.chance(0.5) { case.most_clues = rng.between(19, 22) }
  if rng.chance(0.5) {
    case.answers = [Fixed { first: (height - 1, rng.between(1, 3)), is_down: false, size: 3 }]
  }

  case
}

test "the independent counter agrees on puzzles that are too large for the model" {
  set_time_limit(120s)
  var telling = 0
  for seed in 0..30 {
    written = medium_case(seed).file()
    expected = recount.expected_gist(written)
    expect recount.gist(report_on(written)) == expected
    telling += Int(expected.any(line => line.contains(".")))
  }

  expect telling >= 10
}

test "the independent counter agrees on larger puzzles, limited to their best layout's areas" {
  set_time_limit(120s)
  var telling = 0
  for seed in 0..40 {
    var case = Case { ..medium_case(seed), allows_empty_clues: false }
    best = samples_of(case.file(), 1).first() else continue
    case.most_areas = areas.count(best.squares)
    expected = recount.expected_gist(case.file())
    expect recount.gist(report_on(case.file())) == expected
    telling += Int(expected.any(line => line.contains(".")))
  }

  expect telling >= 5
}
