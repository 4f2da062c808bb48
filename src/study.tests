import ./helpers { puzzle_of }
import ./model { Case, no_limit }

fn report_on(written: Str, sample_count: Size) -> Text {
  findings(puzzle_of(written), sample_count).text()
}

fn too_many_areas(fewest: Int, most: Int) -> Text {
  "Legal layouts: 0\n"
    + "The letters fall into at least {fewest} separate areas, and max-areas is {most}.\n"
}

test "the first answer in the file that's too long or too short is named" {
  expect report_on("length 4..|across 1 2 SOL|....", 1)
    == "Legal layouts: 0\nSOL has 3 letters, which isn't an allowed length.\n"

  (first, second) = each(("SOMMAR", "ÖL"), ("ÖL", "SOMMAR"))
  written = "length 3..5|across 2 2 SOL|down 90 99 {first}|across 4 2 {second}|"
    + "{".".repeat(99)}|".repeat(99)
  expect report_on(written, 1)
    == "Legal layouts: 0\n{first} has {first.char_count()} letters, which isn't an allowed length.\n"
}

test "a max-areas below the model's fewest areas is blamed, with that number" (seed: Int) {
  case = model.random_case(seed)
  fewest = case.layouts().map(found => found.areas).min() else return
  for most_areas in 1..fewest {
    expect report_on(Case { ..case, most_areas }.file(), 0) == too_many_areas(fewest, most_areas)
  }

  expect fewest == 0 or fewest_areas(puzzle_of(case.file()), 0, 20) == fewest
}

test "clues is blamed exactly if its top is below the model's fewest clue squares" (seed: Int) {
  case = if each(false, true) {
    model.spoiled_case(seed) else return
  } else {
    model.random_case_with_areas(seed)
  }

  loose = Case { ..case, fewest_clues: 0, most_clues: no_limit, most_areas: no_limit }
  needed = loose.layouts().map(found => found.clues).min()
  for most_clues in 0..=(needed else 10) + 1 {
    limited = Case { ..case, fewest_clues: min(case.fewest_clues, most_clues), most_clues }
    shown = report_on(limited.file(), 0)
    if needed is some(fewest) and fewest > most_clues {
      squares = if fewest == 1 { "1 clue square" } else { "{fewest} clue squares" }
      cause = "A layout needs at least {squares}, and clues allows at most {most_clues}."
      expect shown == "Legal layouts: 0\n{cause}\n"
    } else {
      expect not shown.contains("clues allows")
    }
  }
}

test "max-areas doesn't change the report if there's no layout without it either" (seed: Int) {
  case = model.spoiled_case(seed) else return
  if not case.layouts().is_empty() { return }

  limited = Case { ..case, most_areas: 1 }
  expect findings(puzzle_of(limited.file()), 3) == findings(puzzle_of(case.file()), 3)
}

test "the fewest areas may be far above the limit, and depend on the other limits" {
  strip = "max-areas 2|length 2..3|{".".repeat(400)}"
  expect report_on(strip, 1) == too_many_areas(100, 2)
  expect report_on("clues 120..|{strip}", 1) == too_many_areas(119, 2)
}

test "the best sample needn't have the fewest areas" {
  written = "length 2..3|#....|.....|.....|....."
  expect report_on(written, 1).contains(", 3 separate areas\n")
  expect report_on("max-areas 1|{written}", 1) == too_many_areas(2, 1)
}

test "asking about a square adds a line under the total, and changes nothing else" (seed: Int) {
  case = model.random_case_with_areas(seed)
  given = puzzle_of(case.file())
  layouts = case.layouts()
  plain = findings(given, 3)
  for (row, column) in case.open_cells() {
    var lines = plain.text().lines().map(line => "{line}\n")
    if not layouts.is_empty() {
      (symbol, percent, is_forced) = model.lean(layouts, (row, column))
      kind = if symbol == '?' { "clue square" } else { "letter" }
      share = if percent == 100 and not is_forced { "over 99%" } else { "{percent}%" }
      ending = if is_forced { "them, so it's forced" } else { "them" }
      lines.insert(1, "Row {row + 1}, column {column + 1} is a {kind} in {share} of {ending}.\n")
    }

    asked = findings(given, 3, Position { row, column })
    expect asked.text() == lines.join("") and asked.has_layout() == plain.has_layout()
  }
}
