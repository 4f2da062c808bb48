// The text that the constructor reads.
import big { Nat }
import unicode
import ./areas
import ./cause { Cause }
import ./census { Census }
import ./grid { Direction, Position }
import ./layout { Layout }
import ./lean { Lean }
import ./puzzle { Mark, Puzzle }

// `lean` is there if the constructor asked about a square.
pub type Report = counted(Summary, lean: Lean?) | no_layout(Cause)

pub fn Report.has_layout(self) -> Bool { self is :counted(_, _) }

pub fn Report.text(self) -> Text {
  match self {
    :counted(summary, lean) => {
      on_square = lean.map(known => lean_line(known)) else ""
      "{total_line(summary.total)}{on_square}\n{summary.sections}"
    }
    :no_layout(cause) => "{total_line(Nat.zero())}{cause.message()}\n"
  }
}

fn total_line(total: Nat) -> Text { "Legal layouts: {total.decimal().with_commas()}\n" }

// What a sweep reports if it finds layouts. It writes out `sections` itself, so that its memory
// limit covers the text of the samples too.
pub data Summary { total: Nat, sections: Text }

pub fn Summary.of(puzzle: Puzzle, census: Census, samples: [Layout]) -> Summary {
  proved require census.is_right_for(puzzle)
  proved require every sample in samples { sample.keeps_promises(puzzle) }

  var sections: List<Text> = [forced_section(puzzle, census), totals_section(census)]
  for index, sample in samples { sections.push(sample_section(puzzle, sample, index + 1)) }
  sections.push(legend)
  Summary { total: census.total(), sections: sections.join("\n") }
}

const legend = """
  # picture  _ letter  ? clue square  [ ] forced  . undecided
  > clue across  v clue down  + both clues

  """

fn lean_line(lean: Lean) -> Text {
  claim result.ends_with(
    if lean.is_forced { "% of them, so it's forced.\n" } else { "% of them.\n" }
  )

  // Only a forced square is ever given as 100%.
  claim not result.ends_with(" 100% of them.\n")

  kind = if lean.square is :clue { "a clue square" } else { "a letter" }
  share = if lean.percent < 100 or lean.is_forced { "{lean.percent}" } else { "over 99" }
  ending = if lean.is_forced { ", so it's forced" } else { "" }
  "Row {lean.at.row + 1}, column {lean.at.column + 1} is {kind} in {share}% of them{ending}.\n"
}

fn forced_section(puzzle: Puzzle, census: Census) -> Text {
  open = puzzle.marks.positions().filter(at => puzzle.mark(at) is :open)
  forced = open.count(at => census.agreed.has(at))
  "Forced squares: {forced} of {open.size} open\n"
    + drawing(puzzle, at => forced_cell(puzzle, census, at))
}

// Whether the cell has the letter of each answer that passes through it.
spec fn shows_answers(cell: Str, puzzle: Puzzle, at: Position) -> Bool {
  every answer in puzzle.answers {
    if answer.letter_at(at) is some(letter) { cell == "{letter}" }
  }
}

fn forced_cell(puzzle: Puzzle, census: Census, at: Position) -> Text {
  claim shows_answers(result, puzzle, at)

  // An open square is marked forced exactly if the census found that the layouts agree on it.
  claim (result == "[?]") == (puzzle.mark(at) == :open and census.agreed.get(at) == :clue)
  claim (result == "[_]") == (puzzle.mark(at) == :open and census.agreed.get(at) == :letter)

  // The picture and the marks stay where they were put, and only an undecided square is a dot.
  claim if not puzzle.letters.has(at) {
    (result == "#") == (puzzle.mark(at) == :picture)
      and (result == "?") == (puzzle.mark(at) == :clue)
      and (result == "_") == (puzzle.mark(at) == :letter)
      and (result == ".") == (puzzle.mark(at) == :open and not (result == "[?]" or result == "[_]"))
  }

  if puzzle.letters.get(at) is some(letter) { return "{letter}" }
  mark = puzzle.mark(at)
  match (mark, census.agreed.get(at)) {
    (:open, some(:clue)) => "[?]"
    (:open, some(:letter)) => "[_]"
    else => "{mark.symbol}"
  }
}

// A constructor who builds on a forced square never loses a legal layout by it.
pub proof fn forcing_loses_no_layout(puzzle: Puzzle, census: Census, layout: Layout, at: Position) {
  require census.is_right_for(puzzle), layout.keeps_promises(puzzle)
  claim if forced_cell(puzzle, census, at) == "[?]" { layout.squares.get(at) == :clue }
  claim if forced_cell(puzzle, census, at) == "[_]" { layout.squares.get(at) == :letter }
}

fn totals_section(census: Census) -> Text {
  var rows: List<List<Text>> = [["Clue squares", "Layouts"]]
  for subtotal in census.by_clues {
    rows.push(["{subtotal.clues}", subtotal.layouts.decimal().with_commas()])
  }

  unicode.format_table(rows, [:right, :right])
}

fn sample_section(puzzle: Puzzle, sample: Layout, number: Int) -> Text {
  clues = sample.clues().with_noun("clue square", "clue squares")
  singles = sample.singles().with_noun("letter", "letters")
  "Sample {number}: {clues}, {singles} in only one word{areas_warning(sample)}\n"
    + drawing(puzzle, at => sample_cell(puzzle, sample, at))
}

fn areas_warning(sample: Layout) -> Text {
  spec total = areas.total(sample.squares)
  claim if total < 2 {
    result == ""
  } else {
    result == ", " + signed_decimal(total) + " separate areas"
  }

  count = areas.count(sample.squares)
  if count >= 2 { ", {count} separate areas" } else { "" }
}

spec fn is_clue_for_word(sample: Layout, direction: Direction, line: Int, index: Int) -> Bool {
  sample.square(direction, line, index) == :clue
    and sample.is_letter(direction, line, index + 1)
    and sample.is_letter(direction, line, index + 2)
}

fn sample_cell(puzzle: Puzzle, sample: Layout, at: Position) -> Text {
  claim shows_answers(result, puzzle, at)

  // Any other square is shown as what it is, and an arrow points to each word.
  spec square = sample.square(:across, at.row, at.column)
  claim if not puzzle.letters.has(at) {
    (result == "#") == (square == :picture)
      and (result == "_") == (square == :letter)
      and (result is "?" | ">" | "v" | "+") == (square == :clue)
      and (result == ">" or result == "+") == is_clue_for_word(sample, :across, at.row, at.column)
      and (result == "v" or result == "+") == is_clue_for_word(sample, :down, at.column, at.row)
  }

  if puzzle.letters.get(at) is some(letter) { return "{letter}" }
  match sample.squares.rows[at.row][at.column] {
    :picture => "#"
    :letter => "_"
    :clue => arrow(sample.introduces(at, :across), sample.introduces(at, :down))
  }
}

table arrow(across: Bool, down: Bool) -> Str {
  true  | true  => "+"
  true  | false => ">"
  false | true  => "v"
  false | false => "?"
}

// Draws the grid with its rows and columns numbered.
fn drawing(puzzle: Puzzle, cell_at: fn(Position) -> Text) -> Text {
  var lines = drawn_row(puzzle, "", List.filled_by(puzzle.marks.width, column => "{column + 1}"))
  for row in 0..puzzle.marks.height() {
    cells = List.filled_by(puzzle.marks.width, column => cell_at(Position { row, column }))
    lines.add(drawn_row(puzzle, "{row + 1}", cells))
  }

  lines
}

fn drawn_row(puzzle: Puzzle, label: Str, cells: [Text]) -> Text {
  label_width = "{puzzle.marks.height()}".size
  cell_width = max(3, "{puzzle.marks.width}".size + 1)
  squares = cells.map(cell => unicode.center(cell, cell_width)).join("")
  "{label.pad_start(label_width)} {squares.trim_end()}\n"
}
