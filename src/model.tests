// A slow and plain model, which lists every layout. It's written from the rules in README.md, works
// on text, and calls none of the program's code.
import random

// `marks` has a text for each row. A limit of 99 is left out of the puzzle's file.
pub data Case {
  marks: List<Text>,
  answers: List<Fixed> = [],
  shortest: Int = 2,
  longest: Int = 99,
  fewest_clues: Int = 0,
  most_clues: Int = 99,
  most_singles: Int = 99,
  allows_empty_clues: Bool = false,
}

pub data Found { rows: List<Text>, clues: Int, singles: Int }

pub type Cell = (Int, Int)

// A fixed answer. Each cell has its own letter, so answers that cross always agree.
pub data Fixed { first: Cell, is_down: Bool, size: Int }

fn Fixed.cell(self, index: Int) -> Cell {
  if @is_down { (@first.0 + index, @first.1) } else { (@first.0, @first.1 + index) }
}

pub fn Fixed.cells(self) -> List<Cell> { List.filled_by(@size, index => @cell(index)) }

// Returns the cells directly before and after it.
pub fn Fixed.ends(self) -> List<Cell> { [@cell(-1), @cell(@size)] }

pub fn letter_for(cell: Cell) -> Char {
  "ABCDEFGHIJKLMNOPQRSTUVWXYZÅÄÖ".char_list()[(9 * cell.0 + cell.1) % 29]
}

fn Fixed.line(self) -> Text {
  word = @cells().map(cell => "{letter_for(cell)}").join("")
  "{if @is_down { "down" } else { "across" }} {@first.0 + 1} {@first.1 + 1} {word}"
}

// `before` is the cell before the first letter, and `after` is the one after the last.
type Word { cells: List<Cell>, before: Cell, after: Cell }

pub fn Case.file(self) -> Text {
  var lines = @marks + @answers.map(answer => answer.line())
  lines.push("length {@shortest}..{limit_text(@longest)}")
  lines.push("clues {@fewest_clues}..{limit_text(@most_clues)}")
  if @most_singles != 99 { lines.push("max-singles {@most_singles}") }
  if @allows_empty_clues { lines.push("empty-clues anywhere") }
  lines.join("\n")
}

fn limit_text(limit: Int) -> Text {
  if limit == 99 { "" } else { "{limit}" }
}

pub fn Case.layouts(self) -> List<Found> {
  var starts: List<List<Text>> = [[]]
  for marks in @marks {
    rows = fillings(marks).filter(row => @may_become_legal([row]))
    starts = starts
      .flat_map(start => rows.map(row => start + [row]))
      .filter(start => @may_become_legal(start))
  }

  starts.filter_map(rows => @judge(rows))
}

fn fillings(marks: Str) -> List<Text> {
  (before, some(after)) = marks.cut('.') else return [marks]
  fillings("{before}?{after}") + fillings("{before}_{after}")
}

// Whether a layout's first rows are legal so far. Words down may still grow or begin, so the last
// row's letters and the last two rows' clue squares don't need a word yet.
fn Case.may_become_legal(self, rows: [Text]) -> Bool {
  found = words(rows)
  letters = cells_with(rows[..rows.size - 1], '_')
  clues = cells_with(rows[..max(rows.size - 2, 0)], '?')
  found.all(word => symbol_at(rows, word.before) == '?' and word.cells.size <= @longest)
    and found.all(word => word.cells.size >= @shortest or word.after.0 == rows.size)
    and letters.all(letter => found.any(word => word.cells.has(letter)))
    and clues.all(clue => @may_be_empty(clue) or found.any(word => word.before == clue))
}

fn Case.judge(self, rows: [Text]) -> Found? {
  found = words(rows)
  clues = cells_with(rows, '?')
  uses = cells_with(rows, '_').map(cell => found.count(word => word.cells.has(cell)))
  singles = uses.count(count => count == 1)
  is_legal = found.all(word => clues.has(word.before) and @shortest <= word.cells.size <= @longest)
    and not uses.has(0)
    and @answers.all(answer => found.any(word => word.cells == answer.cells()))
    and clues.all(clue => @may_be_empty(clue) or found.any(word => word.before == clue))
    and @fewest_clues <= clues.size <= @most_clues
    and singles <= @most_singles

  if is_legal { Found { rows, clues: clues.size, singles } } else { none }
}

fn Case.may_be_empty(self, clue: Cell) -> Bool {
  above = symbol_at(@marks, (clue.0 - 1, clue.1)) else '#'
  left = symbol_at(@marks, (clue.0, clue.1 - 1)) else '#'
  @allows_empty_clues or (above == '#' and left == '#')
}

fn symbol_at(rows: [Text], cell: Cell) -> u8? { (try rows.get(cell.0)).get(cell.1) }

fn cells_with(rows: [Text], symbol: u8) -> List<Cell> {
  var cells = List<Cell>()
  for y, row in rows {
    for x, found in row.bytes {
      if found == symbol { cells.push((y, x)) }
    }
  }

  cells
}

fn words(rows: [Text]) -> List<Word> {
  var found = List<Word>()
  for first in cells_with(rows, '_') {
    for (dy, dx) in [(0, 1), (1, 0)] {
      var word = Word { cells: [], before: (first.0 - dy, first.1 - dx), after: first }
      if symbol_at(rows, word.before) == '_' { continue }
      while symbol_at(rows, word.after) == '_' {
        word.cells.push(word.after)
        word.after = (word.after.0 + dy, word.after.1 + dx)
      }

      if word.cells.size >= 2 { found.push(word) }
    }
  }

  found
}

// Makes a small puzzle. Most grids with scattered marks have no layout, so it usually draws again
// until there are several. The answers are some of one layout's words, and the limits are close to
// its totals, so that they rule out some layouts and not others.
pub fn random_case(seed: Int) -> Case {
  var rng = random.new(seed)
  var case = random_grid(edit rng), found = case.layouts()
  while found.size < 3 and rng.chance(0.97) {
    case = random_grid(edit rng)
    found = case.layouts()
  }

  typical = rng.choice(found) else return case
  if rng.chance(0.5) {
    var placed = words(typical.rows)
    rng.shuffle(edit placed)
    case.answers = placed.first_items([1, 1, 2, 3][rng.below(4)]).map(word => {
      Fixed { first: word.cells[0], is_down: word.before.1 == word.after.1, size: word.cells.size }
    })
  }

  if rng.chance(0.5) {
    case.most_singles = max(typical.singles + rng.between(-1, 2), 0)
  }

  if rng.chance(0.3) { case.fewest_clues = max(typical.clues - rng.below(2), 0) }
  if rng.chance(0.3) { case.most_clues = typical.clues + rng.below(2) }
  case
}

fn random_grid(edit rng: random.Rng) -> Case {
  width = rng.between(1, 8)
  height = rng.between(3, 25 / max(width, 3))
  symbols = ".".repeat(30) + "###?_"
  var case = Case { marks: List.filled(height, ""), shortest: [1, 2, 2, 3, 3, 4][rng.below(6)] }
  for edit row in case.marks {
    for _ in 0..width { row.push(symbols[rng.below(symbols.size)]) }
  }

  if rng.chance(0.5) { case.marks[0] = "#" + case.marks[0][1..] }
  if rng.chance(0.5) { case.longest = case.shortest + rng.below(4) }

  // With empty clue squares, a larger grid has too many layouts to list.
  case.allows_empty_clues = width * height <= 16 and rng.chance(0.2)
  case
}

test "the model finds the layouts of a strip that was worked out by hand" {
  expect Case { marks: ["......."] }.layouts().map(found => found.rows[0])
    == ["??__?__", "??_____", "?__?___", "?___?__", "?______"]
}

test "the model keeps a fixed answer as a whole word" {
  answers: List<Fixed> = [Fixed { first: (0, 2), is_down: false, size: 2 }]
  expect Case { marks: ["......."], answers }.layouts().map(found => found.rows[0]) == ["??__?__"]
}

test "many random cases have several layouts, and some have none" {
  set_time_limit(120s)
  drawn = List.filled_by(100, seed => random_case(seed))
  counts = drawn.map(case => case.layouts().size)
  expect counts.count(count => count >= 3) >= 30 and counts.has(0)
  expect drawn.count(case => case.answers.size > 0 and case.layouts().size >= 2) >= 10
}
