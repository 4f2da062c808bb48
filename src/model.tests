// A slow and plain model, which lists every layout. It's written from the rules in README.md, works
// on text, and calls none of the program's code.
import random

// A limit that every layout keeps. It's left out of the puzzle's file.
pub const no_limit = Int.max_value()

// `marks` has a text for each row.
pub data Case {
  marks: List<Text>,
  answers: List<Fixed> = [],
  shortest: Int = 2,
  longest: Int = no_limit,
  fewest_clues: Int = 0,
  most_clues: Int = no_limit,
  most_singles: Int = no_limit,
  most_areas: Int = no_limit,
  allows_empty_clues: Bool = false,
}

pub data Found { rows: List<Text>, clues: Int, singles: Int, areas: Int }

pub type Cell = (Int, Int)

const steps: [Cell; 2] = [(0, 1), (1, 0)]

// A fixed answer. Each cell has its own letter, so answers that cross always agree.
pub data Fixed { first: Cell, is_down: Bool, size: Int }

fn Fixed.cell(self, index: Int) -> Cell {
  if @is_down { (@first.0 + index, @first.1) } else { (@first.0, @first.1 + index) }
}

pub fn Fixed.cells(self) -> List<Cell> { List.filled_by(@size, index => @cell(index)) }

// Returns the cells directly before and after it.
pub fn Fixed.ends(self) -> List<Cell> { [@cell(-1), @cell(@size)] }

pub fn letter_for(cell: Cell) -> Char {
  "ABCDEFGHIJKLMNOPQRSTUVWXYZÅÄÖ".char_list()[(9 * cell.0 + cell.1) % 29]
}

fn Fixed.line(self) -> Text {
  word = @cells().map(cell => "{letter_for(cell)}").join("")
  "{if @is_down { "down" } else { "across" }} {@first.0 + 1} {@first.1 + 1} {word}"
}

// `before` is the cell before the first letter, and `after` is the one after the last.
type Word { cells: List<Cell>, before: Cell, after: Cell }

pub fn Case.file(self) -> Text {
  var lines = @marks + @answers.map(answer => answer.line())
  lines.push("length {@shortest}..{limit_text(@longest)}")
  lines.push("clues {@fewest_clues}..{limit_text(@most_clues)}")
  if @most_singles != no_limit { lines.push("max-singles {@most_singles}") }
  if @most_areas != no_limit { lines.push("max-areas {@most_areas}") }
  if @allows_empty_clues { lines.push("empty-clues anywhere") }
  lines.join("\n")
}

pub fn Case.swapped(self) -> Case {
  marks = List.filled_by(@marks[0].size, x => @marks.map(row => "{Char(row[x])}").join(""))
  answers = @answers.map(answer => {
    Fixed { ..answer, first: (answer.first.1, answer.first.0), is_down: not answer.is_down }
  })

  Case { ..self, marks, answers }
}

// Adds so many lines of picture on each side.
pub fn Case.framed(self, top: Size, left: Size, bottom: Size, right: Size) -> Case {
  middle = @marks.map(row => "#".repeat(left) + row + "#".repeat(right))
  picture = "#".repeat(middle[0].size)
  marks = List.filled(top, picture) + middle + List.filled(bottom, picture)
  answers =
    @answers.map(answer => Fixed { ..answer, first: (answer.first.0 + top, answer.first.1 + left) })
  Case { ..self, marks, answers }
}

fn limit_text(limit: Int) -> Text {
  if limit == no_limit { "" } else { "{limit}" }
}

pub fn Case.layouts(self) -> List<Found> {
  var rows = copy @marks, found = List<Found>()
  @fill(edit rows, cells_with(@marks, '.'), edit found)
  found
}

// Tries both symbols in each of the open cells. It only gives up early to save time, and `judge`
// has the last word.
fn Case.fill(self, edit rows: List<Text>, open: [Cell], edit found: List<Found>) {
  (y, x) = open.first() else {
    if @judge(rows) is some(layout) { found.push(layout) }
    return
  }

  row = rows[y]
  nearby = [(y, x), (y, x - 1), (y - 1, x), (y, x - 2), (y - 2, x)]
  for symbol in ["?", "_"] {
    rows[y] = "{row[..x]}{symbol}{row[x + 1..]}"
    if not nearby.any(cell => @is_hopeless(rows, cell)) { @fill(edit rows, open[1..], edit found) }
  }

  rows[y] = row
}

// Whether this cell breaks a rule, however the open cells are filled.
fn Case.is_hopeless(self, rows: [Text], cell: Cell) -> Bool {
  (y, x) = cell
  match symbol_at(rows, cell) else '#' {
    '?' => not (may_be_letter(rows, (y, x + 1)) and may_be_letter(rows, (y, x + 2)))
      and not (may_be_letter(rows, (y + 1, x)) and may_be_letter(rows, (y + 2, x)))
      and not @may_be_empty(cell)
    '_' => not [(y, x - 1), (y, x + 1), (y - 1, x), (y + 1, x)].any(
      next => may_be_letter(rows, next)
    ) or steps.any(step => @has_bad_word_up_to(rows, cell, step))
    else => false
  }
}

fn Case.has_bad_word_up_to(self, rows: [Text], last: Cell, step: Cell) -> Bool {
  ((y, x), (dy, dx)) = (last, step)
  var size = 1
  while symbol_at(rows, (y - size * dy, x - size * dx)) == '_' { size += 1 }
  if size == 1 { return false }

  symbol_at(rows, (y - size * dy, x - size * dx)) != '?'
    or size > @longest
    or (size < @shortest and not may_be_letter(rows, (y + dy, x + dx)))
}

fn may_be_letter(rows: [Text], cell: Cell) -> Bool { symbol_at(rows, cell) is some('_' | '.') }

fn Case.judge(self, rows: [Text]) -> Found? {
  found = words(rows)
  clues = cells_with(rows, '?')
  uses = cells_with(rows, '_').map(cell => found.count(word => word.cells.has(cell)))
  singles = uses.count(count => count == 1)
  is_legal = found.all(word => clues.has(word.before) and @shortest <= word.cells.size <= @longest)
    and not uses.has(0)
    and @answers.all(answer => found.any(word => word.cells == answer.cells()))
    and clues.all(clue => @may_be_empty(clue) or found.any(word => word.before == clue))
    and @fewest_clues <= clues.size <= @most_clues
    and singles <= @most_singles
    and area_count(rows) <= @most_areas

  if is_legal {
    Found { rows, clues: clues.size, singles, areas: area_count(rows) }
  } else {
    none
  }
}

// Each letter in turn makes one area of itself and all those that it touches.
fn area_count(rows: [Text]) -> Int {
  var areas = List<List<Cell>>()
  for letter in cells_with(rows, '_') {
    joined = areas.filter(area => touches(area, letter)).flat_map(area => area) + [letter]
    areas.retain(area => not touches(area, letter))
    areas.push(joined)
  }

  areas.size
}

fn touches(area: [Cell], cell: Cell) -> Bool {
  area.any(((y, x)) => (y - cell.0).abs() + (x - cell.1).abs() == 1)
}

// Returns the cells that are neither marked nor fixed by an answer.
pub fn Case.open_cells(self) -> List<Cell> {
  fixed = @answers.flat_map(answer => answer.cells() + answer.ends())
  cells_with(@marks, '.').filter(cell => not fixed.has(cell))
}

// Returns the cell's symbol in most of the layouts, its share in percent, and whether all have it.
pub fn lean(layouts: [Found], cell: Cell) -> (u8, Int, Bool) {
  clues = layouts.count(found => symbol_at(found.rows, cell) == '?')
  letters = layouts.count(found => symbol_at(found.rows, cell) == '_')
  most = max(clues, letters)

  // Of two percentages that are equally near, this ends with the higher.
  error = List.filled_by(101, percent => (percent * layouts.size - 100 * most).abs())
  percent = error.find_last_where(size => size == error.min()) else panic("there's a least error")
  (if letters > clues { '_' } else { '?' }, percent, most == layouts.size)
}

// Whether these cells have a fault, however the grid is filled. A bad word's fault is in its first
// letter.
pub fn Case.always_fails_in(self, is_included: fn(Cell) -> Bool) -> Bool {
  open = cells_with(@marks, '.')
  for choices in 0..(1 << open.size) {
    var rows = copy @marks
    for index, cell in open {
      set_symbol(edit rows, cell, ["?", "_"][(choices >> index) & 1])
    }

    if not @has_fault_in(rows, is_included) { return false }
  }

  true
}

fn Case.has_fault_in(self, rows: [Text], is_included: fn(Cell) -> Bool) -> Bool {
  found = words(rows)
  begun = found.filter(word => is_included(word.cells[0]))
  clues = cells_with(rows, '?').filter(is_included)
  letters = cells_with(rows, '_').filter(is_included)
  uses = letters.map(cell => found.count(word => word.cells.has(cell)))
  not begun.all(word => clues.has(word.before) and @shortest <= word.cells.size <= @longest)
    or uses.has(0)
    or not clues.all(clue => @may_be_empty(clue) or found.any(word => word.before == clue))
    or clues.size > @most_clues
    or uses.count(count => count == 1) > @most_singles
}

fn Case.may_be_empty(self, clue: Cell) -> Bool {
  above = symbol_at(@marks, (clue.0 - 1, clue.1)) else '#'
  left = symbol_at(@marks, (clue.0, clue.1 - 1)) else '#'
  @allows_empty_clues or (above == '#' and left == '#')
}

fn symbol_at(rows: [Text], cell: Cell) -> u8? { (try rows.get(cell.0)).get(cell.1) }

fn set_symbol(edit rows: List<Text>, cell: Cell, symbol: Str) {
  (y, x) = cell
  rows[y] = "{rows[y][..x]}{symbol}{rows[y][x + 1..]}"
}

fn cells_with(rows: [Text], symbol: u8) -> List<Cell> {
  var cells = List<Cell>()
  for y, row in rows {
    for x, found in row.bytes {
      if found == symbol { cells.push((y, x)) }
    }
  }

  cells
}

fn words(rows: [Text]) -> List<Word> {
  var found = List<Word>()
  for first in cells_with(rows, '_') {
    for (dy, dx) in steps {
      var word = Word { cells: [], before: (first.0 - dy, first.1 - dx), after: first }
      if symbol_at(rows, word.before) == '_' { continue }
      while symbol_at(rows, word.after) == '_' {
        word.cells.push(word.after)
        word.after = (word.after.0 + dy, word.after.1 + dx)
      }

      if word.cells.size >= 2 { found.push(word) }
    }
  }

  found
}

// Makes a small puzzle. Most grids with scattered marks have no layout, so it usually draws again
// until there are several. The answers are some of one layout's words, and the limits are close to
// its totals, so that they rule out some layouts and not others.
pub fn random_case(seed: Int) -> Case {
  var rng = random.new(seed)
  has_block = rng.chance(0.35)
  var case = random_grid(edit rng, has_block), found = case.layouts()
  while found.size < 3 and rng.chance(0.97) {
    case = random_grid(edit rng, has_block)
    found = case.layouts()
  }

  typical = rng.choice(found) else return case
  if rng.chance(0.5) {
    var placed = words(typical.rows)
    rng.shuffle(edit placed)
    case.answers = placed.first_items([1, 1, 2, 3][rng.below(4)]).map(word => {
      Fixed { first: word.cells[0], is_down: word.before.1 == word.after.1, size: word.cells.size }
    })
  }

  if rng.chance(0.5) {
    case.most_singles = max(typical.singles + rng.between(-1, 2), 0)
  }

  if rng.chance(0.3) { case.fewest_clues = max(typical.clues - rng.below(2), 0) }
  if rng.chance(0.3) { case.most_clues = typical.clues + rng.below(2) }
  case
}

// Adds a limit on areas, which is close to the number that one of the layouts has.
pub fn random_case_with_areas(seed: Int) -> Case {
  var rng = random.new(seed), case = random_case(seed)
  typical = rng.choice(case.layouts())?.areas else 1
  case.most_areas = max(typical - rng.below(2), 1)
  case
}

// A test that calls this runs twice for each seed: without a limit on areas, and with one.
pub fn each_random_case(seed: Int) -> Case {
  if each(false, true) { random_case_with_areas(seed) } else { random_case(seed) }
}

// Makes a puzzle from a legal layout, by changing one square and opening those nearest to it. It
// usually has no layout, and its attempts fail in several places.
pub fn spoiled_case(seed: Int) -> Case? {
  var rng = random.new(seed), case = random_case(seed)
  case.marks = (try rng.choice(case.layouts())).rows
  case.answers = []

  cells = cells_with(case.marks, '?') + cells_with(case.marks, '_')
  changed = try rng.choice(cells)
  opposite = if symbol_at(case.marks, changed) == '?' { "_" } else { "?" }
  nearest = cells.sorted_by(((y, x)) => (y - changed.0).abs() + (x - changed.1).abs())
  for cell in nearest.first_items(7) {
    set_symbol(edit case.marks, cell, if cell == changed { opposite } else { "." })
  }

  case
}

fn random_grid(edit rng: random.Rng, has_block: Bool) -> Case {
  marks = if has_block {
    width = rng.between(5, 8)
    height = rng.between(5, min(56 / width, 8))
    marks_with_block(edit rng, width, height)
  } else {
    scattered_marks(edit rng)
  }

  var case = Case { marks, shortest: [1, 2, 2, 3, 3, 4][rng.below(6)] }
  if rng.chance(0.5) { case.longest = case.shortest + rng.below(4) }

  // With empty clue squares, a larger grid has too many layouts to list.
  case.allows_empty_clues = marks.size * marks[0].size <= 16 and rng.chance(0.2)
  case
}

fn scattered_marks(edit rng: random.Rng) -> List<Text> {
  width = rng.between(1, 8)
  height = rng.between(3, 25 / max(width, 3))
  var marks = random_rows(edit rng, width, height, ".".repeat(30) + "###?_")
  if rng.chance(0.5) { marks[0] = "#" + marks[0][1..] }
  marks
}

// The picture is one block, which is usually clear of all four edges.
pub fn marks_with_block(edit rng: random.Rng, width: Size, height: Size) -> List<Text> {
  (across, down) = (rng.between(2, 3), rng.between(2, 3))
  margin = Int(rng.chance(0.9))
  left = rng.between(margin, width - across - margin)
  top = rng.between(margin, height - down - margin)

  var marks = random_rows(edit rng, width, height, ".".repeat(60) + "?_")
  for edit row in marks[top..top + down] {
    row = "{row[..left]}{"#".repeat(across)}{row[left + across..]}"
  }

  marks
}

fn random_rows(edit rng: random.Rng, width: Size, height: Size, symbols: Str) -> List<Text> {
  var rows: List<Text> = List.filled(height, "")
  for edit row in rows {
    for _ in 0..width { row.push(symbols[rng.below(symbols.size)]) }
  }

  rows
}

test "the model finds the layouts of a strip that was worked out by hand" {
  expect Case { marks: ["......."] }.layouts().map(found => found.rows[0])
    == ["??__?__", "??_____", "?__?___", "?___?__", "?______"]
}

test "the model keeps a fixed answer as a whole word" {
  answers: List<Fixed> = [Fixed { first: (0, 2), is_down: false, size: 2 }]
  expect Case { marks: ["......."], answers }.layouts().map(found => found.rows[0]) == ["??__?__"]
}

// Whether there's a block of picture, at least 2 × 2, and no picture at any edge.
fn Case.has_inner_block(self) -> Bool {
  picture = cells_with(@marks, '#')
  picture.all(((y, x)) => 0 < y < @marks.size - 1 and 0 < x < @marks[0].size - 1)
    and picture.any(((y, x)) => [(y, x + 1), (y + 1, x), (y + 1, x + 1)].all(at => picture.has(at)))
}

test "many random cases have several layouts, even with answers or a picture in the middle" {
  set_time_limit(120s)
  drawn = List.filled_by(100, seed => random_case(seed))
  counts = drawn.map(case => case.layouts().size)
  expect counts.count(count => count >= 3) >= 30 and counts.has(0)

  telling = drawn.filter(case => case.layouts().size >= 2)
  expect telling.count(case => case.answers.size > 0) >= 10
  expect telling.count(case => case.has_inner_block()) >= 10
  expect telling.count(case => case.has_inner_block() and case.answers.size > 0) >= 3
}

test "many limits on areas rule out some layouts and not others" {
  set_time_limit(120s)
  drawn = List.filled_by(100, seed => random_case_with_areas(seed))
  expect drawn.count(
    case => 0 < case.layouts().size < Case { ..case, most_areas: no_limit }.layouts().size
  ) >= 20
}
