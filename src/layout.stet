// Finished layouts, and the check that each one has to pass before it's offered.
import ./areas
import ./bounds { Bounds }
import ./grid { Direction, Grid, Position, Square }
import ./puzzle { Answer, Limits, Puzzle, allows }
import ./runs

part proofs/layout

pub data Layout { squares: Grid<Square> }

fn Layout.has_letter(self, at: Position) -> Bool { @squares.get(at) == :letter }

// Whether the letter at `at` is part of a word that runs in this direction.
fn Layout.is_in_word(self, at: Position, direction: Direction) -> Bool {
  @has_letter(at.moved(direction, -1)) or @has_letter(at.moved(direction, 1))
}

// Whether a word begins directly after the clue square at `at`.
pub fn Layout.introduces(self, at: Position, direction: Direction) -> Bool {
  @has_letter(at.moved(direction, 1)) and @has_letter(at.moved(direction, 2))
}

pub fn Layout.clues(self) -> Int {
  claim result == @clue_total()

  @squares.rows.sum(row => row.count(square => square is :clue))
}

pub fn Layout.singles(self) -> Int {
  claim result == @single_total()

  var singles = 0
  for row in 0..@squares.height() {
    for column in 0..@squares.width {
      at = Position { row, column }
      singles += Int(@has_letter(at) and @is_in_word(at, :across) != @is_in_word(at, :down))
    }
  }

  singles
}

pub fn Layout.is_legal(self, puzzle: Puzzle) -> Bool {
  claim result == @keeps_promises(puzzle)

  @matches_marks(puzzle)
    and @has_legal_words(puzzle)
    and @has_no_stray_letter()
    and @has_no_stray_clue(puzzle)
    and puzzle.answers.all(answer => @has_answer(answer))
    and @is_within(puzzle.limits)
    and @has_few_enough_areas(puzzle.limits)
}

fn Layout.matches_marks(self, puzzle: Puzzle) -> Bool {
  claim result == @keeps_marks(puzzle)

  @squares.width == puzzle.marks.width
    and @squares.height() == puzzle.marks.height()
    and every row, squares in @squares.rows {
      every column, square in squares { allows(puzzle.marks.rows[row][column], square) }
    }
}

fn Layout.has_legal_words(self, puzzle: Puzzle) -> Bool {
  claim result == @every_word_is_legal(puzzle)

  lengths = puzzle.limits.word_length
  @squares.rows.all(row => runs.is_legal_line(row, lengths))
    and every column in 0..@squares.width { runs.is_legal_line(@squares.column(column), lengths) }
}

fn Layout.has_no_stray_letter(self) -> Bool {
  claim result == @every_letter_is_in_a_word()

  every row in 0..@squares.height() {
    every column in 0..@squares.width {
      at = Position { row, column }
      not @has_letter(at) or @is_in_word(at, :across) or @is_in_word(at, :down)
    }
  }
}

fn Layout.has_answer(self, answer: Answer) -> Bool {
  claim result == @is_whole_word(answer)

  size = answer.letters.size
  every index in -1..=size { @has_letter(answer.position(index)) == (0 <= index < size) }
}

fn Layout.has_no_stray_clue(self, puzzle: Puzzle) -> Bool {
  claim result == @every_clue_has_a_purpose(puzzle)

  every row in 0..@squares.height() {
    every column in 0..@squares.width {
      at = Position { row, column }
      @squares.get(at) != :clue
        or @introduces(at, :across)
        or @introduces(at, :down)
        or puzzle.may_be_empty(at)
    }
  }
}

fn Layout.is_within(self, limits: Limits) -> Bool {
  claim result == @keeps_limits(limits)

  limits.clues.allows(@clues()) and limits.allows_singles(@singles())
}

fn Layout.has_few_enough_areas(self, limits: Limits) -> Bool {
  claim result == @keeps_area_limit(limits)

  most = limits.max_areas else return true
  areas.count(@squares) <= most
}

// What SPEC.md and NOTES.md promise of a layout. It uses none of the code above.
pub spec fn Layout.keeps_promises(self, puzzle: Puzzle) -> Bool {
  @every_word_is_legal(puzzle)
    and @every_letter_is_in_a_word()
    and @every_clue_has_a_purpose(puzzle)
    and @keeps_marks(puzzle)
    and @keeps_limits(puzzle.limits)
    and @keeps_area_limit(puzzle.limits)
    and every answer in puzzle.answers { @is_whole_word(answer) }
}

// Whether the list has each of the puzzle's legal layouts exactly once, and nothing else.
pub spec fn lists_legal_layouts(layouts: [Layout], puzzle: Puzzle) -> Bool {
  every layout: Layout {
    layouts.count_of(layout) == Int(layout.keeps_promises(puzzle))
  }
}

// Whether there are some layouts, and all of them have this clue square or letter.
pub spec fn all_agree(layouts: [Layout], at: Position, square: Square) -> Bool {
  layouts.size > 0
    and square != :picture
    and every layout in layouts { layout.squares.get(at) == square }
}

pub spec fn Layout.every_word_is_legal(self, puzzle: Puzzle) -> Bool {
  lengths = puzzle.limits.word_length
  (every row in @squares.rows { runs.words_are_legal(row, lengths) })
    and every column in 0..@squares.width {
      runs.words_are_legal(@squares.rows.map(row => row[column]), lengths)
    }
}

spec fn Layout.is_letter_at(self, row: Int, column: Int) -> Bool {
  0 <= row < @squares.rows.size
    and 0 <= column < @squares.width
    and @squares.rows[row][column] == :letter
}

pub spec fn Layout.every_letter_is_in_a_word(self) -> Bool {
  every row in 0..@squares.rows.size {
    every column in 0..@squares.width {
      if @is_letter_at(row, column) {
        @is_letter_at(row, column - 1)
          or @is_letter_at(row, column + 1)
          or @is_letter_at(row - 1, column)
          or @is_letter_at(row + 1, column)
      }
    }
  }
}

spec fn is_edge_or_picture(puzzle: Puzzle, row: Int, column: Int) -> Bool {
  marks = puzzle.marks
  not (0 <= row < marks.rows.size and 0 <= column < marks.width)
    or marks.rows[row][column] == :picture
}

// Each clue square has a word directly after it, or is where the puzzle lets one be empty.
pub spec fn Layout.every_clue_has_a_purpose(self, puzzle: Puzzle) -> Bool {
  every row in 0..@squares.rows.size {
    every column in 0..@squares.width {
      if @squares.rows[row][column] == :clue and puzzle.limits.empty_clues == :corners {
        (@is_letter_at(row, column + 1) and @is_letter_at(row, column + 2))
          or (@is_letter_at(row + 1, column) and @is_letter_at(row + 2, column))
          or (is_edge_or_picture(puzzle, row - 1, column)
            and is_edge_or_picture(puzzle, row, column - 1))
      }
    }
  }
}

pub spec fn Layout.clue_total(self) -> Int {
  range_list(0, @squares.rows.size).sum(row => @squares.rows[row].count_of(:clue))
}

spec fn Layout.words_through(self, row: Int, column: Int) -> Int {
  if not @is_letter_at(row, column) { return 0 }
  Int(@is_letter_at(row, column - 1) or @is_letter_at(row, column + 1))
    + Int(@is_letter_at(row - 1, column) or @is_letter_at(row + 1, column))
}

pub spec fn Layout.single_total(self) -> Int {
  range_list(0, @squares.rows.size).sum(row => {
    range_list(0, @squares.width).count(column => @words_through(row, column) == 1)
  })
}

pub spec fn Layout.keeps_limits(self, limits: Limits) -> Bool {
  limits.clues.includes(@clue_total()) and limits.affords(@single_total())
}

pub spec fn Layout.keeps_area_limit(self, limits: Limits) -> Bool {
  if limits.max_areas is some(most) { areas.total(@squares) <= most }
}

// With max-areas 1, a solver can work from any letter of a legal layout to any other.
pub proof fn no_letter_is_walled_off(layout: Layout, puzzle: Puzzle, a: Position, b: Position) {
  require layout.keeps_promises(puzzle), puzzle.limits.max_areas == 1
  require layout.squares.get(a) == :letter, layout.squares.get(b) == :letter
  claim areas.are_joined(layout.squares, a, b)

  if not areas.are_joined(layout.squares, a, b) { areas.has_area_for_each(layout.squares, [a, b]) }
}

// The picture is exactly where it was marked, and each ? is a clue square and each _ a letter.
pub spec fn Layout.keeps_marks(self, puzzle: Puzzle) -> Bool {
  @squares.width == puzzle.marks.width
    and @squares.rows.size == puzzle.marks.rows.size
    and every row in 0..@squares.rows.size {
      every column in 0..@squares.width {
        square = @squares.rows[row][column]
        match puzzle.marks.rows[row][column] {
          :open => square != :picture
          :picture => square == :picture
          :clue => square == :clue
          :letter => square == :letter
        }
      }
    }
}

pub spec fn Layout.is_whole_word(self, answer: Answer) -> Bool {
  every index in -1..=answer.letters.size {
    (0 <= index < answer.letters.size) == match answer.direction {
      :across => @is_letter_at(answer.start.row, answer.start.column + index)
      :down => @is_letter_at(answer.start.row + index, answer.start.column)
    }
  }
}
