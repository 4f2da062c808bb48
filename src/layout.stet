// Finished layouts, and the check that each one has to pass before it's offered.
import ./grid { Direction, Grid, Position, Square }
import ./puzzle { Answer, Limits, Puzzle, allows }
import ./runs

pub data Layout { squares: Grid<Square> }

fn Layout.has_letter(self, at: Position) -> Bool { @squares.get(at) == :letter }

// Whether the letter at `at` is part of a word that runs in this direction.
fn Layout.is_in_word(self, at: Position, direction: Direction) -> Bool {
  @has_letter(at.moved(direction, -1)) or @has_letter(at.moved(direction, 1))
}

// Whether a word begins directly after the clue square at `at`.
pub fn Layout.introduces(self, at: Position, direction: Direction) -> Bool {
  @has_letter(at.moved(direction, 1)) and @has_letter(at.moved(direction, 2))
}

pub fn Layout.clues(self) -> Int {
  @squares.rows.sum(row => row.count(square => square is :clue))
}

pub fn Layout.singles(self) -> Int {
  @squares.positions().count(at => {
    @has_letter(at) and @is_in_word(at, :across) != @is_in_word(at, :down)
  })
}

pub fn Layout.is_legal(self, puzzle: Puzzle) -> Bool {
  claim if result { @keeps_promises(puzzle) }

  @matches_marks(puzzle)
    and @has_legal_words(puzzle)
    and @has_no_stray_letter()
    and @has_no_stray_clue(puzzle)
    and puzzle.answers.all(answer => @has_answer(answer))
    and @is_within(puzzle.limits)
}

fn Layout.matches_marks(self, puzzle: Puzzle) -> Bool {
  claim if result { @keeps_picture(puzzle) }

  @squares.width == puzzle.marks.width
    and @squares.height() == puzzle.marks.height()
    and every row, squares in @squares.rows {
      every column, square in squares { allows(puzzle.marks.rows[row][column], square) }
    }
}

fn Layout.has_legal_words(self, puzzle: Puzzle) -> Bool {
  claim if result { @every_word_is_legal(puzzle) }

  lengths = puzzle.limits.word_length
  @squares.rows.all(row => runs.is_legal_line(row, lengths))
    and every column in 0..@squares.width { runs.is_legal_line(@squares.column(column), lengths) }
}

fn Layout.has_no_stray_letter(self) -> Bool {
  claim if result { @every_letter_is_in_a_word() }

  every row in 0..@squares.height() {
    every column in 0..@squares.width {
      at = Position { row, column }
      not @has_letter(at) or @is_in_word(at, :across) or @is_in_word(at, :down)
    }
  }
}

fn Layout.has_answer(self, answer: Answer) -> Bool {
  claim if result { @is_whole_word(answer) }

  size = answer.letters.size
  every index in -1..=size { @has_letter(answer.position(index)) == (0 <= index < size) }
}

fn Layout.has_no_stray_clue(self, puzzle: Puzzle) -> Bool {
  @squares.positions().filter(at => @squares.get(at) == :clue).all(at => {
    @introduces(at, :across) or @introduces(at, :down) or puzzle.may_be_empty(at)
  })
}

fn Layout.is_within(self, limits: Limits) -> Bool {
  limits.clues.allows(@clues()) and limits.allows_singles(@singles())
}

// What SPEC.md promises of an offered layout.
pub spec fn Layout.keeps_promises(self, puzzle: Puzzle) -> Bool {
  @every_word_is_legal(puzzle)
    and @every_letter_is_in_a_word()
    and @keeps_picture(puzzle)
    and every answer in puzzle.answers { @is_whole_word(answer) }
}

spec fn Layout.every_word_is_legal(self, puzzle: Puzzle) -> Bool {
  lengths = puzzle.limits.word_length
  (every row in @squares.rows { runs.words_are_legal(row, lengths) })
    and every column in 0..@squares.width {
      runs.words_are_legal(@squares.rows.map(row => row[column]), lengths)
    }
}

spec fn Layout.is_letter_at(self, row: Int, column: Int) -> Bool {
  0 <= row < @squares.rows.size
    and 0 <= column < @squares.width
    and @squares.rows[row][column] == :letter
}

spec fn Layout.every_letter_is_in_a_word(self) -> Bool {
  every row in 0..@squares.rows.size {
    every column in 0..@squares.width {
      if @is_letter_at(row, column) {
        @is_letter_at(row, column - 1)
          or @is_letter_at(row, column + 1)
          or @is_letter_at(row - 1, column)
          or @is_letter_at(row + 1, column)
      }
    }
  }
}

spec fn Layout.keeps_picture(self, puzzle: Puzzle) -> Bool {
  @squares.width == puzzle.marks.width
    and @squares.rows.size == puzzle.marks.rows.size
    and every row in 0..@squares.rows.size {
      every column in 0..@squares.width {
        (@squares.rows[row][column] == :picture) == (puzzle.marks.rows[row][column] == :picture)
      }
    }
}

spec fn Layout.is_whole_word(self, answer: Answer) -> Bool {
  every index in -1..=answer.letters.size {
    (0 <= index < answer.letters.size) == match answer.direction {
      :across => @is_letter_at(answer.start.row, answer.start.column + index)
      :down => @is_letter_at(answer.start.row + index, answer.start.column)
    }
  }
}
