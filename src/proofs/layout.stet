// The promises again, for one who reads a layout by lines in either direction. Here a "row" is a
// line in the direction `heading`, and a "column" is one that crosses it.
part of layout

pub spec fn Layout.square(self, heading: Direction, row: Int, column: Int) -> Square {
  @squares.along(heading, row, column) else :picture
}

pub spec fn Layout.is_letter(self, heading: Direction, row: Int, column: Int) -> Bool {
  @square(heading, row, column) == :letter
}

pub spec fn Layout.line(self, heading: Direction, row: Int) -> [Square] {
  claim result.size == @squares.extent(heading)
  claim every column, square in result { square == @square(heading, row, column) }

  range_list(0, @squares.extent(heading)).map(column => @square(heading, row, column))
}

pub spec fn Layout.has_legal_lines(self, heading: Direction, count: Int, lengths: Bounds) -> Bool {
  every row in 0..count { runs.words_are_legal(@line(heading, row), lengths) }
}

// Whether the square is a letter with no other beside it in its row.
pub spec fn Layout.is_alone(self, heading: Direction, row: Int, column: Int) -> Bool {
  @is_letter(heading, row, column)
    and not @is_letter(heading, row, column - 1)
    and not @is_letter(heading, row, column + 1)
}

pub spec type Counted = clues | singles

// What a square adds to a total. A letter that's in some word is alone in one direction at most.
pub spec fn Layout.share(self, counted: Counted, heading: Direction, row: Int, column: Int) -> Int {
  match counted {
    :clues => Int(@square(heading, row, column) == :clue)
    :singles => Int(@is_alone(heading, row, column)) + Int(@is_alone(heading.other(), column, row))
  }
}

pub spec fn Layout.row_total(
  self,
  counted: Counted,
  heading: Direction,
  row: Int,
  end: Int,
) -> Int {
  range_list(0, end).sum(column => @share(counted, heading, row, column))
}

pub spec fn Layout.total(self, counted: Counted, heading: Direction, rows: Int) -> Int {
  range_list(0, rows).sum(row => @row_total(counted, heading, row, @squares.extent(heading)))
}

pub proof fn words_by_lines(layout: Layout, puzzle: Puzzle) {
  spec lengths = puzzle.limits.word_length
  claim layout.every_word_is_legal(puzzle)
    == (layout.has_legal_lines(:across, layout.squares.rows.size, lengths)
      and layout.has_legal_lines(:down, layout.squares.width, lengths))

  prove every row, squares in layout.squares.rows { layout.line(:across, row) == squares }
  prove every column in 0..layout.squares.width {
    layout.line(:down, column) == layout.squares.rows.map(row => row[column])
  }
}

proof fn totals_either_way(layout: Layout, counted: Counted) {
  claim layout.total(counted, :across, layout.squares.rows.size)
    == layout.total(counted, :down, layout.squares.width)

  (rows, columns) = (range_list(0, layout.squares.rows.size), range_list(0, layout.squares.width))
  sum_by_rows_or_columns(
    rows,
    columns,
    (row, column) => layout.share(counted, :across, row, column),
    row => layout.row_total(counted, :across, row, layout.squares.width),
    column => layout.row_total(counted, :down, column, layout.squares.rows.size),
  )
}

pub proof fn Layout.totals_by_lines(self, heading: Direction) {
  spec rows = @squares.extent(heading.other())
  claim @total(:clues, heading, rows) == @clue_total()
  claim if @every_letter_is_in_a_word() { @total(:singles, heading, rows) == @single_total() }

  totals_either_way(self, :clues)
  totals_either_way(self, :singles)
  prove every row, squares in @squares.rows {
    @row_total(:clues, :across, row, @squares.width) == squares.count_of(:clue)
  }

  if @every_letter_is_in_a_word() {
    prove every row in 0..@squares.rows.size {
      @row_total(:singles, :across, row, @squares.width)
        == range_list(0, @squares.width).count(column => @words_through(row, column) == 1)
    }
  }
}

// A legal layout's word has a clue square before it and an allowed length, and fits the marks.
pub proof fn word_fits_marks(layout: Layout, puzzle: Puzzle, answer: Answer) {
  claim if layout.keeps_promises(puzzle) and layout.is_whole_word(answer) {
    puzzle.has_room_for(answer) and puzzle.limits.word_length.includes(answer.letters.size)
  }

  if layout.keeps_promises(puzzle) and layout.is_whole_word(answer) {
    (heading, at) = (answer.direction, answer.start)
    (row, start) = heading.orient(at.row, at.column)
    end = start + answer.letters.size
    prove every column in start - 1..=end {
      layout.is_letter(heading, row, column) == (start <= column < end)
    }

    prove layout.is_letter(heading, row, start) and layout.is_letter(heading, row, end - 1)
    words_by_lines(layout, puzzle)
    prove runs.is_word(layout.line(heading, row), start, end)
    prove layout.square(heading, row, start - 1) == :clue
  }
}
