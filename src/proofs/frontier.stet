// The proof that a frontier gets past every square of a layout exactly if its words, letters and
// clue squares are legal, and its pieces get past too.
part of frontier

// A layout as the sweep sees it.
pub spec data View { layout: Layout, puzzle: Puzzle }

pub spec fn View.square(self, row: Int, column: Int) -> Square {
  @layout.square(heading(@puzzle), row, column)
}

spec fn View.is_letter(self, row: Int, column: Int) -> Bool { @square(row, column) == :letter }

spec fn View.row(self, row: Int) -> [Square] { @layout.line(heading(@puzzle), row) }

spec fn View.column(self, column: Int) -> [Square] {
  @layout.line(heading(@puzzle).other(), column)
}

// The rules that are the frontier's to apply.
pub spec fn View.is_legal(self) -> Bool {
  opaque
  @layout.every_word_is_legal(@puzzle)
    and @layout.every_letter_is_in_a_word()
    and @layout.every_clue_has_a_purpose(@puzzle)
}

spec fn View.needs_word(self, row: Int, column: Int) -> Bool {
  @square(row, column) == :clue and not route.may_be_empty_at(@puzzle, row, column)
}

spec fn View.has_word_after(self, row: Int, column: Int) -> Bool {
  @is_letter(row, column + 1) and @is_letter(row, column + 2)
}

// Whether the square is a letter in no word, or a clue square without the word that it needs.
spec fn View.is_stray(self, row: Int, column: Int) -> Bool {
  if @is_letter(row, column) {
    not (@is_letter(row, column - 1)
      or @is_letter(row, column + 1)
      or @is_letter(row - 1, column)
      or @is_letter(row + 1, column))
  } else {
    @needs_word(row, column)
      and not @has_word_after(row, column)
      and not (@is_letter(row + 1, column) and @is_letter(row + 2, column))
  }
}

// Whether the column owes a word, once the first `seen` squares of this row are placed.
spec fn View.owes(self, row: Int, column: Int, seen: Int) -> Bool {
  ends_at_once = column + 1 < seen and not @is_letter(row, column + 1)
  ends_after_one = column + 2 < seen and not @is_letter(row, column + 2)
  if @is_letter(row, column) {
    (@needs_word(row - 1, column) and not @has_word_after(row - 1, column))
      or (ends_at_once and not @is_letter(row, column - 1) and not @is_letter(row - 1, column))
  } else {
    @needs_word(row, column) and (ends_at_once or ends_after_one)
  }
}

// Whether this square has to be a letter, to pay the debt of the one above it.
spec fn View.is_owed(self, row: Int, column: Int) -> Bool {
  @owes(row - 1, column, last_column(@puzzle) + 1)
}

spec fn View.has_paid_before(self, end_row: Int, end_column: Int) -> Bool {
  every row in 0..end_row + 1 {
    every column in 0..last_column(@puzzle) + 1 {
      if (row < end_row or column < end_column) and @is_owed(row, column) {
        @is_letter(row, column)
      }
    }
  }
}

spec fn Frontier.has_column(self, view: View, at: Int, row: Int, column: Int) -> Bool {
  @columns.get(at) is some(line)
    and line.run()
      .stands_for(view.column(at), row + Int(at < column), view.puzzle.limits.word_length)
    and line.owes_word
      == if at < column { view.owes(row, at, column) } else { view.is_owed(row, at) }
}

// Whether this is a frontier of the layout just before this square, with no rule broken so far.
pub spec fn Frontier.stands_for(self, view: View, row: Int, column: Int) -> Bool {
  opaque
  lengths = view.puzzle.limits.word_length
  @columns.size == last_column(view.puzzle) + 1
    and (if @pieces is some(tracked) { tracked.width() == @columns.size })
    and (every at in 0..@columns.size { @has_column(view, at, row, column) })
    and @row.run().stands_for(view.row(row), column, lengths)
    and @row.owes_word == view.needs_word(row, column - 1 - Int(view.is_letter(row, column - 1)))
    and view.layout.has_legal_lines(heading(view.puzzle), row, lengths)
    and view.has_paid_before(row, column)
}

pub spec fn Frontier.is_blank(self, width: Int, limits: Limits) -> Bool {
  @row == Line {}
    and @columns.size == width
    and (every line in @columns { line == Line {} })
    and match limits.max_areas {
      some(most) => @pieces is some(tracked) and tracked.is_blank(width, most)
      none => @pieces is none
    }
}

pub spec fn Frontier.has_too_many_areas(self, square: Square, stop: Stop) -> Bool {
  @pieces is some(tracked) and tracked.refuses(square, stop)
}

pub spec fn Frontier.has_pieces_after(self, before: Frontier, square: Square, stop: Stop) -> Bool {
  earlier = before.pieces else return @pieces is none
  @pieces is some(tracked) and tracked.follows(earlier, square, stop)
}

// The frontier after a leg's stops before `end`, and the singles that they reveal.
pub spec fn Frontier.along(
  self,
  first: Square,
  leg: [Stop],
  end: Int,
  limits: Limits,
) -> (Frontier, Int)? {
  decreases end
  claim if result is some((_, singles)) { singles >= 0 }

  if end <= 0 { return (self, 0) }
  (before, singles) = try @along(first, leg, end - 1, limits)
  stop = try leg.get(end - 1)
  square = if end == 1 { first } else { stop.choices[0] }
  if before.after(square, stop, limits) returns some((after, revealed)) {
    return (after, singles + revealed)
  }

  none
}

proof fn stays_refused(before: Frontier, first: Square, leg: [Stop], end: Int, limits: Limits) {
  decreases leg.size - end
  claim if end <= leg.size and before.along(first, leg, end, limits) is none {
    before.along(first, leg, leg.size, limits) is none
  }

  if end < leg.size { stays_refused(before, first, leg, end + 1, limits) }
}

spec fn View.has_size(self) -> Bool {
  @layout.squares.width == @puzzle.marks.width
    and @layout.squares.rows.size == @puzzle.marks.rows.size
}

proof fn lines_cross(view: View, row: Int, column: Int) {
  claim (view.row(row).get(column) else :picture) == view.square(row, column)
  claim (view.column(column).get(row) else :picture) == view.square(row, column)
}

pub proof fn starts(blank: Frontier, view: View) {
  require blank.is_blank(last_column(view.puzzle) + 1, view.puzzle.limits)
  claim blank.stands_for(view, 0, 0)
}

// A legal layout gives the frontier no reason to refuse this square.
proof fn legal_square(view: View, row: Int, column: Int) {
  require view.has_size(), view.is_legal()

  spec lengths = view.puzzle.limits.word_length
  claim runs.words_are_legal(view.row(row), lengths)
  claim runs.words_are_legal(view.column(column), lengths)
  claim if view.is_owed(row, column) { view.is_letter(row, column) }

  unfold view.is_legal()
  layout.words_by_lines(view.layout, view.puzzle)
  cases heading(view.puzzle)
  prove not view.is_stray(row - 1, column) and not view.is_stray(row - 2, column)
}

// By this and the next, the frontier still stands for the layout after one more square, or is right
// to refuse it.
pub proof fn places_letter(before: Frontier, view: View, stop: Stop, row: Int) {
  require view.layout.keeps_marks(view.puzzle), stop.fits(view.puzzle), row == stop.row(view.puzzle)
  require before.stands_for(view, row, stop.column), view.is_letter(row, stop.column)
  claim before.after(:letter, stop, view.puzzle.limits) returns _
  claim if before.after(:letter, stop, view.puzzle.limits) returns outcome {
    match outcome {
      some((after, singles)) => after.stands_for(view, row, stop.column + 1)
        and singles == 0
        and after.has_pieces_after(before, :letter, stop)
      none => not view.is_legal() or before.has_too_many_areas(:letter, stop)
    }
  }

  (column, lengths) = (stop.column, view.puzzle.limits.word_length)
  lines_cross(view, row, column)
  runs.reads_letter(before.row.run(), view.row(row), column, lengths, stop.room_across)
  runs.reads_letter(before.columns[column].run(), view.column(column), row, lengths, stop.room_down)
  if view.is_legal() { legal_square(view, row, column) }
}

pub proof fn places_other(before: Frontier, view: View, stop: Stop, row: Int) {
  require view.has_size(), stop.fits(view.puzzle), row == stop.row(view.puzzle)
  require before.stands_for(view, row, stop.column), not view.is_letter(row, stop.column)

  spec across = heading(view.puzzle)
  claim before.after(view.square(row, stop.column), stop, view.puzzle.limits) returns _
  claim if before.after(view.square(row, stop.column), stop, view.puzzle.limits) returns outcome {
    match outcome {
      some((after, singles)) => after.stands_for(view, row, stop.column + 1)
        and singles
          == Int(view.layout.is_alone(across, row, stop.column - 1))
            + Int(view.layout.is_alone(across.other(), stop.column, row - 1))
        and after.has_pieces_after(before, view.square(row, stop.column), stop)
      none => not view.is_legal() or before.has_too_many_areas(view.square(row, stop.column), stop)
    }
  }

  (column, lengths) = (stop.column, view.puzzle.limits.word_length)
  lines_cross(view, row, column)
  runs.reads_end(before.row.run(), view.row(row), column, lengths)
  runs.reads_end(before.columns[column].run(), view.column(column), row, lengths)
  if view.is_legal() {
    legal_square(view, row, column)
    legal_square(view, row + 1, column - 1)
    runs.legal_around(view.column(column - 1), row + 1, lengths)
  }

  if before.after(view.square(row, column), stop, view.puzzle.limits) is some((after, _)) {
    prove after.has_column(view, column, row, column + 1)
    prove column < 1 or after.has_column(view, column - 1, row, column + 1)
    prove column < 2 or after.has_column(view, column - 2, row, column + 1)
    prove every at in 0..before.columns.size {
      column - 2 <= at <= column or after.columns[at] == before.columns[at]
    }
  }
}

pub proof fn starts_next_row(swept: Frontier, view: View, row: Int) {
  require view.has_size(), row >= 0, swept.stands_for(view, row, last_column(view.puzzle) + 1)
  claim swept.stands_for(view, row + 1, 0)
}

// A stray square would have left a debt in one of the two rows below it.
proof fn paid_square(view: View, row: Int, column: Int) {
  require view.has_size(), view.has_paid_before(last_row(view.puzzle) + 1, 0)
  claim not view.is_stray(row, column)
}

pub proof fn finishes(swept: Frontier, view: View) {
  require view.has_size(), swept.stands_for(view, last_row(view.puzzle) + 1, 0)
  claim view.is_legal()

  unfold view.is_legal()
  layout.words_by_lines(view.layout, view.puzzle)
  prove every row in 0..view.layout.squares.rows.size {
    every column in 0..view.layout.squares.width {
      not view.is_stray(row, column) and not view.is_stray(column, row)
    }
  } by {
    paid_square(view, row, column)
    paid_square(view, column, row)
  }

  cases heading(view.puzzle)
  prove view.layout.every_word_is_legal(view.puzzle)
  prove view.layout.every_letter_is_in_a_word()
  prove view.layout.every_clue_has_a_purpose(view.puzzle)
}
