// A path is the first square of each of a route's first legs. This relates paths to layouts, so
// that the proofs about the diagram and the census only have to deal with paths.
import ../frontier { Frontier, View }
import ../grid { Direction, Grid, Position, Square }
import ../layout { Layout, all_agree, lists_legal_layouts }
import ../pieces
import ../puzzle { Answer, Limits, Puzzle, allows, marked_square }
import ../route { Stop, heading, last_column, last_row }
import ./trace { Trace }

part legs, listing

// A puzzle, its route, and the frontier before the first stop.
pub spec data Course { puzzle: Puzzle, stops: List<Stop>, leg_starts: List<Size>, start: Frontier }

pub spec fn Course.is_valid(self) -> Bool {
  opaque
  route.is_route(@stops, @puzzle)
    and route.are_leg_starts(@leg_starts, @stops)
    and @start.is_blank(last_column(@puzzle) + 1, @puzzle.limits)
}

pub spec data Progress { frontier: Frontier, clues: Int = 0, singles: Int = 0 }

// Takes one frontier past a square for each of the first stops. It's none if one is refused.
spec fn Course.sweep_stops(self, squares: [Square]) -> Progress? {
  claim if result is some(swept) { swept.clues >= 0 and swept.singles >= 0 }

  square = squares.last() else return Progress { frontier: @start }
  before = try @sweep_stops(squares[..squares.size - 1])
  stop = try @stops.get(squares.size - 1)
  if not stop.choices.has(square) { return none }

  if before.frontier.after(square, stop, @puzzle.limits) returns some((after, singles)) {
    clues = before.clues + Int(square == :clue)
    return Progress { frontier: after, clues, singles: before.singles + singles }
  }

  none
}

spec fn Course.squares_of(self, layout: Layout) -> [Square] {
  @stops.map(stop => layout.square(heading(@puzzle), stop.row(@puzzle), stop.column))
}

// How many of a row's first letters are alone in their columns. The next row reveals those.
spec fn hidden_singles(layout: Layout, across: Direction, row: Int, end: Int) -> Int {
  range_list(0, end).count(column => layout.is_alone(across.other(), column, row))
}

// Whether the totals are those of the squares before this one, but for singles that don't show yet.
spec fn Progress.has_totals_at(
  self,
  layout: Layout,
  across: Direction,
  row: Int,
  column: Int,
) -> Bool {
  hidden = Int(layout.is_alone(across, row, column - 1))
    + hidden_singles(layout, across, row, column)
    + hidden_singles(layout, across, row - 1, layout.squares.extent(across))
    - hidden_singles(layout, across, row - 1, column)

  @clues == layout.total(:clues, across, row) + layout.row_total(:clues, across, row, column)
    and @singles + hidden
      == layout.total(:singles, across, row) + layout.row_total(:singles, across, row, column)
}

spec fn Progress.is_at(self, view: View, row: Int, column: Int) -> Bool {
  @frontier.stands_for(view, row, column)
    and @has_totals_at(view.layout, heading(view.puzzle), row, column)
}

spec fn Course.trace_of(self, layout: Layout) -> Trace {
  Trace { squares: layout.squares, puzzle: @puzzle, stops: @stops }
}

// Whether the frontier has the layout's pieces, or else areas aren't limited.
spec fn Progress.has_pieces_at(self, traced: Trace, stop_index: Int, column: Int) -> Bool {
  most = traced.puzzle.limits.max_areas else return @frontier.pieces is none
  @frontier.pieces is some(tracked) and tracked.stands_for(traced, most, stop_index, column)
}

// Whether the sweep of a layout gets to this square as it should, or has been right to refuse it.
spec fn Course.is_right_at(self, layout: Layout, row: Int, column: Int) -> Bool {
  view = View { layout, puzzle: @puzzle }
  stop_index = route.stop_index_at(@puzzle, row, column)
  0 <= stop_index <= @stops.size and match @sweep_stops(@squares_of(layout)[..stop_index]) {
    some(swept) =>
      swept.is_at(view, row, column) and swept.has_pieces_at(@trace_of(layout), stop_index, column)
    none => not (view.is_legal() and layout.keeps_area_limit(@puzzle.limits))
  }
}

proof fn adds_square(
  before: Progress,
  after: Progress,
  layout: Layout,
  across: Direction,
  row: Int,
  column: Int,
) {
  require column >= 0, before.has_totals_at(layout, across, row, column)
  claim if after.clues == before.clues + Int(layout.square(across, row, column) == :clue)
      and after.singles
        == before.singles
          + Int(layout.is_alone(across, row, column - 1))
          + Int(layout.is_alone(across.other(), column, row - 1)) {
    after.has_totals_at(layout, across, row, column + 1)
  }
}

proof fn sweeps_square(course: Course, layout: Layout, row: Int, column: Int) {
  require route.is_route(course.stops, course.puzzle), layout.keeps_marks(course.puzzle)
  require 0 <= row <= last_row(course.puzzle), 0 <= column <= last_column(course.puzzle)
  require course.is_right_at(layout, row, column)
  claim course.is_right_at(layout, row, column + 1)

  view = View { layout, puzzle: course.puzzle }
  (squares, stop_index) =
    (course.squares_of(layout), route.stop_index_at(course.puzzle, row, column))
  route.visits(course.stops, course.puzzle, row, column)
  prove course.stops[stop_index].choices.has(squares[stop_index])
  if course.sweep_stops(squares[..stop_index]) is some(before) {
    if squares[stop_index] == :letter {
      frontier.places_letter(before.frontier, view, course.stops[stop_index], row)
    } else {
      frontier.places_other(before.frontier, view, course.stops[stop_index], row)
    }

    if before.frontier.pieces is some(tracked) and course.puzzle.limits.max_areas is some(most) {
      course.trace_of(layout).has_stop(stop_index)
      pieces.places(tracked, course.trace_of(layout), most, squares[stop_index], stop_index)
    }

    if course.sweep_stops(squares[..stop_index + 1]) is some(after) {
      adds_square(before, after, layout, heading(course.puzzle), row, column)
      prove after.has_totals_at(layout, heading(course.puzzle), row, column + 1)
    }
  }
}

proof fn adds_row(swept: Progress, layout: Layout, across: Direction, row: Int) {
  spec columns = layout.squares.extent(across)

  require row >= 0, swept.has_totals_at(layout, across, row, columns + 1)

  claim swept.has_totals_at(layout, across, row + 1, 0)

  // The square beyond the edge adds nothing.
  prove hidden_singles(layout, across, row, columns + 1)
      == hidden_singles(layout, across, row, columns)
    and hidden_singles(layout, across, row - 1, columns + 1)
      == hidden_singles(layout, across, row - 1, columns)
}

proof fn sweeps_to_next_row(course: Course, layout: Layout, row: Int) {
  require layout.keeps_marks(course.puzzle), row >= 0
  require course.is_right_at(layout, row, last_column(course.puzzle) + 1)
  claim course.is_right_at(layout, row + 1, 0)

  stop_index = route.stop_index_at(course.puzzle, row + 1, 0)
  if course.sweep_stops(course.squares_of(layout)[..stop_index]) is some(swept) {
    frontier.starts_next_row(swept.frontier, View { layout, puzzle: course.puzzle }, row)
    adds_row(swept, layout, heading(course.puzzle), row)
    if swept.frontier.pieces is some(tracked) and course.puzzle.limits.max_areas is some(most) {
      pieces.starts_next_row(tracked, course.trace_of(layout), most, stop_index)
    }
  }
}

proof fn sweeps_to(course: Course, layout: Layout, row: Int, column: Int) {
  require course.is_valid(), layout.keeps_marks(course.puzzle)
  require 0 <= row <= last_row(course.puzzle) + Int(column == 0),
    0 <= column <= last_column(course.puzzle) + 1
  decreases (row, column)
  claim course.is_right_at(layout, row, column)

  if column > 0 {
    sweeps_to(course, layout, row, column - 1)
    sweeps_square(course, layout, row, column - 1)
  } else {
    if row > 0 {
      sweeps_to(course, layout, row - 1, last_column(course.puzzle) + 1)
      sweeps_to_next_row(course, layout, row - 1)
    } else {
      frontier.starts(course.start, View { layout, puzzle: course.puzzle })
    }
  }
}

proof fn final_totals(end: Progress, layout: Layout, across: Direction) {
  spec rows = layout.squares.extent(across.other())

  require end.has_totals_at(layout, across, rows + 1, 0), layout.every_letter_is_in_a_word()

  claim end.clues == layout.clue_total() and end.singles == layout.single_total()

  columns = layout.squares.extent(across)
  layout.totals_by_lines(across)
  prove hidden_singles(layout, across, rows, columns) == 0
  prove layout.row_total(:clues, across, rows, columns) == 0
  prove layout.row_total(:singles, across, rows, columns) == 0
}

// The sweep only sees an answer by its marks, and that's enough.
proof fn marks_keep_answer(layout: Layout, puzzle: Puzzle, answer: Answer) {
  require layout.keeps_marks(puzzle), puzzle.answers.has(answer)
  claim layout.is_whole_word(answer)

  prove every index in -1..=answer.letters.size {
    at = answer.position(index)
    answer.index_of(at) == index
      and (0 <= index < answer.letters.size) == layout.is_letter(:across, at.row, at.column)
  }
}

pub proof fn accepts_legal_layouts(course: Course, layout: Layout) {
  require course.is_valid(), layout.keeps_marks(course.puzzle)
  claim course.accepts(course.path_of(layout)) == layout.keeps_promises(course.puzzle)
  claim if course.sweep(course.path_of(layout)) is some(end) {
    end.clues == layout.clue_total() and end.singles == layout.single_total()
  }

  (view, path) = (View { layout, puzzle: course.puzzle }, course.path_of(layout))
  sweeps_to(course, layout, last_row(course.puzzle) + 1, 0)
  sweeps_legs(course, layout, course.leg_count())
  if course.sweep(path) is some(end) {
    frontier.finishes(end.frontier, view)
    final_totals(end, layout, heading(course.puzzle))
    if end.frontier.pieces is some(tracked) and course.puzzle.limits.max_areas is some(most) {
      pieces.finishes(tracked, course.trace_of(layout), most)
    }

    prove every answer in course.puzzle.answers { layout.is_whole_word(answer) } by {
      marks_keep_answer(layout, course.puzzle, answer)
    }
  }
}
