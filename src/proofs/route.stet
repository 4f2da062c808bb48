// What makes a list of stops a puzzle's route.
part of route

// The direction, in the puzzle's own grid, in which the sweep's rows run. The proofs hold for
// either.
pub spec fn heading(puzzle: Puzzle) -> Direction {
  opaque
  if goes_by_rows(puzzle) returns by_rows {
    if by_rows { return :across }
  }

  :down
}

// The row and the column in which the sweep sees this position of the puzzle's own grid.
pub spec fn as_swept(puzzle: Puzzle, at: Position) -> (Int, Int) {
  heading(puzzle).orient(at.row, at.column)
}

// The last row and the last column are the ones beyond the edge.
pub spec fn last_row(puzzle: Puzzle) -> Int { puzzle.marks.extent(heading(puzzle).other()) }

pub spec fn last_column(puzzle: Puzzle) -> Int { puzzle.marks.extent(heading(puzzle)) }

pub spec fn stop_index_at(puzzle: Puzzle, row: Int, column: Int) -> Int {
  row * (last_column(puzzle) + 1) + column
}

pub spec fn mark_at(puzzle: Puzzle, row: Int, column: Int) -> Mark {
  puzzle.marks.along(heading(puzzle), row, column) else :picture
}

pub spec fn may_be_empty_at(puzzle: Puzzle, row: Int, column: Int) -> Bool {
  puzzle.limits.empty_clues == :anywhere
    or (mark_at(puzzle, row - 1, column) == :picture
      and mark_at(puzzle, row, column - 1) == :picture)
}

pub spec fn Stop.row(self, puzzle: Puzzle) -> Int { as_swept(puzzle, @position).0 }

// Whether the stop is in the grid or just beyond it, and all that it says of its square is true.
pub spec fn Stop.fits(self, puzzle: Puzzle) -> Bool {
  (row, column) = as_swept(puzzle, @position)
  0 <= row <= last_row(puzzle)
    and @column <= last_column(puzzle)
    and @column == column
    and (every square: Square {
      @choices.has(square) == allows(mark_at(puzzle, row, @column), square)
    })
    and not allows(mark_at(puzzle, row, @column + @room_across + 1), :letter)
    and not allows(mark_at(puzzle, row + @room_down + 1, @column), :letter)
    and @may_be_empty == may_be_empty_at(puzzle, row, @column)
}

spec fn begins_route(stops: [Stop], puzzle: Puzzle) -> Bool {
  every stop_index, stop in stops {
    stop.fits(puzzle)
      and stop_index == stop_index_at(puzzle, stop.row(puzzle), stop.column)
      and stop_index + 1 + stop.stops_left == stop_index_at(puzzle, last_row(puzzle) + 1, 0)
  }
}

pub spec fn is_route(stops: [Stop], puzzle: Puzzle) -> Bool {
  begins_route(stops, puzzle) and stops.size == stop_index_at(puzzle, last_row(puzzle) + 1, 0)
}

// Whether no letter can come directly after the room of this square, or of any later one.
spec fn are_rooms_from(
  found: Grid<Size>,
  puzzle: Puzzle,
  direction: Direction,
  first_row: Int,
  first_column: Int,
) -> Bool {
  found.width == puzzle.marks.width
    and found.rows.size == puzzle.marks.rows.size
    and every row in 0..found.rows.size {
      every column in 0..found.width {
        (line, index) = direction.orient(row, column)
        beyond = puzzle.marks.along(direction, line, index + found.rows[row][column] + 1)
        (row, column) < (first_row, first_column) or not allows(beyond else :picture, :letter)
      }
    }
}

pub proof fn visits(stops: [Stop], puzzle: Puzzle, row: Int, column: Int) {
  require is_route(stops, puzzle), 0 <= row <= last_row(puzzle), 0 <= column <= last_column(puzzle)

  spec stop_index = stop_index_at(puzzle, row, column)
  claim 0 <= stop_index < stops.size
    and stops[stop_index].row(puzzle) == row
    and stops[stop_index].column == column
}

pub spec fn are_leg_starts(starts: [Size], stops: [Stop]) -> Bool {
  starts.first() == 0
    and starts.last() == stops.size
    and (every later, start in starts {
      every earlier in 0..later { starts[earlier] < start }
    })
    and every stop_index, stop in stops { stop.choices.size == 1 or starts.has(stop_index) }
}

// The clue squares at a leg's stops before `end`, apart from its first.
pub spec fn fixed_clues(leg: [Stop], end: Int) -> Int {
  if 1 <= end <= leg.size { leg[1..end].count(stop => stop.choices is [:clue]) } else { 0 }
}
