// The order in which the sweep visits the squares.
//
// The sweep's cost grows steeply with the number of columns that have open squares, and the rules
// treat across and down alike. So a grid is swept on its side if that's cheaper, and in the sweep's
// modules "row", "column", "across" and "down" are as the sweep sees them.
//
// The route has a *stop* for each square, and a *stop index* numbers those from 0. A *leg* is a
// stop, and those directly after it in its row that leave no choice. The sweep takes a whole leg at
// once, so that the picture and the fixed squares cost little. A *step* numbers the legs from 0.
import ./grid { Direction, Grid, Position, Square }
import ./puzzle { Mark, Puzzle, allows }

part proofs/route

pub data Stop {
  position: Position,  // This is the position in the puzzle's own grid.
  column: Size,
  choices: List<Square>,  // These are the one or two things that the square may be.
  room_across: Size,      // At most this many letters can follow directly in the row.
  room_down: Size,
  may_be_empty: Bool,
  stops_left: Size,  // This many stops come after this one.
} where choices is [_] or (choices is [first, second] and first != second)

// Whether the sweep goes through the puzzle's own rows in turn, and not its columns. It takes the
// shorter lines, unless the longer ones are clearly cheaper.
pub fn goes_by_rows(puzzle: Puzzle) -> Bool {
  marks = puzzle.marks
  by_rows = rough_cost(marks.rows)
  by_columns = rough_cost(List.filled_by(marks.width, column => marks.column(column)))
  if marks.width <= marks.height() {
    not is_clearly_less(by_columns, by_rows)
  } else {
    is_clearly_less(by_rows, by_columns)
  }
}

// Estimates the most frontiers that a sweep of these rows has at once. A column's run of letters
// may begin after its last fixed clue square or picture, or after any open square since then.
fn rough_cost(rows: [List<Mark>]) -> F64 {
  var beginnings = List.filled(rows.first()?.size else 0, 1.0), most = 1.0
  for row in rows {
    var frontiers = 1.0
    for column, mark in row {
      match mark {
        :open => beginnings[column] += 1.0
        :clue | :picture => beginnings[column] = 1.0
        :letter => {}
      }

      frontiers *= beginnings[column]
    }

    most = max(most, frontiers)
  }

  most
}

// A smaller ratio than this is within the estimate's error.
const clear_ratio = 3.0

// A sweep that costs no more than this is over at once.
const trivial_cost = 10_000.0

fn is_clearly_less(cost: F64, other: F64) -> Bool { max(clear_ratio * cost, trivial_cost) < other }

// The route includes a square beyond the end of each row and column. Those count as picture, so
// they end the words that reach the edge.
pub fn plan(puzzle: Puzzle) -> List<Stop> {
  claim is_route(result, puzzle)

  marks = puzzle.marks
  is_upright = goes_by_rows(puzzle)
  across: Direction = if is_upright { :across } else { :down }
  down: Direction = if is_upright { :down } else { :across }
  rooms_across = rooms(puzzle, across)
  rooms_down = rooms(puzzle, down)
  rows = 1 + if is_upright { marks.height() } else { marks.width }
  columns = 1 + if is_upright { marks.width } else { marks.height() }

  var stops = List<Stop>()
  for row in 0..rows {
    invariant stops.size == stop_index_at(puzzle, row, 0) and begins_route(stops, puzzle)

    for column in 0..columns {
      invariant stops.size == stop_index_at(puzzle, row, column) and begins_route(stops, puzzle)

      position = Position { row: 0, column: 0 }.moved(down, row).moved(across, column)
      stops.push(Stop {
        position,
        column,
        choices: Square.all.filter(square => allows(puzzle.mark(position), square)),
        room_across: rooms_across.get(position) else 0,
        room_down: rooms_down.get(position) else 0,
        may_be_empty: puzzle.may_be_empty(position),
        stops_left: rows * columns - stops.size - 1,
      })
    }
  }

  stops
}

// A stop reveals up to two singles, and a leg's have to fit in a byte, which keeps links small.
const longest_leg = 127

// Returns the stop index at which each leg starts, and then the number of stops.
pub fn leg_starts(stops: [Stop]) -> List<Size> {
  claim are_leg_starts(result, stops)

  var starts = List<Size>()
  for stop_index, stop in stops {
    if stop_index == 0 or stop.column % longest_leg == 0 or stop.choices.size > 1 {
      starts.push(stop_index)
    }
  }

  starts + [stops.size]
}

// Returns, for each square, how many squares in a row after it may hold letters.
fn rooms(puzzle: Puzzle, direction: Direction) -> Grid<Size> {
  claim are_rooms_from(result, puzzle, direction, 0, 0)

  var found: Grid<Size> = puzzle.marks.map_positions(_ => 0)
  for row in reverse 0..found.height() {
    // The rows below this one are done.
    invariant are_rooms_from(found, puzzle, direction, row, 0)

    for column in reverse 0..found.width {
      invariant are_rooms_from(found, puzzle, direction, row, column)

      at = Position { row, column }
      next = at.moved(direction, 1)
      room = if allows(puzzle.mark(next), :letter) {
        found.rows[next.row][next.column] + 1
      } else {
        0
      }

      found.set(at, room)
    }
  }

  found
}
