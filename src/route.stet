// The order in which the sweep visits the squares.
//
// The sweep's cost grows steeply with the length of a row, and the rules treat across and down
// alike. So a grid that's wider than it's tall is swept on its side, and in the sweep's modules
// "row", "column", "across" and "down" are as the sweep sees them.
import ./grid { Direction, Grid, Position, Square }
import ./puzzle { Puzzle, allows }

pub data Stop {
  position: Position,  // This is the position in the puzzle's own grid.
  column: Size,
  choices: List<Square>,  // These are the one or two things that the square may be.
  room_across: Size,      // At most this many letters can follow directly in the row.
  room_down: Size,
  may_be_empty: Bool,
}

// The route includes a square beyond the end of each row and column. Those count as picture, so
// they end the words that reach the edge.
pub fn plan(puzzle: Puzzle) -> List<Stop> {
  marks = puzzle.marks
  is_upright = marks.width <= marks.height()
  across: Direction = if is_upright { :across } else { :down }
  down: Direction = if is_upright { :down } else { :across }
  rooms_across = rooms(puzzle, across)
  rooms_down = rooms(puzzle, down)

  var stops = List<Stop>()
  for row in 0..=max(marks.width, marks.height()) {
    for column in 0..=min(marks.width, marks.height()) {
      position = Position { row: 0, column: 0 }.moved(down, row).moved(across, column)
      stops.push(Stop {
        position,
        column,
        choices: Square.all.filter(square => allows(puzzle.mark(position), square)),
        room_across: rooms_across.get(position) else 0,
        room_down: rooms_down.get(position) else 0,
        may_be_empty: puzzle.may_be_empty(position),
      })
    }
  }

  stops
}

// Returns, for each square, how many squares in a row after it may hold letters.
fn rooms(puzzle: Puzzle, direction: Direction) -> Grid<Size> {
  var found: Grid<Size> = puzzle.marks.map_positions(_ => 0)
  for at in reverse found.positions() {
    next = at.moved(direction, 1)
    if found.get(next) is some(room) and allows(puzzle.mark(next), :letter) {
      found.set(at, room + 1)
    }
  }

  found
}
