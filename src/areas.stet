// The areas that a finished layout's letters fall into. Two letters are in the same area if steps
// up, down, left or right lead from one to the other, over letters alone.
import ./grid { Direction, Grid, Position, Square }

pub fn count(squares: Grid<Square>) -> Size {
  var left = copy squares, found: Size = 0
  for row in 0..squares.height() {
    for column in 0..squares.width {
      at = Position { row, column }
      if left.get(at) != :letter { continue }

      erase_area(edit left, at)
      found += 1
    }
  }

  found
}

fn erase_area(edit left: Grid<Square>, start: Position) {
  var waiting: List<Position> = [start]
  while waiting.pop() is some(at) {
    if left.get(at) != :letter { continue }

    left.set(at, :picture)
    waiting.extend(neighbors(at))
  }
}

fn neighbors(at: Position) -> [Position; 4] {
  [at.moved(:across, -1), at.moved(:across, 1), at.moved(:down, -1), at.moved(:down, 1)]
}
