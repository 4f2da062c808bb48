// Rectangles of squares, and ways to move around in them.

// What a square is in a finished layout.
pub type Square = picture | clue | letter

pub type Direction = across | down

pub spec fn Direction.other(self) -> Direction {
  if self == :across { :down } else { :across }
}

// Turns a row and a column into the number of a line that runs in this direction, and an index in
// that line. It also turns those back, since all it does is swap them if the direction is down.
pub spec fn Direction.orient(self, row: Int, column: Int) -> (Int, Int) {
  if self == :across { (row, column) } else { (column, row) }
}

// Rows and columns count from 0. A position may be outside the grid.
pub data Position { row: Int, column: Int }

pub fn Position.moved(self, direction: Direction, distance: Int) -> Position {
  match direction {
    :across => Position { row: @row, column: @column + distance }
    :down => Position { row: @row + distance, column: @column }
  }
}

pub type Grid<T> { pub readonly width: Size, pub readonly rows: List<List<T>> }
  claim every row in @rows { row.size == @width }

pub fn Grid.new<T>(width: Size) -> Grid<T> { Grid { width, rows: [] } }

pub fn Grid.add_row(edit self, take row: List<T>) {
  require row.size == @width

  @rows.push(row)
}

pub fn Grid.height(self) -> Size { @rows.size }

pub fn Grid.contains(self, at: Position) -> Bool {
  0 <= at.row < @height() and 0 <= at.column < @width
}

// Returns none outside the grid.
pub fn Grid.get<T: Copy>(self, at: Position) -> T? {
  if @contains(at) { @rows[at.row][at.column] } else { none }
}

// The item at `index` in the row or the column numbered `line`. It's none outside the grid.
pub spec fn Grid.along<T: Copy>(self, direction: Direction, line: Int, index: Int) -> T? {
  (row, column) = direction.orient(line, index)
  if 0 <= row < @rows.size and 0 <= column < @width { @rows[row][column] } else { none }
}

// The number of squares in each line that runs in this direction.
pub spec fn Grid.extent(self, direction: Direction) -> Int {
  if direction == :across { @width } else { @rows.size }
}

pub fn Grid.set(edit self, at: Position, take value: T) {
  require @contains(at)

  @rows[at.row][at.column] = value
}

pub fn Grid.column<T: Copy>(self, column: Int) -> List<T> {
  require 0 <= column < @width

  @rows.map(row => row[column])
}

// Returns every position, in reading order.
pub fn Grid.positions(self) -> List<Position> {
  var positions = List<Position>()
  for row in 0..@height() {
    for column in 0..@width { positions.push(Position { row, column }) }
  }

  positions
}

// Returns a grid of the same shape, which has `value_at(position)` at each position.
pub fn Grid.map_positions<T, U>(self, value_at: fn(Position) -> U) -> Grid<U> {
  claim result.width == @width and result.rows.size == @rows.size

  var mapped = Grid<U>(@width)
  for row in 0..@height() {
    mapped.add_row(List.filled_by(@width, column => value_at(Position { row, column })))
  }

  mapped
}

// The same for a proof, by row and column.
pub spec fn Grid.tabulated<T, U>(self, value_at: fn(Int, Int) -> U) -> Grid<U> {
  rows =
    range_list(0, @rows.size).map(row => range_list(0, @width).map(column => value_at(row, column)))
  Grid { width: @width, rows }
}
