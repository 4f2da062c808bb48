fn two_by_three() -> Grid<Int> {
  var numbers = Grid<Int>(3)
  numbers.add_row([1, 2, 3])
  numbers.add_row([4, 5, 6])
  numbers
}

test "a grid is read by position, by column and in reading order" {
  numbers = two_by_three()
  expect numbers.get(Position { row: 0, column: 0 }.moved(:across, 2).moved(:down, 1)) == 6
  expect numbers.column(1) == [2, 5]
  expect numbers.positions().filter_map(at => numbers.get(at)) == [1, 2, 3, 4, 5, 6]
}

test "there's nothing outside a grid" {
  (row, column) = each((-1, 0), (0, -1), (2, 0), (0, 3))
  expect two_by_three().get(Position { row, column }) is none
}

test "a mapped grid has the same shape" {
  var mapped = two_by_three().map_positions(at => 10 * at.row + at.column)
  mapped.set(Position { row: 1, column: 0 }, 7)
  expect mapped.rows == [[0, 1, 2], [7, 11, 12]]
}
