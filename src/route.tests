import ./helpers { puzzle_of }

test "the sweep's rows run along the grid's shorter side" {
  stops = plan(puzzle_of(each("..|..|..", "...|...")))
  expect stops.map(stop => stop.column) == [0, 1, 2, 0, 1, 2, 0, 1, 2, 0, 1, 2]
}

test "a word's room ends at the picture, a fixed clue square or the edge" {
  stops = plan(puzzle_of("._.#..?..")).filter(stop => stop.column == 0)
  expect stops.map(stop => stop.room_down) == [2, 1, 0, 2, 1, 0, 2, 1, 0, 0]
}
