import ./helpers { puzzle_of }
import ./model { Case }

test "the sweep's rows run along the grid's shorter side" {
  stops = plan(puzzle_of(each("..|..|..", "...|...")))
  expect stops.map(stop => stop.column) == [0, 1, 2, 0, 1, 2, 0, 1, 2, 0, 1, 2]
}

test "a word's room ends at the picture, a fixed clue square or the edge" {
  stops = plan(puzzle_of("._.#..?..")).filter(stop => stop.column == 0)
  expect stops.map(stop => stop.room_down) == [2, 1, 0, 2, 1, 0, 2, 1, 0, 0]
}

fn goes_by_rows_on(page: Case) -> Bool { goes_by_rows(puzzle_of(page.file())) }

test "the sweep goes along a strip, unless there are several and it's cheaper to take them in turn" {
  (strip, picture) = (List.filled(5, ".".repeat(12)), List.filled(1, "#".repeat(12)))
  one = Case { marks: strip }.framed(15, 0, 0, 0)
  expect not goes_by_rows_on(one) and goes_by_rows_on(one.swapped())

  two = Case { marks: strip + picture + strip }.framed(9, 0, 0, 0)
  expect goes_by_rows_on(two) and not goes_by_rows_on(two.swapped())
}

test "a leg starts at each open square and each row, and is never too long for its singles" {
  expect leg_starts(plan(puzzle_of("#.?|___|..#"))) == [0, 1, 4, 8, 9, 12, 16]

  starts = leg_starts(plan(puzzle_of("{"#".repeat(130)}|".repeat(130))))
  expect starts[..4] == [0, 127, 131, 258]
}
