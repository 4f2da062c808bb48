import ./helpers { layout_of }

fn areas_in(layout: Str) -> Int { count(layout_of(layout).squares) }

test "a layout with no letters has no areas" { expect areas_in(each("#", "?#|??")) == 0 }

test "clue squares and the picture both part areas" { expect areas_in("__?__#_") == 3 }

test "touching at a corner isn't enough" { expect areas_in(each("_?|?_", "#_|_#")) == 2 }

test "arms that meet anywhere are one area, and so is a ring" {
  expect areas_in(each("_#_|_#_|___", "___|_#_|_#_", "___|##_|___", "___|_#_|___")) == 1
}

test "an island in a ring is an area of its own" {
  expect areas_in("_____|_???_|_?_?_|_???_|_____") == 2
}
