import ./helpers { layout_of, puzzle_of }

fn fits(layout: Str, puzzle: Str) -> Bool { layout_of(layout).is_legal(puzzle_of(puzzle)) }

test "clue squares and singles are counted" {
  crossing = layout_of("#??#|?___|?__#|#_##")
  expect crossing.clues() == 4 and crossing.singles() == 2
}

test "each word needs a clue square and an allowed length" {
  expect fits("#??|?__|?__", "#..|...|...")
  expect not fits("#??|?__|?__", "length 3..|#..|...|...")
  expect not fits("#??|?__|#__", "#..|...|#..")
  expect not fits("#?#|?__|?__", "#.#|...|...")
}

test "each letter needs a word" { expect not fits("?__#_", "...#.") }

test "a clue square needs a word, unless the puzzle says otherwise" {
  expect not fits("?__?", "....")
  expect fits("?__?", "empty-clues anywhere|....")
}

test "a clue square may be empty in a corner of the grid or the picture" {
  expect fits("???|?__|?__", "...|...|...")
  expect fits("####|#???|#?__|#?__", "####|#...|#...|#...")
  expect not fits("????|??__|??__", "....|....|....")
}

test "the picture and the marked squares stay where they are" {
  expect fits("?__#", "...#")
  expect not fits(each("#?__", "?___", "?__", "?__#|####"), "...#")
  expect not fits("?_____", "...?..")
  expect not fits("?__?__", "..._..")
}

test "a fixed answer neither moves nor grows" {
  expect fits("?__?___", "across 1 2 IS|.......")
  expect not fits(each("?___?__", "?______"), "across 1 2 IS|.......")
}

test "the limits on clue squares and singles include their ends" {
  expect fits("?__?__", "clues 2|max-singles 4|......")
  expect not fits("?__?__", each("clues ..1|......", "clues 3..|......", "max-singles 3|......"))
}

test "the limit on areas includes its end" {
  expect fits("?__?__", "max-areas 2|......") and not fits("?__?__", "max-areas 1|......")
  expect fits("?#", "max-areas 1|.#")
}
