fn answer(row: Int, column: Int, direction: Direction, word: Str) -> Answer {
  Answer { start: Position { row, column }, direction, letters: word.char_list() }
}

// Five rows of six squares, with a picture at the bottom left, and SOL in the third row.
fn sunny() -> Puzzle {
  var marks = Grid<Mark>(6)
  for _ in 0..5 { marks.add_row(List.filled(6, Mark.open)) }
  marks.set(Position { row: 4, column: 0 }, :picture)

  var sunny = Puzzle(marks, Limits {})
  sunny.add_answer(answer(2, 1, :across, "SOL"))
  sunny
}

test "an answer fixes its letters and the squares at both of its ends" {
  var crossed = sunny()
  crossed.add_answer(answer(1, 2, :down, "ROSA"))
  expect crossed.marks.rows.map(row => row.map(mark => "{mark.symbol}").join(""))
    == ["..?...", ".._...", "?___?.", ".._...", "#._..."]
  expect crossed.letters.get(Position { row: 4, column: 2 }) == 'A'
}

test "an answer that clashes is refused" {
  var refusing = sunny()
  expect refusing.add_answer(answer(0, 4, :across, "HAV")) fails :outside
  expect refusing.add_answer(answer(Int.max_value(), 1, :down, "HAV")) fails :outside
  expect refusing.add_answer(answer(0, 0, :across, "HAV")) fails :no_clue
  expect refusing.add_answer(answer(4, 1, :across, "HAV")) fails :no_clue
  expect refusing.add_answer(answer(2, 2, :across, "OL")) fails :no_clue
  expect refusing.add_answer(answer(3, 0, :down, "IS")) fails :on_picture
  expect refusing.add_answer(answer(2, 1, :across, "SOLA")) fails :on_clue
  expect refusing.add_answer(answer(1, 2, :down, "HAV")) fails :other_letter
  expect refusing.add_answer(answer(2, 1, :across, "SO")) fails :runs_on
}
