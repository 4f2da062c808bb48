const every_part = """
  // Midsummer
  down 2 4 ås
  length 2..5
  clues ..9
  max-singles 6  // fairly tight
  empty-clues anywhere

  # # . .
  .?_.
  ....
  """

test "every part of the format is read" {
  parsed = parse(each(every_part, "\u{feff}" + every_part.replace("\n", "\r\n")))
  expect parsed.limits == Limits {
    word_length: Bounds { least: 2, most: 5 },
    clues: Bounds { most: 9 },
    max_singles: 6,
    empty_clues: :anywhere,
  }

  expect parsed.marks.rows == [
    [:picture, :picture, :open, :clue],
    [:open, :clue, :letter, :letter],
    [:open, :open, :open, :letter],
  ]
  expect parsed.answers
    == [Answer { start: Position { row: 1, column: 3 }, direction: :down, letters: ['Å', 'S'] }]
}

test "a carriage return alone ends a row, and a comment" {
  expect parse("...\r...\r...\r").marks.height() == 3
  expect parse("....... // a strip\rlength 3\r").limits.word_length == Bounds.exactly(3)
}

test "a grid alone has no limits" { expect parse("..\n..").limits == Limits {} }

test "a letter and its accent take one square" {
  expect parse("...\nacross 1 2 a\u{30a}s").answers[0].letters == ['Å', 'S']
}

fn complaint(text: Str) -> Text {
  _ = parse(text) catch mistake { return "{mistake.line_number else 0}: {mistake.message}" }
  "accepted"
}

test "a mistake is reported with its line" {
  expect complaint("length 3") == "0: the puzzle has no grid"
  expect complaint("..\n\n...") == "3: this row's width is 3, but the first row's is 2"
  expect complaint(".ö") == "1: a square is one of . # ? _ and not 'ö'"
  expect complaint("lenght 3").starts_with("1: expected a row of the grid, across,")
  expect complaint("length 7..3").starts_with("1: length takes a range")
  expect complaint("clues 3 7").starts_with("1: clues takes a range")
  expect complaint("clues 3\nclues 4") == "2: clues is given twice"
  expect complaint("max-singles -1") == "1: max-singles takes a number, 0 or more"
  expect complaint("empty-clues") == "1: empty-clues takes corners or anywhere"
  expect complaint("down 1 SOL") == "1: down takes a row, a column and a word"
  expect complaint("down 0 1 SOL") == "1: rows and columns are numbers that count from 1"
  expect complaint("down 1 1 Ö") == "1: an answer has two or more letters, and nothing else"
  expect complaint("down 1 1 A#") == "1: an answer has two or more letters, and nothing else"
  expect complaint("across 1 2 SOL\n...") == "1: this answer doesn't fit in the grid"
}

test "max-areas takes any whole number from 1 up, once" {
  expect parse("..\nmax-areas 2").limits == Limits { max_areas: 2 }
  expect complaint("..\nmax-areas 99999999999999999999999") == "accepted"
  expect complaint("max-areas 1\n..\nmax-areas 1") == "3: max-areas is given twice"

  value = each("", "0", "00", "-1", "+1", "1.5", "1..2", "1 2", "one")
  expect complaint("..\nmax-areas {value}") == "2: max-areas takes a whole number, 1 or more"
}

// These are all the ways in which Unicode lets a line end.
table Ending      | text: Str {
  line_feed       | "\n"
  cr_lf           | "\r\n"
  carriage_return | "\r"
  vertical_tab    | "\u{b}"
  form_feed       | "\u{c}"
  next_line       | "\u{85}"
  line            | "\u{2028}"
  paragraph       | "\u{2029}"
}

test "however each line ends, the puzzle and a mistake's line number are the same" (
  endings: [Ending; 10],
) {
  var text = ""
  for index, line in every_part.lines() {
    // The space keeps a CR apart from a blank line's LF.
    text.add("{line} {endings[index].text}")
  }

  expect complaint(text + "clues 4") == "11: clues is given twice"
  expect parse(text) == parse(every_part)
}

test "a damaged file is read or refused, without a panic" (position: u16, new_byte: u8?) {
  var damaged = copy every_part.bytes
  index = Int(position) % damaged.size
  if new_byte is some(byte) { damaged[index] = byte } else { damaged.truncate(index) }
  expect not complaint(damaged.utf8_lossy()).is_empty()
}
