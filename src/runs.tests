import ./helpers { line_of }

const three_to_four = Bounds { least: 3, most: 4 }

fn accepts(line: Str) -> Bool { is_legal_line(line_of(line), three_to_four) }

test "a word needs a clue square directly before it" {
  expect accepts("?___") and accepts("#?___?____#")
  expect not accepts(each("___?", "#___", "?#___", "?___#___"))
}

test "a word needs an allowed length" {
  expect not accepts(each("?__", "?__#", "?_____", "?_____?"))
}

test "a letter by itself isn't a word" { expect accepts(each("", "_", "_?_#_")) }

test "a run that can't become a legal word is given up at once" {
  expect Run { length: 1 }.with_letter(three_to_four, 5) is none
  expect Run { has_clue: true, length: 1 }.with_letter(three_to_four, 0) is none
  expect Run { has_clue: true, length: 4 }.with_letter(three_to_four, 5) is none
}

test "a word's length is forgotten only when it can no longer matter" {
  run = Run { has_clue: true, length: 4 }
  three_to_seven = Bounds { least: 3, most: 7 }
  expect run.with_letter(three_to_seven, 2)?.length == 3
  expect run.with_letter(three_to_seven, 3)?.length == 5
}
