expect Bounds.parse("3..7") == Bounds { least: 3, most: 7 }
expect Bounds.parse("3..") == Bounds { least: 3 }
expect Bounds.parse("..7") == Bounds { most: 7 }
expect Bounds.parse("5") == Bounds { least: 5, most: 5 }

test "text that isn't a range of whole numbers is refused" {
  text = each("", "7..3", "-1", "3-7", "3...7", "a..b", "1..2..3", "99999999999999999999")
  expect Bounds.parse(text) is none
}

test "a range includes both of its ends" {
  expect [2, 3, 7, 8].filter(n => Bounds { least: 3, most: 7 }.allows(n)) == [3, 7]
}
