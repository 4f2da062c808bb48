import random
import ./helpers { line_of, puzzle_of }
import ./model { Case, Fixed, Found }

fn census_of(text: Str) -> Census { Census.of(Diagram(puzzle_of(text))) }

fn expected_census(layouts: [Found]) -> Census {
  var expected = Census { by_clues: [], agreed: Map() }
  for clues, group in layouts.map(found => found.clues).sorted().group_by(count => count) {
    expected.by_clues.push(Subtotal { clues, layouts: Nat.from_u64(u64(group.size)) })
  }

  first = layouts.first() else return expected
  for row, text in first.rows {
    for column, square in line_of(text) {
      if square is not :picture and layouts.all(found => found.rows[row][column] == text[column]) {
        expected.agreed[Position { row, column }] = square
      }
    }
  }

  expected
}

test "the totals and the agreed squares are the model's" (seed: Int) {
  case = model.random_case(seed)
  expect census_of(case.file()) == expected_census(case.layouts())
}

test "the totals and the agreed squares are the model's under a limit on areas" (seed: Int) {
  case = model.random_case_with_areas(seed)
  expect census_of(case.file()) == expected_census(case.layouts())
}

test "swapping rows and columns, or adding picture all round, keeps the census" (seed: Int) {
  var rng = random.new(seed)
  case = model.each_random_case(seed)
  (top, left) = (rng.below(9), rng.below(9))
  plain = census_of(case.file())
  swapped = census_of(case.swapped().file())
  framed = census_of(case.framed(top, left, rng.below(9), rng.below(9)).file())
  for other in [swapped, framed] {
    expect other.by_clues == plain.by_clues and other.agreed.size == plain.agreed.size
  }

  for at, square in plain.agreed {
    expect swapped.agreed.get(Position { row: at.column, column: at.row }) == square
    expect framed.agreed.get(Position { row: at.row + top, column: at.column + left }) == square
  }
}

test "the totals and the agreed squares are the model's under every combination of limits" {
  set_time_limit(120s)
  open = Case { marks: ["##....", "##....", "......", "......", "......", "......"] }
  layouts = open.layouts()
  expect layouts.size > 20

  for fewest_clues in 8..14 {
    for most_clues in fewest_clues..14 {
      for most_singles in 0..12 {
        kept = layouts.filter(found => {
          fewest_clues <= found.clues <= most_clues and found.singles <= most_singles
        })

        limited = Case { ..open, fewest_clues, most_clues, most_singles }
        expect census_of(limited.file()) == expected_census(kept)
      }
    }
  }
}

test "the census is the model's with any two answers, and none that have a layout are refused" {
  set_time_limit(120s)
  open = Case { marks: ["#.....", "......", "....._"], allows_empty_clues: each(false, true) }
  var answers = List<Fixed>()
  for at in 0..18 {
    for size in 2..=5 {
      answers.push(Fixed { first: (at / 6, at % 6), is_down: false, size })
      if size <= 3 {
        answers.push(Fixed { first: (at / 6, at % 6), is_down: true, size })
      }
    }
  }

  for first in answers {
    is_possible = not Case { ..open, answers: [first] }.layouts().is_empty()
    for second in answers.filter(answer => is_possible or answer == first) {
      case = Case { ..open, answers: [first, second] }
      counted = census_of(case.file()) catch _ { expected_census([]) }
      expect counted == expected_census(case.layouts())
    }
  }
}

// A strip is cut into pieces of three or more squares, so a(n) = a(n - 1) + a(n - 3). Its first
// square is a corner, which may be left out of the pieces.
test "a long strip's count is exact, far beyond 64 bits" {
  var counts = [1, 0, 0].map(count => Nat.from_u64(u64(count)))
  for size in 3..=400 { counts.push(counts[size - 1].add(counts[size - 3])) }

  expect counts[400].bit_length() > 192
  limit = each("", "max-singles 400", "max-singles 72057594037927935")
  expect census_of("{limit}|{".".repeat(400)}").total() == counts[400].add(counts[399])
}

// Each word of a strip is an area. After two letters and a clue square for each of k words, the
// other squares can be shared out among them in C(size - 2k - 1, k - 1) ways.
test "a long strip's count is exact under a limit on areas" {
  var expected = Nat.zero()
  for size in [199, 200] {
    for words in 1..=25 {
      expected = expected.add(binomial(size - 2 * words - 1, words - 1))
    }
  }

  expect expected.bit_length() > 64
  expect census_of("max-areas 25|{".".repeat(200)}").total() == expected
}

fn binomial(items: Int, chosen: Size) -> Nat {
  var row = [Nat.from_u64(1)] + List.filled(chosen, Nat.zero())
  for _ in 0..items {
    for at in reverse 1..row.size { row[at] = row[at].add(row[at - 1]) }
  }

  row[chosen]
}

test "in a grid too large for the model, a square is agreed just if its other choice has no layout" {
  set_time_limit(120s)
  limits = "length 2..6|clues 13..14|max-singles 6|"
  marks = "##....|##....|......|......|......|......|......|......"
  whole = census_of(limits + marks)
  expect 0 < whole.agreed.size < 40

  for at, mark in marks.bytes {
    if mark != '.' { continue }
    with_clue = census_of("{limits}{marks[..at]}?{marks[at + 1..]}").total()
    with_letter = census_of("{limits}{marks[..at]}_{marks[at + 1..]}").total()
    agreed = whole.agreed.get(Position { row: at / 7, column: at % 7 })
    expect with_clue.add(with_letter) == whole.total()
    expect (agreed == :clue) == with_letter.is_zero() and (agreed == :letter) == with_clue.is_zero()
  }
}
