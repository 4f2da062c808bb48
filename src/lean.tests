import /test/recount
import ./helpers { puzzle_of }
import ./model

const corner = Position { row: 0, column: 0 }

fn leaning(square: Square, percent: Int, is_forced: Bool = false) -> Lean {
  Lean { at: corner, square, percent, is_forced }
}

fn lean_for(with_clue: u64, with_letter: u64) -> Lean {
  Lean.from_counts(corner, Nat.from_u64(with_clue), Nat.from_u64(with_clue + with_letter))
}

test "a square leans to what it is in most layouts, and to a clue square in an exact tie" {
  expect lean_for(2, 1) == leaning(:clue, 67)
  expect lean_for(1, 2) == leaning(:letter, 67)
  expect lean_for(500, 500) == leaning(:clue, 50)
  expect lean_for(500, 501) == leaning(:letter, 50)
}

test "a half percent goes up, whichever way the square leans" {
  expect lean_for(5, 3) == leaning(:clue, 63)
  expect lean_for(3, 5) == leaning(:letter, 63)
  expect lean_for(62_499, 37_501) == leaning(:clue, 62)
}

test "a square is only forced if no layout differs, though its share may round to 100%" {
  expect lean_for(1, 0) == leaning(:clue, 100, is_forced: true)
  expect lean_for(0, 7) == leaning(:letter, 100, is_forced: true)
  expect lean_for(1, 198) == leaning(:letter, 99)
  expect lean_for(1, 199) == leaning(:letter, 100)
  expect lean_for(199, 1) == leaning(:clue, 100)
}

test "one layout makes the difference, however many there are" {
  eighth = Nat.from_u64(10).pow(400)
  total = eighth.mul(Nat.from_u64(8))
  (three, four, one) = (eighth.mul(Nat.from_u64(3)), eighth.mul(Nat.from_u64(4)), Nat.from_u64(1))
  expect Lean.from_counts(corner, three, total) == leaning(:letter, 63)
  expect Lean.from_counts(corner, three.add(one), total) == leaning(:letter, 62)
  expect Lean.from_counts(corner, four, total) == leaning(:clue, 50)
  expect Lean.from_counts(corner, four, total.add(one)) == leaning(:letter, 50)
  expect Lean.from_counts(corner, one, total) == leaning(:letter, 100)
}

test "each open square leans as it does in the model's layouts" (seed: Int) {
  case = model.each_random_case(seed)
  layouts = case.layouts()
  if layouts.is_empty() { return }

  given = puzzle_of(case.file())
  for (row, column) in case.open_cells() {
    at = Position { row, column }
    (symbol, percent, is_forced) = model.lean(layouts, (row, column))
    square: Square = if symbol == '?' { :clue } else { :letter }
    expect Lean.of(given, at, Nat.from_u64(u64(layouts.size)))
      == Lean { at, square, percent, is_forced }
  }
}

// Returns the independent counter's total, with this symbol in place of the puzzle's X.
fn recounted(written: Str, symbol: Str) -> i128 {
  line = recount.expected_gist(written.replace("X", symbol))[0]
  i128.parse(line.trim_prefix("Legal layouts: "))
}

test "the share is the independent counter's, with more layouts than 64 bits can count" {
  column = each(0, 1, 2, 60, 117, 119)
  written = "clues ..30\nmax-singles 100\n{".".repeat(column)}X{".".repeat(119 - column)}"
  (clues, letters) = (recounted(written, "?"), recounted(written, "_"))
  (most, total) = (max(clues, letters), clues + letters)
  expect total > u64.max_value()

  given = puzzle_of(written.replace("X", "."))
  found = Lean.of(given, Position { row: 0, column }, Census.of(Diagram(given)).total())
  expect (found.square == :clue) == (clues >= letters) and found.is_forced == (most == total)
  expect -total < 2 * found.percent * total - 200 * most <= total
}
