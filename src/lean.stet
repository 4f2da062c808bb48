// Which way an open square leans: what it is in most of the legal layouts, and in what share.
import big { Nat }
import ./census { Census }
import ./diagram { Diagram }
import ./grid { Position, Square }
import ./puzzle { Puzzle }

// `percent` is rounded, so it may be 100 though some layouts differ. Only `is_forced` says that
// none do.
pub data Lean { at: Position, square: Square, percent: Int, is_forced: Bool }

// `total` is the number of the puzzle's legal layouts. This sweeps it again, with the square
// marked.
pub fn Lean.of(puzzle: Puzzle, at: Position, total: Nat) -> Lean {
  with_clue = Census.of(Diagram(puzzle.with_clue_at(at))).total()
  Lean.from_counts(at, with_clue, total)
}

fn Lean.from_counts(at: Position, take with_clue: Nat, total: Nat) -> Lean {
  with_letter = total.checked_sub(with_clue) else panic("marking a square added layouts")
  (square, most, others) = if with_clue.compare(with_letter) >= 0 {
    (Square.clue, with_clue, with_letter)
  } else {
    (Square.letter, with_letter, with_clue)
  }

  Lean { at, square, percent: rounded_percent(most, total), is_forced: others.is_zero() }
}

// Rounds to the nearest whole percent, and a half goes up.
fn rounded_percent(share: Nat, total: Nat) -> Int {
  halves = share.mul(Nat.from_u64(200)).div_rem(total)?.quotient.to_u64()
    else panic("a share is part of some layouts")
  (Int(halves) + 1) / 2
}
