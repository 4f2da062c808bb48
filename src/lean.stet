// Which way an open square leans: what it is in most of the legal layouts, and in what share.
import big { Nat }
import ./census { Census, Listing }
import ./diagram { Diagram }
import ./grid { Position, Square }
import ./layout { Layout, all_agree, lists_legal_layouts }
import ./puzzle { Puzzle }

part proofs/lean

// `percent` is rounded, so it may be 100 though some layouts differ. Only `is_forced` says that
// none do.
pub data Lean { at: Position, square: Square, percent: Int, is_forced: Bool }

// Whether `percent` is the nearest whole one to the share, or the higher of two that are as near.
spec fn is_nearest(percent: Int, share: Int, total: Int) -> Bool {
  (2 * percent - 1) * total <= 200 * share < (2 * percent + 1) * total
}

spec fn count_with(layouts: [Layout], at: Position, square: Square) -> Int {
  layouts.count(layout => layout.squares.get(at) == square)
}

// Whether this is how the square leans in these layouts.
spec fn Lean.describes(self, layouts: [Layout]) -> Bool {
  is_letter = count_with(layouts, @at, :letter) > count_with(layouts, @at, :clue)
  @square == (if is_letter { Square.letter } else { Square.clue })
    and is_nearest(@percent, count_with(layouts, @at, @square), layouts.size)
    and @is_forced == all_agree(layouts, @at, @square)
}

pub spec fn Lean.is_right_for(self, puzzle: Puzzle) -> Bool {
  any listing: Listing {
    lists_legal_layouts(listing.layouts, puzzle) and @describes(listing.layouts)
  }
}

// A constructor who commits to the side that a square leans to never keeps fewer layouts than the
// other side has, and loses none if it's said to be forced.
pub proof fn following_a_lean_is_safe(lean: Lean, layouts: [Layout], other: Square) {
  require lean.describes(layouts), other != :picture
  claim count_with(layouts, lean.at, lean.square) >= count_with(layouts, lean.at, other)
  claim if lean.is_forced { count_with(layouts, lean.at, lean.square) == layouts.size }
}

// This sweeps the puzzle again, with the square marked.
pub fn Lean.of(puzzle: Puzzle, at: Position, total: Nat) -> Lean {
  proved require census.is_total(total.value(), puzzle)
  claim result.at == at and result.is_right_for(puzzle)

  marked = puzzle.with_clue_at(at)
  with_clue = Census.of(Diagram(marked)).total()
  spec clues = with_clue.value()
  lean = Lean.from_counts(at, with_clue, total)
  proof follows_from_totals(lean, puzzle, marked, clues, total.value())
  lean
}

fn Lean.from_counts(at: Position, take with_clue: Nat, total: Nat) -> Lean {
  claim result.at == at and result.has_counts((old with_clue).value(), total.value())

  with_letter = total.checked_sub(with_clue) else panic("marking a square added layouts")
  (square, most, others) = if with_clue.compare(with_letter) >= 0 {
    (Square.clue, with_clue, with_letter)
  } else {
    (Square.letter, with_letter, with_clue)
  }

  Lean { at, square, percent: rounded_percent(most, total), is_forced: others.is_zero() }
}

// Rounds to the nearest whole percent, and a half goes up.
fn rounded_percent(share: Nat, total: Nat) -> Int {
  claim total.value() > 0 and is_nearest(result, share.value(), total.value())

  halves = share.mul(Nat.from_u64(200)).div_rem(total)?.quotient.to_u64()
    else panic("a share is part of some layouts")
  (Int(halves) + 1) / 2
}
