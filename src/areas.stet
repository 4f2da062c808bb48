// The areas that a finished layout's letters fall into. Two letters are in the same area if steps
// up, down, left or right lead from one to the other, over letters alone.
import ./grid { Grid, Position, Square }

part proofs/areas

pub spec fn is_letter(squares: Grid<Square>, at: Position) -> Bool {
  squares.along(:across, at.row, at.column) == :letter
}

pub spec fn are_adjacent(a: Position, b: Position) -> Bool {
  (a.row == b.row and (a.column == b.column + 1 or b.column == a.column + 1))
    or (a.column == b.column and (a.row == b.row + 1 or b.row == a.row + 1))
}

spec data Walk { places: List<Position> }

spec fn Walk.leads(self, squares: Grid<Square>, from: Position, to: Position) -> Bool {
  @places.first() == from
    and @places.last() == to
    and (every at in @places { is_letter(squares, at) })
    and every step in 1..@places.size { are_adjacent(@places[step - 1], @places[step]) }
}

// Whether both are letters, and in the same area.
pub spec fn are_joined(squares: Grid<Square>, a: Position, b: Position) -> Bool {
  opaque

  claim if result { is_letter(squares, a) and is_letter(squares, b) }

  any walk: Walk { walk.leads(squares, a, b) }
}

// The letters among these places that aren't in the area of an earlier one.
spec fn first_letters(squares: Grid<Square>, places: [Position]) -> [Position] {
  last = places.last() else return []
  firsts = first_letters(squares, places[..places.size - 1])
  if is_letter(squares, last) and not reaches(squares, firsts, last) {
    firsts + [last]
  } else {
    firsts
  }
}

pub spec fn reaches(squares: Grid<Square>, letters: [Position], at: Position) -> Bool {
  any letter in letters { are_joined(squares, letter, at) }
}

// The number of areas. `counts_areas` shows that it doesn't depend on the order of the squares.
pub spec fn total(squares: Grid<Square>) -> Int {
  opaque
  first_letters(squares, places_above(squares, squares.rows.size)).size
}

pub fn count(squares: Grid<Square>) -> Size {
  claim result == total(squares)

  var left = copy squares, found: Size = 0
  spec var firsts: List<Position> = []
  for row in 0..squares.height() {
    for column in 0..squares.width {
      invariant found == firsts.size
        and are_apart(squares, firsts)
        and is_without(left, squares, firsts)
      invariant is_erased_before(left, row, column)

      at = Position { row, column }
      if left.get(at) != :letter { continue }

      // An area is erased whole or not at all.
      proof leaves_whole_area(left, squares, firsts, at)
      erase_area(edit left, at, proof_only(squares))
      found += 1
      spec firsts = firsts + [at]
    }
  }

  proof counts_areas(squares, firsts)
  found
}

fn erase_area(edit left: Grid<Square>, start: Position, squares: ProofOnly<Grid<Square>>) {
  proved require has_whole_area(left, squares, start)
  claim every at: Position {
    is_letter(left, at) == (is_letter(old left, at) and not are_joined(squares, start, at))
  }

  var waiting: List<Position> = [start]
  while waiting.pop() is some(at) {
    invariant is_erasing(old left, left, waiting, squares, start)

    if left.get(at) != :letter { continue }

    proof joins_neighbors(squares, start, at)
    left.set(at, :picture)
    waiting.extend(neighbors(at))
  }

  proof has_erased_area(old left, left, squares, start)
}

fn neighbors(at: Position) -> [Position; 4] {
  claim every other: Position { result.has(other) == are_adjacent(at, other) }

  [at.moved(:across, -1), at.moved(:across, 1), at.moved(:down, -1), at.moved(:down, 1)]
}
