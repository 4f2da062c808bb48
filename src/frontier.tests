import ./helpers { puzzle_of }
import ./layout { Layout }
import ./puzzle { Puzzle }

// Returns the singles that a frontier finds in the layout, or none if it refuses a square.
fn swept_singles(layout: Layout, puzzle: Puzzle, stops: [Stop]) -> Int? {
  var swept = Frontier(stops, puzzle.limits), singles = 0
  for stop in stops {
    singles += try swept.place(layout.squares.get(stop.position) else :picture, stop, puzzle.limits)
  }

  singles
}

test "a frontier accepts exactly the legal layouts of a small grid, and finds their singles" {
  marks = each("#...|....|....", "#..|...|...|...", "...|.#.|...|...", "........", ".#..|....|....")
  limits = each("", "length 3", "length 2", "empty-clues anywhere", "max-areas 1")
  small = puzzle_of("{limits}|{marks}")
  stops = route.plan(small)

  for bits in 0..1 << small.marks.positions().size {
    candidate = Layout {
      squares: small.marks.map_positions(at => {
        if small.mark(at) is :picture { return Square.picture }
        bit = bits >> (at.row * small.marks.width + at.column)
        if bit % 2 == 1 { Square.letter } else { Square.clue }
      }),
    }

    expected = if candidate.is_legal(small) { some(candidate.singles()) } else { none }
    expect swept_singles(candidate, small, stops) == expected
  }
}
