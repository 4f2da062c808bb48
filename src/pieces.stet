// The limit on areas, in a form that reads a square at a time.
//
// A piece is an area of the squares that have been swept. It's open while it has the latest square
// of some column, since it can then still grow or join another. After that it's a finished area.
import ./areas
import ./grid { Square }
import ./proofs/trace { Trace }
import ./route { Stop }

part proofs/pieces

// `open` has the piece of each column's latest square, if that's a letter. A piece is named by the
// column of its newest letter, so the same pieces always get the same names. `spare` is how many
// more areas may be finished.
pub type Pieces { open: List<Size?>, spare: Size }

pub fn Pieces.new(columns: Size, max_areas: Size) -> Pieces {
  claim result.is_blank(columns, max_areas)

  Pieces { open: List.filled(columns, none), spare: max_areas }
}

// Moves past one square. Returns false if there are sure to be too many areas, and the pieces are
// then of no further use.
pub fn Pieces.place(edit self, square: Square, stop: Stop) -> Bool {
  require stop.column < @open.size
  claim never panics
  claim result == not (old self).refuses(square, stop)
  claim @width() == (old self).width() and if result { @follows(old self, square, stop) }

  // If the newest letter of a piece is covered, its others already have been.
  finished = Int(square is not :letter and @open[stop.column] == stop.column)
  if square is :letter { @add_letter(stop.column) } else { @open[stop.column] = none }
  if finished + Int(@open.any(piece => piece is not none)) > @spare { return false }

  // A stop finishes one area at most. Forgetting any more than that leaves one frontier at the end.
  @spare = min(@spare - finished, stop.stops_left)
  true
}

// The letter joins the pieces above it and to its left.
fn Pieces.add_letter(edit self, column: Size) {
  require column < @open.size
  claim @spare == old @spare and @open.size == (old @open).size
  claim every at, piece in @open { piece == (old self).piece_after(:letter, column, at) }

  above = @open[column]
  left = if column > 0 { @open[column - 1] } else { none }
  for edit piece in @open {
    if piece is not none and (piece == above or piece == left) { piece = column }
  }

  @open[column] = column
}
