// The proof that pieces get past every square of a layout exactly if it has few enough areas.
part of pieces

pub spec fn Pieces.width(self) -> Int { @open.size }

spec fn Pieces.piece(self, at: Int) -> Size? {
  if 0 <= at < @open.size { @open[at] } else { none }
}

pub spec fn Pieces.is_blank(self, width: Int, max_areas: Int) -> Bool {
  @open.size == width and @spare == max_areas and every piece in @open { piece is none }
}

spec fn Pieces.piece_after(self, square: Square, column: Size, at: Int) -> Size? {
  piece = @piece(at)
  if square != :letter {
    return if at == column { none } else { piece }
  }

  is_joined = piece is not none and (piece == @piece(column) or piece == @piece(column - 1))
  if at == column or is_joined { some(column) } else { piece }
}

spec fn Pieces.finished_by(self, square: Square, column: Size) -> Int {
  Int(square != :letter and @piece(column) == column)
}

pub spec fn Pieces.refuses(self, square: Square, stop: Stop) -> Bool {
  opaque
  is_open = any at in 0..@open.size { @piece_after(square, stop.column, at) is not none }
  @finished_by(square, stop.column) + Int(is_open) > @spare
}

pub spec fn Pieces.follows(self, before: Pieces, square: Square, stop: Stop) -> Bool {
  opaque
  @open.size == before.open.size
    and @spare == min(before.spare - before.finished_by(square, stop.column), stop.stops_left)
    and every at in 0..@open.size { @piece(at) == before.piece_after(square, stop.column, at) }
}

// The stop index of the latest square in column `at`, when the sweep is at this stop and column.
spec fn latest(trace: Trace, stop_index: Int, column: Int, at: Int) -> Int {
  stop_index - column + at - if at < column { 0 } else { trace.width() }
}

spec fn is_right_piece(piece: Size?, trace: Trace, stop_index: Int, column: Int, at: Int) -> Bool {
  square = latest(trace, stop_index, column, at)
  name = piece else return not trace.is_letter(square)
  trace.is_letter(square)
    and name < trace.width()
    and latest(trace, stop_index, column, name) == trace.newest(stop_index, square)
}

// Whether these are the layout's pieces just before this stop, with the limit kept so far.
pub spec fn Pieces.stands_for(
  self,
  trace: Trace,
  max_areas: Int,
  stop_index: Int,
  column: Int,
) -> Bool {
  opaque
  (spare, stops_left) =
    (max_areas - trace.ends_before(stop_index - trace.width()), trace.stops.size - stop_index)
  @open.size == trace.width()
    and spare >= 0
    and min(@spare, stops_left) == min(spare, stops_left)
    and every at in 0..@open.size { is_right_piece(@piece(at), trace, stop_index, column, at) }
}

pub proof fn starts(blank: Pieces, trace: Trace, max_areas: Int) {
  require blank.is_blank(trace.width(), max_areas)
  claim blank.stands_for(trace, max_areas, 0, 0)
}

// The pieces still stand for the layout after one more square, or are right to refuse it.
pub proof fn places(before: Pieces, trace: Trace, max_areas: Int, square: Square, stop_index: Int) {
  require trace.is_valid(),
    0 <= stop_index < trace.stops.size,
    (square == :letter) == trace.is_letter(stop_index)

  spec stop = trace.stops[stop_index]

  require before.stands_for(trace, max_areas, stop_index, stop.column)

  claim if before.refuses(square, stop) { areas.total(trace.squares) > max_areas }
  claim every after: Pieces {
    if after.follows(before, square, stop) {
      after.stands_for(trace, max_areas, stop_index + 1, stop.column + 1)
    }
  }

  (column, above) = (stop.column, stop_index - trace.width())
  trace.has_stop(stop_index)
  trace.counts_areas()
  unfold before.stands_for(trace, max_areas, stop_index, column)
  prove every at in 0..trace.width() {
    is_right_piece(before.piece_after(square, column, at), trace, stop_index + 1, column + 1, at)
  }

  prove before.finished_by(square, column) == Int(trace.ends_area(above))
  prove trace.ends_before(above + 1)
    == trace.ends_before(above) + before.finished_by(square, column)

  // An open piece is part of an area that has yet to end.
  prove every at in 0..trace.width() {
    if before.piece_after(square, column, at) is not none {
      trace.ends_before(above + 1) < areas.total(trace.squares) and stop.stops_left > 0
    }
  } by {
    letter = latest(trace, stop_index + 1, column + 1, at)
    trace.has_row_after(letter)
    trace.ends_later(letter)
  }
}

pub proof fn starts_next_row(swept: Pieces, trace: Trace, max_areas: Int, stop_index: Int) {
  require swept.stands_for(trace, max_areas, stop_index, trace.width())
  claim swept.stands_for(trace, max_areas, stop_index, 0)
}

pub proof fn finishes(swept: Pieces, trace: Trace, max_areas: Int) {
  require trace.is_valid(), swept.stands_for(trace, max_areas, trace.stops.size, 0)
  claim areas.total(trace.squares) <= max_areas

  trace.counts_areas()
  last_row = trace.stops.size - trace.width()
  prove every stop_index in last_row..trace.stops.size { not trace.ends_area(stop_index) } by {
    if trace.is_letter(stop_index) { trace.has_row_after(stop_index) }
  }
}
