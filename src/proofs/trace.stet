// How a layout's letters join up in the order of a route, where a square is known by its stop
// index. This proves that each area ends at exactly one letter, which shows when the sweep is a row
// past it.
import ../areas { are_adjacent, are_joined }
import ../grid { Grid, Position, Square }
import ../puzzle { Puzzle }
import ../route { Stop, heading, last_column, last_row }

pub spec data Trace { squares: Grid<Square>, puzzle: Puzzle, stops: List<Stop> }

pub spec fn Trace.is_valid(self) -> Bool {
  opaque
  route.is_route(@stops, @puzzle)
    and @squares.width == @puzzle.marks.width
    and @squares.rows.size == @puzzle.marks.rows.size
}

// A square is this many stops after the one above it.
pub spec fn Trace.width(self) -> Int { last_column(@puzzle) + 1 }

spec fn Trace.position(self, stop_index: Int) -> Position {
  opaque
  @stops.get(stop_index)?.position else Position { row: -1, column: -1 }
}

pub spec fn Trace.is_letter(self, stop_index: Int) -> Bool {
  opaque

  claim if result { 0 <= stop_index < @stops.size }

  areas.is_letter(@squares, @position(stop_index))
}

// The newest letter that this one has been joined to by the squares before `end`.
pub spec fn Trace.newest(self, end: Int, stop_index: Int) -> Int {
  decreases end
  claim result == stop_index or (stop_index < result < end and @is_letter(result))

  last = end - 1
  if last <= max(stop_index, 0) { return stop_index }

  before = @newest(last, stop_index)
  is_left = @is_letter(last - 1) and @newest(last, last - 1) == before
  is_above = @is_letter(last - @width()) and @newest(last, last - @width()) == before
  if @is_letter(last) and (is_left or is_above) { last } else { before }
}

// Whether this letter is still its own newest once the square below it has been placed.
pub spec fn Trace.ends_area(self, stop_index: Int) -> Bool {
  @is_letter(stop_index) and @newest(stop_index + @width() + 1, stop_index) == stop_index
}

pub spec fn Trace.ends_before(self, end: Int) -> Int {
  range_list(0, end).count(stop_index => @ends_area(stop_index))
}

pub proof fn Trace.settles(self, end: Int, stop_index: Int) {
  decreases end
  claim @newest(end, @newest(end, stop_index)) == @newest(end, stop_index)

  if end > 0 { @settles(end - 1, stop_index) }
}

// Nothing can join a letter that's more than a row behind.
proof fn Trace.stays_ended(self, end: Int, stop_index: Int) {
  require @is_letter(stop_index), end > stop_index + @width()
  decreases end
  claim (@newest(end, stop_index) == stop_index) == @ends_area(stop_index)

  if end > stop_index + @width() + 1 { @stays_ended(end - 1, stop_index) }
}

pub proof fn Trace.has_stop(self, stop_index: Int) {
  require @is_valid(), 0 <= stop_index < @stops.size

  spec stop = @stops[stop_index]
  claim stop.column < @width() and stop.stops_left == @stops.size - stop_index - 1
  claim @is_letter(stop_index)
    == (@squares.along(heading(@puzzle), stop.row(@puzzle), stop.column) == :letter)
  claim if stop.column == 0 { not @is_letter(stop_index - 1) }

  if stop.column == 0 and stop_index > 0 {
    route.visits(@stops, @puzzle, stop.row(@puzzle) - 1, last_column(@puzzle))
  }
}

// The route's last row has no letters.
pub proof fn Trace.has_row_after(self, stop_index: Int) {
  require @is_valid(), @is_letter(stop_index)
  claim stop_index + @width() < @stops.size

  prove @stops[stop_index].row(@puzzle) < last_row(@puzzle)
}

// A letter's area ends at that letter or a later one.
pub proof fn Trace.ends_later(self, stop_index: Int) {
  require @is_valid(), @is_letter(stop_index)

  spec last = @newest(@stops.size, stop_index)
  claim @ends_area(last) and @ends_before(stop_index) < @ends_before(@stops.size)

  @settles(@stops.size, stop_index)
  @has_row_after(last)
  @stays_ended(@stops.size, last)
  prove @ends_before(stop_index)
    <= @ends_before(last)
    < @ends_before(last + 1)
    <= @ends_before(@stops.size)
}

proof fn Trace.touches(self, earlier: Int, later: Int) {
  require @is_valid(), @is_letter(earlier), @is_letter(later), earlier < later
  claim are_adjacent(@position(earlier), @position(later))
    == (earlier == later - 1 or earlier == later - @width())

  (a, b) = (@stops[earlier], @stops[later])
  prove a.column < last_column(@puzzle) and b.column < last_column(@puzzle)
}

spec fn Trace.stop_index_of(self, at: Position) -> Int {
  opaque
  (row, column) = route.as_swept(@puzzle, at)
  route.stop_index_at(@puzzle, row, column)
}

proof fn Trace.visits(self, at: Position) {
  require @is_valid(), areas.is_letter(@squares, at)
  claim @position(@stop_index_of(at)) == at and @is_letter(@stop_index_of(at))

  (row, column) = route.as_swept(@puzzle, at)
  route.visits(@stops, @puzzle, row, column)
}

proof fn Trace.visits_once(self, stop_index: Int) {
  require @is_valid(), @is_letter(stop_index)
  claim @stop_index_of(@position(stop_index)) == stop_index
    and areas.is_letter(@squares, @position(stop_index))
}

// A letter's newest is in its area.
proof fn Trace.joins_newest(self, end: Int, stop_index: Int) {
  require @is_valid(), @is_letter(stop_index)
  decreases end
  claim are_joined(@squares, @position(@newest(end, stop_index)), @position(stop_index))

  last = end - 1
  if last <= stop_index {
    areas.joins_itself(@squares, @position(stop_index))
  } else {
    @joins_newest(last, stop_index)
    before = @newest(last, stop_index)
    if @newest(end, stop_index) != before {
      is_left = @is_letter(last - 1) and @newest(last, last - 1) == before
      next = if is_left { last - 1 } else { last - @width() }
      @touches(next, last)
      @joins_newest(last, next)
      areas.joins_adjacent(@squares, @position(last), @position(next))
      areas.joins_back(@squares, @position(before), @position(next))
      areas.joins_through(@squares, @position(last), @position(next), @position(before))

      // The new letter reaches the old newest by way of its neighbor, and so reaches this one.
      areas.joins_through(@squares, @position(last), @position(before), @position(stop_index))
    }
  }
}

proof fn Trace.neighbors_share_newest(self, end: Int, earlier: Int, later: Int) {
  require @is_letter(earlier), @is_letter(later), later < end
  require earlier == later - 1 or earlier == later - @width()
  decreases end
  claim @newest(end, earlier) == @newest(end, later)

  if later < end - 1 { @neighbors_share_newest(end - 1, earlier, later) }
}

spec fn Trace.last_letter(self, at: Position) -> Int { @newest(@stops.size, @stop_index_of(at)) }

// In the end, all the letters of an area have the same newest.
proof fn Trace.area_shares_newest(self, a: Position, b: Position) {
  require @is_valid(), are_joined(@squares, a, b)
  claim @last_letter(a) == @last_letter(b)

  prove every at: Position {
    every next: Position {
      if areas.is_letter(@squares, at)
          and areas.is_letter(@squares, next)
          and are_adjacent(at, next) {
        @last_letter(at) == @last_letter(next)
      }
    }
  } by {
    @visits(at)
    @visits(next)  // The neighbor is a letter of the route too.
    (earlier, later) =
      (min(@stop_index_of(at), @stop_index_of(next)), max(@stop_index_of(at), @stop_index_of(next)))

    // Adjacent letters are one stop or one row apart, so the later one joined the other.
    @touches(earlier, later)
    @neighbors_share_newest(@stops.size, earlier, later)
  }

  areas.spreads(
    @squares,
    a,
    b,
    at => areas.is_letter(@squares, at) and @last_letter(at) == @last_letter(a),
  )
}

spec fn Trace.last_letters(self, end: Int) -> [Position] {
  claim result.size == @ends_before(end)
  claim every stop_index in 0..end {
    if @ends_area(stop_index) { result.has(@position(stop_index)) }
  }

  if end <= 0 { return [] }
  @last_letters(end - 1) + if @ends_area(end - 1) { [@position(end - 1)] } else { [] }
}

// No area ends twice.
proof fn Trace.ends_apart(self, end: Int) {
  require @is_valid()
  decreases end
  claim areas.are_apart(@squares, @last_letters(end))
  claim every at in @last_letters(end) { @last_letter(at) < end }

  stop_index = end - 1
  if end > 0 { @ends_apart(stop_index) }
  if @ends_area(stop_index) {
    @visits_once(stop_index)
    @stays_ended(@stops.size, stop_index)
    prove every at in @last_letters(stop_index) {
      not are_joined(@squares, at, @position(stop_index))
    } by {
      if are_joined(@squares, at, @position(stop_index)) {
        @area_shares_newest(at, @position(stop_index))
      }
    }
  }
}

pub proof fn Trace.counts_areas(self) {
  require @is_valid()
  claim @ends_before(@stops.size) == areas.total(@squares)

  lasts = @last_letters(@stops.size)
  @ends_apart(@stops.size)
  prove every at: Position {
    if areas.is_letter(@squares, at) { areas.reaches(@squares, lasts, at) }
  } by {
    @visits(at)
    @ends_later(@stop_index_of(at))
    @joins_newest(@stops.size, @stop_index_of(at))
  }

  areas.counts_areas(@squares, lasts)
}
