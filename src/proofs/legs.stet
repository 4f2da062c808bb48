// Sweeping a layout a leg at a time comes to the same as sweeping it a stop at a time.
part of paths

pub spec fn Course.leg_count(self) -> Int { max(@leg_starts.size - 1, 0) }

// The stops of the leg with this number. There are none if there's no such leg.
pub spec fn Course.leg(self, step: Int) -> [Stop] {
  start = @leg_starts.get(step) else return []
  end = @leg_starts.get(step + 1) else return []
  if start <= end <= @stops.size { @stops[start..end] } else { [] }
}

// Where the leg with this number starts.
pub spec fn Course.position(self, step: Int) -> Position {
  @leg(step).first()?.position else Position { row: -1, column: -1 }
}

// Takes one frontier along the path. It's none if a square is refused.
pub spec fn Course.sweep(self, path: [Square]) -> Progress? {
  claim if result is some(swept) { swept.clues >= 0 and swept.singles >= 0 }

  square = path.last() else return Progress { frontier: @start }
  before = try @sweep(path[..path.size - 1])
  leg = @leg(path.size - 1)
  if not (try leg.first()).choices.has(square) { return none }
  before.along(square, leg, leg.size, @puzzle.limits)
}

spec fn Progress.along(self, first: Square, leg: [Stop], end: Int, limits: Limits) -> Progress? {
  (after, singles) = try @frontier.along(first, leg, end, limits)
  clues = Int(first == :clue) + route.fixed_clues(leg, end)
  Progress { frontier: after, clues: @clues + clues, singles: @singles + singles }
}

// Whether the path gets past every stop, and ends within the limits.
pub spec fn Course.accepts(self, path: [Square]) -> Bool {
  path.size == @leg_count()
    and @sweep(path) is some(end)
    and @puzzle.limits.clues.includes(end.clues)
    and @puzzle.limits.affords(end.singles)
}

pub spec fn Course.path_of(self, layout: Layout) -> [Square] {
  @leg_starts[..@leg_count()].map(start => @squares_of(layout).get(start) else Square.picture)
}

proof fn has_leg(course: Course, step: Int) {
  require course.is_valid(), 0 <= step < course.leg_count()

  spec start = course.leg_starts[step]
  spec end = course.leg_starts[step + 1]
  claim start < end <= course.stops.size and course.leg(step) == course.stops[start..end]
  claim every stop_index in start + 1..end { course.stops[stop_index].choices.size == 1 }
}

pub proof fn legs_start_apart(course: Course, later: Int) {
  require course.is_valid(), 0 <= later < course.leg_count()
  claim every earlier in 0..later { course.position(earlier) != course.position(later) }
}

proof fn starts_a_leg(course: Course, at: Position) {
  require course.is_valid(), course.puzzle.mark(at) == :open
  claim any step in 0..course.leg_count() { course.position(step) == at }

  unfold course.is_valid()
  (row, column) = route.as_swept(course.puzzle, at)
  route.visits(course.stops, course.puzzle, row, column)
  start = route.stop_index_at(course.puzzle, row, column)
  prove course.stops[start].choices.has(:clue) and course.stops[start].choices.has(:letter)
  prove course.leg_starts.has(start)
  if course.leg_starts.find(start) is some(step) { has_leg(course, step) }
}

proof fn has_choice(course: Course, layout: Layout, stop_index: Int) {
  require course.is_valid(), layout.keeps_marks(course.puzzle), 0 <= stop_index < course.stops.size
  claim course.stops[stop_index].choices.has(course.squares_of(layout)[stop_index])

  unfold course.is_valid()
}

// After a leg's first stop, the layout has each stop's only choice.
proof fn sweeps_leg(course: Course, layout: Layout, before: Progress, step: Int, end: Int) {
  require course.is_valid(), layout.keeps_marks(course.puzzle)
  require 0 <= step < course.leg_count(), 1 <= end <= course.leg(step).size

  spec squares = course.squares_of(layout)
  spec start = course.leg_starts[step]

  require course.sweep_stops(squares[..start]) == before
  decreases end

  claim course.sweep_stops(squares[..start + end])
    == before.along(squares[start], course.leg(step), end, course.puzzle.limits)

  has_leg(course, step)
  has_choice(course, layout, start + end - 1)
  if end > 1 { sweeps_leg(course, layout, before, step, end - 1) }
}

proof fn stays_refused(course: Course, squares: [Square], size: Int) {
  require 0 <= size <= squares.size, course.sweep_stops(squares[..size]) is none
  claim course.sweep_stops(squares) is none

  if size < squares.size { stays_refused(course, squares[..squares.size - 1], size) }
}

proof fn sweeps_legs(course: Course, layout: Layout, count: Int) {
  require course.is_valid(), layout.keeps_marks(course.puzzle), 0 <= count <= course.leg_count()
  decreases count

  spec squares = course.squares_of(layout)
  claim course.leg_starts.get(count) is some(end)
    and end <= squares.size
    and course.sweep(course.path_of(layout)[..count]) == course.sweep_stops(squares[..end])

  if count > 0 {
    sweeps_legs(course, layout, count - 1)
    (start, end) = (course.leg_starts[count - 1], course.leg_starts[count])
    has_choice(course, layout, start)
    match course.sweep_stops(squares[..start]) {
      some(before) => sweeps_leg(course, layout, before, count - 1, end - start)
      none => stays_refused(course, squares[..end], start)
    }
  }
}
