// The accepted paths and the legal layouts match one to one.
part of paths

// Every path of this size, whatever its squares.
pub spec fn all_paths(size: Int) -> [List<Square>] {
  claim every path in result { path.size == max(size, 0) }

  if size <= 0 { return [[]] }
  shorter = all_paths(size - 1)
  extended(shorter, :picture) + extended(shorter, :clue) + extended(shorter, :letter)
}

pub spec fn extended(paths: [List<Square>], square: Square) -> [List<Square>] {
  paths.map(path => path + [square])
}

pub proof fn is_listed_once(path: [Square]) {
  claim all_paths(path.size).count_of(path) == 1

  if path.last() is some(last) {
    (start, shorter) = (path[..path.size - 1], all_paths(path.size - 1))
    is_listed_once(start)
    extended_count(shorter, :picture, start, last)
    extended_count(shorter, :clue, start, last)
    extended_count(shorter, :letter, start, last)
  }
}

proof fn extended_count(paths: [List<Square>], square: Square, start: [Square], last: Square) {
  claim extended(paths, square).count_of(start + [last])
    == if square == last { paths.count_of(start) } else { 0 }
}

// The square at this stop: the path's if a leg starts there, and otherwise the only choice.
spec fn Course.square_at(self, path: [Square], stop_index: Int) -> Square {
  opaque
  stop = @stops.get(stop_index) else return :picture
  step = @leg_starts.find_where(start => start == stop_index) else return stop.choices[0]
  path.get(step) else :picture
}

pub spec fn Course.layout_of(self, path: [Square]) -> Layout {
  Layout {
    squares: @puzzle.marks.tabulated((y, x) => {
      (row, column) = heading(@puzzle).orient(y, x)
      @square_at(path, route.stop_index_at(@puzzle, row, column))
    }),
  }
}

pub spec fn Course.layouts_among(self, paths: [List<Square>]) -> [Layout] {
  paths.filter(path => @accepts(path)).map(path => @layout_of(path))
}

proof fn keeps_to_choices(course: Course, path: [Square]) {
  require course.sweep(path) is not none
  claim every step, square in path {
    course.leg(step).first() is some(stop) and stop.choices.has(square)
  }

  if path.size > 0 { keeps_to_choices(course, path[..path.size - 1]) }
}

proof fn square_at_start(course: Course, path: [Square], step: Int) {
  require course.is_valid(), 0 <= step < path.size <= course.leg_count()
  claim course.square_at(path, course.leg_starts[step]) == path[step]
}

proof fn square_is_a_choice(course: Course, path: [Square], stop_index: Int) {
  require course.is_valid(), course.accepts(path), 0 <= stop_index < course.stops.size
  claim course.stops[stop_index].choices.has(course.square_at(path, stop_index))

  keeps_to_choices(course, path)
}

proof fn square_of_layout(course: Course, layout: Layout, stop_index: Int) {
  require course.is_valid(), layout.keeps_marks(course.puzzle), 0 <= stop_index < course.stops.size
  claim course.square_at(course.path_of(layout), stop_index)
    == course.squares_of(layout)[stop_index]

  has_choice(course, layout, stop_index)
}

proof fn square_of_path(course: Course, path: [Square], row: Int, column: Int) {
  require route.is_route(course.stops, course.puzzle)
  require 0 <= row <= last_row(course.puzzle), 0 <= column <= last_column(course.puzzle)

  spec is_inside = row < last_row(course.puzzle) and column < last_column(course.puzzle)
  spec square = course.square_at(path, route.stop_index_at(course.puzzle, row, column))
  claim course.layout_of(path).square(heading(course.puzzle), row, column)
    == if is_inside { square } else { :picture }
}

pub proof fn path_has_layout(course: Course, path: [Square]) {
  require course.is_valid(), course.accepts(path)

  spec layout = course.layout_of(path)
  claim course.path_of(layout) == path and layout.keeps_promises(course.puzzle)
  claim course.sweep(path)?.clues == layout.clue_total()

  unfold course.is_valid()
  prove every row in 0..last_row(course.puzzle) {
    every column in 0..last_column(course.puzzle) {
      allows(
        route.mark_at(course.puzzle, row, column),
        layout.square(heading(course.puzzle), row, column),
      )
    }
  } by {
    route.visits(course.stops, course.puzzle, row, column)
    square_of_path(course, path, row, column)
    square_is_a_choice(course, path, route.stop_index_at(course.puzzle, row, column))
  }

  prove layout.keeps_marks(course.puzzle)
  prove every stop_index, stop in course.stops {
    course.squares_of(layout)[stop_index] == course.square_at(path, stop_index)
  } by {
    square_of_path(course, path, stop.row(course.puzzle), stop.column)
    square_is_a_choice(course, path, stop_index)
  }

  prove every step, square in path { course.path_of(layout)[step] == square } by {
    has_leg(course, step)
    square_at_start(course, path, step)
  }

  prove course.path_of(layout) == path
  accepts_legal_layouts(course, layout)
}

pub proof fn layout_has_path(course: Course, layout: Layout) {
  require course.is_valid(), layout.keeps_marks(course.puzzle)

  spec again = course.layout_of(course.path_of(layout))
  claim again == layout

  prove every y in 0..layout.squares.rows.size {
    every x in 0..layout.squares.width { again.squares.rows[y][x] == layout.squares.rows[y][x] }
  } by {
    (row, column) = heading(course.puzzle).orient(y, x)
    route.visits(course.stops, course.puzzle, row, column)
    square_of_layout(course, layout, route.stop_index_at(course.puzzle, row, column))
  }
}

proof fn counts_layout(course: Course, paths: [List<Square>], layout: Layout) {
  require course.is_valid()
  claim course.layouts_among(paths).count_of(layout)
    == if layout.keeps_promises(course.puzzle) { paths.count_of(course.path_of(layout)) } else { 0 }

  if paths.last() is some(path) {
    counts_layout(course, paths[..paths.size - 1], layout)
    if course.accepts(path) { path_has_layout(course, path) }
    if layout.keeps_promises(course.puzzle) {
      layout_has_path(course, layout)
      accepts_legal_layouts(course, layout)
    }
  }
}

pub spec fn Course.layouts(self) -> [Layout] { @layouts_among(all_paths(@leg_count())) }

// The number of accepted paths that have this many clue squares.
pub spec fn Course.count(self, clues: Int) -> Int {
  all_paths(@leg_count()).count(path => @accepts(path) and @sweep(path)?.clues == clues)
}

pub proof fn lists_each_layout_once(course: Course) {
  require course.is_valid()
  claim lists_legal_layouts(course.layouts(), course.puzzle)

  prove every layout: Layout {
    course.layouts().count_of(layout) == Int(layout.keeps_promises(course.puzzle))
  } by {
    counts_layout(course, all_paths(course.leg_count()), layout)
    is_listed_once(course.path_of(layout))
  }
}

pub proof fn counts_layouts(course: Course, clues: Int) {
  require course.is_valid()
  claim course.count(clues) == course.layouts().count(layout => layout.clue_total() == clues)

  prove every path in all_paths(course.leg_count()) {
    if course.accepts(path) {
      course.sweep(path)?.clues == course.layout_of(path).clue_total()
    }
  } by {
    path_has_layout(course, path)
  }
}

// Whether some accepted path has this square at this step.
pub spec fn Course.may_have(self, step: Int, square: Square) -> Bool {
  any path in all_paths(@leg_count()) { @accepts(path) and path.get(step) == square }
}

pub spec fn Course.forces(self, step: Int, square: Square) -> Bool {
  square != :picture and every other: Square { @may_have(step, other) == (other == square) }
}

pub spec fn Course.forces_before(self, end: Int, at: Position, square: Square) -> Bool {
  any step in 0..end { @position(step) == at and @forces(step, square) }
}

proof fn layouts_may_have(course: Course, step: Int, square: Square) {
  require course.is_valid(), 0 <= step < course.leg_count()

  spec at = course.position(step)
  claim course.may_have(step, square)
    == any layout in course.layouts() { (layout.squares.get(at) else :picture) == square }

  unfold course.is_valid()
  has_leg(course, step)
  prove every path in all_paths(course.leg_count()) {
    if course.accepts(path) {
      path[step] == (course.layout_of(path).squares.get(at) else :picture)
    }
  } by {
    path_has_layout(course, path)
  }
}

proof fn forces_at_stop(course: Course, step: Int, square: Square) {
  require course.is_valid(), 0 <= step < course.leg_count()
  claim course.forces(step, square) == all_agree(course.layouts(), course.position(step), square)

  // The paths and the layouts have the same squares to choose from here.
  prove every other: Square {
    course.may_have(step, other) == any layout in course.layouts() {
      (layout.squares.get(course.position(step)) else :picture) == other
    }
  } by {
    layouts_may_have(course, step, other)
  }
}

// A marked square needn't start a leg, but every layout has it.
pub proof fn forces_what_layouts_agree_on(course: Course, at: Position, square: Square) {
  require course.is_valid()
  claim all_agree(course.layouts(), at, square) == match marked_square(course.puzzle.mark(at)) {
    some(marked) if course.layouts().size > 0 => square == marked
    else => course.forces_before(course.leg_count(), at, square)
  }

  prove every step in 0..course.leg_count() {
    course.forces(step, square) == all_agree(course.layouts(), course.position(step), square)
  } by {
    forces_at_stop(course, step, square)
  }

  lists_each_layout_once(course)
  prove every layout in course.layouts() { layout.keeps_marks(course.puzzle) }
  prove every layout in course.layouts() {
    allows(course.puzzle.mark(at), layout.squares.get(at) else :picture)
  }

  if course.puzzle.mark(at) == :open { starts_a_leg(course, at) }
}
