// The proof that the last tally and the forced squares describe the legal layouts.
part of census

spec fn has_forced_before(agreed: Map<Position, Square>, course: Course, step: Int) -> Bool {
  every at: Position {
    every square: Square {
      (agreed.get(at) == square) == course.forces_before(step, at, square)
    }
  }
}

// Whether `agreed` is `forced`, with the marked squares before this one added.
spec fn has_marked_before(
  agreed: Map<Position, Square>,
  forced: Map<Position, Square>,
  marks: Grid<Mark>,
  row: Int,
  column: Int,
) -> Bool {
  every at: Position {
    agreed.get(at) == match marked_square(marks.get(at) else :picture) {
      some(square) if (at.row, at.column) < (row, column) => some(square)
      else => forced.get(at)
    }
  }
}

spec fn Tally.sum_below(self, point: Int, end: Int) -> Int {
  range_list(0, end).sum(singles => @count(Cell { point, singles }))
}

proof fn counts_at_point(tally: Tally, outlook: Outlook, point: Int, end: Int) {
  require tally.is_right(outlook)
  decreases end
  claim tally.sum_below(point, end) == all_paths(tally.step).count(path => {
    cell_of(outlook, path) is some(cell) and cell.point == point and 0 <= cell.singles < end
  })

  if end > 0 {
    counts_at_point(tally, outlook, point, end - 1)
    prove tally.count(Cell { point, singles: end - 1 })
      == arrivals(outlook, tally.step, Cell { point, singles: end - 1 })
  }
}

// The number of accepted paths that have fewer clue squares than `end`.
spec fn accepted_below(course: Course, end: Int) -> Int {
  all_paths(course.leg_count())
    .count(path => course.accepts(path) and course.sweep(path) is some(swept) and swept.clues < end)
}

spec fn are_subtotals(subtotals: [Subtotal], course: Course, total: Int) -> Bool {
  (every subtotal in subtotals { 0 < subtotal.layouts.value() == course.count(subtotal.clues) })
    and (every at in 1..subtotals.size { subtotals[at - 1].clues < subtotals[at].clues })
    and subtotals.sum(subtotal => subtotal.layouts.value()) == total
}

// Whether the path is in the last tally exactly if it's accepted, under its number of clue squares.
spec fn Tally.has_if_accepted(self, outlook: Outlook, path: [Square]) -> Bool {
  course = outlook.diagram.course
  cell = cell_of(outlook, path) else return not course.accepts(path)
  course.accepts(path)
    and course.sweep(path) is some(swept)
    and @cell_for(outlook, Trail { clues: swept.clues, singles: cell.singles }) == cell
}

proof fn ends_with_accepted_paths(tally: Tally, outlook: Outlook) {
  require tally.is_right(outlook), tally.step == outlook.step_count()
  claim every path in all_paths(tally.step) { tally.has_if_accepted(outlook, path) } by {
    outlook.keeps_accepted(path)
    outlook.diagram.walks_within_reach(path)
  }
}

// The clue squares of each accepted path are in the span of the last node.
proof fn accepts_within(tally: Tally, outlook: Outlook, span: Span) {
  require tally.is_right(outlook), tally.step == outlook.step_count()
  require outlook.points_at(tally.step) is some(points)
    and every clues: Int { points.has(0, clues) == span.has(clues) }

  spec course = outlook.diagram.course
  claim accepted_below(course, span.start) == 0
    and accepted_below(course, span.end) == course.layouts().size

  ends_with_accepted_paths(tally, outlook)
  prove every path in all_paths(course.leg_count()) {
    if course.accepts(path) {
      course.sweep(path) is some(swept) and span.start <= swept.clues < span.end
    }
  }

  prove course.layouts().size == all_paths(course.leg_count()).count(path => course.accepts(path))
}

proof fn counts_subtotal(tally: Tally, outlook: Outlook, clues: Int, point: Int, end: Int) {
  require tally.is_right(outlook), tally.step == outlook.step_count()
  require outlook.points_at(tally.step) is some(points) and points.slot_of(0, clues) == point
  require every singles: Int {
    if tally.index.has(point, singles) { singles < end }
  }

  spec course = outlook.diagram.course
  claim tally.sum_below(point, end) == course.count(clues)

  ends_with_accepted_paths(tally, outlook)
  counts_at_point(tally, outlook, point, end)
  count_same(
    all_paths(tally.step),
    path => cell_of(outlook, path) is some(cell)
      and cell.point == point
      and 0 <= cell.singles < end,
    path => course.accepts(path) and course.sweep(path)?.clues == clues,
  )
}

proof fn accepts_one_more(course: Course, clues: Int) {
  claim accepted_below(course, clues + 1) == accepted_below(course, clues) + course.count(clues)
}

proof fn describes_layouts(census: Census, forced: Map<Position, Square>, course: Course) {
  spec marks = course.puzzle.marks

  require course.is_valid(), has_forced_before(forced, course, course.leg_count())
  require if census.by_clues.is_empty() {
    identical(census.agreed, forced)
  } else {
    has_marked_before(census.agreed, forced, marks, marks.rows.size, 0)
  }

  require are_subtotals(census.by_clues, course, course.layouts().size)

  claim census.is_right_for(course.puzzle)

  paths.lists_each_layout_once(course)
  prove every subtotal in census.by_clues {
    course.count(subtotal.clues)
      == course.layouts().count(layout => layout.clue_total() == subtotal.clues)
  } by {
    paths.counts_layouts(course, subtotal.clues)
  }

  prove every at: Position {
    every square: Square {
      (census.agreed.get(at) == square) == all_agree(course.layouts(), at, square)
    }
  } by {
    paths.forces_what_layouts_agree_on(course, at, square)
  }
}

pub proof fn Census.has_a_layout_behind_it(self, puzzle: Puzzle) {
  require @is_right_for(puzzle)
  claim @by_clues.is_empty() or any layout: Layout { layout.keeps_promises(puzzle) }

  prove every listing: Listing {
    if lists_legal_layouts(listing.layouts, puzzle) and listing.layouts.first() is some(layout) {
      listing.layouts.count_of(layout) > 0 and layout.keeps_promises(puzzle)
    }
  }
}

// The subtotals up to `last` only count layouts in their own range of clue squares.
proof fn counts_within(census: Census, layouts: [Layout], last: Int) {
  require census.describes(layouts), 0 <= last < census.by_clues.size
  decreases last

  spec subtotals = census.by_clues
  claim subtotals[0].clues <= subtotals[last].clues
  claim subtotals[..last + 1].sum(subtotal => subtotal.layouts.value())
    <= layouts.count(layout => subtotals[0].clues <= layout.clue_total() <= subtotals[last].clues)

  if last > 0 { counts_within(census, layouts, last - 1) }
}

proof fn lists_fewest_clues(census: Census, layouts: [Layout], puzzle: Puzzle) {
  require census.describes(layouts), lists_legal_layouts(layouts, puzzle), census.by_clues.size > 0

  spec fewest = census.by_clues[0].clues
  claim is_fewest_clues(fewest, puzzle)

  // The subtotals add up to all the layouts, so none is below their range.
  counts_within(census, layouts, census.by_clues.size - 1)
  prove every layout in layouts { layout.clue_total() >= fewest }
}

pub proof fn Census.begins_with_fewest_clues(self, puzzle: Puzzle) {
  require @is_right_for(puzzle)
  claim if @by_clues.first() is some(first) { is_fewest_clues(first.clues, puzzle) }

  prove every listing: Listing {
    if lists_legal_layouts(listing.layouts, puzzle)
        and @describes(listing.layouts)
        and @by_clues.size > 0 {
      is_fewest_clues(@by_clues[0].clues, puzzle)
    }
  } by {
    lists_fewest_clues(self, listing.layouts, puzzle)
  }
}
