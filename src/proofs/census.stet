// The proof that a tally counts each path that the outlook keeps, exactly once.
part of census

// The place where a tally counts a path.
spec data Cell { point: Int, singles: Int }

spec fn tallied(outlook: Outlook, singles: Int) -> Int {
  if outlook.diagram.limits.max_singles is none { 0 } else { singles }
}

spec fn cell_of(outlook: Outlook, path: [Square]) -> Cell? {
  trail = try outlook.diagram.walk(path)
  Cell { point: try outlook.point_of(path.size, trail), singles: tallied(outlook, trail.singles) }
}

spec fn cell_after(outlook: Outlook, step: Int, trail: Trail, choice: Int) -> Cell? {
  layer = try outlook.diagram.layers.get(step)
  point = try outlook.point_of(step + 1, try layer.follow(trail, choice))
  Cell { point, singles: trail.singles + new_singles(outlook, step, trail.node, choice) }
}

spec fn arrivals(outlook: Outlook, step: Int, cell: Cell) -> Int {
  all_paths(step).count(path => cell_of(outlook, path) == cell)
}

spec fn node_count(outlook: Outlook, step: Int) -> Int {
  outlook.points_at(step)?.item_count() else 0
}

spec fn Tally.count(self, cell: Cell) -> Int {
  if @index.slot_of(cell.point, cell.singles) is some(slot) { @paths.value(slot) } else { 0 }
}

// Whether each cell has its number of paths, and each point's first cell has some.
spec fn Tally.is_right(self, outlook: Outlook) -> Bool {
  outlook.leads_to(outlook.diagram.limits.clues)
    and 0 <= @step <= outlook.step_count()
    and every cell: Cell {
      is_first =
        @index.has(cell.point, cell.singles) and not @index.has(cell.point, cell.singles - 1)
      Int(is_first) <= @count(cell) == arrivals(outlook, @step, cell)
    }
}

// The tally's cell for this trail, if it has one.
spec fn Tally.cell_for(self, outlook: Outlook, trail: Trail) -> Cell? {
  point = try (try outlook.points_at(@step)).slot_of(trail.node, trail.clues)
  if @index.has(point, trail.singles) { Cell { point, singles: trail.singles } } else { none }
}

// Where the paths in that cell go by this choice.
spec fn Tally.destination(self, outlook: Outlook, trail: Trail, choice: Int) -> Cell? {
  opaque

  claim if result is not none {
    outlook.points_at(@step) is some(points)
      and points.has(trail.node, trail.clues)
      and outlook.diagram.layers.get(@step) is some(layer)
      and 0 <= choice < layer.stop.choices.size
  }

  if @cell_for(outlook, trail) is none { none } else { cell_after(outlook, @step, trail, choice) }
}

spec fn new_singles(outlook: Outlook, step: Int, node: Int, choice: Int) -> Int {
  layer = outlook.diagram.layers.get(step) else return 0
  tallied(outlook, layer.link_at(node, choice)?.singles else 0)
}

spec fn square_for(outlook: Outlook, step: Int, choice: Int) -> Square? {
  (try outlook.diagram.layers.get(step)).stop.choices.get(choice)
}

spec fn Tally.is_flow(
  self,
  found: Flow?,
  outlook: Outlook,
  node: Int,
  choice: Int,
  clues: Int,
) -> Bool {
  (every trail: Trail {
    if trail.node == node and trail.clues == clues {
      @destination(outlook, trail, choice)
        == if found is some(flow) and flow.singles.start <= trail.singles < flow.singles.end {
          some(Cell { point: flow.to, singles: trail.singles + flow.new_singles })
        } else {
          none
        }
    }
  })
    and if found is some(flow) {
      flow.singles.start < flow.singles.end
        and flow.square == square_for(outlook, @step, choice)
        and flow.new_singles == new_singles(outlook, @step, node, choice)
        and @cell_for(outlook, Trail { node, clues, singles: flow.singles.start })?.point
          == flow.from
        and @index.has(flow.from, flow.singles.end - 1)
        and not @index.has(flow.from, flow.singles.start - 1)
    }
}

// How many paths the flow brings to a cell, of those with fewer singles than `end`.
spec fn Flow.brings(self, source: Tally, to: Cell, end: Int) -> Int {
  singles = to.singles - @new_singles
  if to.point == @to and @singles.start <= singles < end {
    source.count(Cell { point: @from, singles })
  } else {
    0
  }
}

// How many paths go from one point to a cell, by one choice.
spec fn Tally.carried(self, outlook: Outlook, to: Cell, node: Int, choice: Int, clues: Int) -> Int {
  trail = Trail { node, clues, singles: to.singles - new_singles(outlook, @step, node, choice) }
  from = @cell_for(outlook, trail) else return 0
  if @destination(outlook, trail, choice) == to { @count(from) } else { 0 }
}

spec fn Tally.choice_inflow(
  self,
  outlook: Outlook,
  to: Cell,
  node: Int,
  choice: Int,
  end: Int,
) -> Int {
  range_list(0, end).sum(clues => @carried(outlook, to, node, choice, clues))
}

spec fn Tally.node_inflow(self, outlook: Outlook, to: Cell, node: Int, end: Int) -> Int {
  range_list(0, end).sum(choice => @choice_inflow(outlook, to, node, choice, u32.max_value()))
}

spec fn Tally.inflow(self, outlook: Outlook, to: Cell, end: Int) -> Int {
  range_list(0, end).sum(node => @node_inflow(outlook, to, node, 2))
}

spec fn Tally.fits_in(self, index: SpanIndex, outlook: Outlook) -> Bool {
  every trail: Trail {
    every choice in 0..2 {
      if @destination(outlook, trail, choice) is some(to) { index.has(to.point, to.singles) }
    }
  }
}

// Whether some path is behind each square, and behind the start of each span.
spec fn Survey.is_real(self, outlook: Outlook, step: Int) -> Bool {
  (every square in @squares { outlook.diagram.course.may_have(step, square) })
    and (every later, square in @squares {
      every earlier in 0..later { @squares[earlier] != square }
    })
    and every point, span in @arriving {
      span.start == span.end or arrivals(outlook, step + 1, Cell { point, singles: span.start }) > 0
    }
}

spec fn Survey.has_flows_before(
  self,
  tally: Tally,
  outlook: Outlook,
  node: Int,
  end_choice: Int,
  clues: Int,
) -> Bool {
  @is_real(outlook, tally.step) and every trail: Trail {
    every choice in 0..2 {
      if (trail.node, choice, trail.clues) < (node, end_choice, clues)
          and tally.destination(outlook, trail, choice) is some(to) {
        @arriving.get(to.point) is some(span)
          and span.start <= to.singles < span.end
          and square_for(outlook, tally.step, choice) is some(square)
          and @squares.has(square)
      }
    }
  }
}

spec fn Survey.is_complete(self, tally: Tally, outlook: Outlook) -> Bool {
  @has_flows_before(tally, outlook, node_count(outlook, tally.step), 0, 0)
}

// The trail that a tally has for the path. It's none if the outlook doesn't keep the path.
spec fn trail_of(outlook: Outlook, path: [Square]) -> Trail? {
  opaque

  claim if result is some(trail) { trail.singles == tallied(outlook, trail.singles) }

  Trail { ..try outlook.diagram.walk(path), singles: (try cell_of(outlook, path)).singles }
}

proof fn has_cell(tally: Tally, outlook: Outlook, path: [Square], trail: Trail) {
  require tally.is_right(outlook), path.size == tally.step
  claim (trail_of(outlook, path) == trail)
    == (tally.cell_for(outlook, trail) is some(cell) and cell_of(outlook, path) == cell)

  paths.is_listed_once(path)
  if cell_of(outlook, path) is some(cell) {
    prove tally.count(cell) == arrivals(outlook, tally.step, cell) > 0
  }
}

proof fn counts_trail(tally: Tally, outlook: Outlook, trail: Trail, cell: Cell) {
  require tally.is_right(outlook), tally.cell_for(outlook, trail) == cell
  claim tally.count(cell) == all_paths(tally.step).count(path => trail_of(outlook, path) == trail)

  prove every path in all_paths(tally.step) {
    (trail_of(outlook, path) == trail) == (cell_of(outlook, path) == cell)
  } by {
    has_cell(tally, outlook, path, trail)
  }
}

spec fn Tally.next_cell(self, outlook: Outlook, path: [Square], choice: Int) -> Cell? {
  @destination(outlook, try trail_of(outlook, path), choice)
}

proof fn goes_on(tally: Tally, outlook: Outlook, path: [Square], square: Square) {
  require tally.is_right(outlook), path.size == tally.step < outlook.step_count()

  spec choice = outlook.diagram.layers[tally.step].stop.choices.find(square) else 2
  claim cell_of(outlook, path + [square]) == tally.next_cell(outlook, path, choice)

  prove (path + [square])[..path.size] == path
  if outlook.keeps(path + [square]) { outlook.keeps_start(path + [square], path.size) }
  if trail_of(outlook, path) is some(trail) { has_cell(tally, outlook, path, trail) }
}

proof fn carries_a_path(
  tally: Tally,
  outlook: Outlook,
  flow: Flow,
  node: Int,
  choice: Int,
  clues: Int,
) {
  require tally.is_right(outlook), tally.is_flow(flow, outlook, node, choice, clues)

  spec to = Cell { point: flow.to, singles: flow.singles.start + flow.new_singles }
  claim arrivals(outlook, tally.step + 1, to) > 0
    and outlook.diagram.course.may_have(tally.step, flow.square)

  trail = Trail { node, clues, singles: flow.singles.start }
  from = Cell { point: flow.from, singles: flow.singles.start }
  counts_trail(tally, outlook, trail, from)
  prove tally.count(from) > 0 and tally.destination(outlook, trail, choice) == to
  if all_paths(tally.step).first_where(path => trail_of(outlook, path) == trail) is some(path) {
    goes_on(tally, outlook, path, flow.square)
    prove cell_of(outlook, path + [flow.square]) == to
    paths.is_listed_once(path + [flow.square])
    outlook.keeps_no_dead_end(path + [flow.square], tally.step)
  }
}

// How many paths go to a cell by this choice, from the points before this node and these clues.
spec fn Tally.departures(
  self,
  outlook: Outlook,
  to: Cell,
  choice: Int,
  node: Int,
  clues: Int,
) -> Int {
  all_paths(@step).count(path => {
    trail_of(outlook, path) is some(trail)
      and (trail.node, trail.clues) < (node, clues)
      and @destination(outlook, trail, choice) == to
  })
}

proof fn counts_choice_inflow(
  tally: Tally,
  outlook: Outlook,
  to: Cell,
  node: Int,
  choice: Int,
  end: Int,
) {
  require tally.is_right(outlook), end >= 0
  decreases end
  claim tally.departures(outlook, to, choice, node, end)
    == tally.departures(outlook, to, choice, node, 0)
      + tally.choice_inflow(outlook, to, node, choice, end)

  if end > 0 {
    counts_choice_inflow(tally, outlook, to, node, choice, end - 1)
    trail = Trail {
      node,
      clues: end - 1,
      singles: to.singles - new_singles(outlook, tally.step, node, choice),
    }

    prove every path in all_paths(tally.step) {
      if trail_of(outlook, path) is some(other)
          and other.node == node
          and tally.destination(outlook, other, choice) == to {
        other.singles == trail.singles
      }
    }

    before = tally.departures(outlook, to, choice, node, end - 1)
    if tally.destination(outlook, trail, choice) == to
        and tally.cell_for(outlook, trail) is some(from) {
      counts_trail(tally, outlook, trail, from)
      prove tally.departures(outlook, to, choice, node, end)
        == before + all_paths(tally.step).count(path => trail_of(outlook, path) == trail)
    }
  }
}

// The loops skip the clues and the choices that carry nothing.
proof fn skips_no_inflow(tally: Tally, outlook: Outlook, node: Int, span: Span) {
  require outlook.points_at(tally.step) is some(points)
    and every clues: Int { points.has(node, clues) == span.has(clues) }
  claim every to: Cell {
    every choice in 0..2 {
      whole = tally.choice_inflow(outlook, to, node, choice, u32.max_value())
      whole == tally.choice_inflow(outlook, to, node, choice, span.end)
        and (whole == 0 or square_for(outlook, tally.step, choice) is not none)
    }
  } by {
    prove range_list(span.end, u32.max_value())
        .sum(clues => tally.carried(outlook, to, node, choice, clues))
      == 0
  }
}

proof fn counts_inflow(tally: Tally, outlook: Outlook, to: Cell, end: Int) {
  require tally.is_right(outlook), end >= 0
  decreases end
  claim tally.inflow(outlook, to, end)
    == tally.departures(outlook, to, 0, end, 0) + tally.departures(outlook, to, 1, end, 0)

  if end > 0 {
    counts_inflow(tally, outlook, to, end - 1)
    counts_choice_inflow(tally, outlook, to, end - 1, 0, u32.max_value())
    counts_choice_inflow(tally, outlook, to, end - 1, 1, u32.max_value())
    prove tally.departures(outlook, to, 0, end - 1, u32.max_value())
      == tally.departures(outlook, to, 0, end, 0)
    prove tally.departures(outlook, to, 1, end - 1, u32.max_value())
      == tally.departures(outlook, to, 1, end, 0)
  }
}

proof fn counts_arrivals_by(tally: Tally, outlook: Outlook, to: Cell, square: Square) {
  require tally.is_right(outlook), tally.step < outlook.step_count()

  spec choice = outlook.diagram.layers[tally.step].stop.choices.find(square) else 2
  claim paths.extended(all_paths(tally.step), square).count(path => cell_of(outlook, path) == to)
    == if choice == 2 {
      0
    } else {
      tally.departures(outlook, to, choice, node_count(outlook, tally.step), 0)
    }

  prove every path in all_paths(tally.step) {
    cell_of(outlook, path + [square]) == tally.next_cell(outlook, path, choice)
  } by {
    goes_on(tally, outlook, path, square)
  }
}

proof fn counts_arrivals(tally: Tally, outlook: Outlook, to: Cell) {
  require tally.is_right(outlook), tally.step < outlook.step_count()

  spec nodes = node_count(outlook, tally.step)
  claim tally.inflow(outlook, to, nodes) == arrivals(outlook, tally.step + 1, to)

  shorter = all_paths(tally.step)
  prove arrivals(outlook, tally.step + 1, to)
    == paths.extended(shorter, :picture).count(path => cell_of(outlook, path) == to)
      + paths.extended(shorter, :clue).count(path => cell_of(outlook, path) == to)
      + paths.extended(shorter, :letter).count(path => cell_of(outlook, path) == to)

  counts_inflow(tally, outlook, to, nodes)
  counts_arrivals_by(tally, outlook, to, :picture)
  counts_arrivals_by(tally, outlook, to, :clue)
  counts_arrivals_by(tally, outlook, to, :letter)
  prove if square_for(outlook, tally.step, 1) is none {
    tally.departures(outlook, to, 1, nodes, 0) == 0
  }
}

proof fn stays_right(tally: Tally, outlook: Outlook, survey: Survey, next: Tally) {
  require tally.is_right(outlook), next.step == tally.step + 1 <= outlook.step_count()
  require survey.is_real(outlook, tally.step), next.index.item_count() == survey.arriving.size
  require every point, span in survey.arriving {
    every singles: Int { next.index.has(point, singles) == span.has(singles) }
  }

  require every to: Cell {
    next.count(to) == tally.inflow(outlook, to, node_count(outlook, tally.step))
  }

  claim next.is_right(outlook)

  prove every to: Cell { next.count(to) == arrivals(outlook, next.step, to) } by {
    counts_arrivals(tally, outlook, to)
  }
}

proof fn finds_square(tally: Tally, outlook: Outlook, survey: Survey, path: [Square]) {
  require tally.is_right(outlook),
    tally.step < outlook.step_count(),
    survey.is_complete(tally, outlook)
  require outlook.diagram.course.accepts(path)
  claim survey.squares.has(path[tally.step])

  outlook.keeps_accepted(path)
  outlook.keeps_start(path, tally.step + 1)
  prove path[..tally.step + 1] == path[..tally.step] + [path[tally.step]]
  goes_on(tally, outlook, path[..tally.step], path[tally.step])
}

proof fn finds_forced(tally: Tally, outlook: Outlook, survey: Survey) {
  require tally.is_right(outlook),
    tally.step < outlook.step_count(),
    survey.is_complete(tally, outlook)

  spec course = outlook.diagram.course
  claim every square: Square {
    (survey.squares == [square] and square != :picture) == course.forces(tally.step, square)
  }

  prove every path in all_paths(course.stops.size) {
    if course.accepts(path) { survey.squares.has(path[tally.step]) }
  } by {
    finds_square(tally, outlook, survey, path)
  }

  prove if survey.squares.size >= 2 { survey.squares[0] != survey.squares[1] }
}

spec fn has_forced_before(agreed: Map<Position, Square>, course: Course, step: Int) -> Bool {
  every at: Position {
    every square: Square {
      (agreed.get(at) == square) == course.forces_before(step, at, square)
    }
  }
}

spec fn Tally.sum_below(self, point: Int, end: Int) -> Int {
  range_list(0, end).sum(singles => @count(Cell { point, singles }))
}

proof fn counts_at_point(tally: Tally, outlook: Outlook, point: Int, end: Int) {
  require tally.is_right(outlook)
  decreases end
  claim tally.sum_below(point, end) == all_paths(tally.step).count(path => {
    cell_of(outlook, path) is some(cell) and cell.point == point and 0 <= cell.singles < end
  })

  if end > 0 {
    counts_at_point(tally, outlook, point, end - 1)
    prove tally.count(Cell { point, singles: end - 1 })
      == arrivals(outlook, tally.step, Cell { point, singles: end - 1 })
  }
}

spec fn accepted_below(course: Course, end: Int) -> Int {
  all_paths(course.stops.size)
    .count(path => course.accepts(path) and course.sweep(path) is some(swept) and swept.clues < end)
}

spec fn are_subtotals(subtotals: [Subtotal], course: Course, total: Int) -> Bool {
  (every subtotal in subtotals { 0 < subtotal.layouts.value() == course.count(subtotal.clues) })
    and (every at in 1..subtotals.size { subtotals[at - 1].clues < subtotals[at].clues })
    and subtotals.sum(subtotal => subtotal.layouts.value()) == total
}

// Whether the path is in the last tally exactly if it's accepted, under its number of clue squares.
spec fn Tally.has_if_accepted(self, outlook: Outlook, path: [Square]) -> Bool {
  course = outlook.diagram.course
  cell = cell_of(outlook, path) else return not course.accepts(path)
  course.accepts(path)
    and course.sweep(path) is some(swept)
    and @cell_for(outlook, Trail { clues: swept.clues, singles: cell.singles }) == cell
}

proof fn ends_with_accepted_paths(tally: Tally, outlook: Outlook) {
  require tally.is_right(outlook), tally.step == outlook.step_count()
  claim every path in all_paths(tally.step) { tally.has_if_accepted(outlook, path) } by {
    outlook.keeps_accepted(path)
    outlook.diagram.walks_within_reach(path)
  }
}

// The clue squares of each accepted path are in the span of the last node.
proof fn accepts_within(tally: Tally, outlook: Outlook, span: Span) {
  require tally.is_right(outlook), tally.step == outlook.step_count()
  require outlook.points_at(tally.step) is some(points)
    and every clues: Int { points.has(0, clues) == span.has(clues) }

  spec course = outlook.diagram.course
  claim accepted_below(course, span.start) == 0
    and accepted_below(course, span.end) == course.layouts().size

  ends_with_accepted_paths(tally, outlook)
  prove every path in all_paths(course.stops.size) {
    if course.accepts(path) {
      course.sweep(path) is some(swept) and span.start <= swept.clues < span.end
    }
  }

  prove course.layouts().size == all_paths(course.stops.size).count(path => course.accepts(path))
}

proof fn counts_subtotal(tally: Tally, outlook: Outlook, clues: Int, point: Int, end: Int) {
  require tally.is_right(outlook), tally.step == outlook.step_count()
  require outlook.points_at(tally.step) is some(points) and points.slot_of(0, clues) == point
  require every singles: Int {
    if tally.index.has(point, singles) { singles < end }
  }

  spec course = outlook.diagram.course
  claim tally.sum_below(point, end) == course.count(clues)

  ends_with_accepted_paths(tally, outlook)
  counts_at_point(tally, outlook, point, end)
  count_same(
    all_paths(tally.step),
    path => cell_of(outlook, path) is some(cell)
      and cell.point == point
      and 0 <= cell.singles < end,
    path => course.accepts(path) and course.sweep(path)?.clues == clues,
  )
}

proof fn accepts_one_more(course: Course, clues: Int) {
  claim accepted_below(course, clues + 1) == accepted_below(course, clues) + course.count(clues)
}

proof fn describes_layouts(census: Census, course: Course) {
  require course.is_valid(), has_forced_before(census.agreed, course, course.stops.size)
  require are_subtotals(census.by_clues, course, course.layouts().size)
  claim census.is_right_for(course.puzzle)

  paths.lists_each_layout_once(course)
  prove every subtotal in census.by_clues {
    course.count(subtotal.clues)
      == course.layouts().count(layout => layout.clue_total() == subtotal.clues)
  } by {
    paths.counts_layouts(course, subtotal.clues)
  }

  prove every at: Position {
    every square: Square {
      (census.agreed.get(at) == square) == all_agree(course.layouts(), at, square)
    }
  } by {
    paths.forces_what_layouts_agree_on(course, at, square)
  }
}

pub proof fn Census.has_a_layout_behind_it(self, puzzle: Puzzle) {
  require @is_right_for(puzzle)
  claim @by_clues.is_empty() or any layout: Layout { layout.keeps_promises(puzzle) }

  prove every listing: Listing {
    if lists_legal_layouts(listing.layouts, puzzle) and listing.layouts.first() is some(layout) {
      listing.layouts.count_of(layout) > 0 and layout.keeps_promises(puzzle)
    }
  }
}
