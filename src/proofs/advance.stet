// The proof that a tally that counts each kept path once still does after the next leg.
part of census

// The trail that a tally has for the path. It's none if the outlook doesn't keep the path.
spec fn trail_of(outlook: Outlook, path: [Square]) -> Trail? {
  opaque

  claim if result is some(trail) { trail.singles == tallied(outlook, trail.singles) }

  Trail { ..try outlook.diagram.walk(path), singles: (try cell_of(outlook, path)).singles }
}

proof fn has_cell(tally: Tally, outlook: Outlook, path: [Square], trail: Trail) {
  require tally.is_right(outlook), path.size == tally.step
  claim (trail_of(outlook, path) == trail)
    == (tally.cell_for(outlook, trail) is some(cell) and cell_of(outlook, path) == cell)

  paths.is_listed_once(path)
  if cell_of(outlook, path) is some(cell) {
    prove tally.count(cell) == arrivals(outlook, tally.step, cell) > 0
  }
}

proof fn counts_trail(tally: Tally, outlook: Outlook, trail: Trail, cell: Cell) {
  require tally.is_right(outlook), tally.cell_for(outlook, trail) == cell
  claim tally.count(cell) == all_paths(tally.step).count(path => trail_of(outlook, path) == trail)

  prove every path in all_paths(tally.step) {
    (trail_of(outlook, path) == trail) == (cell_of(outlook, path) == cell)
  } by {
    has_cell(tally, outlook, path, trail)
  }
}

spec fn Tally.next_cell(self, outlook: Outlook, path: [Square], choice: Int) -> Cell? {
  @destination(outlook, try trail_of(outlook, path), choice)
}

// Where a path goes next depends only on its trail.
proof fn goes_on(tally: Tally, outlook: Outlook, path: [Square], square: Square) {
  require tally.is_right(outlook), path.size == tally.step < outlook.step_count()

  spec choice = outlook.diagram.layers[tally.step].stop.choices.find(square) else 2
  claim cell_of(outlook, path + [square]) == tally.next_cell(outlook, path, choice)

  prove (path + [square])[..path.size] == path
  if outlook.keeps(path + [square]) { outlook.keeps_start(path + [square], path.size) }
  if trail_of(outlook, path) is some(trail) { has_cell(tally, outlook, path, trail) }
}

// A flow starts at its point's first cell, which has a path, and that path can be finished.
proof fn carries_a_path(
  tally: Tally,
  outlook: Outlook,
  flow: Flow,
  node: Int,
  choice: Int,
  clues: Int,
) {
  require tally.is_right(outlook), tally.is_flow(flow, outlook, node, choice, clues)

  spec to = Cell { point: flow.to, singles: flow.singles.start + flow.new_singles }
  claim arrivals(outlook, tally.step + 1, to) > 0
    and outlook.diagram.course.may_have(tally.step, flow.square)

  trail = Trail { node, clues, singles: flow.singles.start }
  from = Cell { point: flow.from, singles: flow.singles.start }
  counts_trail(tally, outlook, trail, from)
  prove tally.count(from) > 0 and tally.destination(outlook, trail, choice) == to
  if all_paths(tally.step).first_where(path => trail_of(outlook, path) == trail) is some(path) {
    goes_on(tally, outlook, path, flow.square)
    prove cell_of(outlook, path + [flow.square]) == to
    paths.is_listed_once(path + [flow.square])
    outlook.keeps_no_dead_end(path + [flow.square], tally.step)
  }
}

// How many paths go to a cell by this choice, from the points before this node and these clues.
spec fn Tally.departures(
  self,
  outlook: Outlook,
  to: Cell,
  choice: Int,
  node: Int,
  clues: Int,
) -> Int {
  all_paths(@step).count(path => {
    trail_of(outlook, path) is some(trail)
      and (trail.node, trail.clues) < (node, clues)
      and @destination(outlook, trail, choice) == to
  })
}

proof fn counts_choice_inflow(
  tally: Tally,
  outlook: Outlook,
  to: Cell,
  node: Int,
  choice: Int,
  end: Int,
) {
  require tally.is_right(outlook), end >= 0
  decreases end
  claim tally.departures(outlook, to, choice, node, end)
    == tally.departures(outlook, to, choice, node, 0)
      + tally.choice_inflow(outlook, to, node, choice, end)

  if end > 0 {
    counts_choice_inflow(tally, outlook, to, node, choice, end - 1)
    trail = Trail {
      node,
      clues: end - 1,
      singles: to.singles - new_singles(outlook, tally.step, node, choice),
    }

    prove every path in all_paths(tally.step) {
      if trail_of(outlook, path) is some(other)
          and other.node == node
          and tally.destination(outlook, other, choice) == to {
        other.singles == trail.singles
      }
    }

    before = tally.departures(outlook, to, choice, node, end - 1)
    if tally.destination(outlook, trail, choice) == to
        and tally.cell_for(outlook, trail) is some(from) {
      counts_trail(tally, outlook, trail, from)
      prove tally.departures(outlook, to, choice, node, end)
        == before + all_paths(tally.step).count(path => trail_of(outlook, path) == trail)
    }
  }
}

// The loops skip the clues and the choices that carry nothing.
proof fn skips_no_inflow(tally: Tally, outlook: Outlook, node: Int, span: Span) {
  require outlook.points_at(tally.step) is some(points)
    and every clues: Int { points.has(node, clues) == span.has(clues) }
  claim every to: Cell {
    every choice in 0..2 {
      whole = tally.choice_inflow(outlook, to, node, choice, u32.max_value())
      whole == tally.choice_inflow(outlook, to, node, choice, span.end)
        and (whole == 0 or square_for(outlook, tally.step, choice) is not none)
    }
  }
}

proof fn counts_inflow(tally: Tally, outlook: Outlook, to: Cell, end: Int) {
  require tally.is_right(outlook), end >= 0
  decreases end
  claim tally.inflow(outlook, to, end)
    == tally.departures(outlook, to, 0, end, 0) + tally.departures(outlook, to, 1, end, 0)

  if end > 0 {
    counts_inflow(tally, outlook, to, end - 1)
    counts_choice_inflow(tally, outlook, to, end - 1, 0, u32.max_value())
    counts_choice_inflow(tally, outlook, to, end - 1, 1, u32.max_value())
    prove tally.departures(outlook, to, 0, end - 1, u32.max_value())
      == tally.departures(outlook, to, 0, end, 0)
    prove tally.departures(outlook, to, 1, end - 1, u32.max_value())
      == tally.departures(outlook, to, 1, end, 0)
  }
}

proof fn counts_arrivals_by(tally: Tally, outlook: Outlook, to: Cell, square: Square) {
  require tally.is_right(outlook), tally.step < outlook.step_count()

  spec choice = outlook.diagram.layers[tally.step].stop.choices.find(square) else 2
  claim paths.extended(all_paths(tally.step), square).count(path => cell_of(outlook, path) == to)
    == if choice == 2 {
      0
    } else {
      tally.departures(outlook, to, choice, node_count(outlook, tally.step), 0)
    }

  prove every path in all_paths(tally.step) {
    cell_of(outlook, path + [square]) == tally.next_cell(outlook, path, choice)
  } by {
    goes_on(tally, outlook, path, square)
  }
}

// A longer path is a shorter one and a square, so the inflow has each one just once.
proof fn counts_arrivals(tally: Tally, outlook: Outlook, to: Cell) {
  require tally.is_right(outlook), tally.step < outlook.step_count()

  spec nodes = node_count(outlook, tally.step)
  claim tally.inflow(outlook, to, nodes) == arrivals(outlook, tally.step + 1, to)

  shorter = all_paths(tally.step)
  prove arrivals(outlook, tally.step + 1, to)
    == paths.extended(shorter, :picture).count(path => cell_of(outlook, path) == to)
      + paths.extended(shorter, :clue).count(path => cell_of(outlook, path) == to)
      + paths.extended(shorter, :letter).count(path => cell_of(outlook, path) == to)

  counts_inflow(tally, outlook, to, nodes)
  counts_arrivals_by(tally, outlook, to, :picture)
  counts_arrivals_by(tally, outlook, to, :clue)
  counts_arrivals_by(tally, outlook, to, :letter)
  prove if square_for(outlook, tally.step, 1) is none {
    tally.departures(outlook, to, 1, nodes, 0) == 0
  }
}

proof fn stays_right(tally: Tally, outlook: Outlook, survey: Survey, next: Tally) {
  require tally.is_right(outlook), next.step == tally.step + 1 <= outlook.step_count()
  require survey.is_real(outlook, tally.step), next.index.item_count() == survey.arriving.size
  require every point, span in survey.arriving {
    every singles: Int { next.index.has(point, singles) == span.has(singles) }
  }

  require every to: Cell {
    next.count(to) == tally.inflow(outlook, to, node_count(outlook, tally.step))
  }

  claim next.is_right(outlook)

  prove every to: Cell { next.count(to) == arrivals(outlook, next.step, to) } by {
    counts_arrivals(tally, outlook, to)
  }
}

proof fn finds_square(tally: Tally, outlook: Outlook, survey: Survey, path: [Square]) {
  require tally.is_right(outlook),
    tally.step < outlook.step_count(),
    survey.is_complete(tally, outlook)
  require outlook.diagram.course.accepts(path)
  claim survey.squares.has(path[tally.step])

  outlook.keeps_accepted(path)
  outlook.keeps_start(path, tally.step + 1)
  prove path[..tally.step + 1] == path[..tally.step] + [path[tally.step]]
  goes_on(tally, outlook, path[..tally.step], path[tally.step])
}

// The survey's squares are those of the accepted paths, so a square is forced if it's the only one.
proof fn finds_forced(tally: Tally, outlook: Outlook, survey: Survey) {
  require tally.is_right(outlook),
    tally.step < outlook.step_count(),
    survey.is_complete(tally, outlook)

  spec course = outlook.diagram.course
  claim every square: Square {
    (survey.squares == [square] and square != :picture) == course.forces(tally.step, square)
  }

  prove every path in all_paths(course.leg_count()) {
    if course.accepts(path) { survey.squares.has(path[tally.step]) }
  } by {
    finds_square(tally, outlook, survey, path)
  }

  prove if survey.squares.size >= 2 { survey.squares[0] != survey.squares[1] }
}
