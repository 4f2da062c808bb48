// What a tally, a flow and a survey say about the paths that the outlook keeps.
part of census

// The place where a tally counts a path.
spec data Cell { point: Int, singles: Int }

// With no limit on singles, a tally counts every path as having none.
spec fn tallied(outlook: Outlook, singles: Int) -> Int {
  if outlook.diagram.limits.max_singles is none { 0 } else { singles }
}

spec fn cell_of(outlook: Outlook, path: [Square]) -> Cell? {
  trail = try outlook.diagram.walk(path)
  Cell { point: try outlook.point_of(path.size, trail), singles: tallied(outlook, trail.singles) }
}

spec fn cell_after(outlook: Outlook, step: Int, trail: Trail, choice: Int) -> Cell? {
  layer = try outlook.diagram.layers.get(step)
  point = try outlook.point_of(step + 1, try layer.follow(trail, choice))
  Cell { point, singles: trail.singles + new_singles(outlook, step, trail.node, choice) }
}

// How many of the paths that the outlook keeps are in this cell after `step` legs.
spec fn arrivals(outlook: Outlook, step: Int, cell: Cell) -> Int {
  all_paths(step).count(path => cell_of(outlook, path) == cell)
}

spec fn node_count(outlook: Outlook, step: Int) -> Int {
  outlook.points_at(step)?.item_count() else 0
}

spec fn Tally.count(self, cell: Cell) -> Int {
  if @index.slot_of(cell.point, cell.singles) is some(slot) { @paths.value(slot) } else { 0 }
}

// Whether each cell has its number of paths, and each point's first cell has some.
spec fn Tally.is_right(self, outlook: Outlook) -> Bool {
  outlook.leads_to(outlook.diagram.limits.clues)
    and 0 <= @step <= outlook.step_count()
    and every cell: Cell {
      is_first =
        @index.has(cell.point, cell.singles) and not @index.has(cell.point, cell.singles - 1)
      Int(is_first) <= @count(cell) == arrivals(outlook, @step, cell)
    }
}

// The tally's cell for this trail, if it has one.
spec fn Tally.cell_for(self, outlook: Outlook, trail: Trail) -> Cell? {
  point = try (try outlook.points_at(@step)).slot_of(trail.node, trail.clues)
  if @index.has(point, trail.singles) { Cell { point, singles: trail.singles } } else { none }
}

// Where the paths in that cell go by this choice.
spec fn Tally.destination(self, outlook: Outlook, trail: Trail, choice: Int) -> Cell? {
  opaque

  claim if result is not none {
    outlook.points_at(@step) is some(points)
      and points.has(trail.node, trail.clues)
      and outlook.diagram.layers.get(@step) is some(layer)
      and 0 <= choice < layer.stop.choices.size
  }

  if @cell_for(outlook, trail) is none { none } else { cell_after(outlook, @step, trail, choice) }
}

spec fn new_singles(outlook: Outlook, step: Int, node: Int, choice: Int) -> Int {
  layer = outlook.diagram.layers.get(step) else return 0
  tallied(outlook, layer.link_at(node, choice)?.singles else 0)
}

spec fn square_for(outlook: Outlook, step: Int, choice: Int) -> Square? {
  (try outlook.diagram.layers.get(step)).stop.choices.get(choice)
}

spec fn Tally.is_flow(
  self,
  found: Flow?,
  outlook: Outlook,
  node: Int,
  choice: Int,
  clues: Int,
) -> Bool {
  (every trail: Trail {
    if trail.node == node and trail.clues == clues {
      @destination(outlook, trail, choice)
        == if found is some(flow) and flow.singles.start <= trail.singles < flow.singles.end {
          some(Cell { point: flow.to, singles: trail.singles + flow.new_singles })
        } else {
          none
        }
    }
  })
    and if found is some(flow) {
      flow.singles.start < flow.singles.end
        and flow.square == square_for(outlook, @step, choice)
        and flow.new_singles == new_singles(outlook, @step, node, choice)
        and @cell_for(outlook, Trail { node, clues, singles: flow.singles.start })?.point
          == flow.from
        and @index.has(flow.from, flow.singles.end - 1)
        and not @index.has(flow.from, flow.singles.start - 1)
    }
}

// How many paths the flow brings to a cell, of those with fewer singles than `end`.
spec fn Flow.brings(self, source: Tally, to: Cell, end: Int) -> Int {
  singles = to.singles - @new_singles
  if to.point == @to and @singles.start <= singles < end {
    source.count(Cell { point: @from, singles })
  } else {
    0
  }
}

// How many paths go from one point to a cell, by one choice.
spec fn Tally.carried(self, outlook: Outlook, to: Cell, node: Int, choice: Int, clues: Int) -> Int {
  trail = Trail { node, clues, singles: to.singles - new_singles(outlook, @step, node, choice) }
  from = @cell_for(outlook, trail) else return 0
  if @destination(outlook, trail, choice) == to { @count(from) } else { 0 }
}

// These three add that up as the loops of `carried_into` do, each as far as `end`.
spec fn Tally.choice_inflow(
  self,
  outlook: Outlook,
  to: Cell,
  node: Int,
  choice: Int,
  end: Int,
) -> Int {
  range_list(0, end).sum(clues => @carried(outlook, to, node, choice, clues))
}

spec fn Tally.node_inflow(self, outlook: Outlook, to: Cell, node: Int, end: Int) -> Int {
  range_list(0, end).sum(choice => @choice_inflow(outlook, to, node, choice, u32.max_value()))
}

spec fn Tally.inflow(self, outlook: Outlook, to: Cell, end: Int) -> Int {
  range_list(0, end).sum(node => @node_inflow(outlook, to, node, 2))
}

// Whether the index has a cell for every path that goes on.
spec fn Tally.fits_in(self, index: SpanIndex, outlook: Outlook) -> Bool {
  every trail: Trail {
    every choice in 0..2 {
      if @destination(outlook, trail, choice) is some(to) { index.has(to.point, to.singles) }
    }
  }
}

// Whether some path is behind each square, and behind the start of each span.
spec fn Survey.is_real(self, outlook: Outlook, step: Int) -> Bool {
  (every square in @squares { outlook.diagram.course.may_have(step, square) })
    and (every later, square in @squares {
      every earlier in 0..later { @squares[earlier] != square }
    })
    and every point, span in @arriving {
      span.start == span.end or arrivals(outlook, step + 1, Cell { point, singles: span.start }) > 0
    }
}

// Whether the survey has the cell and the square of each path that the loops have passed.
spec fn Survey.has_flows_before(
  self,
  tally: Tally,
  outlook: Outlook,
  node: Int,
  end_choice: Int,
  clues: Int,
) -> Bool {
  @is_real(outlook, tally.step) and every trail: Trail {
    every choice in 0..2 {
      if (trail.node, choice, trail.clues) < (node, end_choice, clues)
          and tally.destination(outlook, trail, choice) is some(to) {
        @arriving.get(to.point) is some(span)
          and span.start <= to.singles < span.end
          and square_for(outlook, tally.step, choice) is some(square)
          and @squares.has(square)
      }
    }
  }
}

spec fn Survey.is_complete(self, tally: Tally, outlook: Outlook) -> Bool {
  @has_flows_before(tally, outlook, node_count(outlook, tally.step), 0, 0)
}
