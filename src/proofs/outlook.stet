// The proof that an outlook keeps a path exactly if it can be finished within the limits.
part of outlook

spec fn Table.ahead(self, node: Int, clues: Int) -> u32? {
  singles = @singles_ahead[try @index.slot_of(node, clues)]
  if singles == dead_end { none } else { singles }
}

// The fewest further singles by way of this choice.
spec fn via(layer: Layer, node: Int, clues: Int, choice: Int, next: Table) -> Int? {
  to = try layer.follow(Trail { node, clues }, choice)
  to.singles + try next.ahead(to.node, to.clues)
}

// Whether `found` is the best that the node's choices can afford, or `dead_end` if there's none.
spec fn is_fewest(
  found: Int,
  layer: Layer,
  node: Int,
  clues: Int,
  next: Table,
  limits: Limits,
) -> Bool {
  reach = layer.nodes.get(node) else return false
  (every choice in 0..2 {
    if via(layer, node, clues, choice, next) is some(singles)
        and limits.affords(reach.fewest_singles + singles) {
      found <= singles < dead_end
    }
  })
    and (found == dead_end
      or (limits.affords(reach.fewest_singles + found)
        and any choice in 0..2 { via(layer, node, clues, choice, next) == found }))
}

// Whether this is the table of the layer's first `nodes` nodes.
spec fn Table.precedes(self, next: Table, layer: Layer, nodes: Int, limits: Limits) -> Bool {
  @index.item_count() == nodes and nodes <= layer.nodes.size and every node in 0..nodes {
    every clues: Int {
      if layer.nodes[node].clues.has(clues) {
        is_fewest(@ahead(node, clues) else dead_end, layer, node, clues, next, limits)
      }
    }
  }
}

spec fn Table.finishes(self, diagram: Diagram, goal: Bounds) -> Bool {
  end = diagram.end else return @index.item_count() == 0
  @index.item_count() == 1 and every clues: Int {
    if end.clues.has(clues) {
      @ahead(0, clues) == if goal.includes(clues) { some(0) } else { none }
    }
  }
}

spec fn are_right_from(first: Int, tables: [Table], diagram: Diagram, goal: Bounds) -> Bool {
  tables.size == diagram.layers.size + 1
    and tables[diagram.layers.size].finishes(diagram, goal)
    and every step, layer in diagram.layers {
      step < first
        or tables[step].precedes(tables[step + 1], layer, layer.nodes.size, diagram.limits)
    }
}

// Whether every table is right for paths that have to end with `goal` clue squares.
pub spec fn Outlook.leads_to(self, goal: Bounds) -> Bool {
  are_right_from(0, @tables, @diagram, goal)
}

// The number of the trail's point, if the outlook says that it can be finished.
pub spec fn Outlook.point_of(self, step: Int, trail: Trail) -> Int? {
  table = try @tables.get(step)
  singles = trail.singles + try table.ahead(trail.node, trail.clues)
  if @diagram.limits.affords(singles) { table.index.slot_of(trail.node, trail.clues) } else { none }
}

pub spec fn Outlook.keeps(self, path: [Square]) -> Bool {
  @diagram.walk(path) is some(trail) and @point_of(path.size, trail) is not none
}

pub proof fn Outlook.keeps_accepted(self, path: [Square]) {
  require @leads_to(@diagram.limits.clues)
  claim @diagram.course.accepts(path) == (path.size == @diagram.layers.size and @keeps(path))

  @diagram.walks_within_reach(path)
}

// A path that's kept was kept all along, so no legal layout is lost on the way.
pub proof fn Outlook.keeps_start(self, path: [Square], size: Int) {
  require @leads_to(@diagram.limits.clues), @keeps(path), 0 <= size <= path.size
  decreases path.size
  claim @keeps(path[..size])

  if size < path.size {
    start = path[..path.size - 1]
    @diagram.walks_within_reach(start)
    @keeps_start(start, size)
  }
}

pub proof fn Outlook.keeps_going(self, path: [Square]) {
  require @leads_to(@diagram.limits.clues), @keeps(path), path.size < @diagram.layers.size
  claim any square in @diagram.layers[path.size].stop.choices { @keeps(path + [square]) }

  @diagram.walks_within_reach(path)
  (layer, next) = (@diagram.layers[path.size], @tables[path.size + 1])
  if @diagram.walk(path) is some(trail) {
    fewest = Int(@tables[path.size].ahead(trail.node, trail.clues) else dead_end)
    prove is_fewest(fewest, layer, trail.node, trail.clues, next, @diagram.limits)
    best = if via(layer, trail.node, trail.clues, 0, next) == fewest { 0 } else { 1 }
    longer = path + [layer.stop.choices[best]]
    prove @diagram.walk(longer) == layer.follow(trail, best)
  }
}

// A path that's kept can be finished, so each of its squares is in some accepted path.
pub proof fn Outlook.keeps_no_dead_end(self, path: [Square], step: Int) {
  require @leads_to(@diagram.limits.clues), @keeps(path), 0 <= step < path.size
  decreases @diagram.layers.size - path.size
  claim @diagram.course.may_have(step, path[step])

  @keeps_accepted(path)
  paths.is_listed_once(path)
  if path.size < @diagram.layers.size {
    @keeps_going(path)
    choices = @diagram.layers[path.size].stop.choices
    if choices.first_where(square => @keeps(path + [square])) is some(square) {
      @keeps_no_dead_end(path + [square], step)
    }
  }
}

pub spec fn Outlook.points_at(self, step: Int) -> SpanIndex? { @tables.get(step)?.index }
