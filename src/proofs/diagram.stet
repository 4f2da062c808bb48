// The proof that a diagram has each path that the sweep accepts, and none that it refuses.
part of diagram

// Whether this has room for all that `other` does, with so many more clue squares and singles.
spec fn Reach.covers(self, other: Reach, clues: Int, singles: Int) -> Bool {
  @fewest_singles <= other.fewest_singles + singles
    and (other.clues.start == other.clues.end
      or (@clues.start <= other.clues.start + clues and other.clues.end + clues <= @clues.end))
}

// Whether each node has kept its number, and lost none of its reach.
spec fn has_only_grown(before: Map<Frontier, Reach>, after: Map<Frontier, Reach>) -> Bool {
  before.size <= after.size and every node, entry in before.entry_list() {
    after.entry_list()[node].key == entry.key
      and after.entry_list()[node].value.covers(entry.value, 0, 0)
  }
}

spec fn is_under(limits: Limits, clues: Int, singles: Int) -> Bool {
  clues <= (limits.clues.most else clues) and limits.affords(singles)
}

// A link leads where the frontier does. It may be missing if every path there is over a limit.
spec fn is_right_link(
  link: Link?,
  before: Frontier,
  reach: Reach,
  square: Square,
  clues: Int,
  leg: [Stop],
  limits: Limits,
  next: Map<Frontier, Reach>,
) -> Bool {
  (after, singles) = before.along(square, leg, leg.size, limits) else return link is none
  made =
    link else return not is_under(limits, reach.clues.start + clues, reach.fewest_singles + singles)
  made.singles == singles
    and next.entry_list().get(made.target) is some(target)
    and target.key == after
    and target.value.covers(reach, clues, singles)
}

pub spec fn Layer.link_at(self, node: Int, choice: Int) -> Link? {
  if 0 <= choice < @stop.choices.size {
    try @links.get(node * @stop.choices.size + choice)
  } else {
    none
  }
}

spec fn Layer.is_linked_before(
  self,
  end_node: Int,
  end_choice: Int,
  leg: [Stop],
  nodes: Map<Frontier, Reach>,
  next: Map<Frontier, Reach>,
  limits: Limits,
) -> Bool {
  @links.size == end_node * @stop.choices.size + end_choice
    and every node, entry in nodes.entry_list() {
      every choice, square in @stop.choices {
        if (node, choice) < (end_node, end_choice) {
          (link, clues) = (@link_at(node, choice), @clues_with(square))
          is_right_link(link, entry.key, entry.value, square, clues, leg, limits, next)
        }
      }
    }
}

// Whether the layers begin the course's diagram, with these frontiers before and after each.
spec fn are_linked(layers: [Layer], frontiers: [Map<Frontier, Reach>], course: Course) -> Bool {
  frontiers.size == layers.size + 1
    and frontiers[0].entry_list() is [first]
    and first.key == course.start
    and first.value == Reach { clues: Span { end: 1 }, fewest_singles: 0 }
    and every step, layer in layers {
      (nodes, leg) = (frontiers[step], course.leg(step))
      leg.first() == layer.stop
        and layer.fixed_clues == route.fixed_clues(leg, leg.size)
        and layer.nodes == nodes.entry_list().map(entry => entry.value)
        and layer.is_linked_before(
          nodes.size,
          0,
          leg,
          nodes,
          frontiers[step + 1],
          course.puzzle.limits,
        )
    }
}

spec fn is_only_node(end: Reach?, nodes: Map<Frontier, Reach>) -> Bool {
  nodes.size <= 1 and end == nodes.entry_list().first()?.value
}

// Where a path leads, and what it has used on the way.
pub spec data Trail { node: Int = 0, clues: Int = 0, singles: Int = 0 }

pub spec fn Layer.follow(self, from: Trail, choice: Int) -> Trail? {
  link = try @link_at(from.node, choice)
  clues = from.clues + @clues_with(@stop.choices[choice])
  Trail { node: link.target, clues, singles: from.singles + link.singles }
}

pub spec fn Diagram.walk(self, path: [Square]) -> Trail? {
  square = path.last() else return Trail {}
  layer = try @layers.get(path.size - 1)
  layer.follow(try @walk(path[..path.size - 1]), try layer.stop.choices.find(square))
}

pub spec fn Diagram.reach(self, step: Int, node: Int) -> Reach? {
  if @layers.get(step) is some(layer) { return layer.nodes.get(node) }
  if node == 0 { @end } else { none }
}

// A walk comes to the node for the sweep's frontier, unless the path has passed a limit.
proof fn Diagram.walks_with_sweep(self, path: [Square]) {
  claim match @walk(path) {
    some(trail) => @course.sweep(path) is some(swept)
      and (swept.clues, swept.singles) == (trail.clues, trail.singles)
      and path.size <= @layers.size
      and @frontiers[path.size].entry_list().get(trail.node) is some(entry)
      and entry.key == swept.frontier
      and entry.value.clues.start <= trail.clues < entry.value.clues.end
      and entry.value.fewest_singles <= trail.singles
    none =>
      not (@course.sweep(path) is some(swept) and is_under(@limits, swept.clues, swept.singles))
  }

  if path.size > 0 { @walks_with_sweep(path[..path.size - 1]) }
}

pub proof fn Diagram.walks_within_reach(self, path: [Square]) {
  claim if @walk(path) is some(trail) {
    @reach(path.size, trail.node) is some(reach)
      and reach.clues.start <= trail.clues < reach.clues.end
      and reach.fewest_singles <= trail.singles
      and @course.sweep(path)?.clues == trail.clues
  }

  claim @course.accepts(path)
    == (path.size == @layers.size
      and @walk(path) is some(end)
      and @limits.clues.includes(end.clues)
      and @limits.affords(end.singles))

  @walks_with_sweep(path)
}
