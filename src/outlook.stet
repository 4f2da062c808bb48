// Works back from the end of a diagram, to find which paths can be finished within the limits.
import ./bounds { Bounds }
import ./diagram { Diagram, Layer, Trail }
import ./grid { Square }
import ./proofs/paths
import ./puzzle { Limits }
import ./route { Stop }
import ./spans { Span, SpanIndex }

part proofs/outlook

// Where a path is after `step` legs, and how many clue squares it has. The default is the start.
pub data Point { step: Int = 0, node: Int = 0, clues: Int = 0 }

// One way to go on from a point. The leg reveals `singles` singles, and at least `singles_ahead`
// more will follow.
pub data Move { square: Square, to: Point, singles: Int, singles_ahead: Int }

// For each of a step's points, this has the fewest further singles with which a path can finish, or
// `dead_end`.
type Table { index: SpanIndex = SpanIndex(), singles_ahead: List<u32> = [] }
  claim @singles_ahead.size == @index.slots()

const dead_end = u32.max_value()

type Singles = u32 where it < dead_end

// There's a table before each layer, and one after the last.
pub type Outlook { pub readonly diagram: read Diagram, tables: List<Table> }

// Returns the outlook for paths whose final number of clue squares has to be in `clues`.
pub fn Outlook.toward(diagram: Diagram, clues: Bounds) -> Outlook {
  claim identical(result.diagram, diagram) and result.leads_to(clues)

  var tables = List.filled(diagram.layers.size + 1, Table {})
  if diagram.end is some(end) {
    entries: List<u32> = List.filled_by(
      end.clues.size(),
      more => if clues.allows(end.clues.start + more) { 0 } else { dead_end },
    )
    tables[diagram.layers.size].push(end.clues.start, entries)
  }

  for step, layer in reverse diagram.layers {
    invariant are_right_from(step, tables, diagram, clues)

    tables[step] = table_before(layer, tables[step + 1], diagram.limits)
  }

  Outlook { diagram, tables }
}

pub fn Outlook.step_count(self) -> Size { @diagram.layers.size }

pub fn Outlook.stop(self, step: Int) -> read Stop { @diagram.layers[step].stop }

// Numbers the points at this step, by their node and their clue squares. A move can only lead to
// one of these.
pub fn Outlook.points(self, step: Int) -> read SpanIndex { @tables[step].index }

// Returns the number of the point where every path starts, or none if the puzzle has no layout.
pub fn Outlook.first_point(self) -> Int? {
  claim result == @point_of(0, Trail {})

  singles = try @tables[0].get(0, 0)
  if @diagram.limits.allows_singles(singles) { @points(0).slot(0, 0) } else { none }
}

// Returns the move that makes the stop's choice with this index, or none if no path can finish that
// way. The caller knows its singles so far, so it has to apply the limit on those.
pub fn Outlook.move(self, from: Point, choice: Int) -> Move? {
  layer = @diagram.layers[from.step]
  link = try layer.link(from.node, choice)
  square = layer.stop.choices[choice]
  to = Point {
    step: from.step + 1,
    node: link.target,
    clues: from.clues + layer.clues_with(square),
  }

  singles_ahead = try @tables[to.step].get(to.node, to.clues)
  Move { square, to, singles: link.singles, singles_ahead }
}

fn table_before(layer: Layer, next: Table, limits: Limits) -> Table {
  claim result.precedes(next, layer, layer.nodes.size, limits)

  var before = Table {}, entries = List<u32>()
  for node, reach in layer.nodes {
    // The table is right for the nodes so far.
    invariant before.precedes(next, layer, node, limits)

    clues = reach.clues.overlap(promising_clues(layer, node, next))
    entries.clear()
    for count in clues.start..clues.end {
      invariant entries.size == count - clues.start
      invariant every done in clues.start..count {
        is_fewest(entries[done - clues.start], layer, node, done, next, limits)
      }

      entries.push(fewest_singles(layer, node, count, next, limits))
    }

    before.push(clues.start, entries)
  }

  before
}

fn fewest_singles(layer: Layer, node: Int, clues: Int, next: Table, limits: Limits) -> u32 {
  claim is_fewest(result, layer, node, clues, next, limits)

  var fewest = dead_end
  so_far = layer.nodes[node].fewest_singles
  for choice, square in layer.stop.choices {
    link = layer.link(node, choice) else continue
    singles: Singles =
      link.singles + (next.get(link.target, clues + layer.clues_with(square)) else continue)
    if limits.allows_singles(so_far + singles) { fewest = min(fewest, singles) }
  }

  fewest
}

// Returns a span that has every number of clue squares with which the node leads to a point.
fn promising_clues(layer: Layer, node: Int, next: Table) -> Span {
  claim every clues: Int {
    result.has(clues)
      or (via(layer, node, clues, 0, next) is none and via(layer, node, clues, 1, next) is none)
      or clues < 0
  }

  var clues = Span {}
  for choice, square in layer.stop.choices {
    link = layer.link(node, choice) else continue
    clues = clues.joined(next.index.span(link.target).shifted(-layer.clues_with(square)))
  }

  clues
}

// Adds a node, which has an entry for each number of clue squares from `first` on. To save memory,
// it leaves out the dead ends at both ends.
fn Table.push(edit self, first: u32, entries: [u32]) {
  spec added = (old @index).item_count()
  claim @index.item_count() == added + 1
  claim every clues: Int {
    (@ahead(added, clues) else dead_end) == (entries.get(clues - first) else dead_end)
  }

  claim every node in 0..added {
    every clues: Int { @ahead(node, clues) == (old self).ahead(node, clues) }
  }

  start = entries.find_where(singles => singles != dead_end) else 0
  end = (entries.find_last_where(singles => singles != dead_end) else -1) + 1
  @index.push(Span.of(first + start, first + end))
  @singles_ahead.extend(entries[start..end])
}

fn Table.get(self, node: Int, clues: Int) -> u32? {
  claim result == @ahead(node, clues)

  if not @index.span(node).has(clues) { return none }
  singles = @singles_ahead[@index.slot(node, clues)]
  if singles == dead_end { none } else { singles }
}
