// Works back from the end of a diagram, to find which paths can be finished within the limits.
import ./bounds { Bounds }
import ./diagram { Diagram, Layer, clues_in }
import ./grid { Square }
import ./puzzle { Limits }
import ./route { Stop }
import ./spans { Span, SpanIndex }

// Where a path is after `step` stops, and how many clue squares it has. The default is the start.
pub data Point { step: Int = 0, node: Int = 0, clues: Int = 0 }

// One way to go on from a point. The square reveals `singles` singles, and at least `singles_ahead`
// more will follow.
pub data Move { square: Square, to: Point, singles: Int, singles_ahead: Int }

// For each of a step's points, this has the fewest further singles with which a path can finish, or
// `dead_end`.
type Table { index: SpanIndex = SpanIndex(), singles_ahead: List<u32> = [] }

const dead_end = u32.max_value()

// There's a table before each layer, and one after the last.
pub type Outlook { pub readonly diagram: read Diagram, tables: List<Table> }

// Returns the outlook for paths whose final number of clue squares has to be in `clues`.
pub fn Outlook.toward(diagram: Diagram, clues: Bounds) -> Outlook {
  var tables = List.filled(diagram.layers.size + 1, Table {})
  if diagram.end is some(end) {
    tables[diagram.layers.size].push(end.clues, count => if clues.allows(count) {
      0
    } else {
      dead_end
    })
  }

  for step, layer in reverse diagram.layers {
    tables[step] = table_before(layer, tables[step + 1], diagram.limits)
  }

  Outlook { diagram, tables }
}

pub fn Outlook.step_count(self) -> Size { @diagram.layers.size }

pub fn Outlook.stop(self, step: Int) -> read Stop { @diagram.layers[step].stop }

// Numbers the points at this step, by their node and their clue squares. A move can only lead to
// one of these.
pub fn Outlook.points(self, step: Int) -> read SpanIndex { @tables[step].index }

// Returns the move that makes the stop's choice with this index, or none if no path can finish that
// way. The caller knows its singles so far, so it has to apply the limit on those.
pub fn Outlook.move(self, from: Point, choice: Int) -> Move? {
  layer = @diagram.layers[from.step]
  link = try layer.link(from.node, choice)
  square = layer.stop.choices[choice]
  to = Point { step: from.step + 1, node: link.target, clues: from.clues + clues_in(square) }
  singles_ahead = try @tables[to.step].get(to.node, to.clues)
  Move { square, to, singles: link.singles, singles_ahead }
}

fn table_before(layer: Layer, next: Table, limits: Limits) -> Table {
  var before = Table {}
  for node, reach in layer.nodes {
    before.push(reach.clues.overlap(promising_clues(layer, node, next)), clues => {
      var fewest = dead_end
      for choice, square in layer.stop.choices {
        link = layer.link(node, choice) else continue
        singles = link.singles + (next.get(link.target, clues + clues_in(square)) else continue)
        if limits.allows_singles(reach.fewest_singles + singles) { fewest = min(fewest, singles) }
      }

      fewest
    })
  }

  before
}

// Returns a span that has every number of clue squares with which the node leads to a point.
fn promising_clues(layer: Layer, node: Int, next: Table) -> Span {
  var clues = Span {}
  for choice, square in layer.stop.choices {
    link = layer.link(node, choice) else continue
    clues = clues.joined(next.index.span(link.target).shifted(-clues_in(square)))
  }

  clues
}

// Adds a node. To save memory, it leaves out the dead ends at both ends of the span.
fn Table.push(edit self, clues: Span, singles_ahead: fn(Int) -> u32) {
  var kept = Span {}
  for count in clues.start..clues.end {
    singles = singles_ahead(count)
    if singles != dead_end { kept = kept.joined(Span.of(count, count + 1)) }
    if kept.size() > 0 { @singles_ahead.push(singles) }
  }

  @index.push(kept)
  @singles_ahead.truncate(@index.slot_count())
}

fn Table.get(self, node: Int, clues: Int) -> u32? {
  if not @index.span(node).has(clues) { return none }
  singles = @singles_ahead[@index.slot(node, clues)]
  if singles == dead_end { none } else { singles }
}
