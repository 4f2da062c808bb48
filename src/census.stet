// Counts the paths through a diagram, a layer at a time, and notes which squares they agree on.
import big { Nat }
import ./counters { Counters }
import ./diagram { Diagram }
import ./grid { Position, Square }
import ./outlook { Outlook, Point }
import ./spans { Span, SpanIndex }

pub data Subtotal { clues: Int, layouts: Nat }

// `by_clues` is in rising order of clue squares, and has no zeros. `agreed` has each square that's
// the same in every layout, apart from the picture. Both are empty if there's no layout.
pub data Census { by_clues: List<Subtotal>, agreed: Map<Position, Square> }

pub fn Census.of(diagram: Diagram) -> Census {
  outlook = Outlook.toward(diagram, diagram.limits.clues)
  var tally = Tally.at_start(outlook), agreed = Map<Position, Square>()
  for step in 0..outlook.step_count() {
    if tally.advance(outlook) is [only] and only is not :picture {
      agreed[outlook.stop(step).position] = only
    }
  }

  Census { by_clues: tally.subtotals(outlook), agreed }
}

pub fn Census.total(self) -> Nat {
  var total = Nat.zero()
  for subtotal in @by_clues { total = total.add(subtotal.layouts) }
  total
}

// How many paths reach each of a step's points with each number of singles. It only has paths that
// can be finished within the limits. If there's no limit on singles, all paths count as having
// none.
type Tally { step: Int, index: SpanIndex, paths: Counters }

// The paths at point number `from` whose singles are in `singles` go on to point number `to`.
type Flow { square: Square, from: Int, to: Int, singles: Span, new_singles: Int }

fn Tally.at_start(outlook: Outlook) -> Tally {
  // There's one point to start at, or none if the puzzle has no layout.
  var index = SpanIndex()
  for _ in 0..outlook.points(0).slot_count() { index.push(Span.of(0, 1)) }
  Tally { step: 0, paths: Counters.filled(index.slot_count(), 1), index }
}

// Moves past one stop, and returns the squares that the legal layouts have there.
fn Tally.advance(edit self, outlook: Outlook) -> List<Square> {
  var arriving = List.filled(outlook.points(@step + 1).slot_count(), Span {})
  var squares = List<Square>()
  each_flow(outlook, @step, @index, flow => {
    arriving[flow.to] = arriving[flow.to].joined(flow.singles.shifted(flow.new_singles))
    squares.push_unique(flow.square)
  })

  var index = SpanIndex()
  for singles in arriving { index.push(singles) }

  var paths = Counters.filled(index.slot_count(), 0)
  each_flow(outlook, @step, @index, flow => {
    from = @index.slot(flow.from, flow.singles.start)
    to = index.slot(flow.to, flow.singles.start + flow.new_singles)
    for offset in 0..flow.singles.size() { paths.add(to + offset, @paths, from + offset) }
  })

  self = Tally { step: @step + 1, index, paths }
  squares
}

// Visits the flows that can be finished within the limits. A point's span starts at the singles of
// a real path, so each flow carries at least one layout.
fn each_flow(outlook: Outlook, step: Int, singles_at: SpanIndex, visit: fn(Flow)) {
  points = outlook.points(step)
  next_points = outlook.points(step + 1)
  for node in 0..points.item_count() {
    clue_counts = points.span(node)
    for choice in 0..outlook.stop(step).choices.size {
      for clues in clue_counts.start..clue_counts.end {
        move = outlook.move(Point { step, node, clues }, choice) else continue
        from = points.slot(node, clues)
        var singles = singles_at.span(from), new_singles = 0
        if outlook.diagram.limits.max_singles is some(most) {
          affordable = most - move.singles - move.singles_ahead
          if affordable < singles.end { singles = Span.of(singles.start, affordable + 1) }
          new_singles = move.singles
        }

        if singles.size() == 0 { continue }
        to = next_points.slot(move.to.node, move.to.clues)
        visit(Flow { square: move.square, from, to, singles, new_singles })
      }
    }
  }
}

// Sums up the points of the diagram's one last node.
fn Tally.subtotals(self, outlook: Outlook) -> List<Subtotal> {
  var subtotals = List<Subtotal>()
  for point in 0..@index.item_count() {
    singles = @index.span(point)
    var layouts = Nat.zero()
    for count in singles.start..singles.end {
      layouts = layouts.add(@paths.get(@index.slot(point, count)))
    }

    clues = outlook.points(@step).span(0).start + point
    if not layouts.is_zero() { subtotals.push(Subtotal { clues, layouts }) }
  }

  subtotals
}
