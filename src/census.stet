// Counts the paths through a diagram, a layer at a time, and notes which squares they agree on.
import big { Nat }
import ./counters { Counters }
import ./diagram { Diagram, Trail }
import ./grid { Grid, Position, Square }
import ./layout { Layout, all_agree, lists_legal_layouts }
import ./outlook { Outlook, Point }
import ./proofs/paths { Course, all_paths }
import ./puzzle { Mark, Puzzle, marked_square }
import ./spans { Span, SpanIndex }

part proofs/tally, proofs/advance, proofs/census

pub data Subtotal { clues: Int, layouts: Nat }

// `by_clues` is in rising order of clue squares, and has no zeros. `agreed` has each square that's
// the same in every layout, apart from the picture. Both are empty if there's no layout.
pub data Census { by_clues: List<Subtotal>, agreed: Map<Position, Square> }

// Whether this is the census of these layouts.
pub spec fn Census.describes(self, layouts: [Layout]) -> Bool {
  (every subtotal in @by_clues {
    0 < subtotal.layouts.value() == layouts.count(layout => layout.clue_total() == subtotal.clues)
  })
    and (every at in 1..@by_clues.size { @by_clues[at - 1].clues < @by_clues[at].clues })
    and @by_clues.sum(subtotal => subtotal.layouts.value()) == layouts.size
    and every at: Position {
      every square: Square {
        (@agreed.get(at) == square) == all_agree(layouts, at, square)
      }
    }
}

pub spec data Listing { layouts: List<Layout> }

// Every legal layout is counted exactly once, under its number of clue squares, and nothing else
// is. A square is agreed exactly if all of those layouts agree on it.
pub spec fn Census.is_right_for(self, puzzle: Puzzle) -> Bool {
  any listing: Listing {
    lists_legal_layouts(listing.layouts, puzzle) and @describes(listing.layouts)
  }
}

// Whether this is the number of the puzzle's legal layouts.
pub spec fn is_total(count: Int, puzzle: Puzzle) -> Bool {
  any listing: Listing {
    lists_legal_layouts(listing.layouts, puzzle) and listing.layouts.size == count
  }
}

// Whether some legal layout has this many clue squares, and none has fewer.
pub spec fn is_fewest_clues(count: Int, puzzle: Puzzle) -> Bool {
  (any layout: Layout {
    layout.keeps_promises(puzzle) and layout.clue_total() == count
  })
    and every layout: Layout {
      if layout.keeps_promises(puzzle) { layout.clue_total() >= count }
    }
}

pub fn Census.of(diagram: Diagram) -> Census {
  claim result.is_right_for(diagram.course.puzzle)

  outlook = Outlook.toward(diagram, diagram.limits.clues)
  var tally = Tally.at_start(outlook), agreed = Map<Position, Square>()
  for step in 0..outlook.step_count() {
    invariant tally.step == step and tally.is_right(outlook)
    invariant has_forced_before(agreed, diagram.course, step)

    // No later leg overwrites this one's square.
    proof paths.legs_start_apart(diagram.course, step)
    if tally.advance(outlook) is [only] and only is not :picture {
      agreed[outlook.stop(step).position] = only
    }
  }

  by_clues = tally.subtotals(outlook)
  spec forced = agreed
  if not by_clues.is_empty() { add_marked(edit agreed, diagram.marks) }
  census = Census { by_clues, agreed }
  proof describes_layouts(census, forced, diagram.course)
  census
}

// The layouts also agree on the marked squares, but a path only has those that start a leg. The
// report never looks them up. They're added so that `agreed` doesn't depend on where the legs
// start, and `Census.describes` can say what it holds from the layouts alone.
fn add_marked(edit agreed: Map<Position, Square>, marks: Grid<Mark>) {
  claim has_marked_before(agreed, old agreed, marks, marks.rows.size, 0)

  for row, line in marks.rows {
    for column, mark in line {
      invariant has_marked_before(agreed, old agreed, marks, row, column)

      if marked_square(mark) is some(square) { agreed[Position { row, column }] = square }
    }
  }
}

pub fn Census.total(self) -> Nat {
  claim result.value() == @by_clues.sum(subtotal => subtotal.layouts.value())

  var total = Nat.zero()
  for subtotal in @by_clues { total = total.add(subtotal.layouts) }
  total
}

// How many paths reach each of a step's points with each number of singles. It only has paths that
// can be finished within the limits. If there's no limit on singles, all paths count as having
// none.
type Tally { step: Int, index: SpanIndex, paths: Counters }

// The paths at point number `from` whose singles are in `singles` go on to point number `to`.
type Flow { square: Square, from: Int, to: Int, singles: Span, new_singles: Int }

// The singles with which a step's flows arrive at each point, and the squares that they place.
type Survey { arriving: List<Span>, squares: List<Square> = [] }

fn Tally.at_start(outlook: Outlook) -> Tally {
  proved require outlook.leads_to(outlook.diagram.limits.clues)
  claim result.step == 0 and result.is_right(outlook)

  var spans = List.filled(outlook.points(0).slot_count(), Span {})
  if outlook.first_point() is some(point) { spans[point] = Span.of(0, 1) }
  index = SpanIndex.of(spans)
  Tally { step: 0, paths: Counters.filled(index.slot_count(), 1), index }
}

// Moves past one leg, and returns the squares that the legal layouts begin it with.
fn Tally.advance(edit self, outlook: Outlook) -> List<Square> {
  proved require @is_right(outlook) and @step < outlook.step_count()
  claim @step == old @step + 1 and @is_right(outlook)
  claim every square: Square {
    (result == [square] and square != :picture) == outlook.diagram.course.forces(old @step, square)
  }

  survey = @survey(outlook)
  spec surveyed = survey
  next = @carried_into(SpanIndex.of(take survey.arriving), outlook)
  proof stays_right(self, outlook, surveyed, next)
  proof finds_forced(self, outlook, surveyed)
  self = next
  survey.squares
}

fn Tally.survey(self, outlook: Outlook) -> Survey {
  proved require @is_right(outlook) and @step < outlook.step_count()
  claim result.is_complete(self, outlook)

  points = outlook.points(@step)
  var survey = Survey { arriving: List.filled(outlook.points(@step + 1).slot_count(), Span {}) }
  for node in 0..points.item_count() {
    invariant survey.has_flows_before(self, outlook, node, 0, 0)

    clue_counts = points.span(node)
    for choice in 0..outlook.stop(@step).choices.size {
      invariant survey.has_flows_before(self, outlook, node, choice, 0)

      for clues in clue_counts.start..clue_counts.end {
        invariant survey.has_flows_before(self, outlook, node, choice, clues)

        flow = @flow(outlook, node, choice, clues) else continue
        proof carries_a_path(self, outlook, flow, node, choice, clues)
        survey.include(flow)
      }
    }
  }

  survey
}

fn Survey.include(edit self, flow: Flow) {
  @arriving[flow.to] = @arriving[flow.to].joined(flow.singles.shifted(flow.new_singles))
  @squares.push_unique(flow.square)
}

// Returns the next step's tally, which has this index.
fn Tally.carried_into(self, take index: SpanIndex, outlook: Outlook) -> Tally {
  proved require @fits_in(index, outlook)
  claim result.step == @step + 1 and result.index == old index
  claim every to: Cell {
    result.count(to) == @inflow(outlook, to, node_count(outlook, @step))
  }

  points = outlook.points(@step)
  var next = Tally { step: @step + 1, paths: Counters.filled(index.slot_count(), 0), index }
  for node in 0..points.item_count() {
    invariant every to: Cell { next.count(to) == @inflow(outlook, to, node) }

    clue_counts = points.span(node)
    proof skips_no_inflow(self, outlook, node, clue_counts)
    for choice in 0..outlook.stop(@step).choices.size {
      invariant every to: Cell {
        next.count(to) == @inflow(outlook, to, node) + @node_inflow(outlook, to, node, choice)
      }

      spec before = next
      for clues in clue_counts.start..clue_counts.end {
        invariant every to: Cell {
          next.count(to) == before.count(to) + @choice_inflow(outlook, to, node, choice, clues)
        }

        flow = @flow(outlook, node, choice, clues) else continue
        next.receive(flow, self)
      }
    }
  }

  next
}

fn Tally.receive(edit self, flow: Flow, source: Tally) {
  proved require every singles in flow.singles.start..flow.singles.end {
    source.index.has(flow.from, singles) and @index.has(flow.to, singles + flow.new_singles)
  }

  claim @step == old @step and @index == old @index
  claim every cell: Cell {
    @count(cell) == (old self).count(cell) + flow.brings(source, cell, flow.singles.end)
  }

  from = source.index.slot(flow.from, flow.singles.start)
  to = @index.slot(flow.to, flow.singles.start + flow.new_singles)
  for offset in 0..flow.singles.size() {
    invariant every cell: Cell {
      @count(cell)
        == (old self).count(cell) + flow.brings(source, cell, flow.singles.start + offset)
    }

    @paths.add(to + offset, source.paths, from + offset)
  }
}

// Returns the paths at a point that can make this choice, and still be finished within the limits.
// A point's span starts at the singles of a real path, so each flow carries at least one layout.
inline fn Tally.flow(self, outlook: Outlook, node: Int, choice: Int, clues: Int) -> Flow? {
  proved require outlook.points_at(@step) is some(points) and points.has(node, clues)
  claim @is_flow(result, outlook, node, choice, clues)
  claim every to: Cell {
    @carried(outlook, to, node, choice, clues)
      == if result is some(flow) { flow.brings(self, to, flow.singles.end) } else { 0 }
  }

  move = try outlook.move(Point { step: @step, node, clues }, choice)
  from = outlook.points(@step).slot(node, clues)
  var singles = @index.span(from), new_singles = 0
  if outlook.diagram.limits.max_singles is some(most) {
    affordable = most - move.singles - move.singles_ahead
    if affordable < singles.end { singles = Span.of(singles.start, affordable + 1) }
    new_singles = move.singles
  }

  if singles.size() == 0 { return none }
  to = outlook.points(@step + 1).slot(move.to.node, move.to.clues)
  Flow { square: move.square, from, to, singles, new_singles }
}

// Sums up the points of the diagram's one last node.
fn Tally.subtotals(self, outlook: Outlook) -> List<Subtotal> {
  proved require @is_right(outlook) and @step == outlook.step_count()
  spec course = outlook.diagram.course
  claim are_subtotals(result, course, course.layouts().size)

  points = outlook.points(@step)
  clue_counts = if points.item_count() == 0 { Span {} } else { points.span(0) }
  proof accepts_within(self, outlook, clue_counts)

  var subtotals = List<Subtotal>()
  for clues in clue_counts.start..clue_counts.end {
    invariant are_subtotals(subtotals, course, accepted_below(course, clues))
    invariant every subtotal in subtotals { subtotal.clues < clues }

    point = points.slot(0, clues)
    layouts = @total_at(point)
    proof counts_subtotal(self, outlook, clues, point, @index.span(point).end)
    proof accepts_one_more(course, clues)
    if not layouts.is_zero() { subtotals.push(Subtotal { clues, layouts }) }
  }

  subtotals
}

fn Tally.total_at(self, point: Int) -> Nat {
  claim if @index.span(point) returns span { result.value() == @sum_below(point, span.end) }

  singles = @index.span(point)
  var total = Nat.zero()
  for count in singles.start..singles.end {
    invariant total.value() == @sum_below(point, count)

    total = total.add(@paths.get(@index.slot(point, count)))
  }

  total
}
