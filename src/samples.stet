// Picks the layouts to offer. Those with the fewest clue squares come first, since they leave the
// most room for letters, and among those the ones with the fewest singles.
import ./bounds { Bounds }
import ./census { Census }
import ./diagram { Diagram }
import ./grid { Square }
import ./layout { Layout }
import ./outlook { Outlook, Point }
import ./puzzle { Puzzle, marked_square }

// A way to go on from a point: `square` leads to `to`, with `singles` singles so far. The best
// layout that goes this way has `best` in all.
type Turn { square: Square, to: Point, singles: Int, best: Int }

// A turn that the path with this number could have taken, and didn't.
type Branch { path: Int, turn: Turn }

// Returns the best `count` layouts, or all of them if there are fewer. The diagram and the census
// have to be the puzzle's.
pub fn best_layouts(puzzle: Puzzle, diagram: Diagram, census: Census, count: Size) -> List<Layout> {
  claim every layout in result { layout.keeps_promises(puzzle) }
  claim result.size == min(count, census.by_clues.sum(subtotal => subtotal.layouts.value()))

  var layouts = List<Layout>()
  for subtotal in census.by_clues {
    if layouts.size == count { break }
    outlook = Outlook.toward(diagram, Bounds.exactly(subtotal.clues))
    for path in best_paths(outlook, count - layouts.size) {
      layouts.push(checked_layout(puzzle, diagram, path))
    }
  }

  expected = if census.total().to_u64() is some(total) and total < count {
    Int(total)
  } else {
    count
  }

  if layouts.size != expected { panic("the search found the wrong number of samples") }
  layouts
}

fn checked_layout(puzzle: Puzzle, diagram: Diagram, path: [Square]) -> Layout {
  claim result.keeps_promises(puzzle)

  var layout = Layout {
    squares: puzzle.marks.map_positions(at => marked_square(puzzle.mark(at)) else Square.picture),
  }

  for step, square in path {
    if square is not :picture {
      layout.squares.set(diagram.layers[step].stop.position, square)
    }
  }

  if not layout.is_legal(puzzle) { panic("the sweep found a layout that breaks the rules") }
  layout
}

// Returns up to `count` paths, in rising order of singles. Each after the first leaves an earlier
// one by a branch that's used only once, so no two are the same. There has to be some path.
fn best_paths(outlook: Outlook, count: Size) -> List<List<Square>> {
  var paths = List<List<Square>>(), branches = Heap<Branch>()
  var path = List<Square>(), point = Point {}, singles = 0
  while paths.size < count {
    turn = if point.step < outlook.step_count() {
      turns = turns_from(outlook, point, singles)
      if turns is [_, other] {
        branches.push(Branch { path: paths.size, turn: other }, is_better)
      }

      turns.first() else panic("the outlook leads on from each point that a path reaches")
    } else {
      paths.push(path)
      branch = branches.pop(is_better) else break
      path = copy paths[branch.path][..branch.turn.to.step - 1]
      branch.turn
    }

    path.push(turn.square)
    (point, singles) = (turn.to, turn.singles)
  }

  paths
}

// Of two equal branches the earlier one wins, since its layout is likely to differ more.
fn is_better(a: Branch, b: Branch) -> Bool {
  (a.turn.best, a.turn.to.step, a.path) < (b.turn.best, b.turn.to.step, b.path)
}

// Returns the turns that lead to a legal layout, best first.
fn turns_from(outlook: Outlook, point: Point, singles_so_far: Int) -> List<Turn> {
  var turns = List<Turn>()
  for choice in 0..outlook.stop(point.step).choices.size {
    move = outlook.move(point, choice) else continue
    singles = singles_so_far + move.singles
    best = singles + move.singles_ahead
    if outlook.diagram.limits.allows_singles(best) {
      turns.push(Turn { square: move.square, to: move.to, singles, best })
    }
  }

  turns.sorted_by(turn => turn.best)
}
