// Picks layouts to offer: those with the fewest singles, since they're the best to solve.
import ./diagram { Diagram, Point }
import ./grid { Square }
import ./layout { Layout }
import ./puzzle { Puzzle }

// A way to go on from a point: `square` leads to `to`, with `singles` singles so far. The best
// layout that goes this way has `best` in all.
type Turn { square: Square, to: Point, singles: Int, best: Int }

// A turn that the path with this number could have taken, and didn't.
type Branch { path: Int, turn: Turn }

// Returns `count` different layouts, or all of them if there are fewer, in rising order of singles.
// The diagram has to be the puzzle's.
pub fn best_layouts(puzzle: Puzzle, diagram: Diagram, count: Size) -> List<Layout> {
  claim every layout in result { layout.keeps_promises(puzzle) }

  best_paths(diagram, count).map(path => checked_layout(puzzle, diagram, path))
}

fn checked_layout(puzzle: Puzzle, diagram: Diagram, path: [Square]) -> Layout {
  claim result.keeps_promises(puzzle)

  var layout = Layout { squares: puzzle.marks.map_positions(_ => Square.picture) }
  for step, square in path {
    if square is not :picture { layout.squares.set(diagram.stop(step).position, square) }
  }

  if not layout.is_legal(puzzle) { panic("the sweep found a layout that breaks the rules") }
  layout
}

// Each path after the first leaves an earlier one by a branch that's used only once, so no two are
// the same.
fn best_paths(diagram: Diagram, count: Size) -> List<List<Square>> {
  var paths = List<List<Square>>(), branches = Heap<Branch>()
  var path = List<Square>(), point = Point {}, singles = 0
  while paths.size < count {
    turn = if point.step < diagram.step_count() {
      turns = turns_from(diagram, point, singles)
      if turns is [_, other] {
        branches.push(Branch { path: paths.size, turn: other }, is_better)
      }

      turns.first() else break  // Only a puzzle with no layout has no turn.
    } else {
      paths.push(path)
      branch = branches.pop(is_better) else break
      path = copy paths[branch.path][..branch.turn.to.step - 1]
      branch.turn
    }

    path.push(turn.square)
    (point, singles) = (turn.to, turn.singles)
  }

  paths
}

// Of two equal branches the earlier one wins, since its layout is likely to differ more.
fn is_better(a: Branch, b: Branch) -> Bool {
  (a.turn.best, a.turn.to.step, a.path) < (b.turn.best, b.turn.to.step, b.path)
}

// Returns the turns that lead to a legal layout, best first.
fn turns_from(diagram: Diagram, point: Point, singles_so_far: Int) -> List<Turn> {
  var turns = List<Turn>()
  for choice in 0..diagram.stop(point.step).choices.size {
    move = diagram.move(point, choice) else continue
    singles = singles_so_far + move.singles
    best = singles + move.singles_ahead
    if diagram.limits.allows_singles(best) {
      turns.push(Turn { square: move.square, to: move.to, singles, best })
    }
  }

  turns.sorted_by(turn => turn.best)
}
