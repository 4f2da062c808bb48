import ./helpers { puzzle_of }
import ./model

// Follows each path to its end, and returns its numbers of clue squares and singles.
fn Outlook.path_totals(self, from: Point, singles: Int) -> List<(Int, Int)> {
  if from.step == @step_count() { return [(from.clues, singles)] }

  var totals = List<(Int, Int)>()
  for choice in 0..@stop(from.step).choices.size {
    move = @move(from, choice) else continue
    fewest = singles + move.singles + move.singles_ahead
    if not @diagram.limits.allows_singles(fewest) { continue }

    onward = @path_totals(move.to, singles + move.singles)
    expect onward.map(total => total.1).min() == fewest
    totals.append(onward)
  }

  totals
}

test "there's a path for each of the model's layouts, and each outlook is exact" (seed: Int) {
  case = model.random_case(seed)
  swept = Diagram(puzzle_of(case.file()))
  expect Outlook.toward(swept, swept.limits.clues).path_totals(Point {}, 0).sorted()
    == case.layouts().map(found => (found.clues, found.singles)).sorted()
}
