// Why a puzzle has no layout, and how the report says so.
import ./diagram { Diagram }
import ./grid { Position }
import ./puzzle { Answer, Puzzle }
import ./route

// The report gives the first of these that holds, and study looks for them in this order.
pub type Cause =
  | wrong_length(Answer)                      // This answer is too long or too short.
  | too_many_areas(fewest: Size, most: Size)  // Only max-areas stands in the way.
  | too_few_clues(fewest: Int, most: Size)    // Every layout has more than `clues` allows.
  | stuck(at: Position, goes_by_rows: Bool)   // No attempt gets past this square.
  | outside_limits                            // Those that get to the end have the wrong totals.

// A cause that one sweep shows by itself. It blames no line of the puzzle.
pub type Hint = Cause where it is :stuck(_, _) | :outside_limits

// The diagram is the puzzle's, and holds no layout.
pub fn hint_from(puzzle: Puzzle, diagram: Diagram) -> Hint {
  stop = diagram.stuck_at else return :outside_limits

  // A stop beyond the edge stands for the last square of its line.
  row = min(stop.row, puzzle.marks.height() - 1)
  column = min(stop.column, puzzle.marks.width - 1)
  :stuck(Position { row, column }, route.goes_by_rows(puzzle))
}

pub fn Cause.message(self) -> Text {
  match self {
    :wrong_length(answer) => {
      word = answer.letters.map(letter => "{letter}").join("")
      "{word} has {answer.letters.size} letters, which isn't an allowed length."
    }
    :too_many_areas(fewest, most) =>
      "The letters fall into at least {fewest} separate areas, and max-areas is {most}."
    :too_few_clues(fewest, most) => {
      needed = fewest.with_noun("clue square", "clue squares")
      "A layout needs at least {needed}, and clues allows at most {most}."
    }
    :stuck(at, goes_by_rows) => {
      (row, column) = ("row {at.row + 1}", "column {at.column + 1}")

      // Only the line is certain, since other attempts may have failed further along it.
      (line, place) = if goes_by_rows { (row, column) } else { (column, row) }
      "Every attempt has broken a rule or a limit by the end of {line}. Look first near {place}."
    }
    :outside_limits =>
      "The words can be laid out, but not within the limits on clue squares and singles."
  }
}
