// All that the sweep has to remember about the squares behind it. Two unfinished layouts with the
// same frontier can be finished in the same ways, apart from the limits on clue squares and
// singles.
import ./bounds { Bounds }
import ./grid { Square }
import ./layout { Layout }
import ./pieces { Pieces }
import ./puzzle { Limits, Puzzle }
import ./route { Stop, heading, last_column, last_row }
import ./runs { Run }

part proofs/frontier

// A row or a column, as far as it has been swept. `owes_word` means that a square has no word
// unless this run becomes one. In a row that's the run's clue square, and the debt can still pass
// to its column. In a column it's the clue square or the first letter, and the debt has to be paid.
type Line { length: Size = 0, has_clue: Bool = false, owes_word: Bool = false }

// A line that held a whole Run would be half as large again, and the sweep copies millions.
fn Line.run(self) -> Run { Run { has_clue: @has_clue, length: @length } }

fn Line.of(run: Run, owes_word: Bool = false) -> Line {
  Line { length: run.length, has_clue: run.has_clue, owes_word }
}

// It only has `pieces` if areas are limited, since they make for many more frontiers. The box keeps
// them from slowing down the puzzles that have none.
pub type Frontier { row: Line = Line {}, columns: List<Line>, pub readonly pieces: Box<Pieces>? }

// Returns the frontier before the first of these stops.
pub fn Frontier.new(stops: [Stop], limits: Limits) -> Frontier {
  claim result.is_blank(stops[stops.size - 1].column + 1, limits)

  width = stops[stops.size - 1].column + 1
  Frontier {
    columns: List.filled(width, Line {}),
    pieces: limits.max_areas.map(most => Box.of(Pieces(width, most))),
  }
}

// Returns the frontier after a leg that begins with this square, and the singles that it reveals.
pub fn Frontier.after_leg(self, first: Square, leg: [Stop], limits: Limits) -> (Frontier, u8)? {
  claim match @along(first, leg, leg.size, limits) {
    some((end, total)) => result is some((after, singles)) and after == end and singles == total
    none => result is none
  }

  var swept = copy self, singles: u8 = 0
  for index, stop in leg {
    invariant @along(first, leg, index, limits) is some((end, total))
      and swept == end
      and singles == total

    proof stays_refused(self, first, leg, index + 1, limits)
    square = if index == 0 { first } else { stop.choices[0] }
    (after, revealed) = try swept.after(square, stop, limits)
    swept = after
    singles += revealed
  }

  (swept, singles)
}

// The same for one square. It wraps `place` because the proofs describe a sweep by calls of it, and
// they need a function that returns the new frontier, not one that edits the old.
pub fn Frontier.after(take self, square: Square, stop: Stop, limits: Limits) -> (Frontier, u8)? {
  singles = try @place(square, stop, limits)
  (self, singles)
}

// Moves past one square, and returns how many letters that has shown to be singles. Returns none if
// the square breaks a rule, and the frontier is then of no further use.
fn Frontier.place(edit self, square: Square, stop: Stop, limits: Limits) -> u8? {
  if edit @pieces is some(tracked) and not tracked.place(square, stop) { return none }

  lengths = limits.word_length
  column = @columns[stop.column]
  if square is :letter {
    @row = try @row.with_letter(lengths, stop.room_across)
    @columns[stop.column] = try column.with_letter(lengths, stop.room_down)
    return 0
  }

  if column.owes_word or not column.run().may_end(lengths) or not @row.run().may_end(lengths) {
    return none
  }

  if not @pass_debts_down(stop.column) { return none }

  // Every letter is in some word, so a single is a letter that's alone in one direction.
  singles = u8(@row.run().length == 1) + u8(column.run().length == 1)
  run = Run { has_clue: square is :clue }
  @row = Line.of(run, owes_word: run.has_clue and not stop.may_be_empty)
  @columns[stop.column] = Line.of(run)
  singles
}

fn Line.with_letter(self, lengths: Bounds, room: Size) -> Line? {
  run = try @run().with_letter(lengths, room)
  Line.of(run, owes_word: @owes_word and not run.is_word())
}

// The row's run ends before column `end`. If it isn't a word, its clue square and its letter are
// left to the words down. Returns false if the letter can't have one.
fn Frontier.pass_debts_down(edit self, end: Size) -> Bool {
  if @row.owes_word { @columns[end - @row.run().length - 1].owes_word = true }
  if @row.run().length != 1 or @columns[end - 1].run().is_word() { return true }

  @columns[end - 1].owes_word = true
  @columns[end - 1].run().has_clue
}
