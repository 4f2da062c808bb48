// All that the sweep has to remember about the squares behind it. Two unfinished layouts with the
// same frontier can be finished in the same ways, apart from the limits on their totals.
import ./grid { Square }
import ./puzzle { Limits }
import ./route { Stop }
import ./runs { Run }

// `owes_word` means that the run's clue square or its one letter has no word across, so the run has
// to become a word.
type Column { run: Run = Run {}, owes_word: Bool = false }

pub type Frontier { across: Run = Run {}, columns: List<Column> }

// Returns the frontier before the first of these stops.
pub fn Frontier.new(stops: [Stop]) -> Frontier {
  Frontier { columns: List.filled(stops[stops.size - 1].column + 1, Column {}) }
}

// Moves past one square, and returns how many letters that has shown to be singles. Returns none if
// the square breaks a rule, and the frontier is then of no further use.
pub fn Frontier.place(edit self, square: Square, stop: Stop, limits: Limits) -> u8? {
  if square is :letter {
    @across = try @across.with_letter(limits.word_length, stop.room_across)
    edit column = @columns[stop.column]
    column.run = try column.run.with_letter(limits.word_length, stop.room_down)
    if column.run.is_word() { column.owes_word = false }
    return 0
  }

  down = @columns[stop.column]
  if down.owes_word or not down.run.may_end(limits.word_length) { return none }
  if not @end_across(stop.column, limits) { return none }

  // Every letter is in some word, so a single is a letter that's alone in one direction.
  singles = u8(@across.length == 1) + u8(down.run.length == 1)
  @across = Run { has_clue: square is :clue }
  @columns[stop.column] = Column { run: @across }
  singles
}

// Ends the row's run before column `end`. If it isn't a word, its clue square and its letter are
// left to the words down. Returns false if that breaks a rule.
fn Frontier.end_across(edit self, end: Size, limits: Limits) -> Bool {
  if @across.is_word() { return @across.may_end(limits.word_length) }

  start = end - @across.length
  if @across.has_clue and not limits.allows_empty_clues { @columns[start - 1].owes_word = true }
  if @across.length == 0 or @columns[start].run.is_word() { return true }

  @columns[start].owes_word = true
  @columns[start].run.has_clue
}
