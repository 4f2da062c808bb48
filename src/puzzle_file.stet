// Reads the text in which a constructor describes a puzzle. README.md has the format.
import unicode
import ./bounds { Bounds }
import ./grid { Direction, Grid, Position }
import ./puzzle { Answer, EmptyClues, Limits, Mark, Puzzle }

// `line_number` is none if the mistake is in the file as a whole.
pub data Mistake { line_number: Int? = none, message: Text }

// A line without its comment. It isn't blank.
type Line { number: Int, text: Text }

fn Line.mistake(self, take message: Text) -> Mistake { Mistake { line_number: @number, message } }

// What has been read so far. Answers are placed last, since they may come before the grid.
type Draft {
  marks: Grid<Mark>? = none,
  limits: Limits = Limits {},
  limits_given: Set<Text> = Set(),
  answers: List<(Line, Answer)> = [],
}

pub fn parse(text: Str) -> Puzzle {
  var draft = Draft {}
  for index, written in split_lines(text.trim_prefix("\u{feff}")) {
    content = written.cut_text("//").0.trim()
    if not content.is_empty() { draft.add_line(Line { number: index + 1, text: content }) }
  }

  marks = draft.marks else fail Mistake { message: "the puzzle has no grid" }
  var parsed = Puzzle(marks, draft.limits)
  for (line, answer) in draft.answers {
    parsed.add_answer(answer) catch clash { fail line.mistake("this answer {clash.message}") }
  }

  parsed
}

// Splits at every line ending that Unicode has, since a row would skip any other as a space.
fn split_lines(text: Str) -> List<Str> {
  text.split_text("\r\n").list().flat_map(piece => unicode.split_where(piece, is_line_ending))
}

fn is_line_ending(symbol: Char) -> Bool {
  symbol is '\n'..='\r' | '\u{85}' | '\u{2028}' | '\u{2029}'
}

fn mark_of(symbol: Char) -> Mark? { Mark.all.first_where(mark => mark.symbol == symbol) }

fn Draft.add_line(edit self, line: Line) {
  if mark_of(Char(line.text[0])) is not none { return @add_row(line) }

  words = line.text.words().list()
  if Direction.from_name(words[0]) is some(direction) {
    @answers.push((line, parse_answer(line, direction, words[1..])))
  } else {
    @set_limit(line, words[0], words[1..].join(" "))
  }
}

fn Draft.add_row(edit self, line: Line) {
  var row = List<Mark>()
  for symbol in line.text.chars {
    if symbol.is_space() { continue }
    row.push(
      mark_of(symbol) else fail line.mistake("a square is one of . # ? _ and not '{symbol}'")
    )
  }

  var marks = @marks.take() else Grid<Mark>(row.size)
  if row.size != marks.width {
    fail line.mistake("this row's width is {row.size}, but the first row's is {marks.width}")
  }

  marks.add_row(row)
  @marks = marks
}

fn Draft.set_limit(edit self, line: Line, name: Str, value: Str) {
  no_range = line.mistake("{name} takes a range from low to high, such as 3..7, 3.., ..7 or 5")
  match name {
    "length" => @limits.word_length = Bounds.parse(value) else fail no_range
    "clues" => @limits.clues = Bounds.parse(value) else fail no_range
    "max-singles" => {
      most = bounds.parse_count(value) else fail line.mistake("{name} takes a number, 0 or more")
      @limits.max_singles = most
    }
    "max-areas" => {
      most = parse_max_areas(value) else fail line.mistake("{name} takes a whole number, 1 or more")
      @limits.max_areas = most
    }
    "empty-clues" => {
      places =
        EmptyClues.from_name(value) else fail line.mistake("{name} takes corners or anywhere")
      @limits.empty_clues = places
    }
    else => fail line.mistake(
      "expected a row of the grid, across, down, length, clues, max-singles, max-areas or empty-clues"
    )
  }

  if not @limits_given.add(name) { fail line.mistake("{name} is given twice") }
}

fn parse_max_areas(text: Str) -> Size? {
  if text.is_empty() or not text.bytes.all(byte => byte.is_digit()) { return none }

  // No grid has as many areas as the largest Size, so any larger number means the same.
  most = bounds.parse_count(text) else Size.largest()
  if most >= 1 { most } else { none }
}

fn parse_answer(line: Line, direction: Direction, words: [Str]) -> Answer {
  [row, column, word] =
    words else fail line.mistake("{direction.name} takes a row, a column and a word")

  // NFC makes Å one letter even if it was typed as an A and a ring.
  letters = unicode.nfc(word).char_list().map(letter => unicode.upper_char(letter))
  if letters.size < 2 or not letters.all(letter => unicode.is_letter(letter)) {
    fail line.mistake("an answer has two or more letters, and nothing else")
  }

  start = Position { row: parse_index(line, row), column: parse_index(line, column) }
  Answer { start, direction, letters }
}

fn parse_index(line: Line, text: Str) -> Int {
  if text.to_int() is some(number) and number >= 1 { return number - 1 }
  fail line.mistake("rows and columns are numbers that count from 1")
}
