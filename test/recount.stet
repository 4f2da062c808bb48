// A second way to count a puzzle's layouts, for those that have too many to list. It's written from
// README.md, and shares no code with the program.
//
// It fills the grid backward, from the bottom right. So it has seen a word by the time that it
// comes to its clue square, and needs none of the program's debts, diagrams or outlooks.

// A set of squares, with a bit for each.
type Squares = [u64; 4]

// Some layouts: how many, and where at least one of them has a clue square or a letter.
type Bundle { count: i128 = 0, clue_at: Squares = [0; 4], letter_at: Squares = [0; 4] }

fn Bundle.include(edit self, other: Bundle) {
  @count += other.count
  for word in 0..4 {
    @clue_at[word] |= other.clue_at[word]
    @letter_at[word] |= other.letter_at[word]
  }
}

fn add(edit squares: Squares, at: Int) { squares[at / 64] |= 1 << (at % 64) }

fn has(squares: Squares, at: Int) -> Bool { ((squares[at / 64] >> (at % 64)) & 1) == 1 }

// The letters that were filled in last in a column. `is_stray` means that there's just one, and
// that it has no neighbor in its row.
type Column { letters: u8 = 0, is_stray: Bool = false }

// `labels` has the area of the last square in each column, or 0 if that's no letter. Areas are
// numbered as they appear there.
type Areas { labels: [u8; 12] = [0; 12], closed: u8 = 0 }

fn Areas.filled(self, column: Int, symbol: Char) -> Areas {
  var next = self
  next.labels[column] = 0
  if symbol == '_' {
    touched = @labels[max(column - 1, 0)..=column]
    for at, label in @labels {
      if at == column or (label != 0 and touched.has(label)) { next.labels[at] = 15 }
    }
  } else if @labels[column] != 0 and not next.labels.has(@labels[column]) {
    next.closed += 1
  }

  var numbers: [u8; 16] = [0; 16], used: u8 = 0
  for edit label in next.labels {
    if label != 0 and numbers[label] == 0 {
      used += 1
      numbers[label] = used
    }

    label = numbers[label]
  }

  next
}

type State { row_letters: u8 = 0, columns: [Column; 12] = [Column {}; 12], areas: Areas = Areas {} }

// Some layouts, by their numbers of clue squares and singles.
type Bundles = Map<(Int, Int), Bundle>

const no_limit = 255

type Sheet {
  rows: List<List<Char>> = [],
  lengths: (Int, Int) = (0, no_limit),
  clues: (Int, Int) = (0, no_limit),
  most_singles: Int = no_limit,
  most_areas: Int = no_limit,
  allows_empty_clues: Bool = false,
}

fn number(text: Str) -> Int { text.to_int() else panic("a test's puzzle has a bad number") }

fn range(text: Str) -> (Int, Int) {
  (low, some(high)) = text.cut_text("..") else return (number(text), number(text))
  (if low == "" { 0 } else { number(low) }, if high == "" { no_limit } else { number(high) })
}

// The puzzle mustn't have mistakes, and its comments have to be on their own lines.
fn Sheet.parse(text: Str) -> Sheet {
  rows = text.lines().filter(line => line.get(0) is some('.' | '#' | '?' | '_'))
  var sheet = Sheet { rows: rows.map(row => row.char_list()) }
  for line in text.lines() {
    match line.words().list() {
      ["length", value] => sheet.lengths = range(value)
      ["clues", value] => sheet.clues = range(value)
      ["max-singles", value] => sheet.most_singles = number(value)
      ["max-areas", value] => sheet.most_areas = number(value)
      ["empty-clues", "anywhere"] => sheet.allows_empty_clues = true
      ["across", y, x, word] => sheet.write(word, (number(y) - 1, number(x) - 1), (0, 1))
      ["down", y, x, word] => sheet.write(word, (number(y) - 1, number(x) - 1), (1, 0))
      else => {}
    }
  }

  sheet.lengths.0 = max(sheet.lengths.0, 2)
  sheet
}

fn Sheet.write(edit self, word: Str, first: (Int, Int), step: (Int, Int)) {
  for index, symbol in "?{word}?".char_list() {
    (y, x) = (first.0 + (index - 1) * step.0, first.1 + (index - 1) * step.1)
    if @symbol(y, x) != '#' { @rows[y][x] = symbol }
  }
}

fn Sheet.symbol(self, y: Int, x: Int) -> Char {
  if 0 <= y < @rows.size and 0 <= x < @rows[y].size { @rows[y][x] } else { '#' }
}

fn Sheet.may_precede(self, symbol: Char, letters: Int) -> Bool {
  letters < 2 or (symbol == '?' and letters >= @lengths.0)
}

// Returns the number of squares from (y, x) to the picture or the edge, in steps of (dy, dx).
fn Sheet.distance(self, y: Int, x: Int, dy: Int, dx: Int) -> Int {
  if @symbol(y, x) == '#' { 0 } else { 1 + @distance(y + dy, x + dx, dy, dx) }
}

// There's no need to count past the shortest length, if the squares that are left can't hold a clue
// square and enough letters to make the word too long.
fn Sheet.one_more(self, letters: u8, squares_left: Int) -> u8? {
  if letters > 0 and (letters >= @lengths.1 or squares_left == 1) { return none }
  if letters + squares_left - 1 <= @lengths.1 {
    min(letters + 1, u8(@lengths.0))
  } else {
    letters + 1
  }
}

// The square to fill. Its row is the line along the grid's shorter side, and the squares that are
// left include this one.
type Place { y: Int, x: Int, column: Int, left_in_row: Int, left_in_column: Int }

// Returns the next state and its new singles, or none if the symbol breaks a rule.
fn Sheet.filled(self, state: State, at: Place, symbol: Char) -> (State, Int)? {
  var next = state
  if @most_areas != no_limit { next.areas = state.areas.filled(at.column, symbol) }
  if next.areas.closed > @most_areas { return none }

  (across, down) = (state.row_letters, state.columns[at.column].letters)
  if symbol == '_' {
    next.row_letters = try @one_more(across, at.left_in_row)
    next.columns[at.column].letters = try @one_more(down, at.left_in_column)
    next.columns[at.column].is_stray = across + down == 0
    if across > 0 { next.columns[at.column - 1].is_stray = false }
    return (next, 0)
  }

  may_be_empty = @allows_empty_clues or (at.left_in_row == 1 and at.left_in_column == 1)
  if symbol == '?' and max(across, down) < 2 and not may_be_empty { return none }
  if not @may_precede(symbol, across) or not @may_precede(symbol, down) { return none }
  if state.columns[at.column].is_stray { return none }

  next.row_letters = 0
  next.columns[at.column] = Column {}
  (next, if @most_singles == no_limit { 0 } else { Int(across == 1) + Int(down == 1) })
}

table symbols_for(mark: Char) -> Str {
  '.'  => "?_"
  '#'  => "#"
  '?'  => "?"
  else => "_"
}

fn Sheet.fill(self, take states: Map<State, Bundles>, at: Place) -> Map<State, Bundles> {
  bit = at.y * @rows[0].size + at.x
  var next_states = Map<State, Bundles>()
  for state, bundles in take states {
    for symbol in symbols_for(@symbol(at.y, at.x)).chars {
      (next, new_singles) = @filled(state, at, symbol) else continue
      for (clues, singles), bundle in bundles {
        totals = (clues + Int(symbol == '?'), singles + new_singles)
        if totals.0 > @clues.1 or totals.1 > @most_singles { continue }

        edit joined =
          next_states.get_or_insert_by(next, () => Map()).get_or_insert(totals, Bundle {})
        joined.include(bundle)
        if symbol == '?' { add(edit joined.clue_at, bit) }
        if symbol == '_' { add(edit joined.letter_at, bit) }
      }
    }
  }

  next_states
}

// Goes along the shorter side, and one square past the top and the left edge.
fn Sheet.layouts(self) -> Bundles {
  (height, width) = (@rows.size, @rows[0].size)
  (dy, dx) = if width < height { (0, -1) } else { (-1, 0) }
  var states = Map.of_pairs([(State {}, Map.of_pairs([((0, 0), Bundle { count: 1 })]))])
  for line in 0..=max(width, height) {
    for column in 0..=min(width, height) {
      (y, x) = (height - 1 + column * dy + line * dx, width - 1 + column * dx + line * dy)
      (left_in_row, left_in_column) = (@distance(y, x, dy, dx), @distance(y, x, dx, dy))
      states = @fill(states, Place { y, x, column, left_in_row, left_in_column })
    }
  }

  var finished: Bundles = Map()
  for _, bundles in states {
    for totals, bundle in bundles { finished.get_or_insert(totals, Bundle {}).include(bundle) }
  }

  finished
}

// Returns what a report should say before its samples, in the form that `gist` gives.
pub fn expected_gist(puzzle: Str) -> List<Text> {
  sheet = Sheet.parse(puzzle)
  var all = Bundle {}, subtotals = List.filled(no_limit, i128(0))
  for (clues, _), bundle in sheet.layouts() {
    if clues < sheet.clues.0 { continue }
    all.include(bundle)
    subtotals[clues] += bundle.count
  }

  if all.count == 0 { return ["Legal layouts: 0"] }

  drawing = sheet.drawing(all)
  (forced, undecided) = (drawing.join("").count("["), drawing.join("").count("."))
  var lines: List<Text> = ["Legal layouts: {all.count}"]
  lines.push("Forced squares: {forced} of {forced + undecided} open")
  lines.append(drawing)
  lines.push("Clue squares Layouts")
  for clues, count in subtotals {
    if count > 0 { lines.push("{clues} {count}") }
  }

  lines
}

fn Sheet.drawing(self, all: Bundle) -> List<Text> {
  width = @rows[0].size
  var lines: List<Text> = [List.filled_by(width, x => "{x + 1}").join(" ")]
  for y, row in @rows {
    cells = List.filled_by(width, x => {
      match (row[x], has(all.clue_at, y * width + x), has(all.letter_at, y * width + x)) {
        ('.', true, false) => "[?]"
        ('.', false, true) => "[_]"
        else => "{row[x]}"
      }
    })

    lines.push("{y + 1} {cells.join(" ")}")
  }

  lines
}

// Returns a report's lines before its samples, with single spaces and no commas.
pub fn gist(report: Str) -> List<Text> {
  if report.starts_with("Legal layouts: 0\n") { return ["Legal layouts: 0"] }

  kept = report.split_text("\n\n").list()[..3].join("\n").replace(",", "").replace("][", "] [")
  kept.lines().map(line => line.words().list().join(" "))
}
