// What the constructor has decided: the picture, the fixed answers and the limits.
import ./bounds { Bounds }
import ./grid { Direction, Grid, Position, Square }
import ./layout { Layout, word_fits_marks }

// What's known of a square before it's laid out.
pub table Mark | symbol: Char {
  open         | '.'
  picture      | '#'
  clue         | '?'
  letter       | '_'
}

// The clue square or letter that a mark asks for, if it asks for one.
pub table marked_square(mark: Mark) -> Square? {
  :clue   => :clue
  :letter => :letter
  else    => none
}

pub table allows(mark: Mark, square: Square) -> Bool {
  :picture         | :picture => true
  :open or :clue   | :clue    => true
  :open or :letter | :letter  => true
  _                | _        => false
}

// Where a clue square may be empty, which means that it introduces no word.
pub type EmptyClues = corners | anywhere

// A single is a letter that's in only one word.
pub data Limits {
  word_length: Bounds = Bounds {},
  clues: Bounds = Bounds {},
  max_singles: Size? = none,
  max_areas: Size? = none,
  empty_clues: EmptyClues = :corners,
}

pub spec fn Limits.affords(self, singles: Int) -> Bool { singles <= (@max_singles else singles) }

pub fn Limits.allows_singles(self, singles: Int) -> Bool { singles <= (@max_singles else singles) }

// `start` is the position of the first letter.
pub data Answer { start: Position, direction: Direction, letters: List<Char> }
  where letters.size >= 2

pub fn Answer.position(self, index: Int) -> Position { @start.moved(@direction, index) }

// The reasons that an answer can't go where it was put.
pub table Clash | message: Str {
  outside       | "doesn't fit in the grid"
  no_clue       | "has no room for a clue square directly before it"
  on_picture    | "runs into the picture"
  on_clue       | "runs over a clue square"
  other_letter  | "crosses another answer at a different letter"
  runs_on       | "is directly followed by another letter"
}

// `marks` includes the squares that the answers fix.
pub type Puzzle {
  pub readonly marks: Grid<Mark>,
  pub readonly answers: List<Answer> = [],
  pub readonly letters: Map<Position, Char> = Map(),
  pub limits: Limits,
}
  // Each answer's own letters stand in its squares, with no room for it to grow at either end.
  claim every answer in @answers {
    answer.is_written_in(@letters) and answer.is_marked_in(@marks)
  }

  // There are no other letters.
  claim every at, _ in @letters {
    any answer in @answers { answer.covers(at) }
  }

// How far along the answer's line `at` is, counting from its first letter. It's none off that line.
pub spec fn Answer.index_of(self, at: Position) -> Int? {
  match @direction {
    :across => if at.row == @start.row { at.column - @start.column } else { none }
    :down => if at.column == @start.column { at.row - @start.row } else { none }
  }
}

pub spec fn Answer.letter_at(self, at: Position) -> Char? { @letters.get(try @index_of(at)) }

pub spec fn Answer.covers(self, at: Position) -> Bool { @letter_at(at) is not none }

spec fn Answer.is_written_in(self, letters: Map<Position, Char>) -> Bool {
  every at: Position {
    if @covers(at) { letters.get(at) == @letter_at(at) }
  }
}

spec fn Answer.is_marked_in(self, marks: Grid<Mark>) -> Bool {
  every at: Position {
    (if @covers(at) { marks.get(at) == :letter })
      and (if @index_of(at) == -1 { marks.get(at) == :clue })
      and if @index_of(at) == @letters.size { (marks.get(at) else :picture) is :clue | :picture }
  }
}

pub fn Puzzle.new(take marks: Grid<Mark>, limits: Limits) -> Puzzle { Puzzle { marks, limits } }

pub fn Puzzle.with_max_areas(self, max_areas: Size?) -> Puzzle {
  Puzzle { ..self, limits: Limits { ..@limits, max_areas } }
}

pub fn Puzzle.with_any_clues_and_areas(self) -> Puzzle {
  Puzzle { ..self, limits: Limits { ..@limits, clues: Bounds {}, max_areas: none } }
}

pub fn Puzzle.with_clue_at(self, at: Position) -> Puzzle {
  require @mark(at) == :open
  claim every layout: Layout {
    layout.keeps_promises(result)
      == (layout.keeps_promises(self) and layout.squares.get(at) == :clue)
  }

  var marks = @marks
  marks.set(at, :clue)
  Puzzle { ..self, marks }
}

// The grid's edge stops a word just as the picture does, so all that's outside counts as picture.
pub fn Puzzle.mark(self, at: Position) -> Mark { @marks.get(at) else :picture }

// Whether a clue square here may introduce no word. One in a corner always may, as no word can
// reach that square, and most grids would otherwise have no layout at all.
pub fn Puzzle.may_be_empty(self, at: Position) -> Bool {
  @limits.empty_clues is :anywhere
    or Direction.all.all(direction => @mark(at.moved(direction, -1)) is :picture)
}

// The mark that's `index` squares on from the answer's first letter.
spec fn Puzzle.mark_under(self, answer: Answer, index: Int) -> Mark {
  at = answer.start
  match answer.direction {
    :across => @marks.along(:across, at.row, at.column + index) else :picture
    :down => @marks.along(:down, at.column, at.row + index) else :picture
  }
}

pub spec fn Puzzle.has_room_for(self, answer: Answer) -> Bool {
  @mark_under(answer, -1) is :open | :clue
    and @mark_under(answer, answer.letters.size) != :letter
    and every index in 0..answer.letters.size { @mark_under(answer, index) is :open | :letter }
}

spec fn Puzzle.has_other_letter(self, answer: Answer) -> Bool {
  any at, letter in @letters { answer.covers(at) and answer.letter_at(at) != letter }
}

spec fn Puzzle.has_no_layout_with(self, answer: Answer) -> Bool {
  every layout: Layout {
    not (layout.keeps_promises(self) and layout.is_whole_word(answer))
  }
}

// Fixes the answer's letters, its clue square, and the square that ends it.
pub fn Puzzle.add_answer(edit self, take answer: Answer) {
  // Neither the picture nor an earlier answer's squares are overwritten.
  claim every at: Position {
    if (old self).mark(at) != :open { @mark(at) == (old self).mark(at) }
  }

  // It fixes no squares but its own, and those at its ends.
  claim every at: Position {
    @mark(at) == (old self).mark(at)
      or ((old answer).index_of(at) is some(index) and -1 <= index <= (old answer).letters.size)
  }

  // It's only refused if it crosses a different letter, or no legal layout has such a word.
  claim if fails {
    (old self).has_other_letter(old answer) or (old self).has_no_layout_with(old answer)
  }

  claim @limits == old @limits
  claim @marks.width == (old @marks).width and @marks.height() == (old @marks).height()
  claim if fails { identical(self, old self) } else { @answers == old @answers + [old answer] }

  if @clash(answer) is some(clash) {
    prove every layout: Layout {
      if layout.keeps_promises(self) and layout.is_whole_word(answer) { @has_room_for(answer) }
    } by {
      word_fits_marks(layout, self, answer)
    }

    fail clash
  }

  mark_if_open(edit @marks, answer.position(-1), :clue)
  mark_if_open(edit @marks, answer.position(answer.letters.size), :clue)
  spec with_ends = @marks
  for index, letter in answer.letters {
    invariant every at: Position {
      if answer.index_of(at) is some(done) and 0 <= done < index {
        @marks.get(at) == :letter and @letters.get(at) == answer.letters[done]
      } else {
        @marks.get(at) == with_ends.get(at) and @letters.get(at) == (old @letters).get(at)
      }
    }

    mark_if_open(edit @marks, answer.position(index), :letter)
    @letters[answer.position(index)] = letter
  }

  @answers.push(answer)
}

fn mark_if_open(edit marks: Grid<Mark>, at: Position, mark: Mark) {
  claim every other: Position {
    before = (old marks).get(other)
    marks.get(other) == if other == at and before == :open { some(mark) } else { before }
  }

  if marks.get(at) == :open { marks.set(at, mark) }
}

fn Puzzle.clash(self, answer: Answer) -> Clash? {
  claim if result is not none { @has_other_letter(answer) or not @has_room_for(answer) }
  claim every at: Position {
    if result is none {
      (if answer.letter_at(at) is some(letter) {
        @mark(at) is :open | :letter and (@letters.get(at) else letter) == letter
      })
        and (if answer.index_of(at) == -1 { @mark(at) is :open | :clue })
        and if answer.index_of(at) == answer.letters.size { @mark(at) != :letter }
    }
  }

  size = answer.letters.size
  if not @marks.contains(answer.start) or not @marks.contains(answer.position(size - 1)) {
    return :outside
  }

  for index, letter in answer.letters {
    at = answer.position(index)
    if @mark(at) is :picture { return :on_picture }
    if @mark(at) is :clue { return :on_clue }
    if @letters.get(at) is some(other) and other != letter { return :other_letter }
  }

  if not allows(@mark(answer.position(-1)), :clue) { return :no_clue }
  if @mark(answer.position(size)) is :letter { :runs_on } else { none }
}
