// What the constructor has decided: the picture, the fixed answers and the limits.
import ./bounds { Bounds }
import ./grid { Direction, Grid, Position, Square }

// What's known of a square before it's laid out.
pub table Mark | symbol: Char {
  open         | '.'
  picture      | '#'
  clue         | '?'
  letter       | '_'
}

pub table allows(mark: Mark, square: Square) -> Bool {
  :picture         | :picture => true
  :open or :clue   | :clue    => true
  :open or :letter | :letter  => true
  _                | _        => false
}

// Where a clue square may be empty, which means that it introduces no word.
pub type EmptyClues = corners | anywhere

// A single is a letter that's in only one word.
pub data Limits {
  word_length: Bounds = Bounds {},
  clues: Bounds = Bounds {},
  max_singles: Size? = none,
  empty_clues: EmptyClues = :corners,
}

pub fn Limits.allows_singles(self, singles: Int) -> Bool { singles <= (@max_singles else singles) }

// `start` is the position of the first letter.
pub data Answer { start: Position, direction: Direction, letters: List<Char> }
  where letters.size >= 2

pub fn Answer.position(self, index: Int) -> Position { @start.moved(@direction, index) }

// The reasons that an answer can't go where it was put.
pub table Clash | message: Str {
  outside       | "doesn't fit in the grid"
  no_clue       | "has no room for a clue square directly before it"
  on_picture    | "runs into the picture"
  on_clue       | "runs over a clue square"
  other_letter  | "crosses another answer at a different letter"
  runs_on       | "is directly followed by another letter"
}

// `marks` includes the squares that the answers fix.
pub type Puzzle {
  pub readonly marks: Grid<Mark>,
  pub readonly answers: List<Answer> = [],
  pub readonly letters: Map<Position, Char> = Map(),
  pub limits: Limits,
}

pub fn Puzzle.new(take marks: Grid<Mark>, limits: Limits) -> Puzzle { Puzzle { marks, limits } }

// The grid's edge stops a word just as the picture does, so all that's outside counts as picture.
pub fn Puzzle.mark(self, at: Position) -> Mark { @marks.get(at) else :picture }

// Whether a clue square here may introduce no word. One in a corner always may, as no word can
// reach that square, and most grids would otherwise have no layout at all.
pub fn Puzzle.may_be_empty(self, at: Position) -> Bool {
  @limits.empty_clues is :anywhere
    or Direction.all.all(direction => @mark(at.moved(direction, -1)) is :picture)
}

// Fixes the answer's letters, its clue square, and the square that ends it.
pub fn Puzzle.add_answer(edit self, take answer: Answer) {
  // Neither the picture nor an earlier answer's squares are overwritten.
  claim every at: Position {
    if (old self).mark(at) != :open { @mark(at) == (old self).mark(at) }
  }

  claim if fails { identical(self, old self) } else { @answers == old @answers + [old answer] }

  if @clash(answer) is some(clash) { fail clash }

  @mark_if_open(answer.position(-1), :clue)
  @mark_if_open(answer.position(answer.letters.size), :clue)
  for index, letter in answer.letters {
    @mark_if_open(answer.position(index), :letter)
    @letters[answer.position(index)] = letter
  }

  @answers.push(answer)
}

fn Puzzle.mark_if_open(edit self, at: Position, mark: Mark) {
  if @mark(at) is :open { @marks.set(at, mark) }
}

fn Puzzle.clash(self, answer: Answer) -> Clash? {
  size = answer.letters.size
  if not @marks.contains(answer.start) or not @marks.contains(answer.position(size - 1)) {
    return :outside
  }

  for index, letter in answer.letters {
    at = answer.position(index)
    if @mark(at) is :picture { return :on_picture }
    if @mark(at) is :clue { return :on_clue }
    if @letters.get(at) is some(other) and other != letter { return :other_letter }
  }

  if not allows(@mark(answer.position(-1)), :clue) { return :no_clue }
  if @mark(answer.position(size)) is :letter { :runs_on } else { none }
}
