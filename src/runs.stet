// The rule for the words of one row or column, in a form that reads a square at a time.
import ./bounds { Bounds }
import ./grid { Square }

part proofs/runs

// A letter with no neighbor in a line isn't a word in that direction.
pub const shortest_word = 2

// The letters at the end of the part of a line that has been read. There may be none. `has_clue`
// says whether a clue square is directly before them.
pub data Run { has_clue: Bool = false, length: Size = 0 }

// Whether it's legal for the run to get exactly `more` more letters.
pub spec fn Run.may_end_after(self, more: Int, lengths: Bounds) -> Bool {
  length = @length + more
  length < 2 or (@has_clue and lengths.least <= length <= (lengths.most else length))
}

pub fn Run.is_word(self) -> Bool { @length >= shortest_word }

pub fn Run.may_end(self, lengths: Bounds) -> Bool {
  claim result == @may_end_after(0, lengths)

  not @is_word() or (@has_clue and lengths.allows(@length))
}

// Adds a letter, after which the line has room for at most `room` more. Returns none if the run
// could then never end legally.
//
// A word that may end anywhere in that room gets the shortest allowed length in place of its own,
// so that the sweep has fewer runs to tell apart.
pub fn Run.with_letter(self, lengths: Bounds, room: Size) -> Run? {
  // Neither shortcut changes where the run may end.
  claim every more in 0..=room {
    @may_end_after(more + 1, lengths) == (result is some(run) and run.may_end_after(more, lengths))
  }

  claim if result is some(run) {
    run.has_clue == @has_clue and run.length >= 1 and run.is_word() == (@length >= 1)
  }

  longer = Run { ..self, length: @length + 1 }
  if not longer.is_word() { return longer }

  longest = longer.length + room
  if not @has_clue or lengths.is_exceeded_by(longer.length) or longest < lengths.least {
    return none
  }

  may_end_anywhere = lengths.allows(longer.length) and lengths.allows(longest)
  if may_end_anywhere { Run { ..self, length: max(lengths.least, shortest_word) } } else { longer }
}

// Whether line[start..end] is all letters, with no letter directly before it.
pub spec fn is_run(line: [Square], start: Int, end: Int) -> Bool {
  0 <= start <= end <= line.size
    and (start == 0 or line[start - 1] != :letter)
    and every at in start..end { line[at] == :letter }
}

// Whether line[start..end] is a word: two or more letters, with no letter on either side.
pub spec fn is_word(line: [Square], start: Int, end: Int) -> Bool {
  is_run(line, start, end) and end - start >= 2 and (end == line.size or line[end] != :letter)
}

pub spec fn is_clued_and_allowed(line: [Square], start: Int, end: Int, lengths: Bounds) -> Bool {
  length = end - start
  0 < start <= line.size
    and line[start - 1] == :clue
    and lengths.least <= length <= (lengths.most else length)
}

// Whether each word that ends before `limit` has a clue square directly before it, and an allowed
// length.
pub spec fn words_are_legal_before(line: [Square], limit: Int, lengths: Bounds) -> Bool {
  every end in 0..limit {
    every start in 0..end {
      if is_word(line, start, end) { is_clued_and_allowed(line, start, end, lengths) }
    }
  }
}

pub spec fn words_are_legal(line: [Square], lengths: Bounds) -> Bool {
  words_are_legal_before(line, line.size + 1, lengths)
}

pub fn is_legal_line(line: [Square], lengths: Bounds) -> Bool {
  claim result == words_are_legal(line, lengths)

  var run = Run {}
  spec var start = 0
  for at, square in line {
    invariant is_run(line, start, at) and words_are_legal_before(line, at, lengths)
    invariant run.length == at - start and run.has_clue == (start > 0 and line[start - 1] == :clue)

    if square is :letter {
      run.length += 1
      continue
    }

    if not run.may_end(lengths) { return false }
    run = Run { has_clue: square is :clue }
    spec start = at + 1
  }

  run.may_end(lengths)
}
