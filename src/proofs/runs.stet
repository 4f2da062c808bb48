// What a run has to do with the line that it was read from. A line has picture beyond both ends.
part of runs

pub spec fn has_letter(line: [Square], at: Int) -> Bool { line.get(at) == :letter }

// Where the letters directly before `end` begin.
pub spec fn run_start(line: [Square], end: Int) -> Int {
  decreases end
  claim result <= end and not has_letter(line, result - 1)
  claim every at in result..end { has_letter(line, at) }

  if has_letter(line, end - 1) { run_start(line, end - 1) } else { end }
}

// Where the letters from `start` on end.
pub spec fn run_end(line: [Square], start: Int) -> Int {
  decreases line.size - start
  claim result >= start and not has_letter(line, result)
  claim every at in start..result { has_letter(line, at) }

  if has_letter(line, start) { run_end(line, start + 1) } else { start }
}

// Whether the letters on both sides of the gap before `at` are a legal word, or too few for one.
pub spec fn is_legal_around(line: [Square], at: Int, lengths: Bounds) -> Bool {
  (start, end) = (run_start(line, at), run_end(line, at))
  end - start < 2 or is_clued_and_allowed(line, start, end, lengths)
}

// Whether the run keeps all that matters of the letters before `at`.
pub spec fn Run.stands_for(self, line: [Square], at: Int, lengths: Bounds) -> Bool {
  start = run_start(line, at)
  @has_clue == (line.get(start - 1) == :clue)
    and (@length >= 1) == has_letter(line, at - 1)
    and (@length >= 2) == (has_letter(line, at - 1) and has_letter(line, at - 2))
    and @length <= at
    and @may_end_after(run_end(line, at) - at, lengths) == is_legal_around(line, at, lengths)
    and words_are_legal_before(line, at, lengths)
}

pub proof fn reads_letter(run: Run, line: [Square], at: Int, lengths: Bounds, room: Size) {
  require run.stands_for(line, at, lengths), line.size <= Size.max_items()
  require has_letter(line, at), not has_letter(line, at + room + 1)
  claim run.with_letter(lengths, room) returns _
  claim if run.with_letter(lengths, room) returns outcome {
    match outcome {
      some(longer) => longer.stands_for(line, at + 1, lengths)
      none => not words_are_legal(line, lengths)
    }
  }
}

pub proof fn reads_end(run: Run, line: [Square], at: Int, lengths: Bounds) {
  require run.stands_for(line, at, lengths), not has_letter(line, at)
  claim if run.may_end_after(0, lengths) {
    Run { has_clue: line.get(at) == :clue }.stands_for(line, at + 1, lengths)
  } else {
    not words_are_legal(line, lengths)
  }
}

pub proof fn legal_around(line: [Square], at: Int, lengths: Bounds) {
  claim if words_are_legal(line, lengths) { is_legal_around(line, at, lengths) }
}
