// Runs the sweeps that a puzzle's report needs. It may take more than one to say why there's no
// layout, or which way a square leans.
import big { Nat }
import ./areas
import ./census { Census }
import ./diagram { Diagram }
import ./grid { Position }
import ./layout { Layout, word_fits_marks }
import ./lean { Lean }
import ./puzzle { Puzzle }
import ./report
import ./samples

pub data Findings {
  report: Text,
  has_layout: Bool,
  total: Nat = Nat.zero(),
  first_sample: Layout? = none,
}

// Whether some layout has at most this many areas, and keeps all of the puzzle's other limits.
spec fn is_enough(puzzle: Puzzle, count: Int) -> Bool {
  any layout: Layout {
    layout.keeps_promises(puzzle.with_max_areas(none)) and areas.total(layout.squares) <= count
  }
}

spec fn is_fewest(puzzle: Puzzle, count: Int) -> Bool {
  is_enough(puzzle, count) and not is_enough(puzzle, count - 1)
}

// Whether this is the fewest clue squares of any layout, leaving out `clues` and `max-areas`.
spec fn needs_clues(puzzle: Puzzle, count: Int) -> Bool {
  census.is_fewest_clues(count, puzzle.with_any_clues_and_areas())
}

// `asked` is an open square, and the report says which way it leans.
pub fn findings(puzzle: Puzzle, sample_count: Size, asked: Position? = none) -> Findings {
  // A puzzle that can be laid out is never called impossible, or the other way around.
  claim result.has_layout == any layout: Layout { layout.keeps_promises(puzzle) }

  // An answer of the wrong length costs no sweep, wherever it is and however large the grid.
  spec lengths = puzzle.limits.word_length
  claim before Diagram.new(_) {
    every answer in puzzle.answers { lengths.includes(answer.letters.size) }
  }

  // Of several such answers, the report names the first.
  claim if puzzle.answers.first_where(answer => not lengths.includes(answer.letters.size))
      is some(first) {
    result.report == report.wrong_length(first)
  }

  // If only max-areas stands in the way, the report gives the fewest areas of any layout.
  claim every fewest: Size {
    if puzzle.limits.max_areas is some(most) and fewest > most and is_fewest(puzzle, fewest) {
      result.report == report.too_many_areas(fewest, most)
    }
  }

  // If every layout has more clue squares than are allowed, the report gives the fewest.
  claim every fewest: Size {
    if puzzle.limits.clues.most is some(most) and fewest > most and needs_clues(puzzle, fewest) {
      result.report == report.too_few_clues(fewest, most)
    }
  }

  // Neither limit is ever blamed wrongly, or with a wrong number.
  claim before report.too_many_areas(fewest, most) {
    puzzle.limits.max_areas == most and fewest > most and is_fewest(puzzle, fewest)
  }

  claim before report.too_few_clues(fewest, most) {
    puzzle.limits.clues.most == most and fewest > most and needs_clues(puzzle, fewest)
  }

  // The report on a square is the first sweep's, with a line that's right for the legal layouts.
  claim if asked is some(at) and result.has_layout {
    if sweep(puzzle, sample_count) returns plain {
      any lean: Lean {
        lean.at == at
          and lean.is_right_for(puzzle)
          and report.with_lean(plain.report, lean) returns _
          and result.report == report.with_lean(plain.report, lean)
      }
    }
  }

  for answer in puzzle.answers {
    if puzzle.limits.word_length.allows(answer.letters.size) { continue }
    spec loose = puzzle.with_any_clues_and_areas()
    prove every layout: Layout { not layout.keeps_promises(loose) } by {
      word_fits_marks(layout, loose, answer)
    }

    return Findings { report: report.wrong_length(answer), has_layout: false }
  }

  var found = sweep(puzzle, sample_count)
  if found.has_layout {
    // The first sweep's diagram is gone by now, so the two never need their memory at once.
    if asked is some(at) {
      found.report = report.with_lean(take found.report, Lean.of(puzzle, at, found.total))
    }

    return found
  }

  if puzzle.limits.max_areas is some(allowed) {
    found = sweep(puzzle.with_max_areas(none), 1)
    if found.first_sample is some(sample) {
      fewest = fewest_areas(puzzle, allowed, areas.count(sample.squares))
      return Findings { report: report.too_many_areas(fewest, allowed), has_layout: false }
    }
  }

  allowed = puzzle.limits.clues.most else return found
  if fewest_clues(puzzle) is some(fewest) and fewest > allowed {
    return Findings { report: report.too_few_clues(fewest, allowed), has_layout: false }
  }

  found
}

fn sweep(puzzle: Puzzle, sample_count: Size) -> Findings {
  claim result.has_layout == any layout: Layout { layout.keeps_promises(puzzle) }
  claim census.is_total(result.total.value(), puzzle)
  claim match result.first_sample {
    some(sample) => sample.keeps_promises(puzzle)
    none => sample_count == 0 or not result.has_layout
  }

  diagram = Diagram(puzzle)
  census = Census.of(diagram)
  proof census.has_a_layout_behind_it(puzzle)
  offered = samples.best_layouts(puzzle, diagram, census, sample_count)
  Findings {
    report: report.text(puzzle, diagram, census, offered),
    has_layout: not census.by_clues.is_empty(),
    total: census.total(),
    first_sample: offered.first(),
  }
}

// Returns the lowest max-areas that leaves a layout, given one that doesn't and one that does.
fn fewest_areas(puzzle: Puzzle, too_few: Size, enough: Size) -> Size {
  proved require not is_enough(puzzle, too_few) and is_enough(puzzle, enough)
  claim is_fewest(puzzle, result)

  var low = too_few, high = enough
  while low + 1 < high {
    invariant not is_enough(puzzle, low) and is_enough(puzzle, high)

    // A looser limit costs more memory, so this never tries one that's far above the answer.
    limit = min((low + high) / 2, max(2 * low, 1))
    if sweep(puzzle.with_max_areas(limit), 0).has_layout { high = limit } else { low = limit }
  }

  high
}

// Returns none if no number of clue squares would do.
fn fewest_clues(puzzle: Puzzle) -> Int? {
  claim every count: Int { (result == count) == needs_clues(puzzle, count) }

  loose = puzzle.with_any_clues_and_areas()
  census = Census.of(Diagram(loose))
  proof census.begins_with_fewest_clues(loose)
  census.by_clues.first()?.clues
}
