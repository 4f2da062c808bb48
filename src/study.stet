// Runs the sweeps that a puzzle's report needs. It may take more than one to say why there's no
// layout, or which way a square leans.
import big { Nat }
import tasks
import ./areas
import ./census { Census }
import ./diagram { Diagram }
import ./grid { Position }
import ./layout { Layout, word_fits_marks }
import ./lean { Lean }
import ./puzzle { Puzzle }
import ./report
import ./samples

pub data Findings {
  report: Text,
  has_layout: Bool,
  total: Nat = Nat.zero(),
  first_sample: Layout? = none,
}

// A sweep needed too much memory. `fallback` is a report that can be given all the same.
pub data OutOfMemory { fallback: Findings? = none }

// Whether some layout has at most this many areas, and keeps all of the puzzle's other limits.
spec fn is_enough(puzzle: Puzzle, count: Int) -> Bool {
  any layout: Layout {
    layout.keeps_promises(puzzle.with_max_areas(none)) and areas.total(layout.squares) <= count
  }
}

spec fn is_fewest(puzzle: Puzzle, count: Int) -> Bool {
  is_enough(puzzle, count) and not is_enough(puzzle, count - 1)
}

// Whether this is the fewest clue squares of any layout, leaving out `clues` and `max-areas`.
spec fn needs_clues(puzzle: Puzzle, count: Int) -> Bool {
  census.is_fewest_clues(count, puzzle.with_any_clues_and_areas())
}

// If only max-areas stands in the way, the report gives the fewest areas of any layout. If every
// layout has more clue squares than are allowed, it gives the fewest of those.
spec fn names_the_limit(text: Str, puzzle: Puzzle) -> Bool {
  every fewest: Size {
    (if puzzle.limits.max_areas is some(most) and fewest > most and is_fewest(puzzle, fewest) {
      if report.no_layouts(:too_many_areas(fewest, most)) returns expected { text == expected }
    })
      and if puzzle.limits.clues.most is some(most)
          and fewest > most
          and needs_clues(puzzle, fewest) {
            if report.no_layouts(:too_few_clues(fewest, most)) returns expected { text == expected }
          }
  }
}

// `asked` is an open square, and the report says which way it leans. Each sweep may use `memory`
// bytes, and frees them before the next.
pub fn findings(
  puzzle: Puzzle,
  sample_count: Size,
  asked: Position? = none,
  memory: Int = Int.max_value(),
) -> Findings {
  // A puzzle that can be laid out is never called impossible, or the other way around.
  claim if succeeds {
    result.has_layout == any layout: Layout { layout.keeps_promises(puzzle) }
  }

  claim if fails OutOfMemory { fallback: some(_) } {
    every layout: Layout { not layout.keeps_promises(puzzle) }
  }

  // An answer of the wrong length costs no sweep, wherever it is and however large the grid.
  spec lengths = puzzle.limits.word_length
  claim before Diagram.new(_) {
    every answer in puzzle.answers { lengths.includes(answer.letters.size) }
  }

  // Of several such answers, the report names the first.
  claim if puzzle.answers.first_where(answer => not lengths.includes(answer.letters.size))
      is some(first) {
    succeeds and result.report == report.no_layouts(:wrong_length(first))
  }

  claim if succeeds { names_the_limit(result.report, puzzle) }

  // The report on a square is the first sweep's, with a line that's right for the legal layouts.
  claim if succeeds and asked is some(at) and result.has_layout {
    if sweep(puzzle, sample_count) returns plain {
      any lean: Lean {
        lean.at == at
          and lean.is_right_for(puzzle)
          and report.with_lean(plain.report, lean) returns _
          and result.report == report.with_lean(plain.report, lean)
      }
    }
  }

  for answer in puzzle.answers {
    if puzzle.limits.word_length.allows(answer.letters.size) { continue }
    spec loose = puzzle.with_any_clues_and_areas()
    prove every layout: Layout { not layout.keeps_promises(loose) } by {
      word_fits_marks(layout, loose, answer)
    }

    return Findings { report: report.no_layouts(:wrong_length(answer)), has_layout: false }
  }

  var found = within_memory(memory, () => sweep(puzzle, sample_count))
  if not found.has_layout { return explained(puzzle, found, memory) }

  if asked is some(at) {
    lean = within_memory(memory, () => Lean.of(puzzle, at, found.total))
    found.report = report.with_lean(take found.report, lean)
  }

  found
}

// Names the limit that leaves no layout, if that's max-areas or clues. `first` only has a hint.
fn explained(puzzle: Puzzle, take first: Findings, memory: Int) -> Findings {
  proved require every layout: Layout { not layout.keeps_promises(puzzle) }
  proved require not first.has_layout
  claim if succeeds {
    not result.has_layout and names_the_limit(result.report, puzzle)
  }

  // Neither limit is ever blamed wrongly, or with a wrong number.
  claim before report.no_layouts(cause) {
    match cause {
      :too_many_areas(fewest, most) =>
        puzzle.limits.max_areas == most and fewest > most and is_fewest(puzzle, fewest)
      :too_few_clues(fewest, most) =>
        puzzle.limits.clues.most == most and fewest > most and needs_clues(puzzle, fewest)
      else => true
    }
  }

  var hint = first
  if puzzle.limits.max_areas is some(allowed) {
    hint = within_memory(memory, () => sweep(puzzle.with_max_areas(none), 1)) catch _ {
      // Finding the fewest clue squares would take an even larger sweep.
      fail OutOfMemory { fallback: if puzzle.limits.clues.most is none { none } else { hint } }
    }

    if hint.first_sample is some(sample) {
      return within_memory(memory, () => blame_areas(puzzle, allowed, sample))
    }
  }

  allowed = puzzle.limits.clues.most else return hint
  needed = within_memory(memory, () => fewest_clues(puzzle)) catch _ {
    fail OutOfMemory { fallback: hint }
  }

  if needed is some(fewest) and fewest > allowed {
    return Findings {
      report: report.no_layouts(:too_few_clues(fewest, allowed)),
      has_layout: false,
    }
  }

  hint
}

// A wide grid can need more memory than any machine has, and its size alone doesn't tell.
fn within_memory<R: Copy + Owned>(memory: Int, work: concurrent fn() -> R) -> R {
  tasks.isolated(limits: tasks.Limits { memory }, work) catch tasks.StopReport(stop) {
    if stop.reason is not :memory { panic("the sweep was stopped: {stop}") }
    fail OutOfMemory {}
  }
}

fn sweep(puzzle: Puzzle, sample_count: Size) -> Findings {
  claim result.has_layout == any layout: Layout { layout.keeps_promises(puzzle) }
  claim census.is_total(result.total.value(), puzzle)
  claim match result.first_sample {
    some(sample) => sample.keeps_promises(puzzle)
    none => sample_count == 0 or not result.has_layout
  }

  diagram = Diagram(puzzle)
  census = Census.of(diagram)
  proof census.has_a_layout_behind_it(puzzle)
  offered = samples.best_layouts(puzzle, diagram, census, sample_count)
  Findings {
    report: report.text(puzzle, diagram, census, offered),
    has_layout: not census.by_clues.is_empty(),
    total: census.total(),
    first_sample: offered.first(),
  }
}

// The sample keeps every limit but max-areas, which no layout does.
fn blame_areas(puzzle: Puzzle, allowed: Size, sample: Layout) -> Findings {
  proved require puzzle.limits.max_areas == allowed and not is_enough(puzzle, allowed)
  proved require sample.keeps_promises(puzzle.with_max_areas(none))
  claim not result.has_layout and names_the_limit(result.report, puzzle)

  fewest = fewest_areas(puzzle, allowed, areas.count(sample.squares))
  prove sample.keeps_promises(puzzle.with_any_clues_and_areas())
  Findings { report: report.no_layouts(:too_many_areas(fewest, allowed)), has_layout: false }
}

// Returns the lowest max-areas that leaves a layout, given one that doesn't and one that does.
fn fewest_areas(puzzle: Puzzle, too_few: Size, enough: Size) -> Size {
  proved require not is_enough(puzzle, too_few) and is_enough(puzzle, enough)
  claim is_fewest(puzzle, result)

  var low = too_few, high = enough
  while low + 1 < high {
    invariant not is_enough(puzzle, low) and is_enough(puzzle, high)

    // A looser limit costs more memory, so this never tries one that's far above the answer.
    limit = min((low + high) / 2, max(2 * low, 1))
    if sweep(puzzle.with_max_areas(limit), 0).has_layout { high = limit } else { low = limit }
  }

  high
}

// Returns none if no number of clue squares would do.
fn fewest_clues(puzzle: Puzzle) -> Int? {
  claim every count: Int { (result == count) == needs_clues(puzzle, count) }

  loose = puzzle.with_any_clues_and_areas()
  census = Census.of(Diagram(loose))
  proof census.begins_with_fewest_clues(loose)
  census.by_clues.first()?.clues
}
