// Runs the sweeps that a puzzle's report needs. It may take more than one to say why there's no
// layout, or which way a square leans.
import tasks
import ./areas
import ./cause { Cause, Hint }
import ./census { Census }
import ./diagram { Diagram }
import ./grid { Position }
import ./layout { Layout, word_fits_marks }
import ./lean { Lean }
import ./puzzle { Puzzle }
import ./report { Report, Summary }
import ./samples

// What one sweep was run for, or else its hint on why there's no layout.
type Swept<T> = found(T) | no_layout(Hint)

// A sweep needed too much memory, and there's no report without it.
pub data OutOfMemory {}

spec fn is_possible(puzzle: Puzzle) -> Bool {
  any layout: Layout { layout.keeps_promises(puzzle) }
}

// Whether some layout has at most this many areas, and keeps all of the puzzle's other limits.
spec fn is_enough(puzzle: Puzzle, count: Int) -> Bool {
  any layout: Layout {
    layout.keeps_promises(puzzle.with_max_areas(none)) and areas.total(layout.squares) <= count
  }
}

spec fn is_fewest(puzzle: Puzzle, count: Int) -> Bool {
  is_enough(puzzle, count) and not is_enough(puzzle, count - 1)
}

// Whether this is the fewest clue squares of any layout, leaving out `clues` and `max-areas`.
spec fn needs_clues(puzzle: Puzzle, count: Int) -> Bool {
  census.is_fewest_clues(count, puzzle.with_any_clues_and_areas())
}

// If only max-areas stands in the way, the cause gives the fewest areas of any layout. If every
// layout has more clue squares than are allowed, it gives the fewest of those.
spec fn names_the_limit(cause: Cause, puzzle: Puzzle) -> Bool {
  every fewest: Size {
    (if puzzle.limits.max_areas is some(most) and fewest > most and is_fewest(puzzle, fewest) {
      cause == :too_many_areas(fewest, most)
    })
      and if puzzle.limits.clues.most is some(most)
          and fewest > most
          and needs_clues(puzzle, fewest) {
            cause == :too_few_clues(fewest, most)
          }
  }
}

// Neither limit is blamed wrongly, or with a wrong number.
spec fn blames_fairly(cause: Cause, puzzle: Puzzle) -> Bool {
  match cause {
    :too_many_areas(fewest, most) =>
      puzzle.limits.max_areas == most and fewest > most and is_fewest(puzzle, fewest)
    :too_few_clues(fewest, most) =>
      puzzle.limits.clues.most == most and fewest > most and needs_clues(puzzle, fewest)
    else => true
  }
}

// A hint only takes the place of a limit if a sweep has run out of memory.
spec fn explains(cause: Cause, puzzle: Puzzle) -> Bool {
  blames_fairly(cause, puzzle) and (names_the_limit(cause, puzzle) or within_memory failed)
}

// `asked` is an open square, and the report says which way it leans. Each sweep may use `memory`
// bytes, and frees them before the next.
pub fn findings(
  puzzle: Puzzle,
  sample_count: Size,
  asked: Position? = none,
  memory: Int = Int.max_value(),
) -> Report {
  // A puzzle that can be laid out is never called impossible, or the other way around.
  claim if succeeds { result.has_layout() == is_possible(puzzle) }

  // An answer of the wrong length costs no sweep, wherever it is and however large the grid.
  spec lengths = puzzle.limits.word_length
  claim before Diagram.new(_) {
    every answer in puzzle.answers { lengths.includes(answer.letters.size) }
  }

  // Of several such answers, the report names the first.
  claim if puzzle.answers.first_where(answer => not lengths.includes(answer.letters.size))
      is some(first) {
    succeeds and result == :no_layout(:wrong_length(first))
  }

  claim if succeeds and result is :no_layout(cause) { explains(cause, puzzle) }

  // A square that's asked about gets a lean that's right for the legal layouts.
  claim if succeeds and result is :counted(_, lean) {
    lean?.at == asked and if lean is some(known) { known.is_right_for(puzzle) }
  }

  // The rest of the report is the first sweep's, which knows nothing of that square.
  claim if succeeds and result is :counted(summary, _) {
    if summarize(puzzle, sample_count) returns plain { plain == :found(summary) }
  }

  for answer in puzzle.answers {
    if puzzle.limits.word_length.allows(answer.letters.size) { continue }
    spec loose = puzzle.with_any_clues_and_areas()
    prove every layout: Layout { not layout.keeps_promises(loose) } by {
      word_fits_marks(layout, loose, answer)
    }

    return :no_layout(:wrong_length(answer))
  }

  match within_memory(memory, () => summarize(puzzle, sample_count)) {
    :no_layout(hint) => :no_layout(blame_areas_or_clues(puzzle, hint, memory))
    :found(summary) => {
      at = asked else return :counted(summary, none)
      lean = within_memory(memory, () => Lean.of(puzzle, at, summary.total))
      :counted(summary, lean)
    }
  }
}

// Finds out whether the puzzle would have a layout without max-areas, and blames accordingly.
fn blame_areas_or_clues(puzzle: Puzzle, hint: Hint, memory: Int) -> Cause {
  proved require not is_possible(puzzle)
  claim if succeeds { explains(result, puzzle) }

  most_areas = puzzle.limits.max_areas else return blame_clues(puzzle, hint, memory)
  with_any_areas = within_memory(memory, () => best_layout(puzzle.with_max_areas(none))) catch e {
    if puzzle.limits.clues.most is none { fail e }

    // Either limit may be the cause, and blame_clues would run out too, on an even larger sweep.
    return hint
  }

  match with_any_areas {
    :found(sample) => blame_areas(puzzle, most_areas, sample, memory)
    :no_layout(its_hint) => blame_clues(puzzle, its_hint, memory)
  }
}

// The sample keeps every limit but max-areas, which no layout does. This fails if memory runs out.
fn blame_areas(puzzle: Puzzle, most_areas: Size, sample: Layout, memory: Int) -> Cause {
  proved require puzzle.limits.max_areas == most_areas and not is_enough(puzzle, most_areas)
  proved require sample.keeps_promises(puzzle.with_max_areas(none))
  claim if succeeds {
    blames_fairly(result, puzzle) and names_the_limit(result, puzzle)
  }

  fewest =
    within_memory(memory, () => fewest_areas(puzzle, most_areas, areas.count(sample.squares)))
  prove sample.keeps_promises(puzzle.with_any_clues_and_areas())
  :too_many_areas(fewest, most_areas)
}

// Returns the hint if `clues` isn't too low, or if memory runs out before that's known.
fn blame_clues(puzzle: Puzzle, hint: Hint, memory: Int) -> Cause {
  proved require not is_possible(puzzle.with_max_areas(none))
  claim explains(result, puzzle)

  most_clues = puzzle.limits.clues.most else return hint
  needed = within_memory(memory, () => fewest_clues(puzzle)) catch _ { return hint }
  if needed is some(fewest) and fewest > most_clues {
    :too_few_clues(fewest, most_clues)
  } else {
    hint
  }
}

// A wide grid can need more memory than any machine has, and its size alone doesn't tell.
fn within_memory<R: Copy + Owned>(memory: Int, work: concurrent fn() -> R) -> R {
  tasks.isolated(limits: tasks.Limits { memory }, work) catch tasks.StopReport(stop) {
    if stop.reason is not :memory { panic("the sweep was stopped: {stop}") }
    fail OutOfMemory {}
  }
}

fn summarize(puzzle: Puzzle, sample_count: Size) -> Swept<Summary> {
  claim (result is :found(_)) == is_possible(puzzle)
  claim if result is :found(summary) { census.is_total(summary.total.value(), puzzle) }

  diagram = Diagram(puzzle)
  census = Census.of(diagram)
  proof census.has_a_layout_behind_it(puzzle)
  if census.by_clues.is_empty() { return :no_layout(cause.hint_from(puzzle, diagram)) }
  :found(Summary.of(puzzle, census, samples.best_layouts(puzzle, diagram, census, sample_count)))
}

fn best_layout(puzzle: Puzzle) -> Swept<Layout> {
  claim match result {
    :found(sample) => sample.keeps_promises(puzzle)
    :no_layout(_) => not is_possible(puzzle)
  }

  diagram = Diagram(puzzle)
  match samples.best_layouts(puzzle, diagram, Census.of(diagram), 1).first() {
    some(best) => :found(best)
    none => :no_layout(cause.hint_from(puzzle, diagram))
  }
}

fn has_layout(puzzle: Puzzle) -> Bool {
  claim result == is_possible(puzzle)

  census = Census.of(Diagram(puzzle))
  proof census.has_a_layout_behind_it(puzzle)
  not census.by_clues.is_empty()
}

// Returns the lowest max-areas that leaves a layout, given one that doesn't and one that does.
fn fewest_areas(puzzle: Puzzle, too_few: Size, enough: Size) -> Size {
  proved require not is_enough(puzzle, too_few) and is_enough(puzzle, enough)
  claim is_fewest(puzzle, result)

  var low = too_few, high = enough
  while low + 1 < high {
    invariant not is_enough(puzzle, low) and is_enough(puzzle, high)

    // A looser limit costs more memory, so this never tries one that's far above the answer.
    limit = min((low + high) / 2, max(2 * low, 1))
    if has_layout(puzzle.with_max_areas(limit)) { high = limit } else { low = limit }
  }

  high
}

// Returns none if no number of clue squares would do.
fn fewest_clues(puzzle: Puzzle) -> Int? {
  claim every count: Int { (result == count) == needs_clues(puzzle, count) }

  loose = puzzle.with_any_clues_and_areas()
  census = Census.of(Diagram(loose))
  proof census.begins_with_fewest_clues(loose)
  census.by_clues.first()?.clues
}
