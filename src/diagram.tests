import random
import ./census { Census }
import ./helpers { puzzle_of }
import ./model { Case }

fn diagram_of(case: Case) -> Diagram { Diagram(puzzle_of(case.file())) }

// Leaves out one node of each layer, which even a page with no open square has.
fn Diagram.cost(self) -> Int { @layers.sum(layer => layer.nodes.size - 1) }

test "an open strip costs about the same on any page, either way up" (seed: Int) {
  var rng = random.new(seed)
  length = rng.between(9, 12)
  marked: List<Text> = ["?" + "_".repeat(length - 1), "?".repeat(length)]
  strip = Case { marks: marked + List.filled(3, ".".repeat(length)), allows_empty_clues: true }
  var page = Case {
    ..strip,
    marks: List.filled(rng.below(6), marked).join([]) + strip.marks,
  }.framed(rng.below(9), rng.below(3), rng.below(9), rng.below(3))

  if rng.chance(0.5) { page = page.swapped() }

  (alone, on_page) = (diagram_of(strip), diagram_of(page))
  expect on_page.cost() <= 2 * alone.cost()
  expect Census.of(on_page).total() == Census.of(alone).total()
}
