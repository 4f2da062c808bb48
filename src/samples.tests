import ./helpers { layout_of, puzzle_of, samples_of }
import ./model

fn expect_all_samples(case: model.Case) {
  expected = case.layouts()
  offered = samples_of(case.file(), expected.size + 1)
  expect offered.map(sample => (sample.clues(), sample.singles()))
    == expected.map(found => (found.clues, found.singles)).sorted()
  expect Set.of(offered) == Set.of(expected.map(found => layout_of(found.rows.join("|"))))
}

test "enough samples are all of the model's layouts, once each and best first" (seed: Int) {
  expect_all_samples(model.random_case(seed))
}

test "under a limit on areas, enough samples are all of the model's layouts, best first" (
  seed: Int,
) {
  expect_all_samples(model.random_case_with_areas(seed))
}

test "in a grid too large for the model, the samples are all the counted layouts, best first" {
  set_time_limit(120s)
  open = "........|".repeat(3)
  text = "max-singles 15|across 7 3 SOL|{open}...##...|...##...|{open}........"
  offered = samples_of(text, 1_000_000)
  expect offered.size > 100 and Set.of(offered).size == offered.size
  expect Census.of(Diagram(puzzle_of(text))).total().to_u64() == u64(offered.size)
  expect offered.map(sample => (sample.clues(), sample.singles())).is_sorted()
}

test "fewer samples are the first of more" {
  text = "#....|.....|.....|.....|.....|....."
  count = each(0, 1, 5)
  expect samples_of(text, count) == samples_of(text, 20)[..count]
}

test "every sample keeps a fixed answer as a whole word" {
  expect samples_of("across 1 5 SOL|..........", 9) == [layout_of("?__?___?__")]
}
