import random
import ./areas
import ./grid { Grid }
import ./helpers { layout_of, puzzle_of }

fn accepts(squares: Grid<Square>, stops: [Stop], max_areas: Size) -> Bool {
  var swept = Pieces(stops[stops.size - 1].column + 1, max_areas)
  for stop in stops {
    if not swept.place(squares.get(stop.position) else :picture, stop) { return false }
  }

  true
}

// The letters needn't make legal words.
fn expect_exact_limit(letters: [Bool], width: Size) {
  text = letters
    .map(is_letter => if is_letter { "_" } else { "?" })
    .chunks(width)
    .map(row => row.join(""))
    .join("|")
  (squares, stops) = (layout_of(text).squares, route.plan(puzzle_of(text)))
  count = areas.count(squares)
  expect accepts(squares, stops, count) and accepts(squares, stops, 1000)
  expect count == 0 or not accepts(squares, stops, count - 1)
}

test "the limit on areas is exact for every pattern of letters in a small grid" {
  width = each(1, 3, 4)
  for bits in 0..1 << 12 {
    expect_exact_limit(List.filled_by(12, at => (bits >> at) % 2 == 1), width)
  }
}

test "the limit on areas is exact for large patterns, with rings and winding arms" (seed: Int) {
  var rng = random.new(seed)
  expect_exact_limit(List.filled_by(120, _ => rng.chance(0.65)), each(8, 12))
}
