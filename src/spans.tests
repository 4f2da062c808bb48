expect Span.of(2, 4).joined(Span.of(7, 9)) == Span.of(2, 9)
expect Span {}.shifted(3).joined(Span.of(7, 9)) == Span.of(7, 9)
expect Span.of(0, 3).shifted(-1).overlap(Span.of(1, 9)) == Span.of(1, 2)

test "an index hands out each slot once, in order" (ends: List<(u8, u8)>) {
  var index = SpanIndex(), next_slot = 0
  for (start, end) in ends { index.push(Span.of(start, end)) }

  for item, (start, end) in ends {
    expect index.span(item) == Span.of(start, end)
    for number in start..end {
      expect index.slot(item, number) == next_slot
      next_slot += 1
    }
  }

  expect index.slot_count() == next_slot and index.item_count() == ends.size
}
