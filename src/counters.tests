test "counters agree with big.Nat" (first: u64, steps: List<(Bool, Bool)>) {
  start = each(first, u64.max_value() - first)
  var counts = Counters.filled(2, start), expected = List.filled(2, Nat.from_u64(start))
  for (to, from) in steps {
    for _ in 0..20 {
      counts.add(Int(to), copy counts, Int(from))
      expected[Int(to)] = expected[Int(to)].add(expected[Int(from)])
    }

    expect [counts.get(0), counts.get(1)] == expected
  }
}

test "a carry passes through several digits" {
  var counts = Counters { size: 1, planes: [[u64.max_value()], [u64.max_value()]] }
  counts.add(0, Counters.filled(1, 1), 0)
  expect counts.get(0) == Nat.from_u64(1).shl(128)

  var fresh = Counters.filled(1, 0)
  fresh.add(0, counts, 0)
  expect fresh.get(0) == counts.get(0)
}
