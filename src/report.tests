import ./diagram { Diagram }
import ./helpers { puzzle_of }
import ./samples { best_layouts }

fn report_on(written: Str) -> Text {
  given = puzzle_of(written)
  swept = Diagram(given)
  counted = Census.of(swept)
  text(given, swept, counted, best_layouts(given, swept, counted, 1))
}

test "a report has the total, the forced squares, the subtotals and the samples" {
  expect report_on(".......") == """
    Legal layouts: 5

    Forced squares: 4 of 7 open
       1  2  3  4  5  6  7
    1 [?] . [_] .  . [_][_]

    Clue squares  Layouts
               1        1
               2        3
               3        1

    Sample 1: 1 clue square, 6 letters in only one word
       1  2  3  4  5  6  7
    1  >  _  _  _  _  _  _

    # picture  _ letter  ? clue square  [ ] forced  . undecided
    > clue across  v clue down  + both clues

    """
}

test "fixed answers are written in, and what the constructor fixed isn't called forced" {
  shown = report_on("across 2 2 ås|#..|...|...")
  expect shown.contains("5 of 5 open\n   1  2  3\n1  # [?][?]\n2  ?  Å  S\n3 [?][_][_]\n")
  expect shown.contains("1  #  v  v\n2  >  Å  S\n3  >  _  _\n")
}

test "a clue square may hold two clues, or if that's allowed none" {
  expect report_on("empty-clues anywhere|?__|_#?|_##").contains("1  +  _  _\n2  _  #  ?\n")
}

test "with no layout nothing is forced, and the report says where to look" {
  expect report_on("...#_#...")
    == "Legal layouts: 0\nEvery attempt has broken a rule or a limit by row 1, column 5.\n"
  expect report_on("clues 9|....").ends_with("not within the limits on clue squares and singles.\n")
  expect report_on("length 4..|across 1 2 SOL|....")
    == "Legal layouts: 0\nSOL has 3 letters, which isn't an allowed length.\n"
}
