#!/bin/sh
# Runs the built program, $PROGRAM, on puzzles of a real size.
set -eu
tests=$(dirname "$0")
. "$tests/helpers.sh"

# Runs the program with its report going to the file out. It checks each sample by itself.
run_with_samples() {
  expect_exit 0 "$PROGRAM" "$1" --samples 200
  [ "$(grep -c '^Sample' out)" = 200 ] || fail "$1: expected 200 samples"
}

# The expected totals, forced squares and subtotals come from an independent counter, by way of
# slow/recount.sh. Never copy them from the program's own report.
for puzzle in "$tests"/../examples/*.txt "$tests"/large/*.txt; do
  run_with_samples "$puzzle"
  sed '/^Sample/,$d; /^$/d; s/,//g; s/]\[/] [/g; s/  */ /g; s/^ //' out > gist
  diff -u "$tests/large/$(basename "$puzzle" .txt).expected" gist
done

# A square grid and its mirror image in the diagonal have to agree.
{ echo 'length 2..6'; echo 'max-singles 12'; rows 3 '#####....'; rows 6 .........; } > wide_picture
{ echo 'length 2..6'; echo 'max-singles 12'; rows 5 '###......'; rows 4 .........; } > tall_picture
expect_exit 0 "$PROGRAM" wide_picture
total=$(sed -n 's/^Legal layouts: //p' out)
run_with_samples tall_picture
expect_total "$total"

# A wide puzzle with every kind of limit, and the whole report on one of its squares.
expect_exit 0 "$PROGRAM" "$tests/large/archipelago_connected.txt" --square 5,17 -n 0
diff -u - out << 'END'
Legal layouts: 2,368,919
Row 5, column 17 is a letter in 98% of them.

Forced squares: 110 of 164 open
   1  2  3  4  5  6  7  8  9 10 11 12 13 14 15 16 17 18 19 20 21 22
1 [?][?][?][?][?][?][?][?] #  #  #  #  #  # [?][?][?][?][?][?][?][?]
2 [?][_][_][_][_][_][_][_] #  #  #  #  #  # [?][_][_][_][_][_][_][_]
3 [?][_][_][_][_][_][_][_] #  #  #  #  #  # [?][_][_][_][_][_][_][_]
4 [?][_][_][_][_][_][_][_] #  #  #  #  #  # [?][_][_][_][_][_][_][_]
5 [?][_][_][_] .  .  . [_][?][?][?][?][?][?] .  .  .  .  .  .  .  .
6 [?][_][_][_] .  .  .  ?  S  K  Ä  R  G  Å  R  D  ?  .  .  .  .  .
7 [?][_][_][_] .  .  .  . [_][_][_][_][_] .  .  .  .  .  . [_][_][_]
8 [?][_][_][_] .  .  .  . [_][_][_][_][_] .  .  .  .  .  . [_][_][_]
9 [?][_][_][_] .  .  .  .  .  .  .  .  .  .  .  .  .  .  . [_][_][_]

Clue squares  Layouts
          41      133
          42    2,213
          43   16,073
          44   68,881
          45  196,783
          46  394,550
          47  560,763
          48  555,928
          49  371,256
          50  158,228
          51   39,352
          52    4,759

# picture  _ letter  ? clue square  [ ] forced  . undecided
> clue across  v clue down  + both clues
END
