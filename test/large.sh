#!/bin/sh
# Runs the built program, $PROGRAM, on puzzles of a real size.
set -eu

examples=$(dirname "$0")/../examples

expect_total() {
  "$PROGRAM" "$1" --samples 200 > out
  [ "$(head -n 1 out)" = "Legal layouts: $2" ] || { echo "$1: $(head -n 1 out), not $2"; exit 1; }
  [ "$(grep -c '^Sample' out)" = 200 ] || { echo "$1: expected 200 samples"; exit 1; }
}

# rows COUNT ROW
rows() {
  for _ in $(seq "$1"); do echo "$2"; done
}

# These totals are the program's own, kept to catch a change.
expect_total "$examples/midsummer.txt" 2,128
expect_total "$examples/archipelago.txt" 362,798,840

{ echo 'length 3..8'; echo 'max-singles 20'; rows 4 '####......'; rows 10 ..........; } > limited
expect_total limited 30,485,965

{ rows 4 '####.......'; rows 11 ...........; } > unlimited
expect_total unlimited 1,382,945,960,504,450,464,412

# A square grid and its mirror image in the diagonal are swept differently, and have to agree.
{ echo 'length 2..6'; echo 'max-singles 12'; rows 3 '#####....'; rows 6 .........; } > wide_picture
{ echo 'length 2..6'; echo 'max-singles 12'; rows 5 '###......'; rows 4 .........; } > tall_picture
"$PROGRAM" wide_picture > mirrored
expect_total tall_picture "$(sed -n 's/^Legal layouts: //p' mirrored)"
