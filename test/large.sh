#!/bin/sh
# Runs the built program, $PROGRAM, on puzzles of a real size.
set -eu

tests=$(dirname "$0")

# Runs the program with its report going to the file out. It checks each sample by itself.
run_with_samples() {
  "$PROGRAM" "$1" --samples 200 > out || { echo "$1: exit code $?"; exit 1; }
  [ "$(grep -c '^Sample' out)" = 200 ] || { echo "$1: expected 200 samples"; exit 1; }
}

expect_total() {
  run_with_samples "$1"
  [ "$(head -n 1 out)" = "Legal layouts: $2" ] || { echo "$1: $(head -n 1 out), not $2"; exit 1; }
}

# rows COUNT ROW
rows() {
  for _ in $(seq "$1"); do echo "$2"; done
}

# The expected totals, forced squares and subtotals come from an independent counter, by way of
# slow/recount.sh. Never copy them from the program's own report.
for puzzle in "$tests"/../examples/*.txt "$tests"/large/*.txt; do
  run_with_samples "$puzzle"
  sed '/^Sample/,$d; /^$/d; s/,//g; s/]\[/] [/g; s/  */ /g; s/^ //' out > gist
  diff -u "$tests/large/$(basename "$puzzle" .txt).expected" gist
done

# A square grid and its mirror image in the diagonal are swept differently, and have to agree.
{ echo 'length 2..6'; echo 'max-singles 12'; rows 3 '#####....'; rows 6 .........; } > wide_picture
{ echo 'length 2..6'; echo 'max-singles 12'; rows 5 '###......'; rows 4 .........; } > tall_picture
"$PROGRAM" wide_picture > mirrored
expect_total tall_picture "$(sed -n 's/^Legal layouts: //p' mirrored)"
