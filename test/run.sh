#!/bin/sh
# Tests the output and exit codes of the built program, $PROGRAM. It runs in an empty folder.
set -eu

# Runs a command, saves what it prints in the files out and err, and checks its exit code.
expect_exit() {
  expected_code=$1
  shift
  code=0
  "$@" > out 2> err || code=$?
  if [ "$code" != "$expected_code" ]; then
    echo "$*: expected exit code $expected_code, but got $code: $(cat err)"
    exit 1
  fi
}

expect_text() {
  grep -qF -- "$2" "$1" || { echo "expected '$2' in $1, but got: $(cat "$1")"; exit 1; }
}

expect_cause() {
  printf 'Legal layouts: 0\n%s\n' "$1" | diff -u - out
}

# rows COUNT ROW
rows() {
  for _ in $(seq "$1"); do echo "$2"; done
}

echo ....... > strip
expect_exit 0 "$PROGRAM" strip
expect_text out 'Legal layouts: 5'

echo .. > stub
expect_exit 1 "$PROGRAM" stub
expect_text out 'Legal layouts: 0'

expect_exit 2 "$PROGRAM" missing
expect_text err 'no such file or folder'

expect_exit 3 sh -c '"$PROGRAM" strip >&-'
expect_text err 'the output is incomplete'

for row in $(seq 20); do echo ....................; done > wide
expect_exit 4 "$PROGRAM" wide --memory 100
expect_text err 'the sweep and its samples need over 100 MB'

# This puzzle's sweep takes about 40 MB. STET_MEMORY stands in for a small machine.
{
  printf 'length 3..8\nmax-singles 20\n'
  for row in $(seq 4); do echo '####.....'; done
  for row in $(seq 9); do echo .........; done
} > medium

# Whatever ran out, a run that's said to need over so many megabytes can't be done in that many.
for machine in 24M 32M 200M; do
  for memory in 10 22 80 4000; do
    for samples in 0 1000000; do
      STET_MEMORY=$machine "$PROGRAM" medium --memory $memory -n $samples > out 2> err || [ $? = 4 ]
      needed=$(sed -n 's/^layouts: .* over \([0-9]*\) MB.*/\1/p' err)
      [ -z "$needed" ] || expect_exit 4 "$PROGRAM" medium --memory "$needed" -n $samples
    done
  done
done

expect_exit 4 env STET_MEMORY=24M "$PROGRAM" medium
expect_text err "this machine's 24 MB"

expect_exit 4 "$PROGRAM" medium --memory 80 --samples 1000000
expect_text err 'fewer samples'

# The memory limit covers the sweep with max-areas, and those that find the fewest areas. Here the
# first ends at once, since the top row has two areas.
{ echo 'max-areas 1'; cat wide; } > wide_connected
expect_exit 4 "$PROGRAM" wide_connected --memory 100
{ printf 'max-areas 1\n?___#?___\n#########\n'; cat medium; } > parted
expect_exit 4 "$PROGRAM" parted --memory 10
expect_exit 1 "$PROGRAM" parted
expect_text out 'at least 3 separate areas'

# If the fewest clue squares can't be found within the limit, the report of 0 has a hint instead.
{ echo 'clues ..15'; cat medium; } > few_clues
expect_exit 1 "$PROGRAM" few_clues
expect_cause 'A layout needs at least 25 clue squares, and clues allows at most 15.'
expect_exit 1 "$PROGRAM" few_clues --memory 10
expect_cause \
  'Every attempt has broken a rule or a limit by the end of row 9. Look first near column 2.'
expect_exit 1 env STET_MEMORY=24M "$PROGRAM" few_clues
expect_text out 'Every attempt has broken a rule or a limit by the end of row'

# So it has if even the sweep without max-areas is too large.
{ echo 'clues ..26'; cat parted; } > parted_few_clues
expect_exit 1 "$PROGRAM" parted_few_clues
expect_cause 'A layout needs at least 27 clue squares, and clues allows at most 26.'
expect_exit 1 "$PROGRAM" parted_few_clues --memory 5
expect_text out 'Every attempt has broken a rule or a limit by the end of row 2.'

{ printf 'length 3..8\nclues 0..20\n'; rows 4 '####.......'; rows 11 ...........; } > large_few_clues
expect_exit 1 "$PROGRAM" large_few_clues --memory 100
expect_cause \
  'Every attempt has broken a rule or a limit by the end of row 9. Look first near column 2.'

# If the sweep without max-areas is too large, there's only a report if clues has an upper end.
{ printf 'max-areas 1\n?___#?___#####\n##############\n'; rows 20 ..............; } > wide_parted
expect_exit 4 "$PROGRAM" wide_parted --memory 100
expect_text err '--memory'
{ echo 'clues 0..100'; cat wide_parted; } > wide_parted_clues
expect_exit 1 "$PROGRAM" wide_parted_clues --memory 100
expect_cause \
  'Every attempt has broken a rule or a limit by the end of row 2. Look first near column 4.'

# The limit covers a run with --square, whose two sweeps don't need their memory at once. A mistake
# in the square is found before either of them.
expect_exit 4 "$PROGRAM" medium --square 13,5 --memory 20
expect_exit 0 "$PROGRAM" medium --square 13,5 --memory 40
expect_text out 'Row 13, column 5 is'
expect_exit 2 "$PROGRAM" wide --square 21,1 --memory 100
expect_text err '--square'

# An answer of the wrong length is named without a sweep, but after any mistake.
{ printf 'length 3..8\nacross 15 2 MIDSOMMAR\n'; rows 4 '####.......'; rows 11 ...........; } > long
expect_exit 1 "$PROGRAM" long --memory 1
expect_cause "MIDSOMMAR has 9 letters, which isn't an allowed length."
expect_exit 2 "$PROGRAM" long --square 1,1
echo 'across 1 2 SOL' >> long
expect_exit 2 "$PROGRAM" long

{
  printf 'length 3..8\nmax-areas 1\nacross 16 11 öl\n'
  rows 4 '####........'
  rows 12 ............
} > short
expect_exit 1 "$PROGRAM" short --square 8,8 --memory 1
expect_cause "ÖL has 2 letters, which isn't an allowed length."

expect_exit 0 "$PROGRAM" --help
expect_text out usage
