#!/bin/sh
# Tests what the built program does when each of its sweeps runs out of memory. STET_MEMORY stands
# in for a small machine.
set -eu
. "$(dirname "$0")/helpers.sh"

# The first sweep and its samples. Whatever ran out, a run that's said to need over so many
# megabytes can't be done in that many.
medium_puzzle > medium
for machine in 24M 32M 200M; do
  for memory in 10 22 80 4000; do
    for samples in 0 1000000; do
      STET_MEMORY=$machine "$PROGRAM" medium --memory $memory -n $samples > out 2> err ||
        [ $? = 4 ] ||
        fail "--memory $memory -n $samples in $machine: expected exit code 0 or 4: $(cat err)"
      needed=$(sed -n 's/^layouts: .* over \([0-9]*\) MB.*/\1/p' err)
      [ -z "$needed" ] || expect_exit 4 "$PROGRAM" medium --memory "$needed" -n $samples
    done
  done
done

expect_exit 4 env STET_MEMORY=24M "$PROGRAM" medium
expect_text err "this machine's 24 MB"

expect_exit 4 "$PROGRAM" medium --memory 80 --samples 1000000
expect_text err 'fewer samples'

# The two sweeps of a run with --square don't need their memory at once.
expect_exit 4 "$PROGRAM" medium --square 13,5 --memory 20
expect_exit 0 "$PROGRAM" medium --square 13,5 --memory 40
expect_text out 'Row 13, column 5 is'

# A first sweep that has max-areas.
{ echo 'max-areas 1'; rows 20 ....................; } > wide_connected
expect_exit 4 "$PROGRAM" wide_connected --memory 100

wide_parted_puzzle() {
  lines "$@" 'max-areas 1' '?___#?___#####' '##############'
  rows 20 ..............
}

# If the sweep without max-areas runs out, and clues has no upper end, there's no report.
parted_puzzle > parted
expect_exit 4 "$PROGRAM" parted --memory 10

wide_parted_puzzle > wide_parted
expect_exit 4 "$PROGRAM" wide_parted --memory 100
expect_text err '--memory'

# If clues does have one, the report of 0 has the first sweep's hint.
parted_puzzle 'clues ..26' > parted_few_clues
expect_exit 1 "$PROGRAM" parted_few_clues --memory 5
expect_text out 'Every attempt has broken a rule or a limit by the end of row 2.'

wide_parted_puzzle 'clues 0..100' > wide_parted_clues
expect_exit 1 "$PROGRAM" wide_parted_clues --memory 100
expect_hint 'row 2' 'column 4'

# If the sweep for the fewest clue squares runs out, the report of 0 has a hint in their place.
medium_puzzle 'clues ..15' > few_clues
expect_exit 1 "$PROGRAM" few_clues --memory 10
expect_hint 'row 9' 'column 2'
expect_exit 1 env STET_MEMORY=24M "$PROGRAM" few_clues
expect_text out 'Every attempt has broken a rule or a limit by the end of row'

{ lines 'length 3..8' 'clues 0..20'; rows 4 '####.......'; rows 11 ...........; } > large_few_clues
expect_exit 1 "$PROGRAM" large_few_clues --memory 100
expect_hint 'row 9' 'column 2'
