#!/bin/sh
# Tests the causes that the built program gives for having no layout, on puzzles of a real size.
# memory.sh has the runs that can't afford to find one.
set -eu
. "$(dirname "$0")/helpers.sh"

long_answer_puzzle() {
  lines 'length 3..8' 'across 15 2 MIDSOMMAR'
  rows 4 '####.......'
  rows 11 ...........
}

# An answer of the wrong length is named without a sweep.
long_answer_puzzle > long
expect_exit 1 "$PROGRAM" long --memory 1
expect_cause "MIDSOMMAR has 9 letters, which isn't an allowed length."

{
  lines 'length 3..8' 'max-areas 1' 'across 16 11 öl'
  rows 4 '####........'
  rows 12 ............
} > short
expect_exit 1 "$PROGRAM" short --square 8,8 --memory 1
expect_cause "ÖL has 2 letters, which isn't an allowed length."

# A mistake comes ahead of such an answer, whether it's in an option or on a later line.
expect_exit 2 "$PROGRAM" long --square 1,1
{ long_answer_puzzle; echo 'across 1 2 SOL'; } > long_with_mistake
expect_exit 2 "$PROGRAM" long_with_mistake

# Only max-areas stands in the way.
parted_puzzle > parted
expect_exit 1 "$PROGRAM" parted
expect_cause 'The letters fall into at least 3 separate areas, and max-areas is 1.'

# clues is too low, with or without max-areas.
medium_puzzle 'clues ..15' > few_clues
expect_exit 1 "$PROGRAM" few_clues
expect_cause 'A layout needs at least 25 clue squares, and clues allows at most 15.'

parted_puzzle 'clues ..26' > parted_few_clues
expect_exit 1 "$PROGRAM" parted_few_clues
expect_cause 'A layout needs at least 27 clue squares, and clues allows at most 26.'
