#!/bin/sh
# Has the built program end with each of its exit codes.
set -eu
. "$(dirname "$0")/helpers.sh"

expect_exit 0 "$PROGRAM" --help
expect_text out usage

echo ....... > strip
expect_exit 0 "$PROGRAM" strip
expect_total 5

echo .. > stub
expect_exit 1 "$PROGRAM" stub
expect_total 0

expect_exit 2 "$PROGRAM" missing
expect_text err 'no such file or folder'

expect_exit 3 sh -c '"$PROGRAM" strip >&-'
expect_text err 'the output is incomplete'

rows 20 .................... > wide
expect_exit 4 "$PROGRAM" wide --memory 100
expect_text err 'the sweep and its samples need over 100 MB'

# A mistake in --square is found before any sweep can run out of memory.
expect_exit 2 "$PROGRAM" wide --square 21,1 --memory 100
expect_text err '--square'
