#!/bin/sh
# Checks that the .expected files in test/large are what the independent counter prints. With
# --write, it writes them. It takes over a minute, and about 6 GB.
set -eu

cd "$(dirname "$0")/.."
stet build slow/print_recount.stet -o tmp/print_recount

for puzzle in examples/*.txt test/large/*.txt; do
  expected=test/large/$(basename "$puzzle" .txt).expected
  tmp/print_recount < "$puzzle" > tmp/recounted
  if [ "${1-}" = --write ]; then cp tmp/recounted "$expected"; fi
  diff "$expected" tmp/recounted
  echo "$expected is right"
done
