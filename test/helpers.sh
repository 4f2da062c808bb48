# What the scripts in this folder share. Each starts in an empty folder, with the built program's
# path in PROGRAM.

fail() {
  echo "$1"
  exit 1
}

# Runs a command, saves what it prints in the files out and err, and checks its exit code.
expect_exit() {
  expected_code=$1
  shift
  code=0
  "$@" > out 2> err || code=$?
  [ "$code" = "$expected_code" ] ||
    fail "$*: expected exit code $expected_code, but got $code: $(cat err)"
}

# expect_text FILE TEXT
expect_text() {
  grep -qF -- "$2" "$1" || fail "expected '$2' in $1, but got: $(cat "$1")"
}

expect_total() {
  [ "$(head -n 1 out)" = "Legal layouts: $1" ] || fail "expected $1 layouts, but got: $(cat out)"
}

expect_cause() {
  lines 'Legal layouts: 0' "$1" | diff -u - out
}

# expect_hint LINE PLACE
expect_hint() {
  expect_cause "Every attempt has broken a rule or a limit by the end of $1. Look first near $2."
}

lines() {
  printf '%s\n' "$@"
}

# rows COUNT ROW
rows() {
  for _ in $(seq "$1"); do echo "$2"; done
}

# Prints any lines that it's given, and then a puzzle whose sweep takes about 40 MB.
medium_puzzle() {
  lines "$@" 'length 3..8' 'max-singles 20'
  rows 4 '####.....'
  rows 9 .........
}

# The same under a row with two areas, so that its first sweep, with max-areas 1, ends at once.
parted_puzzle() {
  medium_puzzle "$@" 'max-areas 1' '?___#?___' '#########'
}
