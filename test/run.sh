#!/bin/sh
# Tests the output and exit codes of the built program, $PROGRAM. It runs in an empty folder.
set -eu

# Runs the program, saves what it prints in the files out and err, and checks its exit code.
expect_exit() {
  expected_code=$1
  shift
  code=0
  "$PROGRAM" "$@" > out 2> err || code=$?
  if [ "$code" != "$expected_code" ]; then
    echo "$*: expected exit code $expected_code, but got $code: $(cat err)"
    exit 1
  fi
}

expect_text() {
  grep -qF -- "$2" "$1" || { echo "expected '$2' in $1, but got: $(cat "$1")"; exit 1; }
}

# Runs the program with its standard output on a full disk, and then with it closed.
expect_lost_output() {
  full=0 closed=0
  "$PROGRAM" "$@" > /dev/full 2> err_full || full=$?
  "$PROGRAM" "$@" >&- 2> err_closed || closed=$?
  [ "$full $closed" = '3 3' ] || { echo "$*: lost output gave exit codes $full and $closed"; exit 1; }
  expect_text err_full 'photo-order: the output is incomplete'
  expect_text err_closed 'photo-order: the output is incomplete'
}

expect_lost_output --help
expect_lost_output -h

printf 'picture a\npicture b\npicture c\na before b\n' > clues
expect_exit 0 clues
expect_text out '3 orders possible'
expect_text out 'a is definitely earlier'
expect_lost_output clues
expect_lost_output --dates clues

printf 'a dated 1901\nb dated 1900\n' >> clues
expect_exit 1 < clues
expect_text out 'Loop: a -> b -> a'
expect_lost_output clues

expect_exit 2 missing
expect_text err 'no such file or folder'
