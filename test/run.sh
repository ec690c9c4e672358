#!/bin/sh
# Tests the output and exit codes of the built program, $PROGRAM. It runs in an empty folder.
set -eu

# Runs the program, saves what it prints in the files out and err, and checks its exit code.
expect_exit() {
  expected_code=$1
  shift
  code=0
  "$PROGRAM" "$@" > out 2> err || code=$?
  if [ "$code" != "$expected_code" ]; then
    echo "$*: expected exit code $expected_code, but got $code: $(cat err)"
    exit 1
  fi
}

expect_text() {
  grep -qF -- "$2" "$1" || { echo "expected '$2' in $1, but got: $(cat "$1")"; exit 1; }
}

printf 'picture a\npicture b\npicture c\na before b\n' > clues
expect_exit 0 clues
expect_text out '3 orders possible'
expect_text out 'a is definitely earlier'

code=0
"$PROGRAM" clues > /dev/full 2> err || code=$?
[ "$code" = 3 ] || { echo "lost output gave exit code $code"; exit 1; }

printf 'a dated 1901\nb dated 1900\n' >> clues
expect_exit 1 < clues
expect_text out 'Loop: a -> b -> a'

expect_exit 2 missing
expect_text err 'no such file or folder'
