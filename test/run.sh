#!/bin/sh
# Tests the output and exit codes of the built program, $PROGRAM. It runs in an empty folder.
set -e

# Runs a command, saves what it prints in the files out and err, and checks its exit code.
expect_exit() {
  expected_code=$1
  shift
  code=0
  "$@" > out 2> err || code=$?
  if [ "$code" != "$expected_code" ]; then
    echo "$*: expected exit code $expected_code, but got $code: $(cat err)"
    exit 1
  fi
}

expect_text() {
  grep -qF -- "$2" "$1" || { echo "expected '$2' in $1, but got: $(cat "$1")"; exit 1; }
}

printf 'ncols 3\nnrows 1\nxllcorner 0\nyllcorner 0\ncellsize 1\n10 20 10\n' > small.asc
expect_exit 0 "$PROGRAM" small.asc
expect_text out '3 by 1 cells of 1 m: 1 tree'

expect_exit 2 "$PROGRAM" missing.asc
expect_text err 'no such file or folder'

expect_exit 0 "$PROGRAM" --help
expect_text out usage
expect_text out 'whole cells that fit in half a meter, from 1 to 50'
