#!/bin/sh
# Tests the output and exit codes of the built program, $PROGRAM. It runs in an empty folder.
set -eu

# Runs a command, saves what it prints in the files out and err, and checks its exit code.
expect_exit() {
  expected_code=$1
  shift
  code=0
  "$@" > out 2> err || code=$?
  if [ "$code" != "$expected_code" ]; then
    echo "$*: expected exit code $expected_code, but got $code: $(cat err)"
    exit 1
  fi
}

expect_text() {
  grep -qF -- "$2" "$1" || { echo "expected '$2' in $1, but got: $(cat "$1")"; exit 1; }
}

demo=$(dirname "$0")/../demo
expect_exit 0 "$PROGRAM" results "$demo" --out results.csv
expect_text results.csv '1002,Maths,85.46,A,estimated,'

# A pipe can only be read once.
mkdir piped
cp "$demo"/courses.csv "$demo"/weights.csv "$demo"/bands.csv "$demo"/anchors.csv piped
mkfifo piped/marks.csv
timeout 20 sh -c 'cat "$0" > piped/marks.csv' "$demo/marks.csv" &
expect_exit 0 "$PROGRAM" results piped
wait
cmp out results.csv

# Its writer may stop early.
timeout 20 sh -c 'head -c 100 "$0" > piped/marks.csv' "$demo/marks.csv" &
expect_exit 1 "$PROGRAM" results piped
wait
expect_text err "marks.csv, line 4: there's no line ending"
test ! -s out

expect_exit 2 "$PROGRAM" results missing
expect_text err 'no such file or folder'

expect_exit 0 "$PROGRAM" --help
expect_text out usage
