#!/bin/sh
# Tests the output and exit codes of the built program, $PROGRAM. It runs in an empty folder.
set -eu

# Runs a command, saves what it prints in the files out and err, and checks its exit code.
expect_exit() {
  expected_code=$1
  shift
  code=0
  "$@" > out 2> err || code=$?
  if [ "$code" != "$expected_code" ]; then
    echo "$*: expected exit code $expected_code, but got $code: $(cat err)"
    exit 1
  fi
}

expect_text() {
  grep -qF -- "$2" "$1" || { echo "expected '$2' in $1, but got: $(cat "$1")"; exit 1; }
}

printf 'start 13:00\nguest Ada\nphoto Bride; with Ada\n' > in
expect_exit 0 "$PROGRAM" in
expect_text out '13:00  Step in: Ada'

if [ -w /dev/full ]; then
  expect_exit 3 sh -c '"$PROGRAM" in > /dev/full'
  expect_text err 'the output is incomplete'
fi

expect_exit 0 "$PROGRAM" "$(dirname "$0")/../examples/wedding.txt"
expect_text out 'Photos scheduled: 8 of 9'
expect_text out 'Step out, free to go: Mama Nnukwu'

printf 'start 13:00\nphoto Bride; with Ada\n' > in
expect_exit 1 "$PROGRAM" in
expect_text err 'line 2:'

expect_exit 2 "$PROGRAM" missing
expect_text err 'no such file or folder'

expect_exit 0 "$PROGRAM" --help
expect_text out usage
