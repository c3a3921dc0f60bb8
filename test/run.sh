#!/bin/sh
# Tests the output and exit codes of the built program, $PROGRAM. It runs in an empty folder.
set -eu

# Runs the program, saves what it prints in the files out and err, and checks its exit code.
expect_exit() {
  expected_code=$1
  shift
  code=0
  "$PROGRAM" "$@" > out 2> err || code=$?
  if [ "$code" != "$expected_code" ]; then
    echo "$*: expected exit code $expected_code, but got $code: $(cat err)"
    exit 1
  fi
}

expect_text() {
  grep -qF -- "$2" "$1" || { echo "expected '$2' in $1, but got: $(cat "$1")"; exit 1; }
}

# A header, `load r1, [0]`, `halt r1` and the word 42.
printf 'RUNA\2\0\0\0\1\0\0\0''\1\1\0\0\0\0\0\0''\0\1\0\0\0\0\0\0''\52\0\0\0' > answer.bin
expect_exit 0 run answer.bin
expect_text out 'Answer: 42'

expect_exit 2 run missing
expect_text err 'no such file or folder'

expect_exit 0 --help
expect_text out usage
