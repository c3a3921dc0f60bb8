#!/bin/sh
# Tests the output and exit codes of the built program, $PROGRAM. It runs in an empty folder.
set -eu

# Runs the program, saves what it prints in the files out and err, and checks its exit code.
expect_exit() {
  expected_code=$1
  shift
  code=0
  "$PROGRAM" "$@" > out 2> err || code=$?
  if [ "$code" != "$expected_code" ]; then
    echo "$*: expected exit code $expected_code, but got $code: $(cat err)"
    exit 1
  fi
}

expect_text() {
  grep -qF -- "$2" "$1" || { echo "expected '$2' in $1, but got: $(cat "$1")"; exit 1; }
}

# A header, `load r1, [0]`, `halt r1` and the word 42.
printf 'RUNA\2\0\0\0\1\0\0\0''\1\1\0\0\0\0\0\0''\0\1\0\0\0\0\0\0''\52\0\0\0' > answer.bin
expect_exit 0 run answer.bin
expect_text out 'Answer: 42'

# An index can be appended to a program that has marks.
printf '.memory 2\n.words 1\nload r1, [0]\n.lookup title, r1\nload r1, [r1]\nhalt r1\n' > marked.asm
expect_exit 0 assemble marked.asm -o marked.bin
printf '\52\0\0\0' | cat marked.bin - > indexed.bin
expect_exit 0 run indexed.bin
expect_text out 'Answer: 42'
expect_text out 'title  '

expect_exit 2 run missing
expect_text err 'no such file or folder'

expect_exit 0 --help
expect_text out usage
