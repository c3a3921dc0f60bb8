#!/bin/sh
# Runs the built program, $PROGRAM, with the largest memory, cache, latency and scratch store, with
# a million instructions of code, with a million kinds of lookup, and with a memory that's full of
# labeled data.
set -eu

cat > sweep.asm <<'END'
size = 16777216
.memory size
        set r15, size
fill:   store r1, [r1]
        add r1, r1, 1
        blt r1, r15, fill
next:   load r3, [r2 + 15]
        add r4, r4, r3
        add r2, r2, 16
        blt r2, r15, next
        halt r4
END
"$PROGRAM" assemble sweep.asm -o sweep.bin
"$PROGRAM" run sweep.bin --latency 1000000 --cache-lines 1048576 --scratch-words 64 > out

# There are 2^20 lines. An excursion passes 249,999 loads, so five of the loads miss.
lines=1048576
grep -qx "Answer: $(( (8 * lines * (lines - 1) + 15 * lines) % 4294967296 ))" out
grep -qx 'Useful early requests  *1,048,571' out
grep -qx 'Wasted early requests  *0' out

# Nothing here branches on a loaded word, so guessing words changes nothing.
"$PROGRAM" run sweep.bin --latency 1000000 --cache-lines 1048576 --scratch-words 64 --guess-words |
  cmp - out

awk 'BEGIN {
  print ".memory 16777216"
  for (i = 0; i < 1000000; i++) print "at" i ": load r1, [" i * 16 "]"
  print "halt r1"
}' > long.asm
"$PROGRAM" assemble long.asm -o long.bin
"$PROGRAM" run long.bin > out
grep -qx 'Useful early requests  *990,000' out
[ "$(grep -c ' r1, \[' out)" = 1000000 ]
"$PROGRAM" run long.bin --guess-words | cmp - out

# Each of the same loads is a kind of its own, and one load in a hundred misses.
mv out unmarked
awk '/^at/ { print ".lookup kind" NR ", r0" } { print }' long.asm > marked.asm
"$PROGRAM" assemble marked.asm -o marked.bin
"$PROGRAM" run marked.bin > out
head -n "$(wc -l < unmarked)" out | cmp - unmarked
[ "$(awk '/^kind/ { count += $2; across += $10 } END { print count, across }' out)" = '1000000 990000' ]

# Each of a million labeled lines points to the next, and the last label is just past memory.
awk -v lines=$lines 'BEGIN {
  print ".memory end"
  print "set r1, at0\nset r3, end"
  print "next: load r1, [r1]\nadd r2, r2, 1\nbne r1, r3, next\nhalt r2"
  for (i = 0; i < lines; i++) print "at" i ": .words at" i + 1 ",0,0,0,0,0,0,0,0,0,0,0,0,0,0,0"
  print "at" lines ":\nend: .words"
}' > full.asm
"$PROGRAM" assemble full.asm -o full.bin
"$PROGRAM" run full.bin --max-steps 4000000 > out
grep -qx "Answer: $lines" out
