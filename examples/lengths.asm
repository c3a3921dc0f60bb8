; Reads 100 lists of each of two kinds. A list begins with its length, which is from 12 to 15.
; Try it with and without --guess-words.
room = 256
spread_end = 25600
packed_end = 51200
.memory packed_end

        set r15, packed_end
build:  shr r2, r1, 11
        band r2, r2, 3
        add r2, r2, 12
        store r2, [r1]
        add r1, r1, room
        blt r1, r15, build

; Each entry has a line of its own. A guess keeps the excursion in the list, to request them all.
        set r1, 0
        set r15, spread_end
.lookup spread, r1
spread: load r2, [r1]
        set r3, 0
entry:  add r3, r3, 1
        shl r4, r3, 4
        load r5, [r1 + r4]
        add r10, r10, r5 + 1
        blt r3, r2, entry
.done
        set r6, 50
score:  sub r6, r6, 1
        bne r6, r0, score
        add r1, r1, room
        blt r1, r15, spread

; The entries share the length's line. A guess spends the excursion on them, and not on later lists.
        set r15, packed_end
.lookup packed, r1
packed: load r2, [r1]
        set r3, 0
word:   add r3, r3, 1
        load r5, [r1 + r3]
        add r10, r10, r5 + 1
        blt r3, r2, word
        add r1, r1, room
        blt r1, r15, packed
.done
        halt r10
