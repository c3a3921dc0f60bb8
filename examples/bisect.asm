; Looks up terms in a sorted dictionary by binary search, and adds up their positions. The next
; address depends on a comparison with the missing term, so the processor has to guess, and most of
; its early requests are wasted.
terms = 65536
lookups = 2000
.memory terms

; The term at each position is three times that position.
        set r15, terms
build:  mul r2, r1, 3
        store r2, [r1]
        add r1, r1, 1
        blt r1, r15, build

        set r14, lookups
lookup: mul r6, r14, 0x9e3779b1  ; Choose a term to look for.
        shr r6, r6, 16
        mul r6, r6, 3
        set r1, 0                ; It's at r1 or above, and below r1 + 2 * r2.
        shr r2, r15, 1
probe:  load r3, [r1 + r2]
        blt r6, r3, lower
        add r1, r1, r2
lower:  shr r2, r2, 1
        bne r2, r0, probe
        add r4, r4, r1
        sub r14, r14, 1
        bne r14, r0, lookup
        halt r4
