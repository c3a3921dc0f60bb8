; Adds up the lengths of the books in a posting list. Each address comes from the list, which is
; mostly in the cache, and not from the length before it. So the waits overlap.
count = 2000
postings = 0
lengths = 2048
.memory 200000

; Post every 97th book, and give it a length.
        set r15, count
build:  mul r2, r1, 97
        store r2, [r1 + postings]
        band r3, r2, 255
        store r3, [r2 + lengths]
        add r1, r1, 1
        blt r1, r15, build

        set r1, 0
next:   load r2, [r1 + postings]
        load r3, [r2 + lengths]
        add r4, r4, r3
        add r1, r1, 1
        blt r1, r15, next
        halt r4
