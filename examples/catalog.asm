; Builds a small catalog, and then answers queries with three kinds of lookup. Each query finds a term
; by binary search, adds up the lengths of that term's books, and reads one count of loans.
terms = 4096
books_per_term = 8
queries = 500

dictionary = 0
postings = 0x1000
lengths = 0x10000
loans = 0x20000
.memory 0x30000

; The term at each position is three times that position. Its books are scattered over 65,536.
        set r15, terms
term:   mul r2, r1, 3
        store r2, [r1 + dictionary]
        add r1, r1, 1
        mul r7, r1, books_per_term
post:   mul r2, r5, 0x9e3779b1
        shr r2, r2, 16
        store r2, [r5 + postings]
        band r3, r2, 255
        store r3, [r2 + lengths]
        store r1, [r2 + loans]
        add r5, r5, 1
        blt r5, r7, post
        blt r1, r15, term

        set r14, queries
query:  mul r6, r14, 0x9e3779b1  ; Choose a term to look for.
        shr r6, r6, 20
        mul r6, r6, 3

; Each address depends on a comparison with the word before it.
.lookup term, r6
        set r1, 0
        shr r2, r15, 1
probe:  load r3, [r1 + r2 + dictionary]
        blt r6, r3, lower
        add r1, r1, r2
lower:  shr r2, r2, 1
        bne r2, r0, probe

; Once the list has come, the addresses of all its books are known.
.lookup books, r1
        mul r5, r1, books_per_term
        add r7, r5, books_per_term
book:   load r2, [r5 + postings]
        load r3, [r2 + lengths]
        add r4, r4, r3
        add r5, r5, 1
        blt r5, r7, book

; One load has nothing of its own to overlap, but its address is known before it begins.
.lookup loans, r2
        load r3, [r2 + loans]
.done
        add r4, r4, r3
        sub r14, r14, 1
        bne r14, r0, query
        halt r4
