; Adds up the same lengths as postings.asm, but from a linked list. Each address is in the node
; before it, so nothing can be requested early.
count = 2000
next_node = 0
length = 1
first_node = 16
.memory 200000

; Link a node for every 97th book, each in a line of its own, and end the list with address 0.
        set r15, count
        set r5, first_node
build:  mul r2, r1, 97
        band r3, r2, 255
        store r3, [r5 + length]
        add r5, r5, 96
        store r5, [r5 + -96 + next_node]
        add r1, r1, 1
        blt r1, r15, build
        store r0, [r5 + -96 + next_node]

        set r1, first_node
next:   load r2, [r1 + next_node]
        load r3, [r1 + length]
        add r4, r4, r3
        set r1, r2
        bne r1, r0, next
        halt r4
