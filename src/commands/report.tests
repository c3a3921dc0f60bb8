// Checks whole reports where their figures are easy to get wrong.
import server/scenarios { CommandResult }
import /src/main { run_source, with_tool }

test "a speed that's exactly halfway is rounded up" with scenarios {
  text = """
    ; 82 cycles against 80, in a source with CR LF. A branch to a defined name isn't checked.
    .memory 32
    .words 7, 8, 9
    table: .words 5
    again = table
    .lookup pair, r0
    load r1, [table]
    load r2, [16]
    set r3, 37
    sub r3, r3, 1
    bne r3, r0, again
    halt r1

    """

  stdout = """
    Answer: 5

    Instructions           78
    Cycles, running ahead  80
    Cycles, only waiting   82
    Running ahead is 1.03 times as fast.

    Useful early requests            1
    Wasted early requests            0
    Impossible early requests        0
    Excursions                       1
      ended by a full scratch store  0
      branches guessed               0
    Misses during a pause            0

    at  load      runs  misses  waited  excursions  paused  useful  wasted  impossible  needs
     0  r1, [3]      1       1       2           1       0       0       0           0
     1  r2, [16]     1       0       0           0       0       1       0           0

    lookup     count  instructions  cycles  only waiting  speed  slowest  key  useful  across  wasted  impossible  paused
    pair           1            78      80            82   1.03       80    0       1       0       0           0       0
    (outside)      -             0       0             0      -        -    -       0       0       0           0       0

    """

  with_tool(() => {
    expect run_source(text.replace("\n", "\r\n"), "--latency 2") == CommandResult { stdout }
  })
}

const one_set = """
  ; Reads 24 lines, 32 words apart. In a cache of 8 lines, they all compete for one set.
  .memory 1024
  .words 5
          set r3, 768
  .lookup word, r1
  next:   load r2, [r1]
          add r4, r4, r2 + 1
          add r1, r1, 32
          blt r1, r3, next
  .done
          halt r4
  """

test "a load whose requests evict each other wastes them all, and is paused" with scenarios {
  stdout = """
    Answer: 29

    Instructions              98
    Cycles, running ahead  2,498
    Cycles, only waiting   2,498
    Running ahead is 1.00 times as fast.

    Useful early requests             0
    Wasted early requests            86
    Impossible early requests         0
    Excursions                        4
      ended by a full scratch store   0
      branches guessed                0
    Misses during a pause            20

    at  load      runs  misses  waited  excursions  paused  useful  wasted  impossible  needs
     1  r2, [r1]    24      24   2,400           4      20       0      86           0

    lookup     count  instructions  cycles  only waiting  speed  slowest  key  useful  across  wasted  impossible  paused
    word          24            96   2,496         2,496   1.00      104    0       0       0      86           0      20
    (outside)      -             2       2             2   1.00        -    -       0       0       0           0       0

    """

  with_tool(() => {
    expect run_source(one_set, "--cache-lines 8") == CommandResult { stdout }
  })
}

test "a load gains after a short pause, once its last few requests fit in the set" with scenarios {
  stdout = """
    Answer: 29

    Instructions              98
    Cycles, running ahead  2,198
    Cycles, only waiting   2,498
    Running ahead is 1.14 times as fast.

    Useful early requests             3
    Wasted early requests            75
    Impossible early requests         0
    Excursions                        6
      ended by a full scratch store   0
      branches guessed                0
    Misses during a pause            15

    at  load      runs  misses  waited  excursions  paused  useful  wasted  impossible  needs
     1  r2, [r1]    24      21   2,100           6      15       3      75           0

    lookup     count  instructions  cycles  only waiting  speed  slowest  key  useful  across  wasted  impossible  paused
    word          24            96   2,196         2,496   1.14      104    0       3       3      75           0      15
    (outside)      -             2       2             2   1.00        -    -       0       0       0           0       0

    """

  with_tool(() => {
    expect run_source(one_set, "--cache-lines 8 --patience 1 --pause 3") == CommandResult { stdout }
  })
}

test "a skipped store wastes a request, but doesn't change the answer" with scenarios {
  text = """
    ; The excursion skips the store, reads the old 64, and wastes a request. The arithmetic wraps.
    .memory 256
    .words 0, 64
            set r9, 1
            store r9, [32]
            set r9, -3
            store r9, [127]
            load r8, [0]
            set r7, 60
    idle:   sub r7, r7, 1
            bne r7, r0, idle
            set r9, 128
            load r1, [32]
            store r9, [r1]
            load r2, [1]
            load r3, [r2 + -1]   ; -3
            mul r3, r3, r3       ; 9
            shl r3, r3, 34       ; 36
            bor r3, r3, 5        ; 37
            bxor r3, r3, 0xff    ; 218
            band r3, r3, 0x7e    ; 90
            less r4, r3, -1      ; 1, as it's unsigned
            add r3, r3, r4
            bge r3, r4, done
            set r3, 0
    done:   halt r3
    """

  stdout = """
    Answer: 91

    Instructions           140
    Cycles, running ahead  440
    Cycles, only waiting   440
    Running ahead is 1.00 times as fast.

    Useful early requests            0
    Wasted early requests            1
    Impossible early requests        0
    Excursions                       3
      ended by a full scratch store  0
      branches guessed               2
    Misses during a pause            0

    at  load           runs  misses  waited  excursions  paused  useful  wasted  impossible  needs
     4  r8, [0]           1       1     100           1       0       0       0           0
     9  r1, [32]          1       1     100           1       0       0       0           0
    11  r2, [1]           1       0       0           0       0       0       0           0
    12  r3, [r2 + -1]     1       1     100           1       0       0       1           0

    """

  with_tool(() => { expect run_source(text) == CommandResult { stdout } })
}
