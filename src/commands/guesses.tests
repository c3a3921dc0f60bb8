// Runs programs with and without `--guess-words`.
import server/scenarios { CommandResult }
import /src/main { line_of, report_for, run_source, with_tool }

const two_lists = """
  ; Two lists of three entries, each in a line of its own. A list's length comes first.
  .memory 1024
  .words 3
          set r9, 3
          store r9, [256]
          set r8, 512
  list:   load r3, [r2]
          set r1, 0
  next:   add r1, r1, 1
          shl r6, r1, 4
          load r5, [r2 + r6]
          blt r1, r3, next
          set r7, 60
  score:  sub r7, r7, 1
          bne r7, r0, score
          add r2, r2, 256
          blt r2, r8, list
          halt r3
  """

test "no word is guessed unless that's asked for" with scenarios {
  stdout = """
    Answer: 3

    Instructions             278
    Cycles, running ahead    678
    Cycles, only waiting   1,078
    Running ahead is 1.59 times as fast.

    Useful early requests            4
    Wasted early requests            0
    Impossible early requests        0
    Excursions                       4
      ended by a full scratch store  0
      branches guessed               2
    Misses during a pause            0

    at  load           runs  misses  waited  excursions  paused  useful  wasted  impossible  needs
     3  r3, [r2]          2       2     200           2       0       0       0           0
     7  r5, [r2 + r6]     6       2     200           2       0       4       0           0

    """

  with_tool(() => { expect run_source(two_lists) == CommandResult { stdout } })
}

test "a guessed length keeps an excursion in its list" with scenarios {
  stdout = """
    Answer: 3

    Instructions             278
    Cycles, running ahead    578
    Cycles, only waiting   1,078
    Running ahead is 1.87 times as fast.

    Useful early requests            5
    Wasted early requests            0
    Impossible early requests        0
    Excursions                       3
      ended by a full scratch store  0
      branches guessed               4
    Misses during a pause            0

    at  load           runs  misses  waited  excursions  paused  useful  wasted  impossible  needs
     3  r3, [r2]          2       2     200           2       0       0       0           0
     7  r5, [r2 + r6]     6       1     100           1       0       5       0           0

    """

  with_tool(() => {
    expect run_source(two_lists, "--guess-words") == CommandResult { stdout }
  })
}

test "a guessed length doesn't help a list whose index counts down from it" with scenarios {
  backward = """
    .memory 1024
    .words 3
            set r9, 3
            store r9, [256]
            set r8, 512
    list:   load r1, [r2]
    next:   shl r6, r1, 4
            load r5, [r2 + r6]
            sub r1, r1, 1
            bne r1, r0, next
            set r7, 60
    score:  sub r7, r7, 1
            bne r7, r0, score
            add r2, r2, 256
            blt r2, r8, list
            halt r1
    """

  with_tool(() => {
    expect line_of(report_for(backward, "--guess-words"), "Cycles, running ahead")
      == line_of(report_for(backward), "Cycles, running ahead")
  })
}

const sizes = """
  ; The sizes are 8 and then 2, so the guess is too long. It's halved, stored and loaded back.
  .memory 1024
  .words 8
          set r9, 2
          store r9, [256]
          set r8, 512
  .lookup list, r2
  list:   load r3, [r2]
          shr r3, r3, 1
          store r3, [1000]
          load r4, [1000]
          set r1, 0
  next:   add r1, r1, 1
          shl r6, r1, 4
          load r5, [r2 + r6]
          blt r1, r4, next
  .done
          set r7, 60
  score:  sub r7, r7, 1
          bne r7, r0, score
          add r10, r10, r4
          add r2, r2, 256
          blt r2, r8, list
          halt r10
  """

test "a guess is calculated with, stored and loaded back, even if it's wrong" with scenarios {
  stdout = """
    Answer: 5

    Instructions             282
    Cycles, running ahead    682
    Cycles, only waiting   1,082
    Running ahead is 1.59 times as fast.

    Useful early requests            4
    Wasted early requests            3
    Impossible early requests        0
    Excursions                       4
      ended by a full scratch store  0
      branches guessed               6
    Misses during a pause            0

    at  load           runs  misses  waited  excursions  paused  useful  wasted  impossible  needs
     3  r3, [r2]          2       2     200           2       0       0       0           0
     6  r4, [1000]        2       1     100           1       0       0       0           0
    10  r5, [r2 + r6]     5       1     100           1       0       4       3           0

    lookup     count  instructions  cycles  only waiting  speed  slowest  key  useful  across  wasted  impossible  paused
    list           2            30     430           830   1.93      321    0       4       0       3           0       0
    (outside)      -           252     252           252   1.00        -    -       0       0       0           0       0

    """

  with_tool(() => {
    expect run_source(sizes, "--guess-words") == CommandResult { stdout }
  })
}

test "a stored guess needs room in the scratch store" with scenarios {
  stdout = """
    Answer: 5

    Instructions             282
    Cycles, running ahead    782
    Cycles, only waiting   1,082
    Running ahead is 1.38 times as fast.

    Useful early requests            3
    Wasted early requests            0
    Impossible early requests        0
    Excursions                       5
      ended by a full scratch store  2
      branches guessed               1
    Misses during a pause            0

    at  load           runs  misses  waited  excursions  paused  useful  wasted  impossible  needs
     3  r3, [r2]          2       2     200           2       0       0       0           0
     6  r4, [1000]        2       1     100           1       0       0       0           0
    10  r5, [r2 + r6]     5       2     200           2       0       3       0           0

    lookup     count  instructions  cycles  only waiting  speed  slowest  key  useful  across  wasted  impossible  paused
    list           2            30     530           830   1.57      321    0       3       0       0           0       0
    (outside)      -           252     252           252   1.00        -    -       0       0       0           0       0

    """

  with_tool(() => {
    expect run_source(sizes, "--guess-words --scratch-words 0") == CommandResult { stdout }
  })
}

test "a load that an excursion meets has a guess, once it has really finished" with scenarios {
  flags = """
    ; The flag is always 1, and is compared with the round's number, 1 and then 2.
    .memory 1024
    .words 1
            set r9, 1
            store r9, [256]
            set r8, 512
    round:  add r10, r10, 1
            load r1, [r2 + 16]
            load r3, [r2]           ; The excursion only meets this load, and it has a guess too.
            beq r2, r0, first
            load r4, [r2 + 32]      ; This first really runs in round 2, so it has no guess.
    first:  beq r3, r10, same       ; In round 2, the guess says not taken.
            load r5, [r2 + 48]
    same:   add r6, r3, r4
            beq r6, r10, skip       ; In round 2, r6 has no guess, so this is taken as before.
            load r5, [r2 + 64]
    skip:   set r7, 60
    score:  sub r7, r7, 1
            bne r7, r0, score
            add r2, r2, 256
            blt r2, r8, round
            halt r6
    """

  stdout = """
    Answer: 1

    Instructions           267
    Cycles, running ahead  567
    Cycles, only waiting   967
    Running ahead is 1.71 times as fast.

    Useful early requests            4
    Wasted early requests            2
    Impossible early requests        0
    Excursions                       3
      ended by a full scratch store  0
      branches guessed               4
    Misses during a pause            0

    at  load           runs  misses  waited  excursions  paused  useful  wasted  impossible  needs
     4  r1, [r2 + 16]     2       2     200           2       0       0       0           0
     5  r3, [r2]          2       0       0           0       0       2       0           0
     7  r4, [r2 + 32]     1       0       0           0       0       1       0           0
     9  r5, [r2 + 48]     1       0       0           0       0       1       1           0
    12  r5, [r2 + 64]     1       1     100           1       0       0       1           0

    """

  with_tool(() => {
    expect run_source(flags, "--guess-words") == CommandResult { stdout }
  })
}

test "an address that comes from a guess isn't requested, even if the guess is right"
    with scenarios {
  text = """
    ; Both lists have the length 32, and each ends with a word in a line of its own.
    .memory 1024
    .words 32
            set r9, 32
            store r9, [256]
            set r8, 512
    list:   load r3, [r2]
            load r4, [r2 + r3]
            set r7, 60
    score:  sub r7, r7, 1
            bne r7, r0, score
            add r2, r2, 256
            blt r2, r8, list
            halt r3
    """

  with_tool(() => {
    printed = report_for(text, "--guess-words")
    expect line_of(printed, " 4") == "r4, [r2 + r3] 2 2 200 2 0 0 0 2 load 3"
    expect printed == report_for(text)
  })
}
