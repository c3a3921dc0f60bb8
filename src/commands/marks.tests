// Runs programs that have marks, and reads their tables of lookups.
import server/scenarios { CommandResult }
import /src/main { line_of, refusal, report_for, run_source, with_tool }

const books = """
  .memory 512
  ids:    .words 64, 128, 192
          set r5, 3
  .lookup book, r1
  book:   load r2, [r1 + ids]
          load r3, [r2]
          load r4, [r2 + 16]
  .lookup author, r2
          load r2, [r2 + 256]
  .done
          add r1, r1, 1
          blt r1, r5, book
          halt r1
  """

test "each kind of lookup has a row, and then the work outside" with scenarios {
  stdout = """
    Answer: 3

    Instructions              20
    Cycles, running ahead    220
    Cycles, only waiting   1,020
    Running ahead is 4.64 times as fast.

    Useful early requests            8
    Wasted early requests            0
    Impossible early requests        9
    Excursions                       2
      ended by a full scratch store  0
      branches guessed               0
    Misses during a pause            0

    at  load            runs  misses  waited  excursions  paused  useful  wasted  impossible  needs
     1  r2, [r1]           3       1     100           1       0       0       0           0
     2  r3, [r2]           3       1     100           1       0       2       0           3  load 1
     3  r4, [r2 + 16]      3       0       0           0       0       3       0           3  load 1
     4  r2, [r2 + 256]     3       0       0           0       0       3       0           3  load 1

    lookup     count  instructions  cycles  only waiting   speed  slowest  key  useful  across  wasted  impossible  paused
    book           3             9     209           709    3.39      203    0       5       4       0           6       0
    author         3             3       3           303  101.00        1   64       3       3       0           3       0
    (outside)      -             8       8             8    1.00        -    -       0       0       0           0       0

    """

  with_tool(() => { expect run_source(books) == CommandResult { stdout } })
}

test "a lookup that's under way when the run gives up counts as far as it got" with scenarios {
  stdout = """
    Answer: none

    Instructions           15
    Cycles, running ahead  23
    Cycles, only waiting   23
    Running ahead is 1.00 times as fast.

    Useful early requests            0
    Wasted early requests            0
    Impossible early requests        0
    Excursions                       8
      ended by a full scratch store  0
      branches guessed               0
    Misses during a pause            0

    at  load            runs  misses  waited  excursions  paused  useful  wasted  impossible  needs
     1  r2, [r1]           3       1       1           1       0       0       0           0
     2  r3, [r2]           3       3       3           3       0       0       0           0
     3  r4, [r2 + 16]      2       2       2           2       0       0       0           0
     4  r2, [r2 + 256]     2       2       2           2       0       0       0           0

    lookup     count  instructions  cycles  only waiting  speed  slowest  key  useful  across  wasted  impossible  paused
    book           3             8      14            14   1.00        6    0       0       0       0           0       0
    author         2             2       4             4   1.00        2   64       0       0       0           0       0
    (outside)      -             5       5             5   1.00        -    -       0       0       0           0       0

    """

  stopped = refusal(1, "the program didn't halt within --max-steps")
  with_tool(() => {
    expect run_source(books, "--latency 1 --max-steps 15") == CommandResult { ..stopped, stdout }
  })
}

test "neither a wrong guess nor a fault begins a lookup" with scenarios {
  text = """
    ; Only a wrong guess reaches the second mark, and the last marked instruction faults.
    .memory 128
            set r9, 4000
    .lookup term, r9
            load r9, [flag]
            bne r9, r0, skip
    .lookup guessed, r9
            load r2, [32]
            load r2, [r9]
    skip:
    .lookup term, r9
            load r3, [64]
    flag:   .lookup broken, r9
    .words 1
            load r4, [500]
            halt r4
    """

  stdout = """
    Answer: none

    Instructions             4
    Cycles, running ahead  106
    Cycles, only waiting   204
    Running ahead is 1.92 times as fast.

    Useful early requests            1
    Wasted early requests            1
    Impossible early requests        1
    Excursions                       1
      ended by a full scratch store  0
      branches guessed               1
    Misses during a pause            0

    at  load       runs  misses  waited  excursions  paused  useful  wasted  impossible  needs
     1  r9, [0]       1       1     100           1       0       0       0           0
     3  r2, [32]      0       0       0           0       0       0       1           0
     4  r2, [r9]      0       0       0           0       0       0       0           1  load 1
     5  r3, [64]      1       0       2           0       0       1       0           0
     6  r4, [500]     0       0       0           0       0       0       0           0

    lookup     count  instructions  cycles  only waiting  speed  slowest   key  useful  across  wasted  impossible  paused
    term           2             3     105           203   1.93      102  4000       1       1       0           0       0
    guessed        0             0       0             0      -        -     -       0       0       1           1       0
    broken         0             0       0             0      -        -     -       0       0       0           0       0
    (outside)      -             1       1             1   1.00        -     -       0       0       0           0       0

    """

  stopped = refusal(1, "instruction 6 used address 500, which is outside memory")
  with_tool(() => {
    expect run_source(text) == CommandResult { ..stopped, stdout }
  })
}

test "a program whose only mark is .done has a table of lookups" with scenarios {
  with_tool(() => {
    expect line_of(report_for(".done\nhalt r0"), "(outside)") == "- 1 1 1 1.00 - - 0 0 0 0 0"
  })
}
