// Runs a program in which one kind of lookup pauses another.
import server/scenarios { CommandResult }
import /src/main { run_source, with_tool }

const shared_load = """
  ; One load follows 8 links, and then reads 28 lines in a row. That's done 10 times.
  .memory 16384
          set r9, 10
  .lookup chain, r9
  query:  add r1, r10, 0
          set r3, 8
          set r4, 1
          jump read
  .lookup scan, r9
  scan:   add r1, r10, 256
          set r3, 28
          set r4, 0
  read:   load r2, [r1]
          beq r4, r0, step
          add r1, r1, r2
  step:   add r1, r1, 16
          sub r3, r3, 1
          bne r3, r0, read
  .done
          set r7, 60
  score:  sub r7, r7, 1
          bne r7, r0, score
          bne r4, r0, scan
          add r10, r10, 1024
          sub r9, r9, 1
          bne r9, r0, query
          halt r9
  """

test "a kind that another has paused has those misses in its own row" with scenarios {
  stdout = """
    Answer: 0

    Instructions            4,422
    Cycles, running ahead  40,422
    Cycles, only waiting   40,422
    Running ahead is 1.00 times as fast.

    Useful early requests              0
    Wasted early requests              0
    Impossible early requests        220
    Excursions                        40
      ended by a full scratch store    0
      branches guessed                 0
    Misses during a pause            320

    at  load      runs  misses  waited  excursions  paused  useful  wasted  impossible  needs
     8  r2, [r1]   360     360  36,000          40     320       0       0         220  itself

    lookup     count  instructions  cycles  only waiting  speed  slowest  key  useful  across  wasted  impossible  paused
    chain         10           520   8,520         8,520   1.00      852   10       0       0       0         220      40
    scan          10         1,430  29,430        29,430   1.00    2,943   10       0       0       0           0     280
    (outside)      -         2,472   2,472         2,472   1.00        -    -       0       0       0           0       0

    """

  with_tool(() => { expect run_source(shared_load) == CommandResult { stdout } })
}

test "with no pauses, a scan that shares a chain's load overlaps its delays" with scenarios {
  stdout = """
    Answer: 0

    Instructions            4,422
    Cycles, running ahead  14,422
    Cycles, only waiting   40,422
    Running ahead is 2.80 times as fast.

    Useful early requests            260
    Wasted early requests              0
    Impossible early requests        280
    Excursions                       100
      ended by a full scratch store    0
      branches guessed                 0
    Misses during a pause              0

    at  load      runs  misses  waited  excursions  paused  useful  wasted  impossible  needs
     8  r2, [r1]   360     100  10,000         100       0     260       0         280  itself

    lookup     count  instructions  cycles  only waiting  speed  slowest  key  useful  across  wasted  impossible  paused
    chain         10           520   8,520         8,520   1.00      852   10       0       0       0         280       0
    scan          10         1,430   3,430        29,430   8.58      343   10     260       0       0           0       0
    (outside)      -         2,472   2,472         2,472   1.00        -    -       0       0       0           0       0

    """

  with_tool(() => {
    expect run_source(shared_load, "--pause 0") == CommandResult { stdout }
  })
}
