// Checks whole reports where their figures are easy to get wrong.
import server/scenarios { CommandResult }
import /src/main { run_source, with_tool }

test "a speed that's exactly halfway is rounded up" with scenarios {
  text = """
    ; 82 cycles against 80, in a source with CR LF. A branch to a defined name isn't checked.
    .memory 32
    .words 7, 8, 9
    table: .words 5
    again = table
    .lookup pair, r0
    load r1, [table]
    load r2, [16]
    set r3, 37
    sub r3, r3, 1
    bne r3, r0, again
    halt r1

    """

  stdout = """
    Answer: 5

    Instructions           78
    Cycles, running ahead  80
    Cycles, only waiting   82
    Running ahead is 1.03 times as fast.

    Useful early requests            1
    Wasted early requests            0
    Impossible early requests        0
    Excursions                       1
      ended by a full scratch store  0
      branches guessed               0
    Misses during a pause            0

    at  load      runs  misses  waited  excursions  paused  useful  wasted  impossible  needs
     0  r1, [3]      1       1       2           1       0       0       0           0
     1  r2, [16]     1       0       0           0       0       1       0           0

    lookup     count  instructions  cycles  only waiting  speed  slowest  key  useful  across  wasted  impossible  paused
    pair           1            78      80            82   1.03       80    0       1       0       0           0       0
    (outside)      -             0       0             0      -        -    -       0       0       0           0       0

    """

  with_tool(() => {
    expect run_source(text.replace("\n", "\r\n"), "--latency 2") == CommandResult { stdout }
  })
}
