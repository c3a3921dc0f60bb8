// Runs programs that have labels on data.
import server/scenarios
import /src/main { line_of, report_for, with_tool }

test "a lookup through labels on data reads the words that they name" with scenarios {
  index = """
    .memory 64
    postings: .words 2, 0
    lengths:  .words 100, 200, 300
    load r1, [postings]
    load r2, [r1 + lengths]
    halt r2
    """

  with_tool(() => {
    printed = report_for(index)
    expect line_of(printed, "Answer:") == "300"
    expect line_of(printed, " 0") == "r1, [0] 1 1 100 1 0 0 0 0"
    expect line_of(printed, " 1") == "r2, [r1 + 2] 1 0 0 0 0 0 0 1 load 0"
  })
}

test "data can follow the code, and name other data" with scenarios {
  nodes = """
    ; The data comes after the code, and each node names the next.
            set r1, first
    next:   load r2, [r1 + 1]
            add r3, r3, r2
            load r1, [r1]
            bne r1, r0, next
            halt r3
    .memory 64
            .words 0
    first:  .words third, 5
    second: .words 0, 70
    third:  .words second, 900
    """

  with_tool(() => {
    printed = report_for(nodes)
    expect line_of(printed, "Answer:") == "975"
    expect line_of(printed, " 1") == "r2, [r1 + 1] 3 1 100 1 0 0 0 0"
    expect line_of(printed, " 3") == "r1, [r1] 3 0 0 0 0 0 0 0"
  })
}

test "a label above its data has that address, even in a definition between them" with scenarios {
  summed = """
    .memory 32
    .words 9, 9, 9
    list:
    ; A comment, a blank line, a definition and another label come before the data.

    second = list + 1
    also_list:
    .words 10, 20, 40
    end: .words
            set r1, second
            set r2, end
            load r3, [also_list]
    again:
            load r4, [r1]
            add r3, r3, r4
            add r1, r1, 1
            blt r1, r2, again
            halt r3
    """

  with_tool(() => {
    printed = report_for(summed)
    expect line_of(printed, "Answer:") == "70"
    expect line_of(printed, " 2") == "r3, [3] 1 1 100 1 0 0 0 0"
    expect line_of(printed, " 3") == "r4, [r1] 2 0 0 0 0 0 0 0"
  })
}

test "labels on code keep their positions when data comes between instructions" with scenarios {
  mixed = """
            jump start
            halt r0
    start:  .memory 16
            set r1, past_the_code
    .words 1, 2, 3, 4, 5, 6, 7
    value:  .words 1000
            load r2, [value]
            add r1, r1, r2
            halt r1
    past_the_code:
    """

  with_tool(() => {
    printed = report_for(mixed)
    expect line_of(printed, "Answer:") == "1006"
    expect line_of(printed, " 3") == "r2, [7] 1 1 100 1 0 0 0 0"
  })
}
