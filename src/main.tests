// These tests run the real main on a simulated machine.
import server/scenarios {
  CommandResult, check_all_or_nothing, read_file, read_file_bytes, run_command, start_command,
  write_file,
}
import ./counts { max_waited }

const postings: [u8] = embed "../examples/postings.asm"
const chain: [u8] = embed "../examples/chain.asm"
const bisect: [u8] = embed "../examples/bisect.asm"
const catalog: [u8] = embed "../examples/catalog.asm"
const lengths: [u8] = embed "../examples/lengths.asm"

// `load r1, [0]` and `halt r1`, with 42 in the only word of memory.
const answer: List<u8> = concat([
  "RUNA",
  [2, 0, 0, 0, 1, 0, 0, 0],
  [1, 1, 0, 0, 0, 0, 0, 0],
  [0, 1, 0, 0, 0, 0, 0, 0],
  [42, 0, 0, 0],
])

const source = ".memory 1\n.words 42\nload r1, [0]\nhalt r1\n"

fn with_tool(scene: fn()) {
  files: List<(Str, [u8])> = [("answer", answer), ("source", source), ("notes", "hello")]
  scenarios.run(main, autostart: false, files: files, scene)
}

fn refusal(exit_code: u8, message: Str) -> CommandResult {
  CommandResult { exit_code, stderr: "runahead: {message}\n" }
}

// Assembles the text, which has to be accepted, and runs it.
fn run_source(text: [u8], options: Str = "") -> CommandResult {
  write_file("index.asm", text)
  expect run_command("assemble index.asm -o index.bin") == CommandResult {}
  run_command("run index.bin {options}")
}

// The report of a source that has to halt. The step limit stops a damaged one from running forever.
fn report_for(text: [u8], options: Str = "") -> Text {
  result = run_source(text, "--max-steps 500000 {options}")
  expect result.exit_code == 0
  result.stdout
}

// Returns the words of the report's line that starts with `label`, without the label.
fn line_of(printed: Str, label: Str) -> Text {
  line =
    printed.lines().first_where(each_line => each_line.starts_with(label)) else panic("{label}")
  line.trim_prefix(label).words().list().join(" ")
}

test "a byte program's answer and its timing are printed" with scenarios {
  stdout = """
    Answer: 42

    Instructions               2
    Cycles, running ahead  1,002
    Cycles, only waiting   1,002
    Running ahead is 1.00 times as fast.

    Useful early requests            0
    Wasted early requests            0
    Impossible early requests        0
    Excursions                       1
      ended by a full scratch store  0
      branches guessed               0
    Misses during a pause            0

    at  load     runs  misses  waited  excursions  paused  useful  wasted  impossible  needs
     0  r1, [0]     1       1   1,000           1       0       0       0           0

    """

  with_tool(() => {
    expect run_command("run answer --max-steps 2 --latency 1000") == CommandResult { stdout }
  })
}

test "a program that doesn't halt has a report and no answer" with scenarios {
  with_tool(() => {
    result = run_command("run answer --max-steps 1")
    expect result.exit_code == 1 and result.stdout.starts_with("Answer: none\n\nInstructions")
    expect result.stderr == "runahead: the program didn't halt within --max-steps\n"
  })
}

test "a fault is explained" with scenarios {
  (text, reason) = each(
    ("set r1, 7\nload r2, [r1]", "instruction 1 used address 7, which is outside memory"),
    ("", "there is no instruction 0"),
  )

  with_tool(() => {
    result = run_source(text, "--max-steps 9")
    expect result.exit_code == 1 and result.stderr == "runahead: {reason}\n"
  })
}

test "a run that fills the clock isn't blamed on --max-steps" {
  full = Counts { ..Counts.new(0), waited: max_waited + 1 }
  expect stop_reason(:out_of_steps, full) == "the program didn't halt before the clock ran out"
}

test "a setting that's out of range is refused" with scenarios {
  option = each(
    "--latency 0",
    "--cache-lines 2",
    "--cache-lines 12",
    "--scratch-words 65",
    "--patience 0",
    "--pause -1",
    "--max-steps -1",
  )
  with_tool(() => {
    result = run_command("run answer {option}")
    expect result.exit_code == 2 and result.stderr.contains(option.cut(' ').0)
  })
}

test "a file that can't be run is refused" with scenarios {
  with_tool(() => {
    expect run_command("run x") == refusal(2, `"x": no such file or folder`)
    expect run_command("run notes") == refusal(2, "notes: it isn't a byte program")
  })
}

test "lost output is reported" with scenarios {
  with_tool(() => {
    process = start_command("run answer --max-steps 2")
    process.close_output()
    expect process.wait_for_exit(1m) == 3
  })
}

test "assembly text becomes a byte program" with scenarios {
  with_tool(() => {
    expect run_command("assemble source -o made") == CommandResult {}
    expect read_file_bytes("made") == answer
  })
}

test "a refused source leaves the output as it was" with scenarios {
  with_tool(() => {
    expect run_command("assemble notes -o answer")
      == refusal(2, "notes:1: there is no such operation")
    expect read_file_bytes("answer") == answer
    expect run_command("assemble source -o ./source")
      == refusal(2, "--out would overwrite the source")
    expect read_file("source") == source
  })
}

test "a mistake is reported with its file and line, and nothing is written" with scenarios {
  to_data = "a label in this target names data, and not an instruction"
  has_cr = "this line has a CR in the middle, but lines end with LF or CR LF"
  (text, line_number, message) = each(
    (
      ".memory 16\n.lookup term, r1\n; No instruction comes between the marks.\n.done\nhalt r0\n",
      4,
      "the next instruction already has a mark",
    ),
    (".lookup term, r1\nhalt r0\n.done\n", 3, "there is no instruction below this mark"),
    (
      ".lookup term, r1\nset r1, 1\n.lookup title\nhalt r1\n",
      3,
      "this has the wrong number of operands",
    ),
    (
      ".memory 16\n.words 1, 2\nset r1, 7\njump done\nset r1, 99\ndone:\ntable: .words 5\nhalt r1\n",
      4,
      to_data,
    ),
    (
      ".memory 16\ntable: .words 5\nload r1, [table]\nadd r1, r1, 1\nblt r1, r0, table + 1\nhalt r1\n",
      5,
      to_data,
    ),
    (".memory 16\nset r1, 40 ; start\radd r1, r1, 2\nhalt r1\n", 2, has_cr),
    ("; Only CRs end these lines.\rset r1, 42\rhalt r1\r", 1, has_cr),
  )

  with_tool(() => {
    write_file("index.asm", text)
    expect run_command("assemble index.asm -o answer")
      == refusal(2, "index.asm:{line_number}: {message}")
    expect read_file_bytes("answer") == answer
  })
}

test "a crash never leaves part of a byte program" with scenarios {
  with_tool(() => check_all_or_nothing("assemble source -o notes"))
}

test "a posting list's lookups overlap" with scenarios {
  with_tool(() => {
    printed = report_for(postings)
    expect line_of(printed, "Answer:") == "254872"
    expect line_of(printed, "Running ahead is") == "6.78 times as fast."
    expect line_of(printed, " 9") == "r3, [r2 + 2048] 2,000 125 12,500 125 0 1,875 0 516 load 8"
  })
}

test "a linked list's lookups can't overlap, so its load is mostly paused" with scenarios {
  with_tool(() => {
    printed = report_for(chain)
    expect line_of(printed, "Answer:") == "254872"
    expect line_of(printed, "Useful early requests") == "0"
    expect line_of(printed, "11").ends_with(" itself")

    // Its 2,000 misses are 55 rounds of 4 excursions and 32 paused misses, and 20 more.
    expect line_of(printed, "Excursions") == "224"
    expect line_of(printed, "Misses during a pause") == "1,776"
    expect line_of(report_for(chain, "--patience 1 --pause 9"), "Excursions") == "200"
  })
}

test "guessing words doesn't help a linked list, as a guessed address is unknown" with scenarios {
  with_tool(() => {
    printed = report_for(chain, "--guess-words")
    expect line_of(printed, "Useful early requests") == "0"
    expect line_of(printed, "Wasted early requests") == "0"
    expect line_of(printed, "11").ends_with(" itself")
  })
}

test "a binary search wastes most of its requests" with scenarios {
  with_tool(() => {
    printed = report_for(bisect)
    expect line_of(printed, "Answer:") == "65535492"
    expect line_of(printed, "Useful early requests") == "3,568"
    expect line_of(printed, "Wasted early requests") == "46,254"
  })
}

const largest_cache = "--cache-lines 1048576"

// The speed, the useful and wasted requests, and the branches guessed.
fn summary_for(example: [u8], options: Str = "") -> Text {
  printed = report_for(example, options)
  labels = [
    "Running ahead is",
    "Useful early requests",
    "Wasted early requests",
    "  branches guessed",
  ]
  labels.map(label => "{line_of(printed, label).trim_suffix(" times as fast.")}").join(" ")
}

fn strided_loop(stride: Int) -> Text {
  """
    .memory 1000000
          set r3, {1000 * stride}
    next: load r2, [r1]
          add r4, r4, r2
          add r1, r1, {stride}
          blt r1, r3, next
          halt r4
    """
}

test "right requests are wasted if their lines compete for room" with scenarios {
  with_tool(() => {
    expect summary_for(strided_loop(512)) == "1.00 0 2,688 0"
    expect summary_for(strided_loop(528)) == "13.00 960 0 0"
    expect summary_for(strided_loop(512), largest_cache) == "13.00 960 0 0"
  })
}

test "so are those of an excursion that outruns the cache" with scenarios {
  with_tool(() => {
    expect summary_for(postings, "--latency 1000") == "51.12 2,105 0 0"
    expect summary_for(postings, "--latency 3000") == "3.98 1,679 64,742 0"
    expect summary_for(postings, "--latency 3000 {largest_cache}") == "139.06 2,117 0 0"
  })
}

test "the largest cache hides the waste of wrong guesses, but gains little" with scenarios {
  with_tool(() => {
    expect summary_for(bisect, largest_cache) == "1.36 2,120 101 5,095"
  })
}

test "a catalog's lookups gain in different ways" with scenarios {
  with_tool(() => {
    printed = report_for(catalog)
    expect line_of(printed, "Running ahead is") == "2.15 times as fast."
    expect line_of(printed, "term") == "500 28,010 33,110 141,210 4.26 453 207 1,084 1,069 171 0 0"
    expect line_of(printed, "books")
      == "500 21,000 118,801 466,200 3.92 242 1634 3,481 22 37 4,238 0"
    expect line_of(printed, "loans") == "500 500 500 50,500 101.00 1 31522 500 500 0 528 0"
    expect line_of(printed, "(outside)") == "- 285,627 285,627 285,627 1.00 - - 0 0 0 0 0"
  })
}

test "guessing lengths gains time for one kind of list, and loses it for another" with scenarios {
  with_tool(() => {
    printed = report_for(lengths)
    expect line_of(printed, "Running ahead is") == "3.97 times as fast."
    expect line_of(printed, "spread") == "100 6,920 26,920 151,320 5.62 277 6144 1,244 0 0 0 0"
    expect line_of(printed, "packed") == "100 5,776 6,576 15,776 2.40 164 32256 92 92 0 0 0"

    guessed = report_for(lengths, "--guess-words")
    expect line_of(guessed, "spread") == "100 6,920 17,920 151,320 8.44 277 6144 1,334 0 9 0 5"
    expect line_of(guessed, "packed") == "100 5,776 10,276 15,776 1.54 164 30976 55 55 0 0 0"
  })
}

test "the cache and the scratch store have the sizes that are asked for" with scenarios {
  stores = ".memory 99\nload r1, [0]\nstore r1, [1]\nhalt r1"
  with_tool(() => {
    expect line_of(report_for(stores, "--scratch-words 0"), "  ended by a full scratch store")
      == "1"
    expect line_of(report_for(stores, "--scratch-words 1"), "  ended by a full scratch store")
      == "0"
    expect line_of(report_for(postings, "--cache-lines 4"), "Wasted early requests") != "0"
  })
}

test "a lookup through labels on data reads the words that they name" with scenarios {
  index = """
    .memory 64
    postings: .words 2, 0
    lengths:  .words 100, 200, 300
    load r1, [postings]
    load r2, [r1 + lengths]
    halt r2
    """

  with_tool(() => {
    printed = report_for(index)
    expect line_of(printed, "Answer:") == "300"
    expect line_of(printed, " 0") == "r1, [0] 1 1 100 1 0 0 0 0"
    expect line_of(printed, " 1") == "r2, [r1 + 2] 1 0 0 0 0 0 0 1 load 0"
  })
}

test "data can follow the code, and name other data" with scenarios {
  nodes = """
    ; The data comes after the code, and each node names the next.
            set r1, first
    next:   load r2, [r1 + 1]
            add r3, r3, r2
            load r1, [r1]
            bne r1, r0, next
            halt r3
    .memory 64
            .words 0
    first:  .words third, 5
    second: .words 0, 70
    third:  .words second, 900
    """

  with_tool(() => {
    printed = report_for(nodes)
    expect line_of(printed, "Answer:") == "975"
    expect line_of(printed, " 1") == "r2, [r1 + 1] 3 1 100 1 0 0 0 0"
    expect line_of(printed, " 3") == "r1, [r1] 3 0 0 0 0 0 0 0"
  })
}

test "a label above its data has that address, even in a definition between them" with scenarios {
  summed = """
    .memory 32
    .words 9, 9, 9
    list:
    ; A comment, a blank line, a definition and another label come before the data.

    second = list + 1
    also_list:
    .words 10, 20, 40
    end: .words
            set r1, second
            set r2, end
            load r3, [also_list]
    again:
            load r4, [r1]
            add r3, r3, r4
            add r1, r1, 1
            blt r1, r2, again
            halt r3
    """

  with_tool(() => {
    printed = report_for(summed)
    expect line_of(printed, "Answer:") == "70"
    expect line_of(printed, " 2") == "r3, [3] 1 1 100 1 0 0 0 0"
    expect line_of(printed, " 3") == "r4, [r1] 2 0 0 0 0 0 0 0"
  })
}

test "labels on code keep their positions when data comes between instructions" with scenarios {
  mixed = """
            jump start
            halt r0
    start:  .memory 16
            set r1, past_the_code
    .words 1, 2, 3, 4, 5, 6, 7
    value:  .words 1000
            load r2, [value]
            add r1, r1, r2
            halt r1
    past_the_code:
    """

  with_tool(() => {
    printed = report_for(mixed)
    expect line_of(printed, "Answer:") == "1006"
    expect line_of(printed, " 3") == "r2, [7] 1 1 100 1 0 0 0 0"
  })
}

const books = """
  .memory 512
  ids:    .words 64, 128, 192
          set r5, 3
  .lookup book, r1
  book:   load r2, [r1 + ids]
          load r3, [r2]
          load r4, [r2 + 16]
  .lookup author, r2
          load r2, [r2 + 256]
  .done
          add r1, r1, 1
          blt r1, r5, book
          halt r1
  """

test "each kind of lookup has a row, and then the work outside" with scenarios {
  stdout = """
    Answer: 3

    Instructions              20
    Cycles, running ahead    220
    Cycles, only waiting   1,020
    Running ahead is 4.64 times as fast.

    Useful early requests            8
    Wasted early requests            0
    Impossible early requests        9
    Excursions                       2
      ended by a full scratch store  0
      branches guessed               0
    Misses during a pause            0

    at  load            runs  misses  waited  excursions  paused  useful  wasted  impossible  needs
     1  r2, [r1]           3       1     100           1       0       0       0           0
     2  r3, [r2]           3       1     100           1       0       2       0           3  load 1
     3  r4, [r2 + 16]      3       0       0           0       0       3       0           3  load 1
     4  r2, [r2 + 256]     3       0       0           0       0       3       0           3  load 1

    lookup     count  instructions  cycles  only waiting   speed  slowest  key  useful  across  wasted  impossible  paused
    book           3             9     209           709    3.39      203    0       5       4       0           6       0
    author         3             3       3           303  101.00        1   64       3       3       0           3       0
    (outside)      -             8       8             8    1.00        -    -       0       0       0           0       0

    """

  with_tool(() => { expect run_source(books) == CommandResult { stdout } })
}

test "a lookup that's under way when the run gives up counts as far as it got" with scenarios {
  stdout = """
    Answer: none

    Instructions           15
    Cycles, running ahead  23
    Cycles, only waiting   23
    Running ahead is 1.00 times as fast.

    Useful early requests            0
    Wasted early requests            0
    Impossible early requests        0
    Excursions                       8
      ended by a full scratch store  0
      branches guessed               0
    Misses during a pause            0

    at  load            runs  misses  waited  excursions  paused  useful  wasted  impossible  needs
     1  r2, [r1]           3       1       1           1       0       0       0           0
     2  r3, [r2]           3       3       3           3       0       0       0           0
     3  r4, [r2 + 16]      2       2       2           2       0       0       0           0
     4  r2, [r2 + 256]     2       2       2           2       0       0       0           0

    lookup     count  instructions  cycles  only waiting  speed  slowest  key  useful  across  wasted  impossible  paused
    book           3             8      14            14   1.00        6    0       0       0       0           0       0
    author         2             2       4             4   1.00        2   64       0       0       0           0       0
    (outside)      -             5       5             5   1.00        -    -       0       0       0           0       0

    """

  stopped = refusal(1, "the program didn't halt within --max-steps")
  with_tool(() => {
    expect run_source(books, "--latency 1 --max-steps 15") == CommandResult { ..stopped, stdout }
  })
}

test "neither a wrong guess nor a fault begins a lookup" with scenarios {
  text = """
    ; Only a wrong guess reaches the second mark, and the last marked instruction faults.
    .memory 128
            set r9, 4000
    .lookup term, r9
            load r9, [flag]
            bne r9, r0, skip
    .lookup guessed, r9
            load r2, [32]
            load r2, [r9]
    skip:
    .lookup term, r9
            load r3, [64]
    flag:   .lookup broken, r9
    .words 1
            load r4, [500]
            halt r4
    """

  stdout = """
    Answer: none

    Instructions             4
    Cycles, running ahead  106
    Cycles, only waiting   204
    Running ahead is 1.92 times as fast.

    Useful early requests            1
    Wasted early requests            1
    Impossible early requests        1
    Excursions                       1
      ended by a full scratch store  0
      branches guessed               1
    Misses during a pause            0

    at  load       runs  misses  waited  excursions  paused  useful  wasted  impossible  needs
     1  r9, [0]       1       1     100           1       0       0       0           0
     3  r2, [32]      0       0       0           0       0       0       1           0
     4  r2, [r9]      0       0       0           0       0       0       0           1  load 1
     5  r3, [64]      1       0       2           0       0       1       0           0
     6  r4, [500]     0       0       0           0       0       0       0           0

    lookup     count  instructions  cycles  only waiting  speed  slowest   key  useful  across  wasted  impossible  paused
    term           2             3     105           203   1.93      102  4000       1       1       0           0       0
    guessed        0             0       0             0      -        -     -       0       0       1           1       0
    broken         0             0       0             0      -        -     -       0       0       0           0       0
    (outside)      -             1       1             1   1.00        -     -       0       0       0           0       0

    """

  stopped = refusal(1, "instruction 6 used address 500, which is outside memory")
  with_tool(() => {
    expect run_source(text) == CommandResult { ..stopped, stdout }
  })
}

test "a program whose only mark is .done has the table too" with scenarios {
  with_tool(() => {
    expect line_of(report_for(".done\nhalt r0"), "(outside)") == "- 1 1 1 1.00 - - 0 0 0 0 0"
  })
}

const shared_load = """
  ; One load follows 8 links, and then reads 28 lines in a row. That's done 10 times.
  .memory 16384
          set r9, 10
  .lookup chain, r9
  query:  add r1, r10, 0
          set r3, 8
          set r4, 1
          jump read
  .lookup scan, r9
  scan:   add r1, r10, 256
          set r3, 28
          set r4, 0
  read:   load r2, [r1]
          beq r4, r0, step
          add r1, r1, r2
  step:   add r1, r1, 16
          sub r3, r3, 1
          bne r3, r0, read
  .done
          set r7, 60
  score:  sub r7, r7, 1
          bne r7, r0, score
          bne r4, r0, scan
          add r10, r10, 1024
          sub r9, r9, 1
          bne r9, r0, query
          halt r9
  """

test "a kind that another has paused has those misses in its own row" with scenarios {
  stdout = """
    Answer: 0

    Instructions            4,422
    Cycles, running ahead  40,422
    Cycles, only waiting   40,422
    Running ahead is 1.00 times as fast.

    Useful early requests              0
    Wasted early requests              0
    Impossible early requests        220
    Excursions                        40
      ended by a full scratch store    0
      branches guessed                 0
    Misses during a pause            320

    at  load      runs  misses  waited  excursions  paused  useful  wasted  impossible  needs
     8  r2, [r1]   360     360  36,000          40     320       0       0         220  itself

    lookup     count  instructions  cycles  only waiting  speed  slowest  key  useful  across  wasted  impossible  paused
    chain         10           520   8,520         8,520   1.00      852   10       0       0       0         220      40
    scan          10         1,430  29,430        29,430   1.00    2,943   10       0       0       0           0     280
    (outside)      -         2,472   2,472         2,472   1.00        -    -       0       0       0           0       0

    """

  with_tool(() => { expect run_source(shared_load) == CommandResult { stdout } })
}

test "with no pauses, that kind overlaps its delays" with scenarios {
  stdout = """
    Answer: 0

    Instructions            4,422
    Cycles, running ahead  14,422
    Cycles, only waiting   40,422
    Running ahead is 2.80 times as fast.

    Useful early requests            260
    Wasted early requests              0
    Impossible early requests        280
    Excursions                       100
      ended by a full scratch store    0
      branches guessed                 0
    Misses during a pause              0

    at  load      runs  misses  waited  excursions  paused  useful  wasted  impossible  needs
     8  r2, [r1]   360     100  10,000         100       0     260       0         280  itself

    lookup     count  instructions  cycles  only waiting  speed  slowest  key  useful  across  wasted  impossible  paused
    chain         10           520   8,520         8,520   1.00      852   10       0       0       0         280       0
    scan          10         1,430   3,430        29,430   8.58      343   10     260       0       0           0       0
    (outside)      -         2,472   2,472         2,472   1.00        -    -       0       0       0           0       0

    """

  with_tool(() => {
    expect run_source(shared_load, "--pause 0") == CommandResult { stdout }
  })
}

test "a speed that's exactly halfway is rounded up" with scenarios {
  text = """
    ; 82 cycles against 80, in a source with CR LF. A branch to a defined name isn't checked.
    .memory 32
    .words 7, 8, 9
    table: .words 5
    again = table
    .lookup pair, r0
    load r1, [table]
    load r2, [16]
    set r3, 37
    sub r3, r3, 1
    bne r3, r0, again
    halt r1

    """

  stdout = """
    Answer: 5

    Instructions           78
    Cycles, running ahead  80
    Cycles, only waiting   82
    Running ahead is 1.03 times as fast.

    Useful early requests            1
    Wasted early requests            0
    Impossible early requests        0
    Excursions                       1
      ended by a full scratch store  0
      branches guessed               0
    Misses during a pause            0

    at  load      runs  misses  waited  excursions  paused  useful  wasted  impossible  needs
     0  r1, [3]      1       1       2           1       0       0       0           0
     1  r2, [16]     1       0       0           0       0       1       0           0

    lookup     count  instructions  cycles  only waiting  speed  slowest  key  useful  across  wasted  impossible  paused
    pair           1            78      80            82   1.03       80    0       1       0       0           0       0
    (outside)      -             0       0             0      -        -    -       0       0       0           0       0

    """

  with_tool(() => {
    expect run_source(text.replace("\n", "\r\n"), "--latency 2") == CommandResult { stdout }
  })
}

const two_lists = """
  ; Two lists of three entries, each in a line of its own. A list's length comes first.
  .memory 1024
  .words 3
          set r9, 3
          store r9, [256]
          set r8, 512
  list:   load r3, [r2]
          set r1, 0
  next:   add r1, r1, 1
          shl r6, r1, 4
          load r5, [r2 + r6]
          blt r1, r3, next
          set r7, 60
  score:  sub r7, r7, 1
          bne r7, r0, score
          add r2, r2, 256
          blt r2, r8, list
          halt r3
  """

test "no word is guessed unless that's asked for" with scenarios {
  stdout = """
    Answer: 3

    Instructions             278
    Cycles, running ahead    678
    Cycles, only waiting   1,078
    Running ahead is 1.59 times as fast.

    Useful early requests            4
    Wasted early requests            0
    Impossible early requests        0
    Excursions                       4
      ended by a full scratch store  0
      branches guessed               2
    Misses during a pause            0

    at  load           runs  misses  waited  excursions  paused  useful  wasted  impossible  needs
     3  r3, [r2]          2       2     200           2       0       0       0           0
     7  r5, [r2 + r6]     6       2     200           2       0       4       0           0

    """

  with_tool(() => { expect run_source(two_lists) == CommandResult { stdout } })
}

test "a guessed length keeps an excursion in its list" with scenarios {
  stdout = """
    Answer: 3

    Instructions             278
    Cycles, running ahead    578
    Cycles, only waiting   1,078
    Running ahead is 1.87 times as fast.

    Useful early requests            5
    Wasted early requests            0
    Impossible early requests        0
    Excursions                       3
      ended by a full scratch store  0
      branches guessed               4
    Misses during a pause            0

    at  load           runs  misses  waited  excursions  paused  useful  wasted  impossible  needs
     3  r3, [r2]          2       2     200           2       0       0       0           0
     7  r5, [r2 + r6]     6       1     100           1       0       5       0           0

    """

  with_tool(() => {
    expect run_source(two_lists, "--guess-words") == CommandResult { stdout }
  })
}

test "a guessed length doesn't help a list whose index counts down from it" with scenarios {
  backward = """
    .memory 1024
    .words 3
            set r9, 3
            store r9, [256]
            set r8, 512
    list:   load r1, [r2]
    next:   shl r6, r1, 4
            load r5, [r2 + r6]
            sub r1, r1, 1
            bne r1, r0, next
            set r7, 60
    score:  sub r7, r7, 1
            bne r7, r0, score
            add r2, r2, 256
            blt r2, r8, list
            halt r1
    """

  with_tool(() => {
    expect line_of(report_for(backward, "--guess-words"), "Cycles, running ahead")
      == line_of(report_for(backward), "Cycles, running ahead")
  })
}

const sizes = """
  ; The sizes are 8 and then 2, so the guess is too long. It's halved, stored and loaded back.
  .memory 1024
  .words 8
          set r9, 2
          store r9, [256]
          set r8, 512
  .lookup list, r2
  list:   load r3, [r2]
          shr r3, r3, 1
          store r3, [1000]
          load r4, [1000]
          set r1, 0
  next:   add r1, r1, 1
          shl r6, r1, 4
          load r5, [r2 + r6]
          blt r1, r4, next
  .done
          set r7, 60
  score:  sub r7, r7, 1
          bne r7, r0, score
          add r10, r10, r4
          add r2, r2, 256
          blt r2, r8, list
          halt r10
  """

test "a guess is calculated with, stored and loaded back, even if it's wrong" with scenarios {
  stdout = """
    Answer: 5

    Instructions             282
    Cycles, running ahead    682
    Cycles, only waiting   1,082
    Running ahead is 1.59 times as fast.

    Useful early requests            4
    Wasted early requests            3
    Impossible early requests        0
    Excursions                       4
      ended by a full scratch store  0
      branches guessed               6
    Misses during a pause            0

    at  load           runs  misses  waited  excursions  paused  useful  wasted  impossible  needs
     3  r3, [r2]          2       2     200           2       0       0       0           0
     6  r4, [1000]        2       1     100           1       0       0       0           0
    10  r5, [r2 + r6]     5       1     100           1       0       4       3           0

    lookup     count  instructions  cycles  only waiting  speed  slowest  key  useful  across  wasted  impossible  paused
    list           2            30     430           830   1.93      321    0       4       0       3           0       0
    (outside)      -           252     252           252   1.00        -    -       0       0       0           0       0

    """

  with_tool(() => {
    expect run_source(sizes, "--guess-words") == CommandResult { stdout }
  })
}

test "a stored guess needs room in the scratch store" with scenarios {
  stdout = """
    Answer: 5

    Instructions             282
    Cycles, running ahead    782
    Cycles, only waiting   1,082
    Running ahead is 1.38 times as fast.

    Useful early requests            3
    Wasted early requests            0
    Impossible early requests        0
    Excursions                       5
      ended by a full scratch store  2
      branches guessed               1
    Misses during a pause            0

    at  load           runs  misses  waited  excursions  paused  useful  wasted  impossible  needs
     3  r3, [r2]          2       2     200           2       0       0       0           0
     6  r4, [1000]        2       1     100           1       0       0       0           0
    10  r5, [r2 + r6]     5       2     200           2       0       3       0           0

    lookup     count  instructions  cycles  only waiting  speed  slowest  key  useful  across  wasted  impossible  paused
    list           2            30     530           830   1.57      321    0       3       0       0           0       0
    (outside)      -           252     252           252   1.00        -    -       0       0       0           0       0

    """

  with_tool(() => {
    expect run_source(sizes, "--guess-words --scratch-words 0") == CommandResult { stdout }
  })
}

test "a load that's only met has a guess too, once it has really finished" with scenarios {
  flags = """
    ; The flag is always 1, and is compared with the round's number, 1 and then 2.
    .memory 1024
    .words 1
            set r9, 1
            store r9, [256]
            set r8, 512
    round:  add r10, r10, 1
            load r1, [r2 + 16]
            load r3, [r2]           ; The excursion only meets this load, and it has a guess too.
            beq r2, r0, first
            load r4, [r2 + 32]      ; This first really runs in round 2, so it has no guess.
    first:  beq r3, r10, same       ; In round 2, the guess says not taken.
            load r5, [r2 + 48]
    same:   add r6, r3, r4
            beq r6, r10, skip       ; In round 2, r6 has no guess, so this is taken as before.
            load r5, [r2 + 64]
    skip:   set r7, 60
    score:  sub r7, r7, 1
            bne r7, r0, score
            add r2, r2, 256
            blt r2, r8, round
            halt r6
    """

  stdout = """
    Answer: 1

    Instructions           267
    Cycles, running ahead  567
    Cycles, only waiting   967
    Running ahead is 1.71 times as fast.

    Useful early requests            4
    Wasted early requests            2
    Impossible early requests        0
    Excursions                       3
      ended by a full scratch store  0
      branches guessed               4
    Misses during a pause            0

    at  load           runs  misses  waited  excursions  paused  useful  wasted  impossible  needs
     4  r1, [r2 + 16]     2       2     200           2       0       0       0           0
     5  r3, [r2]          2       0       0           0       0       2       0           0
     7  r4, [r2 + 32]     1       0       0           0       0       1       0           0
     9  r5, [r2 + 48]     1       0       0           0       0       1       1           0
    12  r5, [r2 + 64]     1       1     100           1       0       0       1           0

    """

  with_tool(() => {
    expect run_source(flags, "--guess-words") == CommandResult { stdout }
  })
}

test "an address that comes from a guess isn't requested, even if the guess is right"
    with scenarios {
  text = """
    ; Both lists have the length 32, and each ends with a word in a line of its own.
    .memory 1024
    .words 32
            set r9, 32
            store r9, [256]
            set r8, 512
    list:   load r3, [r2]
            load r4, [r2 + r3]
            set r7, 60
    score:  sub r7, r7, 1
            bne r7, r0, score
            add r2, r2, 256
            blt r2, r8, list
            halt r3
    """

  with_tool(() => {
    printed = report_for(text, "--guess-words")
    expect line_of(printed, " 4") == "r4, [r2 + r3] 2 2 200 2 0 0 0 2 load 3"
    expect printed == report_for(text)
  })
}
