// Holds the figures that README.md gives.
import server/scenarios
import /src/main { line_of, report_for, with_tool }

const postings: [u8] = embed "../../examples/postings.asm"
const chain: [u8] = embed "../../examples/chain.asm"
const bisect: [u8] = embed "../../examples/bisect.asm"
const catalog: [u8] = embed "../../examples/catalog.asm"
const lengths: [u8] = embed "../../examples/lengths.asm"

const largest_cache = "--cache-lines 1048576"

// The speed, the useful and wasted requests, and the branches guessed.
fn summary_for(example: [u8], options: Str = "") -> Text {
  printed = report_for(example, options)
  labels = [
    "Running ahead is",
    "Useful early requests",
    "Wasted early requests",
    "  branches guessed",
  ]
  labels.map(label => "{line_of(printed, label).trim_suffix(" times as fast.")}").join(" ")
}

fn strided_loop(stride: Int) -> Text {
  """
    .memory 1000000
          set r3, {1000 * stride}
    next: load r2, [r1]
          add r4, r4, r2
          add r1, r1, {stride}
          blt r1, r3, next
          halt r4
    """
}

test "a posting list's lookups overlap" with scenarios {
  printed = """
    Answer: 254872

    Instructions            22,003
    Cycles, running ahead   34,603
    Cycles, only waiting   234,503
    Running ahead is 6.78 times as fast.

    Useful early requests            1,999
    Wasted early requests                0
    Impossible early requests          516
    Excursions                         126
      ended by a full scratch store      0
      branches guessed                   0
    Misses during a pause                0

    at  load              runs  misses  waited  excursions  paused  useful  wasted  impossible  needs
     8  r2, [r1]         2,000       1     100           1       0     124       0           0
     9  r3, [r2 + 2048]  2,000     125  12,500         125       0   1,875       0         516  load 8

    """

  with_tool(() => { expect report_for(postings) == printed })
}

test "a linked list's lookups can't overlap, so its load is mostly paused" with scenarios {
  with_tool(() => {
    printed = report_for(chain)
    expect line_of(printed, "Answer:") == "254872"
    expect line_of(printed, "Useful early requests") == "0"
    expect line_of(printed, "11").ends_with(" itself")

    // Its 2,000 misses are 55 rounds of 4 excursions and 32 paused misses, and 20 more.
    expect line_of(printed, "Excursions") == "224"
    expect line_of(printed, "Misses during a pause") == "1,776"
    expect line_of(report_for(chain, "--patience 1 --pause 9"), "Excursions") == "200"
  })
}

test "guessing words doesn't help a linked list, as a guessed address is unknown" with scenarios {
  with_tool(() => {
    printed = report_for(chain, "--guess-words")
    expect line_of(printed, "Useful early requests") == "0"
    expect line_of(printed, "Wasted early requests") == "0"
    expect line_of(printed, "11").ends_with(" itself")
  })
}

test "a binary search wastes most of its requests" with scenarios {
  with_tool(() => {
    printed = report_for(bisect)
    expect line_of(printed, "Answer:") == "65535492"
    expect line_of(printed, "Useful early requests") == "3,568"
    expect line_of(printed, "Wasted early requests") == "46,254"
  })
}

test "right requests are wasted if their lines compete for room" with scenarios {
  with_tool(() => {
    expect summary_for(strided_loop(512)) == "1.00 0 2,688 0"
    expect summary_for(strided_loop(528)) == "13.00 960 0 0"
    expect summary_for(strided_loop(512), largest_cache) == "13.00 960 0 0"
  })
}

test "right requests are wasted if an excursion outruns the cache" with scenarios {
  with_tool(() => {
    expect summary_for(postings, "--latency 1000") == "51.12 2,105 0 0"
    expect summary_for(postings, "--latency 3000") == "3.98 1,679 64,742 0"
    expect summary_for(postings, "--latency 3000 {largest_cache}") == "139.06 2,117 0 0"
  })
}

test "the largest cache hides the waste of wrong guesses, but gains little" with scenarios {
  with_tool(() => {
    expect summary_for(bisect, largest_cache) == "1.36 2,120 101 5,095"
  })
}

test "a catalog's lookups gain in different ways" with scenarios {
  with_tool(() => {
    printed = report_for(catalog)
    expect line_of(printed, "Running ahead is") == "2.15 times as fast."
    expect line_of(printed, "term") == "500 28,010 33,110 141,210 4.26 453 207 1,084 1,069 171 0 0"
    expect line_of(printed, "books")
      == "500 21,000 118,801 466,200 3.92 242 1634 3,481 22 37 4,238 0"
    expect line_of(printed, "loans") == "500 500 500 50,500 101.00 1 31522 500 500 0 528 0"
    expect line_of(printed, "(outside)") == "- 285,627 285,627 285,627 1.00 - - 0 0 0 0 0"
  })
}

test "guessing lengths gains time for one kind of list, and loses it for another" with scenarios {
  with_tool(() => {
    printed = report_for(lengths)
    expect line_of(printed, "Running ahead is") == "3.97 times as fast."
    expect line_of(printed, "spread") == "100 6,920 26,920 151,320 5.62 277 6144 1,244 0 0 0 0"
    expect line_of(printed, "packed") == "100 5,776 6,576 15,776 2.40 164 32256 92 92 0 0 0"

    guessed = report_for(lengths, "--guess-words")
    expect line_of(guessed, "spread") == "100 6,920 17,920 151,320 8.44 277 6144 1,334 0 9 0 5"
    expect line_of(guessed, "packed") == "100 5,776 10,276 15,776 1.54 164 30976 55 55 0 0 0"
  })
}
