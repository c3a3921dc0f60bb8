import ./processor { run_snippet }

// The first row is the work outside.
fn rows_of(source: Str, max_steps: Size = 10_000) -> List<Row> {
  run_snippet(source, max_steps: max_steps).processor.lookups.rows
}

test "kinds are in the order of their first marks, whichever runs first" {
  rows = rows_of("""
    jump last
    .lookup b, r0
    first: halt r0
    .lookup a, r0
    last: set r1, 1
    .lookup b, r0
    jump first
    """)
  expect rows.map(row => "{row.name} {row.count}") == ["(outside) 0", "b 2", "a 1"]
}

test "a marked load's wait belongs to what it begins, and its key is read before it" {
  rows = rows_of("set r1, 7\n.lookup a, r1\nload r1, [r1]\n.done\nhalt r1")
  expect rows[0].time == Time { instructions: 2 }
  expect rows[1].time == Time { instructions: 1, waited: 20, baseline_waited: 20 }
  expect rows[1].slowest == Slowest { cycles: 21, key: 7 }
}

test "a marked instruction begins nothing if it faults, or if the run gives up first" {
  (last, max_steps) = each(("load r1, [4096]", 9), ("store r1, [4096]", 9), ("halt r1", 1))
  rows = rows_of(".lookup a, r0\nset r1, 1\n.lookup b, r0\n{last}", max_steps)
  expect rows[1].slowest == Slowest { cycles: 1, key: 0 } and rows[2] == Row { name: "b" }
}

test "a marked halt, or a jump out of the code, is a lookup of one cycle" {
  rows = rows_of(".lookup a, r0\n{each("halt r0", "jump 99")}")
  expect rows[1].count == 1 and rows[1].slowest == Slowest { cycles: 1, key: 0 }
}

test "the earliest of the slowest lookups is kept" {
  // Keys 0 and 1 take two cycles, and keys 2 and 3 take three.
  rows = rows_of(
    """
      set r2, 2
      again: .lookup a, r1
      blt r1, r2, quick
      set r3, 0
      quick: add r1, r1, 1
      .done
      jump again
      """,
    15,
  )
  expect rows[1].count == 4 and rows[1].slowest == Slowest { cycles: 3, key: 2 }
}

// Each row's useful, across, wasted and impossible requests.
fn requests_of(source: Str) -> List<(Int, Int, Int, Int)> {
  rows_of(source)
    .map(row => (row.tally.useful, row.across, row.tally.wasted(), row.tally.impossible))
}

test "a request is across just if the excursion had met a mark, even the requesting load's" {
  requests = requests_of("""
    .lookup a, r0
    load r1, [0]
    load r2, [100]
    .lookup b, r0
    load r3, [200]
    load r4, [r1]
    .done
    set r5, 300
    load r5, [r5]
    halt r0
    """)
  expect requests == [(1, 1, 0, 0), (1, 0, 0, 0), (1, 1, 0, 1)]
}

test "the stalled load's own mark counts once the excursion comes round to it" {
  requests = requests_of("""
    set r9, 32
    again: .lookup a, r1
    load r2, [r1]
    load r3, [r1 + 100]
    add r1, r1, 16
    blt r1, r9, again
    halt r0
    """)
  expect requests == [(0, 0, 0, 0), (3, 2, 0, 0)]
}

test "a useful request stays in the row that made it, whichever lookup reads its line" {
  rows = rows_of("""
    load r1, [0]
    beq r1, r0, real  ; This is guessed wrongly.
    .lookup guessed, r0
    load r2, [100]
    real: .lookup taken, r0
    load r2, [101]
    halt r0
    """)
  expect rows[1] == Row { name: "guessed", tally: Tally { requested: 1, useful: 1 }, across: 1 }
  expect rows[2].count == 1 and rows[2].tally.requested == 0
}

test "a miss during a pause is in the row that gets its wait, so its load's mark applies first" {
  (mark, paused) = each(("", [0, 3]), (".done", [3, 0]), (".lookup own, r0", [0, 0, 3]))

  // Two fruitless excursions are followed by three paused misses, and then the run gives up.
  rows =
    rows_of(".lookup before, r0\nagain: add r1, r1, r2 + 16\n{mark}\nload r2, [r1]\njump again", 14)
  expect rows.map(row => row.tally.paused) == paused
}
