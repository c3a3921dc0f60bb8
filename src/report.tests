import ./assembler

test "a load is shown as it would be written" {
  operands = each("r1, [0]", "r2, [r3]", "r2, [r3 + -1]", "r15, [r3 + r4 + 64]")
  expect load_operands(assembler.assemble("load {operands}").code[0]) == operands
}

// No two numbers are alike, so one that's in the wrong place shows.
test "each count is in its own column, and in its own total" {
  code = assembler.assemble("load r1, [5]\nset r3, 1\nload r2, [r1]").code
  first = LoadCounts {
    runs: 9000,
    misses: 30,
    waited: 1700,
    excursions: 10,
    paused: 20,
    requested: 90,
    useful: 40,
    impossible: 60,
    needs: 2,
  }

  last = LoadCounts {
    runs: 800,
    misses: 3,
    waited: 300,
    excursions: 1,
    paused: 2,
    requested: 9,
    useful: 4,
    impossible: 6,
    needs: 2,
  }

  measured = Counts {
    instructions: 10_000,
    waited: 2000,
    baseline_waited: 5000,
    guessed_branches: 70,
    scratch_overflows: 8,
    loads: [first, LoadCounts {}, last],
  }

  expect render(code, measured) == """
    Instructions           10,000
    Cycles, running ahead  12,000
    Cycles, only waiting   15,000
    Running ahead is 1.25 times as fast.

    Useful early requests            44
    Wasted early requests            55
    Impossible early requests        66
    Excursions                       11
      ended by a full scratch store   8
      branches guessed               70
    Misses during a pause            22

    at  load       runs  misses  waited  excursions  paused  useful  wasted  impossible  needs
     0  r1, [5]   9,000      30   1,700          10      20      40      50          60  load 2
     2  r2, [r1]    800       3     300           1       2       4       5           6  itself

    """
}
