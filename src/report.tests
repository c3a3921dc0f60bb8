import ./assembler
import ./lookups { Slowest, Time }

test "a load is shown as it would be written" {
  operands = each("r1, [0]", "r2, [r3]", "r2, [r3 + -1]", "r15, [r3 + r4 + 64]")
  expect load_operands(assembler.assemble("load {operands}").code[0]) == operands
}

// No two numbers are alike, so one that's in the wrong place shows.
test "each count is in its own column, and in its own total" {
  code = assembler.assemble("load r1, [5]\nset r3, 1\nload r2, [r1]").code
  first = LoadCounts {
    runs: 9000,
    misses: 30,
    waited: 1700,
    excursions: 10,
    paused: 20,
    requested: 90,
    useful: 40,
    impossible: 60,
    needs: 2,
  }

  last = LoadCounts {
    runs: 800,
    misses: 3,
    waited: 300,
    excursions: 1,
    paused: 2,
    requested: 9,
    useful: 4,
    impossible: 6,
    needs: 2,
  }

  measured = Counts {
    instructions: 10_000,
    waited: 2000,
    baseline_waited: 5000,
    guessed_branches: 70,
    scratch_overflows: 8,
    loads: [first, LoadCounts {}, last],
  }

  expect render(code, measured, Lookups.new([], code.size)) == """
    Instructions           10,000
    Cycles, running ahead  12,000
    Cycles, only waiting   15,000
    Running ahead is 1.25 times as fast.

    Useful early requests            44
    Wasted early requests            55
    Impossible early requests        66
    Excursions                       11
      ended by a full scratch store   8
      branches guessed               70
    Misses during a pause            22

    at  load       runs  misses  waited  excursions  paused  useful  wasted  impossible  needs
     0  r1, [5]   9,000      30   1,700          10      20      40      50          60  load 2
     2  r2, [r1]    800       3     300           1       2       4       5           6  itself

    """
}

test "a kind's counts have commas, but its speed and its key don't" {
  title = Row {
    name: "title",
    count: 1001,
    time: Time { instructions: 2002, cycles: 3000, baseline_cycles: 4_000_000 },
    slowest: Slowest { cycles: 1005, key: 0xffff_ffff },
    requested: 16_000,
    useful: 7000,
    across: 6000,
    impossible: 8000,
  }

  expect lookup_table([Row { name: "(outside)" }, title]) == """
    lookup     count  instructions  cycles  only waiting    speed  slowest         key  useful  across  wasted  impossible
    title      1,001         2,002   3,000     4,000,000  1333.33    1,005  4294967295   7,000   6,000   9,000       8,000
    (outside)      -             0       0             0        -        -           -       0       0       0           0

    """
}
