import random
import ./assembler
import ./lookups { Slowest }
import ./machine { Ending }
import ./processor { Run, Settings, run_program }
import ./program { Program }
import ./samples
import ./tally { Tally }

test "a load is shown as it would be written" {
  operands = each("r1, [0]", "r2, [r3]", "r2, [r3 + -1]", "r15, [r3 + r4 + 64]")
  expect load_operands(assembler.assemble("load {operands}").code[0]) == operands
}

// No two numbers are alike, so one that's in the wrong place shows.
test "each count is in its own column, and in its own total" {
  code = assembler.assemble("load r1, [5]\nset r3, 1\nload r2, [r1]").code
  first = LoadCounts {
    runs: 9000,
    misses: 30,
    waited: 1700,
    excursions: 10,
    tally: Tally { paused: 20, requested: 90, useful: 40, impossible: 60 },
    needs: 2,
  }

  last = LoadCounts {
    runs: 800,
    misses: 3,
    waited: 300,
    excursions: 1,
    tally: Tally { paused: 2, requested: 9, useful: 4, impossible: 6 },
    needs: 2,
  }

  measured = Counts {
    time: Time { instructions: 10_000, waited: 2000, baseline_waited: 5000 },
    guessed_branches: 70,
    scratch_overflows: 8,
    loads: [first, LoadCounts {}, last],
  }

  features = Features { has_marks: false, guess_words: false }
  expect render(code, measured, Lookups.new([]), features) == """
    Instructions           10,000
    Cycles, running ahead  12,000
    Cycles, only waiting   15,000
    Running ahead is 1.25 times as fast.

    Useful early requests            44
    Wasted early requests            55
    Impossible early requests        66
    Excursions                       11
      ended by a full scratch store   8
      branches guessed               70
    Misses during a pause            22

    at  load       runs  misses  waited  excursions  paused  useful  wasted  impossible  needs
     0  r1, [5]   9,000      30   1,700          10      20      40      50          60  load 2
     2  r2, [r1]    800       3     300           1       2       4       5           6  itself

    """
}

test "a kind's counts have commas, but its speed and its key don't" {
  title = Row {
    name: "title",
    count: 1001,
    time: Time { instructions: 2002, waited: 998, baseline_waited: 3_997_998 },
    slowest: Slowest { cycles: 1005, key: 0xffff_ffff },
    tally: Tally { requested: 16_000, useful: 7000, impossible: 8000, paused: 10_000 },
    across: 6000,
  }

  expect lookup_table([Row { name: "(outside)" }, title]) == """
    lookup     count  instructions  cycles  only waiting    speed  slowest         key  useful  across  wasted  impossible  paused
    title      1,001         2,002   3,000     4,000,000  1333.33    1,005  4294967295   7,000   6,000   9,000       8,000  10,000
    (outside)      -             0       0             0        -        -           -       0       0       0           0       0

    """
}

type Cycles = Int where it >= 1

// Checks the speed above the tables, and those in both kinds of row.
fn expect_nearest_speeds(cycles: Cycles, baseline_cycles: Cycles) {
  time = Time { waited: cycles, baseline_waited: baseline_cycles }
  above = timing(time)
  row = Row { name: "kind", time }
  var speeds = lookup_table([row, row]).lines()[1..].map(line => "{cells_of(line)[5]}")
  speeds.push(above.lines()[3].trim_prefix("Running ahead is ").trim_suffix(" times as fast."))

  for printed in speeds {
    (whole, some(decimals)) = printed.cut('.') else panic("no point in {printed}")
    expect decimals.size == 2

    // It's at most half a hundredth too high, and less than that too low.
    hundredths = i128(number_in(whole)) * 100 + number_in(decimals)
    excess = hundredths * cycles - i128(baseline_cycles) * 100
    expect -cycles < 2 * excess <= cycles
  }
}

test "every speed is the nearest hundredth" (cycles: Cycles, baseline_cycles: Cycles) {
  expect_nearest_speeds(cycles, baseline_cycles)
}

test "a speed at a tie, or a cycle from one, is the nearest hundredth" (hundredths: u16) {
  scale = each(2, 20, 1_000_003, 1 << 45)
  expect_nearest_speeds(200 * scale, (2 * Int(hundredths) + 1) * scale + each(-1, 0, 1))
}

test "the speeds of the shortest and longest runs are the nearest hundredth" {
  expect_nearest_speeds(each(1, 3, Int.max_value()), each(1, 2, Int.max_value()))
}

// The rest of these tests read only what's printed, for random programs that were saved as bytes.
fn ending_and_report(original: Program, settings: Settings, max_steps: Size) -> (Ending, Text) {
  loaded = Program.decode(original.encode())
  Run { ending, processor, .. } = run_program(loaded, settings, max_steps)
  (ending, render(loaded.code, processor.counts, processor.lookups, processor.features))
}

test "marks only add a table to the report" (seed: u32) {
  var rng = random.new(seed)
  plain = samples.any_program(edit rng)
  settings = Settings { ..samples.any_settings(edit rng), guess_words: each(false, true) }
  marks = samples.any_marks(edit rng, plain.code.size)
  max_steps = rng.below(600)

  (ending, printed) = ending_and_report(Program { ..plain, marks }, settings, max_steps)
  (above, added) = printed.cut_text("\nlookup ")
  expect ending_and_report(plain, settings, max_steps) == (ending, "{above}")
  expect (added is none) == marks.is_empty()
}

fn cells_of(line: Str) -> List<Text> {
  line.split_text("  ").map(part => "{part.trim()}").filter(part => not part.is_empty())
}

fn number_in(text: Str) -> Int {
  text.replace(",", "").to_int() else panic("not a number: {text}")
}

fn figure(printed: Str, label: Str) -> Int {
  line = printed.lines().first_where(one => one.starts_with(label)) else panic("no {label}")
  number_in(cells_of(line)[1])
}

fn column_total(printed_table: Str, heading: Str) -> Int {
  rows = printed_table.lines().map(cells_of)
  column = rows[0].find(heading) else panic("no {heading}")
  rows[1..].sum(row => number_in(row[column]))
}

test "the tables' columns add up to the report's totals" (seed: u32) {
  var rng = random.new(seed)
  plain = samples.any_program(edit rng)
  marks = samples.any_marks(edit rng, plain.code.size)
  settings = Settings { ..samples.any_settings(edit rng), guess_words: each(false, true) }
  (_, printed) = ending_and_report(Program { ..plain, marks }, settings, rng.below(600))
  sections = printed.split_text("\n\n").list()

  expect column_total(sections[2], "waited")
    == figure(printed, "Cycles, running ahead") - figure(printed, "Instructions")
  if marks.is_empty() { return }

  for (heading, label) in [
    ("instructions", "Instructions"),
    ("cycles", "Cycles, running ahead"),
    ("only waiting", "Cycles, only waiting"),
    ("useful", "Useful early requests"),
    ("wasted", "Wasted early requests"),
    ("impossible", "Impossible early requests"),
    ("paused", "Misses during a pause"),
  ] {
    expect column_total(sections[3], heading) == figure(printed, label)
  }
}

test "guessing words changes neither the ending, the instructions nor the cycles when only waiting" (
  seed: u32,
) {
  var rng = random.new(seed)
  program = each(samples.any_program(edit rng), samples.any_branching_program(edit rng))
  settings = samples.any_settings(edit rng)
  max_steps = rng.below(600)

  (ending, printed) = ending_and_report(program, settings, max_steps)
  (guessed_ending, guessed) =
    ending_and_report(program, Settings { ..settings, guess_words: true }, max_steps)
  expect guessed_ending == ending
  for label in ["Instructions", "Cycles, only waiting"] {
    expect figure(guessed, label) == figure(printed, label)
  }
}
