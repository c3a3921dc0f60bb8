// Words a run's counts for a person to read.
import unicode
import ./clock { Time }
import ./counts { Counts, LoadCounts }
import ./features { Features }
import ./instruction { Instruction }
import ./lookups { Lookups, Row, outside }

pub fn render(code: [Instruction], measured: Counts, by_kind: Lookups, features: Features) -> Text {
  proved require measured.loads.size == code.size and measured.is_in_range()

  claim never panics

  var text = [timing(measured.time), totals(measured), load_table(code, measured)].join("\n")
  if features.has_marks { text.add("\n{lookup_table(by_kind.rows)}") }
  text
}

fn timing(time: Time) -> Text {
  var text = figures([
    ("Instructions", time.instructions),
    ("Cycles, running ahead", time.cycles()),
    ("Cycles, only waiting", time.baseline_cycles()),
  ])

  if speed(time.cycles(), time.baseline_cycles()) is some(times) {
    text.add("Running ahead is {times} times as fast.\n")
  }

  text
}

// Returns none if there are no cycles. It uses integers, as a float can fall either side of a tie.
fn speed(cycles: Int, baseline_cycles: Int) -> Text? {
  hundredths = try (i128(baseline_cycles) * 100).div_round(cycles, :half_up)
  "{hundredths / 100}.{Int(hundredths % 100).zero_pad(2)}"
}

fn totals(measured: Counts) -> Text {
  proved require measured.is_in_range()

  claim never panics

  proof total_fits(measured, load => load.tally.useful)
  proof total_fits(measured, load => load.tally.requested - load.tally.useful)
  proof total_fits(measured, load => load.tally.impossible)
  proof total_fits(measured, load => load.excursions)
  proof total_fits(measured, load => load.tally.paused)
  figures([
    ("Useful early requests", measured.loads.sum(load => load.tally.useful)),
    ("Wasted early requests", measured.loads.sum(load => load.tally.wasted())),
    ("Impossible early requests", measured.loads.sum(load => load.tally.impossible)),
    ("Excursions", measured.loads.sum(load => load.excursions)),
    ("  ended by a full scratch store", measured.scratch_overflows),
    ("  branches guessed", measured.guessed_branches),
    ("Misses during a pause", measured.loads.sum(load => load.tally.paused)),
  ])
}

fn figures(rows: [(Str, Int)]) -> Text {
  cells: List<List<Text>> = rows.map(((label, number)) => ["{label}", number.with_commas()])
  unicode.format_table(cells, [:left, :right])
}

table LoadColumn | heading: Str | align: unicode.Align {
  at             | "at"         | :right
  load           | "load"       | :left
  runs           | "runs"       | :right
  misses         | "misses"     | :right
  waited         | "waited"     | :right
  excursions     | "excursions" | :right
  paused         | "paused"     | :right
  useful         | "useful"     | :right
  wasted         | "wasted"     | :right
  impossible     | "impossible" | :right
  needs          | "needs"      | :left
}

fn load_table(code: [Instruction], measured: Counts) -> Text {
  var lines: List<List<Text>> = [LoadColumn.all.map(column => "{column.heading}")]
  for position, load in measured.loads {
    if code[position].operation is :load { lines.push(load_line(position, code[position], load)) }
  }

  unicode.format_table(lines, LoadColumn.all.map(column => column.align))
}

fn load_line(position: Size, written: Instruction, load: LoadCounts) -> List<Text> {
  LoadColumn.all.map(column => match column {
    :at => "{position}"
    :load => load_operands(written)
    :runs => load.runs.with_commas()
    :misses => load.misses.with_commas()
    :waited => load.waited.with_commas()
    :excursions => load.excursions.with_commas()
    :paused => load.tally.paused.with_commas()
    :useful => load.tally.useful.with_commas()
    :wasted => load.tally.wasted().with_commas()
    :impossible => load.tally.impossible.with_commas()
    :needs => match load.needs {
      some(needed) => if needed == position { "itself" } else { "load {needed}" }
      none => ""
    }
  })
}

// Writes them as the assembler reads them.
fn load_operands(load: Instruction) -> Text {
  var terms =
    [load.left, load.right].filter(register => register != 0).map(register => "r{register}")
  if load.constant != 0 or terms.is_empty() { terms.push("{i32.wrap(load.constant)}") }
  "r{load.subject}, [{terms.join(" + ")}]"
}

table LookupColumn | heading: Str   | align: unicode.Align {
  lookup           | "lookup"       | :left
  count            | "count"        | :right
  instructions     | "instructions" | :right
  cycles           | "cycles"       | :right
  only_waiting     | "only waiting" | :right
  speed            | "speed"        | :right
  slowest          | "slowest"      | :right
  key              | "key"          | :right
  useful           | "useful"       | :right
  across           | "across"       | :right
  wasted           | "wasted"       | :right
  impossible       | "impossible"   | :right
  paused           | "paused"       | :right
}

fn lookup_table(rows: [Row]) -> Text {
  var lines: List<List<Text>> = [LookupColumn.all.map(column => "{column.heading}")]
  for row in rows[outside + 1..] { lines.push(lookup_line(row, is_outside: false)) }
  lines.push(lookup_line(rows[outside], is_outside: true))

  unicode.format_table(lines, LookupColumn.all.map(column => column.align))
}

fn lookup_line(row: Row, is_outside: Bool) -> List<Text> {
  LookupColumn.all.map(column => match column {
    :lookup => row.name
    :count => if is_outside { "-" } else { row.count.with_commas() }
    :instructions => row.time.instructions.with_commas()
    :cycles => row.time.cycles().with_commas()
    :only_waiting => row.time.baseline_cycles().with_commas()
    :speed => speed(row.time.cycles(), row.time.baseline_cycles()) else "-"
    :slowest => row.slowest.map(slowest => slowest.cycles.with_commas()) else "-"
    :key => row.slowest.map(slowest => "{slowest.key}") else "-"
    :useful => row.tally.useful.with_commas()
    :across => row.across.with_commas()
    :wasted => row.tally.wasted().with_commas()
    :impossible => row.tally.impossible.with_commas()
    :paused => row.tally.paused.with_commas()
  })
}

// Adding up some of each load's events can't overflow along the way.
proof fn total_fits(measured: Counts, part: fn(LoadCounts) -> Int) {
  require measured.is_in_range()
  require every load in measured.loads { 0 <= part(load) <= load.events() }
  claim every end in 0..=measured.loads.size {
    0 <= measured.loads[..end].sum(part) <= measured.time.waited
  }
}
