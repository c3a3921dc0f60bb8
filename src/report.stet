// Words a run's counts for a person to read.
import unicode
import ./counts { Counts, LoadCounts }
import ./instruction { Instruction }

table Column | align: unicode.Align {
  at         | :right
  load       | :left
  runs       | :right
  misses     | :right
  waited     | :right
  excursions | :right
  paused     | :right
  useful     | :right
  wasted     | :right
  impossible | :right
  needs      | :left
}

pub fn render(code: [Instruction], measured: Counts) -> Text {
  proved require measured.loads.size == code.size and measured.is_in_range()

  claim never panics

  [timing(measured), totals(measured), load_table(code, measured)].join("\n")
}

fn timing(measured: Counts) -> Text {
  var text = figures([
    ("Instructions", measured.instructions),
    ("Cycles, running ahead", measured.cycles()),
    ("Cycles, only waiting", measured.baseline_cycles()),
  ])

  if measured.cycles() > 0 {
    speedup = F64(measured.baseline_cycles()) / F64(measured.cycles())
    text.add("Running ahead is {speedup.to_fixed(2)} times as fast.\n")
  }

  text
}

fn totals(measured: Counts) -> Text {
  proved require measured.is_in_range()

  claim never panics

  proof total_fits(measured, load => load.useful)
  proof total_fits(measured, load => load.requested - load.useful)
  proof total_fits(measured, load => load.impossible)
  proof total_fits(measured, load => load.excursions)
  proof total_fits(measured, load => load.paused)
  figures([
    ("Useful early requests", measured.loads.sum(load => load.useful)),
    ("Wasted early requests", measured.loads.sum(load => load.wasted())),
    ("Impossible early requests", measured.loads.sum(load => load.impossible)),
    ("Excursions", measured.loads.sum(load => load.excursions)),
    ("  ended by a full scratch store", measured.scratch_overflows),
    ("  branches guessed", measured.guessed_branches),
    ("Misses during a pause", measured.loads.sum(load => load.paused)),
  ])
}

fn figures(rows: [(Str, Int)]) -> Text {
  cells: List<List<Text>> = rows.map(((label, number)) => ["{label}", number.with_commas()])
  unicode.format_table(cells, [:left, :right])
}

fn load_table(code: [Instruction], measured: Counts) -> Text {
  var rows: List<List<Text>> = [Column.all.map(column => "{column.name}")]
  for position, load in measured.loads {
    if code[position].operation is not :load { continue }
    rows.push(Column.all.map(column => cell(column, position, code[position], load)))
  }

  unicode.format_table(rows, Column.all.map(column => column.align))
}

fn cell(column: Column, position: Size, load: Instruction, tally: LoadCounts) -> Text {
  match column {
    :at => "{position}"
    :load => load_operands(load)
    :runs => tally.runs.with_commas()
    :misses => tally.misses.with_commas()
    :waited => tally.waited.with_commas()
    :excursions => tally.excursions.with_commas()
    :paused => tally.paused.with_commas()
    :useful => tally.useful.with_commas()
    :wasted => tally.wasted().with_commas()
    :impossible => tally.impossible.with_commas()
    :needs => match tally.needs {
      some(needed) => if needed == position { "itself" } else { "load {needed}" }
      none => ""
    }
  }
}

// Writes them as the assembler reads them.
fn load_operands(load: Instruction) -> Text {
  var terms =
    [load.left, load.right].filter(register => register != 0).map(register => "r{register}")
  if load.constant != 0 or terms.is_empty() { terms.push("{i32.wrap(load.constant)}") }
  "r{load.subject}, [{terms.join(" + ")}]"
}

// Adding up some of each load's events can't overflow along the way.
proof fn total_fits(measured: Counts, part: fn(LoadCounts) -> Int) {
  require measured.is_in_range()
  require every load in measured.loads { 0 <= part(load) <= load.events() }
  claim every end in 0..=measured.loads.size {
    0 <= measured.loads[..end].sum(part) <= measured.waited
  }
}
