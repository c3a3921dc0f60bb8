// Words a run's counts for a person to read.
import unicode
import ./counts { Counts }
import ./instruction { Instruction }

pub fn render(code: [Instruction], measured: Counts) -> Text {
  [timing(measured), totals(measured), load_table(code, measured)].join("\n")
}

fn timing(measured: Counts) -> Text {
  var text = figures([
    ("Instructions", measured.instructions),
    ("Cycles, running ahead", measured.cycles()),
    ("Cycles, only waiting", measured.baseline_cycles()),
  ])

  if measured.cycles() > 0 {
    speedup = F64(measured.baseline_cycles()) / F64(measured.cycles())
    text.add("Running ahead is {speedup.to_fixed(2)} times as fast.\n")
  }

  text
}

fn totals(measured: Counts) -> Text {
  figures([
    ("Useful early requests", measured.loads.sum(load => load.useful)),
    ("Wasted early requests", measured.loads.sum(load => load.wasted())),
    ("Impossible early requests", measured.loads.sum(load => load.impossible)),
    ("Excursions", measured.loads.sum(load => load.excursions)),
    ("  ended by a full scratch store", measured.scratch_overflows),
    ("  branches guessed", measured.guessed_branches),
  ])
}

fn figures(rows: [(Str, Int)]) -> Text {
  cells: List<List<Text>> = rows.map(((label, number)) => ["{label}", number.with_commas()])
  unicode.format_table(cells, [:left, :right])
}

fn load_table(code: [Instruction], measured: Counts) -> Text {
  var rows: List<List<Text>> = [
    ["at", "load", "runs", "misses", "excursions", "useful", "wasted", "impossible", "needs"],
  ]

  for position, load in measured.loads {
    if code[position].operation is not :load { continue }
    numbers = [load.runs, load.misses, load.excursions, load.useful, load.wasted(), load.impossible]
    var row: List<Text> = ["{position}", load_operands(code[position])]
    row.append(numbers.map(number => number.with_commas()))
    if load.needs is some(needed) {
      row.push(if needed == position { "itself" } else { "load {needed}" })
    }

    rows.push(row)
  }

  unicode.format_table(rows, [:right, :left, :right, :right, :right, :right, :right, :right])
}

// Writes them as the assembler reads them.
fn load_operands(load: Instruction) -> Text {
  var terms =
    [load.left, load.right].filter(register => register != 0).map(register => "r{register}")
  if load.constant != 0 or terms.is_empty() { terms.push("{i32.wrap(load.constant)}") }
  "r{load.subject}, [{terms.join(" + ")}]"
}
