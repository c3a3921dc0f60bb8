// Words a run's counts for a person to read.
import unicode
import ./counts { Counts }
import ./instruction { Instruction }

pub fn render(code: [Instruction], measured: Counts) -> Text {
  [timing(measured), load_table(code, measured)].join("\n")
}

fn timing(measured: Counts) -> Text {
  rows: List<List<Text>> = [
    ["Instructions", measured.instructions.with_commas()],
    ["Cycles", measured.cycles().with_commas()],
  ]

  unicode.format_table(rows, [:left, :right])
}

fn load_table(code: [Instruction], measured: Counts) -> Text {
  var rows: List<List<Text>> = [["at", "load", "runs", "misses"]]
  for position, load in measured.loads {
    if code[position].operation is not :load { continue }
    numbers = [load.runs, load.misses]
    rows.push(["{position}", load_operands(code[position])] + numbers.map(n => n.with_commas()))
  }

  unicode.format_table(rows, [:right, :left, :right, :right])
}

// Writes them as the assembler reads them.
fn load_operands(load: Instruction) -> Text {
  var terms =
    [load.left, load.right].filter(register => register != 0).map(register => "r{register}")
  if load.constant != 0 or terms.is_empty() { terms.push("{i32.wrap(load.constant)}") }
  "r{load.subject}, [{terms.join(" + ")}]"
}
