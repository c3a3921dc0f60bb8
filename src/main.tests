// Helpers that run the real main on a simulated machine. The tests that use them are in commands/,
// with a file for each subject.
import server/scenarios { CommandResult, run_command, write_file }
import ./clock { max_waited }

// `load r1, [0]` and `halt r1`, with 42 in the only word of memory.
pub const answer: List<u8> = concat([
  "RUNA",
  [2, 0, 0, 0, 1, 0, 0, 0],
  [1, 1, 0, 0, 0, 0, 0, 0],
  [0, 1, 0, 0, 0, 0, 0, 0],
  [42, 0, 0, 0],
])

pub const source = ".memory 1\n.words 42\nload r1, [0]\nhalt r1\n"

pub fn with_tool(scene: fn()) {
  files: List<(Str, [u8])> = [("answer", answer), ("source", source), ("notes", "hello")]
  scenarios.run(main, autostart: false, files: files, scene)
}

pub fn refusal(exit_code: u8, message: Str) -> CommandResult {
  CommandResult { exit_code, stderr: "runahead: {message}\n" }
}

// Assembles the text, which has to be accepted, and runs it.
pub fn run_source(text: [u8], options: Str = "") -> CommandResult {
  write_file("index.asm", text)
  expect run_command("assemble index.asm -o index.bin") == CommandResult {}
  run_command("run index.bin {options}")
}

// The report of a source that has to halt. The step limit stops a damaged one from running forever.
pub fn report_for(text: [u8], options: Str = "") -> Text {
  result = run_source(text, "--max-steps 500000 {options}")
  expect result.exit_code == 0
  result.stdout
}

// Returns the words of the report's line that starts with `label`, without the label.
pub fn line_of(printed: Str, label: Str) -> Text {
  line =
    printed.lines().first_where(each_line => each_line.starts_with(label)) else panic("{label}")
  line.trim_prefix(label).words().list().join(" ")
}

test "a run that fills the clock isn't blamed on --max-steps" {
  full = Time { waited: max_waited + 1 }
  expect stop_reason(:out_of_steps, full) == "the program didn't halt before the clock ran out"
}
