// The command line. Only this module reads or writes files.
import cli
import io
import system
import ./assembler
import ./cache { Latency, LineCount }
import ./clock { Time, max_instructions }
import ./machine { Ending, Machine }
import ./processor { Processor, Settings }
import ./program { Program }
import ./report
import ./scratch { Capacity }
import ./throttle { Patience, Policy }

// Runs byte programs on a processor that runs ahead of its slow loads.
type Command =
  | run(program: cli.File, RunOptions)           // run a byte program
  | assemble(source: cli.File, AssembleOptions)  // make a byte program from assembly text

data RunOptions {
  latency: Latency = 100,        // cycles that memory takes to answer
  cache_lines: LineCount = 512,  // lines of 16 words in the cache
  scratch_words: Capacity = 16,  // addresses that one excursion can store to
  patience: Patience = 4,        // pause a load after N fruitless excursions in a row
  pause: Size = 32,              // misses that a pause lasts, or 0 for no pauses
  guess_words: Bool,             // guess that a missing word is the one that its load last got
  max_steps: Size?,              // give up after N real instructions
}

data AssembleOptions {
  out: cli.File,  // where to save the byte program
}

Command is cli.Cli
RunOptions is cli.Cli
AssembleOptions is cli.Cli { out as "-o --out" }

type Failure = program_stopped(Text) | bad_input(Text) | output_lost(Text)

fn read_program(file: cli.File) -> Program {
  bytes = io.read(file.path()) catch e { fail Failure.bad_input("{e}") }
  Program.decode(bytes) catch e { fail Failure.bad_input("{file}: {e}") }
}

fn print(text: Str) {
  io.write_stdout(text) catch e { fail Failure.output_lost("the output is incomplete: {e}") }
}

fn stop_reason(ending: Ending, time: Time) -> Text? {
  match ending {
    :halted(_) => none
    :bad_address(position, address) =>
      "instruction {position} used address {address}, which is outside memory"
    :no_instruction(position) => "there is no instruction {position}"
    :out_of_steps if time.fills_clock() => "the program didn't halt before the clock ran out"
    :out_of_steps => "the program didn't halt within --max-steps"
  }
}

fn run(file: cli.File, options: RunOptions) {
  // No file and no options crash the emulator, from reading the file to printing the report.
  claim never panics

  loaded = read_program(file)
  settings = Settings {
    latency: options.latency,
    cache_lines: options.cache_lines,
    scratch_words: options.scratch_words,
    policy: Policy { patience: options.patience, pause: options.pause },
    guess_words: options.guess_words,
  }

  var state = Machine.new(loaded)
  var emulated = Processor.new(settings, loaded.code.size, loaded.marks)
  ending = emulated.run(edit state, loaded.code, options.max_steps else max_instructions)

  // What was counted is worth seeing even if the program didn't halt.
  answer = if ending is :halted(word) { "{word}" } else { "none" }
  figures = report.render(loaded.code, emulated.counts, emulated.lookups, emulated.features)
  print("Answer: {answer}\n\n{figures}")
  if stop_reason(ending, emulated.counts.time) is some(reason) {
    fail Failure.program_stopped(reason)
  }
}

fn assemble(source: cli.File, out: Path) {
  text = io.read_text(source.path()) catch e { fail Failure.bad_input("{e}") }
  assembled = assembler.assemble(text) catch e {
    fail Failure.bad_input("{source}:{e.line_number}: {e.problem.message}")
  }

  is_source = io.is_same_file(source.path(), out) catch e { fail Failure.output_lost("{e}") }
  if is_source { fail Failure.bad_input("--out would overwrite the source") }
  io.save_or_print(out, add => add(assembled.encode())) catch e { fail Failure.output_lost("{e}") }
}

fn perform(command: Command) {
  match command {
    :run(file, options) => run(file, options)
    :assemble(source, options) => assemble(source, options.out.path())
  }
}

fn report_error(exit_code: u8, message: Str) -> u8 {
  io.report(exit_code, "runahead: {system.unquoted_line(message)}")
}

fn main() -> u8 {
  command = cli.read<Command>("runahead") catch e { return cli.report(e) }
  perform(command) catch failure {
    return match failure {
      :program_stopped(message) => report_error(1, message)
      :bad_input(message) => report_error(2, message)
      :output_lost(message) => report_error(3, message)
    }
  }

  0
}
