import random
import ./assembler
import ./clock { max_waited }
import ./counts { LoadCounts }
import ./lookups { Row, Slowest }
import ./model { Fate, Model, ModelLoad }
import ./program { Program }
import ./samples
import ./tally { Tally }

pub const small = Settings {
  latency: 20,
  cache_lines: 16,
  scratch_words: 2,
  policy: Policy { patience: 2, pause: 3 },
}

// How a run ended, and what it left.
pub data Run { ending: Ending, state: Machine, processor: Processor }

// A test can wind the clock forward first, to a time that would take too long to reach by running.
pub fn run_program(
  program: Program,
  settings: Settings,
  max_steps: Size,
  start: Time = Time {},
) -> Run {
  var state = Machine.new(program)
  var processor = Processor.new(settings, program.code.size, program.marks)
  processor.counts.time = start
  ending = processor.run(edit state, program.code, max_steps)
  Run { ending, state, processor }
}

// Runs a source that leaves out its `.memory` line.
pub fn run_snippet(source: Str, settings: Settings = small, max_steps: Size = 10_000) -> Run {
  run_program(assembler.assemble(".memory 4096\n{source}"), settings, max_steps)
}

fn measure(source: Str, settings: Settings = small, max_steps: Size = 10_000) -> Counts {
  run_snippet(source, settings, max_steps).processor.counts
}

test "an instruction takes a cycle, and a miss adds the latency" {
  measured = measure("store r0, [0]\nload r1, [0]\nload r1, [1]\nhalt r1")
  expect measured.time.cycles() == 4 + 20
  expect measured.loads[1] == LoadCounts { runs: 1, misses: 1, waited: 20, excursions: 1 }
  expect measured.loads[2] == LoadCounts { runs: 1 }
}

test "only instructions that were carried out are counted" {
  expect measure("set r1, 1\nload r1, [4096]").time.cycles() == 1
  expect measure("again: jump again", max_steps: 7).time.cycles() == 7
}

test "independent loads share one wait" {
  measured = measure("load r1, [0]\nload r2, [100]\nload r3, [200]\nhalt r3")
  expect measured.time.cycles() == 4 + 20 and measured.time.baseline_cycles() == 4 + 60
  expect measured.loads[each(1, 2)]
    == LoadCounts { runs: 1, tally: Tally { requested: 1, useful: 1 } }
}

test "dependent loads wait one after the other" {
  measured = measure(".words 100\nload r1, [0]\nload r2, [r1]\nhalt r2")
  expect measured.time.cycles() == 3 + 40 and measured.time.baseline_cycles() == 3 + 40
  expect measured.loads[1] == LoadCounts {
    runs: 1,
    misses: 1,
    waited: 20,
    excursions: 1,
    tally: Tally { impossible: 1 },
    needs: 0,
  }
}

test "a load's wait for a line that's already on its way is counted, though it's no miss" {
  // The excursion's guess takes it three instructions longer to reach the last load.
  detour = "set r3, 1\n".repeat(3)
  measured = measure("load r1, [0]\nbeq r1, r0, last\n{detour}last: load r2, [100]\nhalt r2")
  expect measured.loads[5]
    == LoadCounts { runs: 1, waited: 3, tally: Tally { requested: 1, useful: 1 } }
}

test "a wrong guess wastes a request" {
  measured = measure("load r1, [0]\nbeq r1, r0, done\nload r2, [100]\ndone: halt r2")
  expect measured.guessed_branches == 1
  expect measured.loads[2].tally.wasted() == 1 and measured.loads[2].tally.useful == 0
}

test "a request that's evicted before its load is wasted" {
  loads = List.filled_by(5, i => "load r1, [{i * 16}]\n").join("")
  measured = measure("{loads}halt r1", Settings { ..small, cache_lines: 4 })
  expect measured.loads[1].tally.wasted() == 1 and measured.loads[1].misses == 1
}

test "an excursion runs one instruction fewer than the latency" {
  padding = each(18, 19)
  measured = measure("load r1, [0]\n{"set r2, 1\n".repeat(padding)}load r3, [100]\nhalt r3")
  expect measured.loads[padding + 1].tally.requested == if padding == 18 { 1 } else { 0 }
}

test "a full scratch store ends an excursion" {
  source = "load r1, [0]\nstore r1, [1]\nstore r1, [2]\nload r2, [100]\nhalt r2"
  expect measure(source).loads[3].tally.useful == 1
  cramped = measure(source, Settings { ..small, scratch_words: 1 })
  expect cramped.scratch_overflows == 1 and cramped.loads[3].tally.requested == 0
}

test "provisional stores and registers are thrown away" {
  program = assembler.assemble("""
    .memory 32
    .words 5
          load r1, [0]
          bne r1, r0, done  ; This is guessed wrongly.
          set r2, 9
          store r2, [1]
    done: load r3, [1]
          add r3, r3, r2
          halt r3
    """)
  Run { ending, state, processor } = run_program(program, small, 100)
  expect ending == :halted(0)
  expect processor.counts.guessed_branches == 1
  expect state.memory == Machine.new(program).memory
}

test "a load whose excursions find nothing pauses, while one that helps others goes on" {
  // Each pass stalls twice. Only the second load has another near enough behind it.
  padding = "set r9, 0\n".repeat(20)
  measured = measure("""
    set r2, 160
    again: load r3, [r1]
    {padding}
    load r4, [r1 + 1000]
    load r5, [r1 + 2000]
    {padding}
    add r1, r1, 16
    blt r1, r2, again
    halt r1
    """)
  expect measured.loads[1]
    == LoadCounts { runs: 10, misses: 10, waited: 200, excursions: 4, tally: Tally { paused: 6 } }
  expect measured.loads[22] == LoadCounts { runs: 10, misses: 10, waited: 200, excursions: 10 }
  expect measured.loads[23] == LoadCounts { runs: 10, tally: Tally { requested: 10, useful: 10 } }
}

const guessing = Settings { ..small, policy: Policy { patience: 1, pause: 0 }, guess_words: true }

// One load reads `words` from `addresses`, and the last of them misses. Returns whether that miss's
// excursion guessed 7, which is its only way to request the last load early.
fn guesses_seven(addresses: [Int], words: [Int], settings: Settings = guessing) -> Bool {
  var source = "set r7, 7\n"
  for turn, address in addresses {
    source.add("set r1, {words[turn]}\nstore r1, [{address}]\n")
    source.add("set r1, {address}\nstore r1, [{turn}]\n")
  }

  measured = measure(
    """
      {source}
             set r8, {addresses.size}
      again: load r2, [r9]
             add r9, r9, 1
             {"set r1, 0\n".repeat(20)}
             load r3, [r2]
             blt r9, r8, wait
             beq r3, r7, seven
             halt r0
      wait:  {"set r1, 0\n".repeat(20)}
             jump again
      seven: load r4, [4000]
      """,
    settings,
  )
  measured.loads[measured.loads.size - 1].tally.requested == 1
}

test "a guess is the load's latest word, and never the one that's being waited for" {
  expect guesses_seven([100, 200, 300], [1, 7, 1])
  expect not guesses_seven([100, 200, 300], [7, 1, 1])
  expect not guesses_seven([100, 200, 300], [1, 1, 7])
  expect not guesses_seven([300], [7])
  expect not guesses_seven([100, 200, 300], [1, 7, 1], Settings { ..guessing, guess_words: false })
}

test "a load's word is remembered after a hit, and after a miss in a pause" {
  expect guesses_seven([100, 101, 300], [1, 7, 1])
  impatient = Settings { ..guessing, policy: Policy { patience: 1, pause: 1 } }
  expect guesses_seven([100, 200, 300], [1, 7, 1], impatient)
}

fn as_model_load(load: LoadCounts) -> ModelLoad {
  ModelLoad {
    runs: load.runs,
    misses: load.misses,
    waited: load.waited,
    excursions: load.excursions,
    paused: load.tally.paused,
    useful: load.tally.useful,
    wasted: load.tally.wasted(),
    impossible: load.tally.impossible,
    needs: load.needs,
  }
}

fn count_fates(ahead: Model, kind: Str, fates: [Fate]) -> Int {
  fates.sum(fate => ahead.fates.get(("{kind}", fate)) else 0)
}

fn modeled_row(kind: Str, ahead: Model, waiting: Model) -> Row {
  own = ahead.stretches.filter(stretch => stretch.kind == kind)
  begun = own.filter(_ => kind != "(outside)")
  most = begun.map(stretch => stretch.cycles).max()
  slowest = begun.first_where(stretch => stretch.cycles == most)
  instructions = own.sum(stretch => stretch.instructions)
  cycles = own.sum(stretch => stretch.cycles)
  baseline_cycles = waiting.stretches.filter(one => one.kind == kind).sum(one => one.cycles)
  Row {
    name: kind,
    count: begun.size,
    time: Time {
      instructions,
      waited: cycles - instructions,
      baseline_waited: baseline_cycles - instructions,
    },
    slowest: slowest.map(one => Slowest { cycles: one.cycles, key: one.key }),
    tally: Tally {
      paused: own.sum(stretch => stretch.paused),
      requested: count_fates(ahead, kind, [:useful_within, :useful_across, :wasted]),
      useful: count_fates(ahead, kind, [:useful_within, :useful_across]),
      impossible: count_fates(ahead, kind, [:impossible]),
    },
    across: count_fates(ahead, kind, [:useful_across]),
  }
}

fn compare_with_model(program: Program, settings: Settings, max_steps: Size) -> Counts {
  Run { ending, state, processor } = run_program(program, settings, max_steps)
  var ahead = Model.new(program, settings, true), waiting = Model.new(program, settings, false)
  expect ending == waiting.run(max_steps) and ending == ahead.run(max_steps)
  expect state.memory == waiting.memory
  expect state.registers[..] == waiting.words_in_registers()

  measured = processor.counts
  expect measured.time.cycles() == ahead.cycles
  expect measured.time.baseline_cycles() == waiting.cycles
  expect measured.loads.map(as_model_load) == ahead.loads
  expect measured.loads.sum(load => load.waited)
    == measured.time.cycles() - measured.time.instructions
  expect measured.guessed_branches == ahead.guessed_branches
  expect measured.scratch_overflows == ahead.overflows
  if not program.marks.is_empty() {
    expect processor.lookups.rows == ahead.kinds().map(kind => modeled_row(kind, ahead, waiting))
  }

  measured
}

fn compare_sample(seed: Int, max_steps: Size = 400, guess_words: Bool = false) -> Counts {
  var rng = random.new(seed)
  program = samples.any_program(edit rng)
  settings = Settings { ..samples.any_settings(edit rng), guess_words }
  marks = samples.any_marks(edit rng, program.code.size)
  compare_with_model(Program { ..program, marks }, settings, max_steps)
}

test "a random program's state and counts match the plain model's" (seed: u32) {
  _ = compare_sample(seed, guess_words: each(false, true))
}

test "the random programs reach every count" {
  runs = List.filled_by(100, seed => compare_sample(seed))
  expect runs.count(run => run.loads.any(load => load.tally.useful > 0)) >= 20
  expect runs.count(run => run.loads.any(load => load.tally.wasted() > 0)) >= 20
  expect runs.count(run => run.loads.any(load => load.tally.impossible > 0)) >= 20
  expect runs.count(run => run.loads.any(load => load.tally.paused > 0)) >= 20
  expect runs.count(run => run.guessed_branches > 0) >= 20
  expect runs.count(run => run.scratch_overflows > 0) >= 10
}

// Returns the cycles that guessing words saves.
fn compare_branching_sample(seed: Int) -> Int {
  var rng = random.new(seed)
  unmarked = samples.any_branching_program(edit rng)
  program = Program { ..unmarked, marks: samples.any_marks(edit rng, unmarked.code.size) }
  settings = samples.any_settings(edit rng)
  compare_with_model(program, settings, 400).time.waited
    - compare_with_model(program, Settings { ..settings, guess_words: true }, 400).time.waited
}

test "a program that often branches on its words matches the plain model" (seed: u32) {
  _ = compare_branching_sample(seed)
}

test "guessing words gains time in some branching programs, and loses it in others" {
  gains = List.filled_by(200, seed => compare_branching_sample(seed))
  expect gains.count(gain => gain > 0) >= 20 and gains.count(gain => gain < 0) >= 20
}

test "long random runs match the plain model" {
  set_time_limit(120s)
  guess_words = each(false, true)
  runs = List.filled_by(40, seed => compare_sample(seed, 20_000, guess_words))
  expect runs.count(run => run.time.instructions == 20_000 and run.time.waited > 10_000) >= 5
}

// Random programs soon settle down. This one keeps changing its data, and so its branches.
test "a long run that never settles matches the plain model" {
  set_time_limit(120s)
  program = assembler.assemble("""
    .memory 1024
    .lookup first, r1
    again: mul r1, r1, 1664525
           add r1, r1, 1013904223
           shr r2, r1, 23
           load r3, [r2]
           store r1, [r2]
           blt r3, r1, again
           shr r3, r3, 23
    .lookup second, r3
           load r4, [r3 + 512]
    .done
           load r5, [r2 + 512]
           jump again
    """)
  policy = Policy { patience: 2, pause: 20 }
  settings = Settings { ..small, latency: 8, policy, guess_words: each(false, true) }
  measured = compare_with_model(program, settings, 100_000)
  expect measured.loads.sum(load => load.tally.useful) > 100 and measured.guessed_branches > 100
}

// The run passes each of these times, which would take too long to reach by running.
test "a run's counts are the same however late its clock starts" (seed: u32) {
  var rng = random.new(seed)
  program = samples.any_program(edit rng)
  settings = samples.any_settings(edit rng)
  waited = each(1 << 31, 1 << 32, 1 << 53, 1 << 62) - rng.below(400)
  start = Time { waited, baseline_waited: waited }
  marks = samples.any_marks(edit rng, program.code.size)

  marked = Program { ..program, marks }
  Run { ending, processor: early, .. } = run_program(marked, settings, 400)
  Run { ending: late_ending, processor: late, .. } = run_program(marked, settings, 400, start)
  expect late_ending == ending
  expect late.counts == Counts { ..early.counts, time: early.counts.time.plus(start) }

  // A run starts outside, so that row has the time before the start.
  var rows = copy early.lookups.rows
  rows[0].time = rows[0].time.plus(start)
  expect late.lookups.rows == rows
}

// Most of these fault or leave the code, often in the middle of an excursion.
test "any instructions at all match the plain model" (
  code: List<Instruction>,
  words: [Word; 8],
  seed: u32,
) {
  var rng = random.new(seed)
  first = Instruction { operation: :load, subject: 1 }
  marks = samples.any_marks(edit rng, 1 + code.size)
  program = Program { code: [first] + code, memory_size: 64, words: copy words[..], marks }
  _ = compare_with_model(program, Settings { ..small, guess_words: each(false, true) }, 200)
}

test "with an empty cache, an excursion's requests don't depend on memory" (seed: u32) {
  var rng = random.new(seed)
  settings = Settings { ..samples.any_settings(edit rng), guess_words: each(false, true) }
  code = [Instruction { operation: :load, subject: 2 }] + samples.any_program(edit rng).code

  var first = run_program(Program { ..samples.any_program(edit rng), code }, settings, 1).processor
  second = run_program(Program { ..samples.any_program(edit rng), code }, settings, 1)
  expect first.counts.loads[0].excursions == 1

  // The load has finished by now, so its word is its next guess.
  if settings.guess_words { first.guesses[0] = second.state.registers[2] }
  expect first == second.processor
}

// At the largest latency, a loop like this one gets to the end of the clock in a few days. Here the
// clock is wound forward instead, for the processor that runs ahead or for the one that only waits.
test "a run stops when its clock is full, and doesn't overflow it" {
  loads = List.filled_by(5, i => "load r1, [{i * 16}]\nstore r1, [0]\n").join("")
  program =
    assembler.assemble(".memory 99\n.lookup pass, r2\nagain: add r2, r2, 1\n{loads}jump again")
  settings = Settings { ..small, latency: 1_000_000, cache_lines: 4, scratch_words: 0 }
  late = max_waited - 7_000_000
  start = each(Time { waited: late }, Time { baseline_waited: late })
  Run { ending, state, processor } = run_program(program, settings, 1000, start)
  expect ending == :out_of_steps

  // The eighth load is the first to go past the limit, and it's carried out.
  measured = processor.counts
  expect measured.time.fills_clock() and measured.time.instructions == 18
  expect max(measured.time.cycles(), measured.time.baseline_cycles()) == max_waited + 1_000_000 + 18
  expect state == plain_run(Machine.new(program), program.code, 18).1

  // The second pass was under way, and counts as far as it got.
  passes = processor.lookups.rows[1]
  expect passes.count == 2
  expect passes.time == Time { instructions: 18, waited: 8_000_000, baseline_waited: 8_000_000 }
}

test "a miss during a pause is in its row, even if it fills the clock" {
  program = assembler.assemble("""
    .memory 99
    .lookup link, r1
    again: load r2, [r1]
    add r1, r1, r2 + 16
    jump again
    """)
  start = Time { waited: max_waited - 3 * small.latency }
  Run { ending, processor, .. } = run_program(program, small, 1000, start)
  expect ending == :out_of_steps
  expect processor.counts.time.fills_clock() and processor.counts.loads[0].misses == 4
  expect processor.counts.loads[0].tally.paused == 2 and processor.lookups.rows[1].tally.paused == 2
}
