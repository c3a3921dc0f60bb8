// The real run, which steps the machine and follows its marks.
part of processor

pub fn Processor.run(
  edit self,
  edit state: Machine,
  code: [Instruction],
  max_steps: Size,
) -> Ending {
  // The clock starts at zero, so a Processor is for one run.
  require @counts.time.instructions == 0
  require code.size == @throttles.size
  require not @counts.time.fills_clock()
  proved require @is_at(0) and @lookups.can_end_at(@counts.time)

  // No code, however wild, makes an index miss or a count overflow.
  claim never panics

  // Running ahead never changes the answer, the registers or memory.
  claim (result, state) == plain_run(old state, code, @step_limit(max_steps))

  // However the run stops, each real instruction and each cycle is in exactly one row.
  claim @lookups.has_shared_out(@counts.time)

  // However long the program runs, neither its excursions nor their counts need more memory.
  claim never allocates

  // Nothing else touches the processor, so the claims on run_steps are about the whole run.
  claim Processor.run_steps.calls.size == 1
  claim before Processor.run_steps(processor, _, _, _, _) { processor == old self }
  claim last Processor.run_steps(processor) returned _ and processor == self

  // features.stet says why these are literals.
  match (@features.has_marks, @features.guess_words) {
    (false, false) =>
      @run_steps(edit state, code, max_steps, Features { has_marks: false, guess_words: false })
    (false, true) =>
      @run_steps(edit state, code, max_steps, Features { has_marks: false, guess_words: true })
    (true, false) =>
      @run_steps(edit state, code, max_steps, Features { has_marks: true, guess_words: false })
    (true, true) =>
      @run_steps(edit state, code, max_steps, Features { has_marks: true, guess_words: true })
  }
}

inline fn Processor.run_steps(
  edit self,
  edit state: Machine,
  code: [Instruction],
  max_steps: Size,
  features: Features,
) -> Ending {
  require code.size == @throttles.size
  proved require @counts.time.instructions == 0 and not @counts.time.fills_clock()
  proved require @is_at(0) and @lookups.can_end_at(@counts.time) and features == @features

  // These repeat the first three claims of `run`, which gets them from here. Their proofs need the
  // loop, and `run` only chooses a copy of it.
  claim never panics
  claim (result, state) == plain_run(old state, code, @step_limit(max_steps))
  claim @lookups.has_shared_out(@counts.time)

  // The only addresses that reach a cache are a real load's, and the one that an excursion's step
  // has just asked for.
  claim before Cache.read(_, address, _) {
    last Machine.step returned :loaded(loaded) and address == loaded
  }

  claim before Cache.request_early(_, address, _, origin) {
    last Excursion.step returned :request(load, asked) and address == asked and origin.load == load
  }

  // An excursion starts from the real machine just after a load, with its register unknown.
  claim before Excursion.begin(_, from, load, missing, _) {
    last Machine.step(real) returned :loaded(_)
      and from == real
      and load + 1 == real.position
      and code.get(load) is some(slow)
      and missing == slow.subject
  }

  // None of its steps is told that the word that's being waited for has arrived.
  claim before Excursion.step(_, _, _, _, memory, lines, now, _) {
    last Machine.step(real) returned :loaded(address)
      and memory == real.memory
      and not lines.has_arrived(address, now)
  }

  // Each real load is timed once, and nothing else changes a throttle or runs ahead.
  claim Processor.time_load.calls.size
    == Machine.step.calls.count(call => call.result is some(:loaded(_)))
  claim before Processor.time_load(processor, _, _, position, _, _, _) {
    last Machine.step(real) returned :loaded(_)
      and position + 1 == real.position
      and processor.policy == old @policy
  }

  claim before Processor.time_load(processor, _, _, _, _, _, _) {
    is_as_last_load_left(processor.throttles, old @throttles)
  }

  claim never uses Excursion.begin except [Processor.time_load]
  claim never uses Excursion.step except [Processor.time_load]

  // A load's guess is the word that it got when it last finished, and never the one that it awaits.
  claim before Processor.time_load(processor, _, _, _, _, _, _) {
    processor.features == old @features and processor.guesses_latest_words(old @guesses)
  }

  // No excursion or guess changes the instructions, which are the real steps less any that faults.
  claim @counts.time.instructions
    == Machine.step.calls.size - Int(result is :bad_address(_, _) | :no_instruction(_))
  claim if result is :out_of_steps {
    @counts.time.instructions == max_steps or @counts.time.fills_clock()
  }

  // No excursion or guess changes the cycles when only waiting, which follow from each real load's
  // address and place in the run.
  claim before Processor.time_load(processor, _, _, _, address, step, _) {
    last Machine.step returned :loaded(loaded)
      and address == loaded
      and step + 1 == Machine.step.calls.size
      and processor.has_last_baseline(old self)
  }

  claim @has_last_baseline(old self)

  // Every request reaches the cache, and is counted once. It's useful just if a real load is the
  // first to read its line, and is otherwise wasted. An impossible one is neither.
  claim has_counted(@counts, old @counts)

  for step in 0..max_steps {
    invariant state == plain_run.given(old state, code, max_steps).after(step).state
    invariant @lookups.can_end_at(@time_at(step)) and features == @features
    invariant if @features.has_marks { @has_shared_out_tallies() and @waste_covers_unread_lines() }
    invariant @is_at(step) and not @counts.time.fills_clock() and @has_real_origins()
    invariant has_counted(@counts, old @counts)
    invariant is_as_last_load_left(@throttles, old @throttles)
    invariant @guesses_latest_words(old @guesses)
    invariant Machine.step.calls.size == step and @has_last_baseline(old self)

    position = state.position
    if features.has_marks { @follow_mark(state, code, step) }
    prove @has_real_origins()
    prove if @features.has_marks { @has_shared_out_tallies() and @waste_covers_unread_lines() }

    match state.step(code) {
      :ran => {}
      :branched(taken) => @last_taken[position] = taken
      :loaded(address) => {
        @time_load(state, code, position, address, step, features)

        // The load has only now finished, so its own excursion couldn't guess this word.
        if features.guess_words { @guesses[position] = state.memory[address] }
        prove is_latest_word(state.memory[address], position)
        prove @other_guesses_are_latest(position)
        prove @guesses_latest_words(old @guesses)
        if @counts.time.fills_clock() {
          proof limit_is_ignored(old state, code, max_steps, step + 1, step + 1)
          prove state == plain_run.given(old state, code, step + 1).after(step + 1).state
          prove plain_run(old state, code, step + 1) == (:out_of_steps, state)
          @stop_at(step + 1)
          return :out_of_steps
        }
      }
      :ended(ending) => {
        // A halt is carried out, but an instruction that faults isn't.
        @stop_at(step + Int(ending is :halted(_)))
        return ending
      }
    }
  }

  @stop_at(max_steps)
  :out_of_steps
}

// Begins what the next instruction is marked with, unless that instruction will fault.
inline fn Processor.follow_mark(edit self, state: Machine, code: [Instruction], step: Size) {
  proved require @lookups.can_end_at(@time_at(step))

  if @lookups.entry_at(state.position) is some(entry) and not state.will_fault(code) {
    @lookups.begin(entry.row, state.registers[entry.key], @time_at(step))
  }
}

// A lookup that's under way counts as far as it got.
fn Processor.stop_at(edit self, step: Size) {
  proved require @lookups.can_end_at(@time_at(step))

  claim never panics
  claim @lookups.has_shared_out(@counts.time) and @counts.time.instructions == step

  @counts.time.instructions = step
  @lookups.end(@time_at(step))
}
