// Steps the machine, works out how long its loads take, and runs ahead while they wait.
import ./cache { Cache, Cycle, Latency, LineCount, Origin }
import ./clock { Time, max_instructions }
import ./counts { Counts, LoadCounts, no_count_is_above_the_events }
import ./excursion { Excursion, guess_at }
import ./features { Features }
import ./instruction { Instruction, Word }
import ./lookups { Lookups }
import ./machine { Ending, Machine, plain_run }
import ./mark { Mark }
import ./scratch { Capacity }
import ./tally { Counter }
import ./throttle { Policy, Throttle }

part proofs/processor

pub data Settings {
  latency: Latency,
  cache_lines: LineCount,
  scratch_words: Capacity,
  policy: Policy,
  guess_words: Bool = false,
}

pub type Processor {
  cache: Cache,
  baseline_cache: Cache,  // It sees only real loads, so one pass times both processors.
  excursion: Excursion,
  policy: Policy,
  pub readonly features: Features,

  // These have an entry for each position in the code.
  throttles: List<Throttle>,
  last_taken: List<Bool>,
  guesses: List<Word?>,  // The word that each load last really got, if words are guessed.
  pub readonly counts: Counts,

  pub readonly lookups: Lookups,
} where @throttles.size == @counts.loads.size == @last_taken.size == @guesses.size
  claim @throttles.size <= u32.max_value() and @lookups.rows.size <= 1 + u32.max_value()
  claim @counts.is_in_range() and @counts.has_shared_out_waits()

  // Each miss is counted once, as an excursion that its load's throttle allowed or as paused.
  claim every position, load in @counts.loads {
    load.excursions == @throttles[position].excursions
      and load.misses == load.excursions + load.tally.paused
  }

  // Nothing is ever requested early for the processor that only waits.
  claim every address: Word { @baseline_cache.origin(address) is none }

  // The wasted count is never negative. It includes each request whose line is still unread, so
  // none can turn out useful twice.
  claim every position, load in @counts.loads {
    0 <= load.tally.useful <= load.tally.requested
      and load.tally.wasted() >= @cache.unread(position)
  }

  // Each early request and each miss during a pause is in exactly one row of the table of lookups.
  // A request is useful at most once.
  claim if @features.has_marks { @has_shared_out_tallies() }
  claim if @features.has_marks { @waste_covers_unread_lines() }

  // An unread line's origin is a load, and an excursion that has really started.
  claim every address: Word {
    if @cache.origin(address) is some(origin) {
      origin.load < @throttles.size
        and origin.trigger < @throttles.size
        and origin.row < @lookups.rows.size
        and origin.excursion <= @throttles[origin.trigger].excursions
    }
  }

pub fn Processor.new(settings: Settings, code_size: Size, marks: [Mark] = []) -> Processor {
  require code_size <= u32.max_value() and marks.size <= u32.max_value()
  require every each_mark in marks { each_mark.position < code_size }

  claim never panics
  claim result.lookups.can_end_at(result.counts.time)
  claim result.is_at(0)
    and result.counts.time.instructions == 0
    and not result.counts.time.fills_clock()
  claim result.policy == settings.policy and result.throttles.size == code_size
  claim every throttle in result.throttles { throttle.is_fresh() }
  claim result.features.has_marks == (marks.size > 0)
  claim result.features.guess_words == settings.guess_words
    and every guess in result.guesses { guess is none }

  Processor {
    cache: Cache.new(settings.cache_lines, settings.latency),
    baseline_cache: Cache.new(settings.cache_lines, settings.latency),
    excursion: Excursion.new(settings.scratch_words),
    policy: settings.policy,
    features: Features { has_marks: not marks.is_empty(), guess_words: settings.guess_words },
    throttles: List.filled(code_size, Throttle.new()),
    last_taken: List.filled(code_size, false),
    guesses: List.filled(code_size, none),
    counts: Counts.new(code_size),
    lookups: Lookups.new(marks),
  }
}

pub fn Processor.run(
  edit self,
  edit state: Machine,
  code: [Instruction],
  max_steps: Size,
) -> Ending {
  // The clock starts at zero, so a Processor is for one run.
  require @counts.time.instructions == 0
  require code.size == @throttles.size
  require not @counts.time.fills_clock()
  proved require @is_at(0) and @lookups.can_end_at(@counts.time)

  // No code, however wild, makes an index miss or a count overflow.
  claim never panics

  // Running ahead never changes the answer, the registers or memory. A run that fills the clock
  // stops there, just as if that had been its limit of steps.
  claim (result, state) == plain_run(
    old state,
    code,
    if @counts.time.fills_clock() { @counts.time.instructions } else { max_steps },
  )

  // However long the program runs, neither its excursions nor their counts need more memory.
  claim never allocates

  // However the run stops, each real instruction and each cycle is in exactly one row.
  claim @lookups.has_shared_out(@counts.time)

  // Nothing else touches the processor, so the claims on run_steps are about the whole run.
  claim Processor.run_steps.calls.size == 1
  claim before Processor.run_steps(processor, _, _, _, _) { processor == old self }
  claim last Processor.run_steps(processor) returned _ and processor == self

  // features.stet says why these are literals.
  match (@features.has_marks, @features.guess_words) {
    (false, false) =>
      @run_steps(edit state, code, max_steps, Features { has_marks: false, guess_words: false })
    (false, true) =>
      @run_steps(edit state, code, max_steps, Features { has_marks: false, guess_words: true })
    (true, false) =>
      @run_steps(edit state, code, max_steps, Features { has_marks: true, guess_words: false })
    (true, true) =>
      @run_steps(edit state, code, max_steps, Features { has_marks: true, guess_words: true })
  }
}

inline fn Processor.run_steps(
  edit self,
  edit state: Machine,
  code: [Instruction],
  max_steps: Size,
  features: Features,
) -> Ending {
  proved require @counts.time.instructions == 0 and not @counts.time.fills_clock()
  require code.size == @throttles.size
  proved require @is_at(0) and @lookups.can_end_at(@counts.time) and features == @features

  claim never panics
  claim @lookups.has_shared_out(@counts.time)
  claim (result, state) == plain_run(
    old state,
    code,
    if @counts.time.fills_clock() { @counts.time.instructions } else { max_steps },
  )

  // The only addresses that reach a cache are a real load's, and the one that an excursion's step
  // has just asked for.
  claim before Cache.read(_, address, _) {
    last Machine.step returned :loaded(loaded) and address == loaded
  }

  claim before Cache.request_early(_, address, _, origin) {
    last Excursion.step returned :request(load, asked) and address == asked and origin.load == load
  }

  // An excursion starts from the real machine just after a load, with its register unknown.
  claim before Excursion.begin(_, from, load, missing, _) {
    last Machine.step(real) returned :loaded(_)
      and from == real
      and load + 1 == real.position
      and code.get(load) is some(slow)
      and missing == slow.subject
  }

  // None of its steps is told that the word that's being waited for has arrived.
  claim before Excursion.step(_, _, _, _, memory, lines, now, _) {
    last Machine.step(real) returned :loaded(address)
      and memory == real.memory
      and not lines.has_arrived(address, now)
  }

  // Each real load is timed once, and nothing else changes a throttle or runs ahead.
  claim Processor.time_load.calls.size
    == Machine.step.calls.count(call => call.result is some(:loaded(_)))
  claim before Processor.time_load(processor, _, _, position, _, _, _) {
    last Machine.step(real) returned :loaded(_)
      and position + 1 == real.position
      and processor.policy == old @policy
  }

  claim before Processor.time_load(processor, _, _, _, _, _, _) {
    is_as_last_load_left(processor.throttles, old @throttles)
  }

  // A load's guess is the word that it got when it last finished, and never the one that it awaits.
  claim before Processor.time_load(processor, _, _, _, _, _, _) {
    processor.features == old @features and processor.guesses_latest_words(old @guesses)
  }

  // No excursion or guess changes the instructions, which are the real steps less any that faults.
  claim @counts.time.instructions
    == Machine.step.calls.size - Int(result is :bad_address(_, _) | :no_instruction(_))
  claim if result is :out_of_steps {
    @counts.time.instructions == max_steps or @counts.time.fills_clock()
  }

  // Or the cycles when only waiting. Those follow from each real load's address and place in the
  // run.
  claim before Processor.time_load(processor, _, _, _, address, step, _) {
    last Machine.step returned :loaded(loaded)
      and address == loaded
      and step + 1 == Machine.step.calls.size
      and processor.has_last_baseline(old self)
  }

  claim @has_last_baseline(old self)

  claim never uses Excursion.begin except [Processor.time_load]
  claim never uses Excursion.step except [Processor.time_load]

  // Every request reaches the cache, and is counted once. It's useful just if a real load is the
  // first to read its line, and is otherwise wasted. An impossible one is neither.
  claim has_counted(@counts, old @counts)

  for step in 0..max_steps {
    invariant state == plain_run.given(old state, code, max_steps).after(step).state
    invariant @lookups.can_end_at(@time_at(step)) and features == @features
    invariant if features.has_marks { @has_shared_out_tallies() }
    invariant if features.has_marks { @waste_covers_unread_lines() }

    invariant @is_at(step) and not @counts.time.fills_clock()
    invariant has_counted(@counts, old @counts)
    invariant is_as_last_load_left(@throttles, old @throttles)
    invariant @guesses_latest_words(old @guesses)
    invariant Machine.step.calls.size == step and @has_last_baseline(old self)

    position = state.position
    if features.has_marks { @follow_mark(state, code, step) }
    prove if features.has_marks { @waste_covers_unread_lines() }

    match state.step(code) {
      :ran => {}
      :branched(taken) => @last_taken[position] = taken
      :loaded(address) => {
        @time_load(state, code, position, address, step, features)

        // The load has only now finished, so its own excursion couldn't guess this word.
        if features.guess_words { @guesses[position] = state.memory[address] }
        if @counts.time.fills_clock() {
          proof limit_is_ignored(old state, code, max_steps, step + 1, step + 1)
          prove state == plain_run.given(old state, code, step + 1).after(step + 1).state
          prove plain_run(old state, code, step + 1) == (:out_of_steps, state)
          @stop_at(step + 1)
          return :out_of_steps
        }
      }
      :ended(ending) => {
        // A halt is carried out, but an instruction that faults isn't.
        @stop_at(step + Int(ending is :halted(_)))
        return ending
      }
    }
  }

  @stop_at(max_steps)
  :out_of_steps
}

inline fn Processor.follow_mark(edit self, state: Machine, code: [Instruction], step: Size) {
  proved require @lookups.can_end_at(@time_at(step))

  if @lookups.entry_at(state.position) is some(entry) and not state.will_fault(code) {
    @lookups.begin(entry.row, state.registers[entry.key], @time_at(step))
  }
}

// The time this many instructions into the run. The loop's `step` is their only count until it
// stops.
fn Processor.time_at(self, step: Size) -> Time { Time { ..@counts.time, instructions: step } }

// A lookup that's under way counts as far as it got.
fn Processor.stop_at(edit self, step: Size) {
  proved require @lookups.can_end_at(@time_at(step))

  claim never panics
  claim @lookups.has_shared_out(@counts.time) and @counts.time.instructions == step

  @counts.time.instructions = step
  @lookups.end(@time_at(step))
}

inline fn Processor.time_load(
  edit self,
  state: Machine,
  code: [Instruction],
  position: Size,
  address: Word,
  step: Size,
  features: Features,
) {
  proved require position < code.size == @throttles.size and step < max_instructions
  proved require @is_at(step) and not @counts.time.fills_clock() and features == @features

  claim never panics
  claim @is_at(step + 1) and @counts.is_in_range()
  claim @lookups.is_in_same_work(old @lookups)
  claim @counts.time.waited >= old @counts.time.waited
    and @counts.time.baseline_waited >= old @counts.time.baseline_waited
  claim has_counted(@counts, old @counts)

  // The processor that only waits sees this load, and nothing of any excursion.
  claim (@baseline_cache, @counts.time.baseline_waited)
    == baseline_after(old @baseline_cache, old @counts.time.baseline_waited, address, step)

  spec is_miss = (old @cache).arrival(address) is none
  spec runs_ahead = is_miss and not (old @throttles)[position].is_paused(old @policy)

  // A miss starts one excursion, unless its load is paused. Then nothing runs ahead at all.
  claim Excursion.begin.calls.size == Int(runs_ahead)
  claim if not runs_ahead { Excursion.step never called }

  // The excursion starts from this load, and is never told that its word has arrived.
  claim before Excursion.begin(_, from, load, missing, _) {
    from == state and load == position and missing == code[position].subject
  }

  claim before Excursion.step(_, _, _, _, memory, lines, now, _) {
    memory == state.memory and not lines.has_arrived(address, now)
  }

  // It has every load's guess if words are guessed, and otherwise none at all.
  claim before Excursion.begin(_, _, _, _, guess) {
    guess == guess_at(old @guesses, position, old @features)
  }

  claim before Excursion.step(_, _, _, guesses, _, _, _, its_features) {
    guesses == old @guesses and its_features == old @features
  }

  // The run and any miss are counted for this load, and for no other.
  claim every at, earlier in (old @counts).loads {
    @counts.loads[at].runs == earlier.runs + Int(at == position)
      and @counts.loads[at].misses == earlier.misses + Int(is_miss and at == position)
  }

  // So is its wait.
  claim every at, earlier in (old @counts).loads {
    if at != position { @counts.loads[at].waited == earlier.waited }
  }

  // A throttle is told of each of its own load's misses, and of each first read of a line that one
  // of its excursions requested. Nothing else changes it.
  claim every load, earlier in old @throttles {
    @throttles[load]
      == if is_miss and load == position {
        earlier.after_miss(@policy)
      } else if (old @cache).origin(address) is some(origin) and origin.trigger == load {
        earlier.after_credit(origin.excursion)
      } else {
        earlier
      }
  }

  proof no_count_is_above_the_events(@counts)
  proof no_row_is_above_the_events(@lookups, @counts, @lookups.current)
  prove @throttles[position].excursions <= @counts.time.waited
  prove @counts.loads[position].waited <= @counts.time.waited
  @counts.time.baseline_waited += @baseline_cache.read(
    address,
    @time_at(step).baseline_cycles(),
  ).wait

  now = @time_at(step).cycles()
  access = @cache.read(address, now)
  @counts.time.waited += access.wait
  @counts.loads[position].runs += 1
  @counts.loads[position].waited += access.wait
  if access.origin is some(origin) {
    count(
      edit @counts.loads[origin.load],
      edit @lookups,
      origin.row,
      :useful,
      features,
      origin.is_across,
    )
    @throttles[origin.trigger].credit(origin.excursion)
  }

  if not access.is_miss { return }

  @counts.loads[position].misses += 1
  if @throttles[position].admit(@policy) {
    @counts.loads[position].excursions += 1
    @run_ahead(state, code, position, now, now + access.wait, features)
  } else {
    count(edit @counts.loads[position], edit @lookups, @lookups.current, :paused, features)
  }
}

// The slow load has the cycle in which it missed and the one in which its word arrives. Each cycle
// between them runs one provisional instruction.
inline fn Processor.run_ahead(
  edit self,
  state: Machine,
  code: [Instruction],
  trigger: Size,
  missed: Cycle,
  arrives: Cycle,
  features: Features,
) {
  proved require trigger < code.size == @throttles.size and features == @features
  proved require 0 <= missed < arrives <= missed + @cache.latency
  proved require arrives <= max_instructions + @counts.time.waited and @cache.is_asked_by(arrives)
  proved require @counts.events() + (arrives - missed - 1) <= @counts.time.waited

  claim never panics
  claim @cache.is_asked_by(arrives) and @counts.is_in_range()
  claim every position, load in @counts.loads { load.runs == (old @counts).loads[position].runs }
  claim @lookups.is_in_same_work(old @lookups)
  claim @throttles == old @throttles and Excursion.begin.calls.size == 1
  claim has_counted(@counts, old @counts)

  // A request is what a step has just asked for, and is credited to the excursion that made it.
  claim before Cache.request_early(_, address, _, origin) {
    last Excursion.step returned :request(load, asked)
      and address == asked
      and origin.load == load
      and origin.trigger == trigger
      and origin.excursion == (old @throttles)[trigger].excursions
  }

  // It starts from the slow load, and has every load's guess.
  claim before Excursion.begin(_, from, load, missing, guess) {
    from == state
      and load == trigger
      and missing == code[trigger].subject
      and guess == guess_at(old @guesses, trigger, features)
  }

  claim before Excursion.step(_, _, _, its_guesses, _, _, _, _) { its_guesses == old @guesses }

  // Each step goes on from where the last one left off.
  claim before Excursion.step(ahead, _, _, _, _, _, _, _) {
    if Excursion.step called {
      last Excursion.step(left) returned _ and ahead == left
    } else {
      last Excursion.begin(begun) returned _ and ahead == begun
    }
  }

  // No step follows a store that wasn't kept, a halt or a fault, as it could read a stale word.
  claim before Excursion.step(_, _, _, _, _, _, _, _) {
    if Excursion.step called {
      last Excursion.step returned finding and finding is not (:scratch_full | :program_end)
    }
  }

  // A step only sees what's there during the wait. Nothing that it requests arrives in time.
  claim before Excursion.step(_, its_code, last_taken, _, memory, lines, now, _) {
    its_code == code
      and last_taken == old @last_taken
      and memory == state.memory
      and missed < now < arrives
      and every address: Word {
        if lines.has_arrived(address, now) { (old @cache).has_arrived(address, now) }
      }
  }

  // The slow load's own mark has already begun the real lookup, so the excursion hasn't met it.
  var row = @lookups.current, is_across = false
  @excursion.begin(state, trigger, code[trigger].subject, guess_at(@guesses, trigger, features))
  for now in missed + 1..arrives {
    invariant @counts.events() + (arrives - now) <= @counts.time.waited
    invariant has_counted(@counts, old @counts)
    invariant @cache.is_asked_by(arrives)
    invariant row < @lookups.rows.size and @lookups.is_in_same_work(old @lookups)
    invariant if features.has_marks { @has_shared_out_tallies() }
    invariant if features.has_marks { @waste_covers_unread_lines() }

    invariant every address: Word {
      if @cache.has_arrived(address, arrives - 1) {
        @cache.arrival(address) == (old @cache).arrival(address)
      }
    }

    if features.has_marks and @lookups.entry_at(@excursion.position) is some(entry) {
      row = entry.row
      is_across = true
    }

    proof no_count_is_above_the_events(@counts)
    proof no_row_is_above_the_events(@lookups, @counts, row)
    match @excursion.step(code, @last_taken, @guesses, state.memory, @cache, now, features) {
      :nothing => {}
      :request(load, address) => {
        origin = Origin {
          load: u32(load),
          trigger: u32(trigger),
          excursion: @throttles[trigger].excursions,
          row: u32(row),
          is_across,
        }

        @cache.request_early(address, now, origin)
        count(edit @counts.loads[load], edit @lookups, row, :requested, features)
      }
      :impossible(load, needs) => {
        @counts.loads[load].needs = needs
        count(edit @counts.loads[load], edit @lookups, row, :impossible, features)
      }
      :guessed_branch => @counts.guessed_branches += 1
      :scratch_full => {
        @counts.scratch_overflows += 1
        return
      }
      :program_end => return
    }
  }
}

// Counts something once for its load, and once for its row of the table of lookups.
inline fn count(
  edit load: LoadCounts,
  edit by_kind: Lookups,
  row: Size,
  counter: Counter,
  features: Features,
  is_across: Bool = false,
) {
  load.tally.get(counter) += 1
  if features.has_marks { by_kind.count(row, counter, is_across) }
}
