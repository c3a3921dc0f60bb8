// Steps the machine, works out how long its loads take, and runs ahead while they wait.
import ./cache { Cache, Cycle, Latency, LineCount, Origin }
import ./counts { Counts }
import ./excursion { Excursion }
import ./instruction { Instruction, Word }
import ./machine { Ending, Machine, plain_run }
import ./scratch { Capacity }
import ./throttle { Policy, Throttle }

pub data Settings {
  latency: Latency,
  cache_lines: LineCount,
  scratch_words: Capacity,
  policy: Policy,
}

pub type Processor {
  cache: Cache,
  baseline_cache: Cache,  // It sees only real loads, so one pass times both processors.
  excursion: Excursion,
  policy: Policy,

  // These have an entry for each position in the code.
  throttles: List<Throttle>,
  last_taken: List<Bool>,
  pub readonly counts: Counts,
}

pub fn Processor.new(settings: Settings, code_size: Size) -> Processor {
  Processor {
    cache: Cache.new(settings.cache_lines, settings.latency),
    baseline_cache: Cache.new(settings.cache_lines, settings.latency),
    excursion: Excursion.new(settings.scratch_words),
    policy: settings.policy,
    throttles: List.filled(code_size, Throttle.new()),
    last_taken: List.filled(code_size, false),
    counts: Counts.new(code_size),
  }
}

pub fn Processor.run(
  edit self,
  edit state: Machine,
  code: [Instruction],
  max_steps: Int,
) -> Ending {
  require @counts.instructions == 0  // The clock starts at zero, so a Processor is for one run.

  // Running ahead never changes the answer, the registers or memory.
  claim (result, state) == plain_run(old state, code, max_steps)

  // However long the program runs, neither its excursions nor their counts need more memory.
  claim never allocates

  // The only addresses that reach a cache are a real load's, and the one that an excursion's step
  // has just asked for.
  claim before Cache.read(_, address, _) {
    last Machine.step returned :loaded(loaded) and address == loaded
  }

  claim before Cache.request_early(_, address, _, origin) {
    last Excursion.step returned :request(load, asked) and address == asked and origin.load == load
  }

  // An excursion starts from the real machine just after a load, with its register unknown.
  claim before Excursion.begin(_, from, load, missing) {
    last Machine.step(real) returned :loaded(_)
      and from == real
      and load + 1 == real.position
      and code.get(load) is some(slow)
      and missing == slow.subject
  }

  // None of its steps is told that the word that's being waited for has arrived.
  claim before Excursion.step(_, _, _, memory, lines, now) {
    last Machine.step(real) returned :loaded(address)
      and memory == real.memory
      and not lines.has_arrived(address, now)
  }

  for step in 0..max_steps {
    invariant state == plain_run.given(old state, code, max_steps).after(step).state

    position = state.position
    match state.step(code) {
      :ran => {}
      :branched(taken) => @last_taken[position] = taken
      :loaded(address) => @time_load(state, code, position, address, step)
      :ended(ending) => {
        // A halt is carried out, but an instruction that faults isn't.
        @counts.instructions = step + Int(ending is :halted(_))
        return ending
      }
    }
  }

  @counts.instructions = max_steps
  :out_of_steps
}

inline fn Processor.time_load(
  edit self,
  state: Machine,
  code: [Instruction],
  position: Size,
  address: Word,
  step: Int,
) {
  @counts.baseline_waited += @baseline_cache.read(address, step + @counts.baseline_waited).wait

  now = step + @counts.waited
  access = @cache.read(address, now)
  @counts.waited += access.wait
  @counts.loads[position].runs += 1
  if access.origin is some(origin) {
    @counts.loads[origin.load].useful += 1
    @throttles[origin.trigger].credit(origin.excursion)
  }

  if not access.is_miss { return }

  @counts.loads[position].misses += 1
  if @throttles[position].admit(@policy) {
    @run_ahead(state, code, position, now, now + access.wait)
  } else {
    @counts.loads[position].paused += 1
  }
}

// The slow load has the cycle in which it missed and the one in which its word arrives. Each cycle
// between them runs one provisional instruction.
fn Processor.run_ahead(
  edit self,
  state: Machine,
  code: [Instruction],
  trigger: Size,
  missed: Cycle,
  arrives: Cycle,
) {
  proved require arrives <= missed + @cache.latency

  // Each step goes on from where the last one left off.
  claim before Excursion.step(ahead, _, _, _, _, _) {
    if Excursion.step called {
      last Excursion.step(left) returned _ and ahead == left
    } else {
      last Excursion.begin(begun) returned _ and ahead == begun
    }
  }

  // A step only sees what's there during the wait. Nothing that it requests arrives in time.
  claim before Excursion.step(_, its_code, last_taken, memory, lines, now) {
    its_code == code
      and last_taken == old @last_taken
      and memory == state.memory
      and missed < now < arrives
      and every address: Word {
        if lines.has_arrived(address, now) { (old @cache).has_arrived(address, now) }
      }
  }

  @counts.loads[trigger].excursions += 1
  @excursion.begin(state, trigger, code[trigger].subject)
  for now in missed + 1..arrives {
    match @excursion.step(code, @last_taken, state.memory, @cache, now) {
      :nothing => {}
      :request(load, address) => {
        origin = Origin { load, trigger, excursion: @throttles[trigger].excursions }
        @cache.request_early(address, now, origin)
        @counts.loads[load].requested += 1
      }
      :impossible(load, needs) => {
        @counts.loads[load].impossible += 1
        @counts.loads[load].needs = needs
      }
      :guessed => @counts.guessed_branches += 1
      :scratch_full => {
        @counts.scratch_overflows += 1
        return
      }
      :program_end => return
    }
  }
}
