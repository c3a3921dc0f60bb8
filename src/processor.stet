// Steps the machine, and works out how long its loads take.
import ./cache { Cache, Latency, LineCount }
import ./counts { Counts }
import ./instruction { Instruction, Word }
import ./machine { Ending, Machine }

pub data Settings { latency: Latency, cache_lines: LineCount }

pub type Processor { cache: Cache, pub readonly counts: Counts }

pub fn Processor.new(settings: Settings, code_size: Size) -> Processor {
  Processor {
    cache: Cache.new(settings.cache_lines, settings.latency),
    counts: Counts.new(code_size),
  }
}

pub fn Processor.run(
  edit self,
  edit state: Machine,
  code: [Instruction],
  max_steps: Int,
) -> Ending {
  for step in 0..max_steps {
    position = state.position
    match state.step(code) {
      :ran | :branched(_) => {}
      :loaded(address) => @time_load(position, address, step)
      :ended(ending) => {
        // A halt is carried out, but an instruction that faults isn't.
        @counts.instructions = step + Int(ending is :halted(_))
        return ending
      }
    }
  }

  @counts.instructions = max_steps
  :out_of_steps
}

inline fn Processor.time_load(edit self, position: Size, address: Word, step: Int) {
  access = @cache.read(address, step + @counts.waited)
  @counts.waited += access.wait
  @counts.loads[position].runs += 1
  if access.is_miss { @counts.loads[position].misses += 1 }
}
