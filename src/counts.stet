// What a run is measured by.
import ./cache { max_latency }
import ./tally { Counter, Tally }

// The largest Size, and so the most that --max-steps can be. That many would take years.
pub const max_instructions = 1 << 56

// Cycles are counted in an Int. This much waiting leaves room in one for the most instructions that
// a run can have, and for the longest wait of the load that goes past it.
pub const max_waited = 9_000_000_000_000_000_000

// There's one of these for each load in the code.
pub data LoadCounts {
  runs: Int = 0,
  misses: Int = 0,
  waited: Int = 0,      // Cycles, including those for a line that was already on its way.
  excursions: Int = 0,  // Those that its misses started.
  tally: Tally = Tally {},
  needs: Size? = none,  // The load whose word its address lacked, the last time it was impossible.
}

pub data Counts {
  instructions: Int = 0,
  waited: Int = 0,
  baseline_waited: Int = 0,  // What the wait would have been with no excursions.
  guessed_branches: Int = 0,
  scratch_overflows: Int = 0,

  // Indexed by position in the code. Other instructions' entries stay at zero.
  loads: List<LoadCounts>,
}

pub fn Counts.new(code_size: Size) -> Counts {
  Counts { loads: List.filled(code_size, LoadCounts {}) }
}

// Each instruction takes one cycle, after any wait for memory.
pub fn Counts.cycles(self) -> Int { @instructions + @waited }
pub fn Counts.baseline_cycles(self) -> Int { @instructions + @baseline_waited }

pub fn Counts.is_clock_full(self) -> Bool { max(@waited, @baseline_waited) > max_waited }

pub spec fn Counts.total(self, counter: Counter) -> Int {
  @loads.sum(load => load.tally.get(counter))
}

// The misses, and the provisional instructions that were counted. Each took a cycle of waiting.
pub spec fn Counts.events(self) -> Int {
  @loads.sum(load => load.events()) + @guessed_branches + @scratch_overflows
}

pub spec fn LoadCounts.events(self) -> Int { @misses + @tally.requested + @tally.impossible }

pub spec fn LoadCounts.adds_up(self) -> Bool {
  @tally.is_in_range()
    and 0 <= @excursions
    and 0 <= @waited
    and @misses == @excursions + @tally.paused
}

// No count is negative, or large enough for it or a total to overflow.
pub spec fn Counts.is_in_range(self) -> Bool {
  0 <= @instructions <= max_instructions
    and 0 <= @baseline_waited <= max_waited + max_latency
    and 0 <= @waited <= max_waited + max_latency
    and 0 <= @guessed_branches
    and 0 <= @scratch_overflows
    and @events() <= @waited
    and every load in @loads { load.adds_up() }
}

// Each cycle of waiting is counted for one load.
pub spec fn Counts.has_shared_out_waits(self) -> Bool { @loads.sum(load => load.waited) == @waited }

pub proof fn no_count_is_above_the_events(counts: Counts) {
  require counts.is_in_range()
  claim counts.guessed_branches + counts.scratch_overflows <= counts.events()
  claim every load in counts.loads { load.events() <= counts.events() }
}
