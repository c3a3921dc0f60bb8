// What a run is measured by.
import ./clock { Time }
import ./tally { Counter, Tally }

// There's one of these for each load in the code.
pub data LoadCounts {
  runs: Int = 0,
  misses: Int = 0,
  waited: Int = 0,      // Cycles, including those for a line that was already on its way.
  excursions: Int = 0,  // Those that its misses started.
  tally: Tally = Tally {},
  needs: Size? = none,  // The load whose word its address lacked, the last time it was impossible.
}

pub data Counts {
  time: Time = Time {},
  guessed_branches: Int = 0,
  scratch_overflows: Int = 0,

  // Indexed by position in the code. Other instructions' entries stay at zero.
  loads: List<LoadCounts>,
}

pub fn Counts.new(code_size: Size) -> Counts {
  Counts { loads: List.filled(code_size, LoadCounts {}) }
}

pub spec fn Counts.total(self, counter: Counter) -> Int {
  @loads.sum(load => load.tally.get(counter))
}

// The misses, and the provisional instructions that were counted. Each took a cycle of waiting.
pub spec fn Counts.events(self) -> Int {
  @loads.sum(load => load.events()) + @guessed_branches + @scratch_overflows
}

pub spec fn LoadCounts.events(self) -> Int { @misses + @tally.requested + @tally.impossible }

pub spec fn LoadCounts.adds_up(self) -> Bool {
  @tally.is_in_range()
    and 0 <= @excursions
    and 0 <= @waited
    and @misses == @excursions + @tally.paused
}

// No count is negative, or large enough for it or a total to overflow.
pub spec fn Counts.is_in_range(self) -> Bool {
  @time.is_in_range()
    and 0 <= @guessed_branches
    and 0 <= @scratch_overflows
    and @events() <= @time.waited
    and every load in @loads { load.adds_up() }
}

// Each cycle of waiting is counted for one load.
pub spec fn Counts.has_shared_out_waits(self) -> Bool {
  @loads.sum(load => load.waited) == @time.waited
}

pub proof fn no_count_is_above_the_events(counts: Counts) {
  require counts.is_in_range()
  claim counts.guessed_branches + counts.scratch_overflows <= counts.events()
  claim every load in counts.loads { load.events() <= counts.events() }
}
