// What a run is measured by.

// There's one of these for each load in the code.
pub data LoadCounts { runs: Int = 0, misses: Int = 0 }

pub data Counts {
  instructions: Int = 0,
  waited: Int = 0,

  // Indexed by position in the code. Other instructions' entries stay at zero.
  loads: List<LoadCounts>,
}

pub fn Counts.new(code_size: Size) -> Counts {
  Counts { loads: List.filled(code_size, LoadCounts {}) }
}

// Each instruction takes one cycle, after any wait for memory.
pub fn Counts.cycles(self) -> Int { @instructions + @waited }
