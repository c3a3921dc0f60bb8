// How long a run has taken, and how long it can take.
import ./cache { max_latency }

// The largest Size, and so the most that --max-steps can be. That many would take years.
pub const max_instructions = 1 << 56

// Cycles are counted in an Int. This much waiting leaves room in one for the most instructions that
// a run can have, and for the longest wait of the load that goes past it.
pub const max_waited = 9_000_000_000_000_000_000

// The time of a whole run, or of a part of one.
pub data Time {
  instructions: Int = 0,
  waited: Int = 0,           // Cycles that loads waited for memory.
  baseline_waited: Int = 0,  // What the wait would have been with no excursions.
}

// Each instruction takes one cycle, after any wait for memory.
pub fn Time.cycles(self) -> Int { @instructions + @waited }
pub fn Time.baseline_cycles(self) -> Int { @instructions + @baseline_waited }

pub fn Time.fills_clock(self) -> Bool { max(@waited, @baseline_waited) > max_waited }

pub fn Time.plus(self, more: Time) -> Time {
  Time {
    instructions: @instructions + more.instructions,
    waited: @waited + more.waited,
    baseline_waited: @baseline_waited + more.baseline_waited,
  }
}

pub fn Time.since(self, earlier: Time) -> Time {
  Time {
    instructions: @instructions - earlier.instructions,
    waited: @waited - earlier.waited,
    baseline_waited: @baseline_waited - earlier.baseline_waited,
  }
}

// No part is negative, or large enough for the cycles to overflow.
pub spec fn Time.is_in_range(self) -> Bool {
  0 <= @instructions <= max_instructions
    and 0 <= @waited <= max_waited + max_latency
    and 0 <= @baseline_waited <= max_waited + max_latency
}

pub spec fn Time.has_reached(self, earlier: Time) -> Bool {
  earlier.instructions <= @instructions
    and earlier.waited <= @waited
    and earlier.baseline_waited <= @baseline_waited
}
