// The counts that are kept both for each load and for each row of the table of lookups.

pub data Tally {
  // These are about meeting a load provisionally, whichever load started the excursion.
  requested: Int = 0,
  useful: Int = 0,
  impossible: Int = 0,

  paused: Int = 0,  // Real misses that started no excursion.
}

// Names a field of a Tally, so that one function or one claim can serve them all.
pub type Counter = requested | useful | impossible | paused

pub inline fn Tally.get(self, counter: Counter) -> edit Int {
  match counter {
    :requested => @requested
    :useful => @useful
    :impossible => @impossible
    :paused => @paused
  }
}

// Any request that no real load has read is wasted, whether its line was evicted or is still there.
pub fn Tally.wasted(self) -> Int {
  claim @useful + result == @requested

  @requested - @useful
}

pub spec fn Tally.is_in_range(self) -> Bool {
  0 <= @useful <= @requested and 0 <= @impossible and 0 <= @paused
}
