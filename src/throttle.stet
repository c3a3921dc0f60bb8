// Decides whether a load's miss starts an excursion. Each load in the code has its own Throttle.
part proofs/throttle

pub type Patience = Int where it >= 1, "must be at least 1"

// After `patience` excursions in a row that found nothing useful, the next `pause` misses start
// none.
pub data Policy { patience: Patience, pause: Size }

// Excursions are numbered from 1. Whether one was useful only shows later, when a real load reads a
// line that it requested, so it counts as fruitless until then.
pub type Throttle {
  pub readonly excursions: Int = 0,
  excused: Int = 0,  // The latest excursion that was useful, or that a pause has paid for.
  pause_left: Size = 0,
} where 0 <= excused <= excursions

pub fn Throttle.new() -> Throttle {
  claim result.is_fresh()

  Throttle {}
}

// Records a miss, and returns whether it starts an excursion.
pub fn Throttle.admit(edit self, policy: Policy) -> Bool {
  // A load is held back just if it's in a pause, which only begins when its patience has run out.
  claim result == not (old self).is_paused(policy)
  claim @excursions == old @excursions + Int(result)

  // An excursion leaves no pause behind it, so only a loss of patience can hold the next miss back.
  claim if result { @pause_left == 0 }

  // Each excursion adds to the fruitless ones, and a pause gives the load its full patience again.
  claim @fruitless()
    == Int(result)
      + if (old self).fruitless() >= policy.patience { 0 } else { (old self).fruitless() }

  if @excursions - @excused >= policy.patience {
    @pause_left = policy.pause
    @excused = @excursions
  }

  if @pause_left > 0 {
    @pause_left -= 1
    return false
  }

  @excursions += 1
  true
}

// Records that a real load has read a line that this excursion requested.
pub fn Throttle.credit(edit self, excursion: Int) {
  require excursion <= @excursions

  // Only the excursions after this one are still fruitless, and a pause goes on.
  claim @fruitless() == min((old self).fruitless(), @excursions - excursion)
  claim @excursions == old @excursions and @pause_left == old @pause_left

  @excused = max(@excused, excursion)
}

// How many of the latest excursions in a row have found nothing useful since the last pause.
spec fn Throttle.fruitless(self) -> Int { @excursions - @excused }

// Whether the load has its full patience, and no pause to sit out.
pub spec fn Throttle.is_fresh(self) -> Bool { @fruitless() == 0 and @pause_left == 0 }

// Whether the next miss is part of a pause.
pub spec fn Throttle.is_paused(self, policy: Policy) -> Bool {
  if @fruitless() >= policy.patience { policy.pause > 0 } else { @pause_left > 0 }
}

// These two let a claim say what one call of `admit` or `credit` leaves.
pub spec fn Throttle.after_miss(self, policy: Policy) -> Throttle {
  var next = self
  _ = next.admit(policy)
  next
}

pub spec fn Throttle.after_credit(self, excursion: Int) -> Throttle {
  var next = self
  next.credit(excursion)
  next
}
