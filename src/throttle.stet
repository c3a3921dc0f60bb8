// Decides whether a load's miss starts an excursion. Each load in the code has its own Throttle.

pub type Patience = Int where it >= 1, "must be at least 1"

// After `patience` excursions in a row that found nothing useful, the next `pause` misses start
// none.
pub data Policy { patience: Patience, pause: Size }

// Excursions are numbered from 1. Whether one was useful only shows later, when a real load reads a
// line that it requested, so it counts as fruitless until then.
pub type Throttle {
  pub readonly excursions: Int = 0,
  excused: Int = 0,  // The latest excursion that was useful, or that a pause has paid for.
  pause_left: Size = 0,
} where 0 <= excused <= excursions

pub fn Throttle.new() -> Throttle { Throttle {} }

// Records a miss, and returns whether it starts an excursion.
pub fn Throttle.admit(edit self, policy: Policy) -> Bool {
  if @excursions - @excused >= policy.patience {
    @pause_left = policy.pause
    @excused = @excursions
  }

  if @pause_left > 0 {
    @pause_left -= 1
    return false
  }

  @excursions += 1
  true
}

// Records that a real load has read a line that this excursion requested.
pub fn Throttle.credit(edit self, excursion: Int) {
  require excursion <= @excursions

  @excused = max(@excused, excursion)
}
