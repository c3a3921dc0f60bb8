// Decides whether a load's miss starts an excursion. Each load in the code has its own Throttle.

pub type Patience = Int where it >= 1, "must be at least 1"

// After `patience` excursions in a row that found nothing useful, the next `pause` misses start
// none.
pub data Policy { patience: Patience, pause: Size }

// Excursions are numbered from 1. Whether one was useful only shows later, when a real load reads a
// line that it requested, so it counts as fruitless until then.
pub type Throttle {
  pub readonly excursions: Int = 0,
  excused: Int = 0,  // The latest excursion that was useful, or that a pause has paid for.
  pause_left: Size = 0,
} where 0 <= excused <= excursions

pub fn Throttle.new() -> Throttle { Throttle {} }

// Records a miss, and returns whether it starts an excursion.
pub fn Throttle.admit(edit self, policy: Policy) -> Bool {
  // A load is only held back in a pause, which only begins when its patience has run out.
  claim result or old @pause_left > 0 or old @excursions - old @excused >= policy.patience

  if @excursions - @excused >= policy.patience {
    @pause_left = policy.pause
    @excused = @excursions
  }

  if @pause_left > 0 {
    @pause_left -= 1
    return false
  }

  @excursions += 1
  true
}

// Records that a real load has read a line that this excursion requested.
pub fn Throttle.credit(edit self, excursion: Int) {
  require excursion <= @excursions

  @excused = max(@excused, excursion)
}

// This is never called. It proves that a load that has run out of patience sits out exactly the set
// number of misses, whichever of its excursions are credited meanwhile, and then starts another.
pub fn pause_is_exact(edit throttle: Throttle, policy: Policy, credited: [Int]) -> Bool {
  proved require throttle.excursions - throttle.excused >= policy.patience
  proved require credited.size == policy.pause
  claim result

  for passed, excursion in credited {
    invariant if passed == 0 {
      throttle == old throttle
    } else {
      throttle.pause_left == policy.pause - passed and throttle.excused == throttle.excursions
    }

    if throttle.admit(policy) { return false }
    throttle.credit(excursion)
  }

  throttle.admit(policy)
}
