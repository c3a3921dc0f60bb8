// A theorem about pauses. Nothing here runs. It's an ordinary function only because a `proof fn`
// can't make a call that edits its argument.
part of throttle

// A load that has run out of patience sits out exactly the set number of misses, whichever of its
// excursions are credited meanwhile, and then starts another.
pub fn pause_is_exact(edit throttle: Throttle, policy: Policy, credited: [Int]) -> Bool {
  proved require throttle.excursions - throttle.excused >= policy.patience
  proved require credited.size == policy.pause
  claim result

  for passed, excursion in credited {
    invariant if passed == 0 {
      throttle == old throttle
    } else {
      throttle.pause_left == policy.pause - passed and throttle.excused == throttle.excursions
    }

    if throttle.admit(policy) { return false }
    throttle.credit(excursion)
  }

  throttle.admit(policy)
}
