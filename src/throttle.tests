// Each m in the history is a miss, and a digit credits that excursion. In the result, an E is a
// miss that started an excursion, and a period is one that didn't.
fn replay(patience: Patience, pause: Size, history: Str) -> Text {
  var throttle = Throttle.new(), shown = ""
  for event in history.bytes {
    if event.to_digit(10) is some(excursion) {
      throttle.credit(excursion)
    } else {
      shown.add(if throttle.admit(Policy { patience, pause }) { "E" } else { "." })
    }
  }

  shown
}

test "a fruitless load pauses for the set number of misses, and then tries again" {
  expect replay(2, 3, "mmmmmmmmmmm") == "EE...EE...E"
  expect replay(1, 1, "mmmm") == "E.E."
}

test "a pause of no misses never holds a load back" { expect replay(1, 0, "mmmm") == "EEEE" }

test "a useful excursion starts the count again" {
  expect replay(2, 3, "m1m2m3m4m") == "EEEEE"
  expect replay(2, 3, "mm2mmm") == "EEEE."
}

test "an older excursion's use doesn't excuse the later ones" {
  expect replay(2, 3, "mm1m1m") == "EEE."
  expect replay(2, 3, "mm21mmm") == "EEEE."
}

test "a late use doesn't cut a pause short" { expect replay(2, 3, "mmm2mmm") == "EE...E" }
