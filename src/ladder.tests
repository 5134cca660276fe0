const blind = Observation {
  at: 0,
  wind: none,
  peak_knots: none,
  pressure: none,
  sky: none,
  rain_per_hour: none,
}

// Holds the peak for some minutes, and says in which of them the standing changed, and how.
fn Ladder.hold(edit self, peak_knots: Int?, minutes: Int) -> Text {
  var changes = List<Text>()
  for minute in 1..=minutes {
    change = @update(Observation { ..blind, peak_knots }) else continue
    changes.push("{minute} {change} {@standing.map(level => "{level}") else "none"}")
  }

  changes.join(", ")
}

test "there's one change, however many levels are passed" {
  var gusts = Ladder(:strong_gusts)
  expect gusts.hold(50, 20) == "1 began 50"
  expect gusts.hold(99, 20) == "1 worsened 80"
  expect gusts.hold(42, 20) == "10 eased 35"
  expect gusts.hold(80, 20) == "1 worsened 80"
  expect gusts.hold(29, 20) == "10 ended none"
}

test "each level counts its own clear minutes, even under a worse one" {
  var gusts = Ladder(:strong_gusts)
  expect gusts.hold(65, 1) == "1 began 65"
  expect gusts.hold(50, 3) == "" and gusts.hold(40, 3) == ""
  expect gusts.hold(20, 20) == "4 eased 50, 7 eased 35, 10 ended none"
}

test "a missing value starts every level's ten minutes again" {
  var gusts = Ladder(:strong_gusts)
  expect gusts.hold(65, 1) == "1 began 65"
  expect gusts.hold(20, 9) == "" and gusts.hold(none, 1) == ""
  expect gusts.hold(20, 20) == "10 ended none"
}
