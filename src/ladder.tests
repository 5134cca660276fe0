import ./observation { blind }
import ./wind { MeanWind, at_least, known_peak }

// Holds the peak for some minutes, and says in which of them the standing changed, and how.
fn Ladder.hold(edit self, peak_knots: Int?, minutes: Int) -> Text {
  fastest = peak_knots.map(known_peak)
  var changes = List<Text>()
  for minute in 1..=minutes {
    change = @update(Observation { ..blind, fastest }) else continue
    changes.push("{minute} {change} {@standing.map(level => "{level}") else "none"}")
  }

  changes.join(", ")
}

test "there's one change, however many levels are passed" {
  var gusts = Ladder(:strong_gusts)
  expect gusts.hold(50, 20) == "1 began 50"
  expect gusts.hold(99, 20) == "1 worsened 80"
  expect gusts.hold(42, 20) == "10 eased 35"
  expect gusts.hold(80, 20) == "1 worsened 80"
  expect gusts.hold(29, 20) == "10 ended none"
}

test "each level counts its own clear minutes, even under a worse one" {
  var gusts = Ladder(:strong_gusts)
  expect gusts.hold(65, 1) == "1 began 65"
  expect gusts.hold(50, 3) == "" and gusts.hold(40, 3) == ""
  expect gusts.hold(20, 20) == "4 eased 50, 7 eased 35, 10 ended none"
}

test "a missing value starts every level's ten minutes again" {
  var gusts = Ladder(:strong_gusts)
  expect gusts.hold(65, 1) == "1 began 65"
  expect gusts.hold(20, 9) == "" and gusts.hold(none, 1) == ""
  expect gusts.hold(20, 20) == "10 ended none"
}

fn Ladder.set(edit self, values: [Level]) {
  @set_levels(Levels { condition: @levels.condition, values })
}

test "removing the level that it stands at is a reset, wherever it then stands" {
  (values, peak, expected): (List<Level>, Int, Text) = each(
    ([35, 55], 55, "1 reset 55"),
    ([35, 60], 55, "1 reset 35"),
    ([60], 55, "1 reset none"),
    ([35, 40], 34, "1 reset 35"),
    ([40], 34, "1 reset none"),
  )
  var gusts = Ladder(:strong_gusts)
  expect gusts.hold(55, 1) == "1 began 50"
  gusts.set(values)
  expect gusts.hold(none, each(0, 1, 30)) == ""
  expect gusts.standing == 50 and gusts.hold(peak, 20) == expected
}

test "a removed level that's back before the value is carries on, even under a worse one" {
  var gusts = Ladder(:strong_gusts)
  expect gusts.hold(50, 1) == "1 began 50" and gusts.hold(20, 9) == ""
  gusts.set([80])
  expect gusts.hold(none, 1) == ""
  gusts.set([35])
  expect gusts.hold(20, 20) == "1 reset 35, 10 ended none"
}

test "without a peak, a gust may reach a new level, but only a worse one moves the standing" {
  var gusts = Ladder(:strong_gusts)
  expect gusts.hold(50, 1) == "1 began 50"
  gusts.set([40, 60])
  expect gusts.update(Observation { ..blind, fastest: at_least(45) }) is none
    and gusts.standing == 50
  expect gusts.update(Observation { ..blind, fastest: at_least(60) }) == :reset
    and gusts.standing == 60
}

test "a removed level of high wind waits for the mean, and not for the peak" {
  gale = Observation { ..blind, wind: MeanWind { direction: :variable, knots: 40 } }
  var winds = Ladder(:high_wind)
  expect winds.update(gale) == :began
  winds.set([60])
  expect winds.update(Observation { ..blind, fastest: known_peak(20) }) is none
  expect winds.update(Observation { ..blind, wind: MeanWind { direction: :calm, knots: 0 } })
    == :reset
}

test "a level that's removed in its tenth clear minute is reset, and doesn't ease" {
  var gusts = Ladder(:strong_gusts)
  expect gusts.hold(50, 1) == "1 began 50" and gusts.hold(40, 9) == ""
  gusts.set([35])
  expect gusts.hold(40, 20) == "1 reset 35"
}

test "a kept level keeps its count, and one that missed a check starts out of force" {
  var gusts = Ladder(:strong_gusts)
  expect gusts.hold(50, 1) == "1 began 50" and gusts.hold(32, 4) == ""
  gusts.set([50])
  expect gusts.hold(32, 1) == ""
  gusts.set([35, 50])
  expect gusts.hold(32, 20) == "5 ended none"
}
