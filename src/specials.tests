import ./observation { blind }
import ./wind { known_peak }

test "conditions that begin in the same minute share a report" {
  var watch = Watch()
  storm = Observation { ..blind, fastest: known_peak(50), pressure: 980 }
  expect watch.update(storm) == [
    Reason { condition: :strong_gusts, change: :began },
    Reason { condition: :low_pressure, change: :began },
  ]
  expect watch.update(storm).is_empty()
  expect watch.standings() == [
    Standing { condition: :strong_gusts, level: 50 },
    Standing { condition: :low_pressure, level: 990 },
  ]
}
