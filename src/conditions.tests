import ./pressure { ReportedPressure }
import ./wind { MeanWind }

const blind = Observation {
  at: 0,
  wind: none,
  peak_knots: none,
  pressure: none,
  sky: none,
  rain_per_hour: none,
}

const edges: List<Zone> = [:clear, :near, :near, :beyond]

test "each threshold and each margin is where README.md says" {
  winds = [19, 20, 24, 25].map(knots => MeanWind { direction: :variable, knots })
  breezes = winds.map(wind => Observation { ..blind, wind, peak_knots: 34 })
  expect breezes.map(seen => Condition.high_wind.zone(seen)) == edges

  peaks = [29, 30, 34, 35].map(peak_knots => Observation { ..blind, peak_knots })
  expect peaks.map(seen => Condition.strong_gusts.zone(seen)) == edges

  rates: List<Millimeters> = [3.9, 4, 7.9, 8]
  rains = rates.map(rain_per_hour => Observation { ..blind, rain_per_hour })
  expect rains.map(seen => Condition.heavy_rain.zone(seen)) == edges

  pressures: List<ReportedPressure> = [991.1, 991, 990.1, 990]
  lows = pressures.map(pressure => Observation { ..blind, pressure })
  expect lows.map(seen => Condition.low_pressure.zone(seen)) == edges

  expect [1200, 1100, 1000, 900].map(base => ceiling_zone([Layer { base, cover: 8 }])) == edges
  expect [2, 3, 4, 5].map(cover => ceiling_zone([Layer { base: 500, cover }])) == edges
  expect ceiling_zone([]) == :clear
}

test "high wind begins whatever the peak is, but is only clear with a peak under 35 knots" {
  peaks: List<Int?> = [34, 35, none]
  (knots, expected): (Int, List<Zone>) =
    each((19, [:clear, :near, :missing]), (25, [:beyond, :beyond, :beyond]))
  wind = MeanWind { direction: :variable, knots }
  gusty = peaks.map(peak_knots => Observation { ..blind, wind, peak_knots })
  expect gusty.map(seen => Condition.high_wind.zone(seen)) == expected
  expect Condition.high_wind.zone(Observation { ..blind, peak_knots: 10 }) == :missing
}

test "a missing value is neither beyond a threshold nor clear of it" {
  expect each(Condition.all).zone(blind) == :missing
}
