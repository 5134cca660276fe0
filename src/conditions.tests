import ./observation { blind }
import ./wind { FastestWind, MeanWind, at_least, known_peak }

const edges: List<Zone> = [:clear, :near, :near, :beyond]

test "each first level and its margin are where README.md says" {
  winds = [19, 20, 24, 25].map(knots => MeanWind { direction: :variable, knots })
  breezes = winds.map(wind => Observation { ..blind, wind, fastest: known_peak(34) })
  expect breezes.map(seen => Condition.high_wind.zone(25, seen)) == edges

  peaks = [29, 30, 34, 35].map(peak => Observation { ..blind, fastest: known_peak(peak) })
  expect peaks.map(seen => Condition.strong_gusts.zone(35, seen)) == edges

  rates: List<Millimeters> = [3.9, 4, 7.9, 8]
  rains = rates.map(rain_per_hour => Observation { ..blind, rain_per_hour })
  expect rains.map(seen => Condition.heavy_rain.zone(8, seen)) == edges

  pressures: List<ReportedPressure> = [991.1, 991, 990.1, 990]
  lows = pressures.map(pressure => Observation { ..blind, pressure })
  expect lows.map(seen => Condition.low_pressure.zone(990, seen)) == edges

  expect [1200, 1100, 1000, 900].map(base => ceiling_zone(1000, [Layer { base, cover: 8 }]))
    == edges
  expect [2, 3, 4, 5].map(cover => ceiling_zone(1000, [Layer { base: 500, cover }])) == edges
  expect ceiling_zone(1000, []) == :clear
}

test "another level has margins of its own, which aren't rounded" {
  // 80% of 34 is 27.2, and 140% is 47.6.
  winds = [27, 28, 33, 34].map(knots => MeanWind { direction: :variable, knots })
  breezes = winds.map(wind => Observation { ..blind, wind, fastest: known_peak(47) })
  expect breezes.map(seen => Condition.high_wind.zone(34, seen)) == edges
  expect Condition.high_wind.zone(34, Observation { ..breezes[0], fastest: known_peak(48) })
    == :near

  // 85% of 65 is 55.25, and 85% of 80 is just 68.
  (level, knots): (Level, List<Int>) = each((65, [55, 56, 64, 65]), (80, [67, 68, 79, 80]))
  peaks = knots.map(peak => Observation { ..blind, fastest: known_peak(peak) })
  expect peaks.map(seen => Condition.strong_gusts.zone(level, seen)) == edges

  rates: List<Millimeters> = [2.4, 2.5, 4.9, 5]
  rains = rates.map(rain_per_hour => Observation { ..blind, rain_per_hour })
  expect rains.map(seen => Condition.heavy_rain.zone(5, seen)) == edges

  pressures: List<ReportedPressure> = [951.1, 951, 950.1, 950]
  lows = pressures.map(pressure => Observation { ..blind, pressure })
  expect lows.map(seen => Condition.low_pressure.zone(950, seen)) == edges

  // 120% of 700 is 840.
  expect [900, 800, 700, 600].map(base => ceiling_zone(700, [Layer { base, cover: 8 }])) == edges
}

test "high wind begins whatever the peak is, but is only clear with a peak under 35 knots" {
  peaks: List<FastestWind?> = [known_peak(34), known_peak(35), at_least(34), none]
  (knots, expected): (Int, List<Zone>) =
    each((19, [:clear, :near, :missing, :missing]), (25, List.filled(4, Zone.beyond)))
  wind = MeanWind { direction: :variable, knots }
  gusty = peaks.map(fastest => Observation { ..blind, wind, fastest })
  expect gusty.map(seen => Condition.high_wind.zone(25, seen)) == expected
  expect Condition.high_wind.zone(25, Observation { ..blind, fastest: known_peak(10) }) == :missing
}

test "without a peak, one good sample reaches a level of gusts, but none is clear of it" {
  unsure = [0, 34, 35].map(knots => Observation { ..blind, fastest: at_least(knots) })
  expect unsure.map(seen => Condition.strong_gusts.zone(35, seen)) == [:missing, :missing, :beyond]
  expect Condition.high_wind.zone(25, unsure[2]) == :missing
}

test "a missing value is neither beyond a threshold nor clear of it" {
  expect each(Condition.all).zone(200, blind) == :missing
}
