import ./wind { at_least, known_peak }

// Every value is missing. Other modules' tests start from this too.
pub const blind = Observation {
  at: 0,
  wind: none,
  fastest: none,
  pressure: none,
  sky: none,
  rain_per_hour: none,
}

const stormy = Observation {
  at: 3600,
  wind: MeanWind { direction: :from(40), knots: 22 },
  fastest: known_peak(35),
  pressure: 990,
  sky: [Layer { base: 800, cover: 2 }, Layer { base: 12_000, cover: 5 }],
  rain_per_hour: 0,
}

test "an observation is one line of fields" {
  expect stormy.text()
    == "day=1 time=01:00:00 wind_dir=040 wind_kt=22 gust_kt=35 peak_kt=35 "
      + "pressure_hpa=990.0 sky=FEW008,BKN120 rain_mm_h=0.0"
}

test "what's missing is never written as zero, calm, clear or none" {
  expect Observation { ..blind, fastest: at_least(35) }.text()
    == "day=1 time=00:00:00 wind_dir=missing wind_kt=missing gust_kt=missing "
      + "peak_kt=missing pressure_hpa=missing sky=missing rain_mm_h=missing"
}

test "a gust needs both the mean and the peak" {
  expect Observation { ..stormy, wind: none }.text().contains("gust_kt=missing peak_kt=35")
  unsure = Observation { ..stormy, fastest: at_least(35) }
  expect unsure.text().contains("wind_kt=22 gust_kt=missing")
  expect Observation { ..stormy, fastest: known_peak(31) }.text()
    .contains("gust_kt=none peak_kt=31")
}

test "a calm and a variable wind are each written as that" {
  calm = Observation { ..stormy, wind: MeanWind { direction: :calm, knots: 0 } }
  expect calm.text().contains(" wind_dir=calm wind_kt=0 ")
  variable = Observation { ..stormy, wind: MeanWind { direction: :variable, knots: 8 } }
  expect variable.text().contains(" wind_dir=variable wind_kt=8 ")
}

test "each eighth of cover has its code" {
  expect List.filled_by(8, i => "{cover_code(i + 1)}").join(" ")
    == "FEW FEW SCT SCT BKN BKN BKN OVC"
}
