import ./windows { Flaw }

pub fn blowing(from: Bearing, speed: Knots, count: Size = 1) -> List<Sample<WindReading>> {
  List.filled(count, Sample.good(WindReading { from, speed }))
}

pub fn rejected(flaw: Flaw, count: Size) -> List<Sample<WindReading>> {
  List.filled(count, Sample<WindReading>.rejected(flaw))
}

pub fn known_peak(knots: Int) -> FastestWind { FastestWind { knots, is_peak: true } }

// The fastest of too few good samples.
pub fn at_least(knots: Int) -> FastestWind { FastestWind { knots, is_peak: false } }

test "winds on either side of north average to north" {
  expect mean_wind(blowing(350, 10, 12) + blowing(10, 13, 12))
    == MeanWind { direction: :from(360), knots: 12 }
}

test "the mean of two directions is halfway round the shorter arc, all round the compass" {
  for middle in 1..=360 {
    for spread in 0..60 {
      expect mean_direction([bearing(middle - spread), bearing(middle + spread)]) == :from(middle)
    }
  }
}

type Offset = Int where 0 <= it <= 90

test "a mean direction lies within the arc that holds its samples" (
  start: Bearing,
  offsets: [Offset; 24],
) {
  :from(degrees) = mean_direction(offsets.map(offset => bearing(start + offset)))
    else panic("winds in one quarter have a direction")
  expect (offsets.min() else 0) <= bearing(degrees - start) <= (offsets.max() else 0)
}

test "two winds are variable once they're over 120 degrees apart, all round the compass" {
  for middle in 1..=360 {
    for spread in 61..=90 {
      expect mean_direction([bearing(middle - spread), bearing(middle + spread)]) == :variable
    }
  }
}

test "a wind that reverses is variable unless about three quarters of it is one way" {
  expect mean_wind(blowing(90, 8, 17) + blowing(270, 8, 5))?.direction == :from(90)
  expect mean_wind(blowing(90, 8, 17) + blowing(270, 8, 6))?.direction == :variable
}

type FromNorth = Int where -90 <= it <= 90
type Speed = Int where 1 <= it <= 200

test "winds from the northern half never average to the southern half" (
  winds: [(FromNorth, Speed); 24],
) {
  samples = winds.map(((turn, speed)) => Sample.good(WindReading {
    from: bearing(turn),
    speed: Knots.units(speed * 10),
  }))

  expect mean_wind(samples) is some(mean) and mean.direction is not :from(91..=269) | :calm
}

test "opposite winds are variable, and still air is calm" {
  expect mean_wind(blowing(90, 8, 12) + blowing(270, 8, 12))
    == MeanWind { direction: :variable, knots: 8 }
  expect mean_wind(blowing(90, 0.4, 24)) == MeanWind { direction: :calm, knots: 0 }
  expect mean_wind(blowing(90, 0.5, 24)) == MeanWind { direction: :from(90), knots: 1 }
}

test "rejected samples don't drag the mean down, and too many make it missing" {
  expect mean_wind(blowing(90, 20, 18) + rejected(:stuck, 6))?.knots == 20
  expect mean_wind(blowing(90, 20, 100) + rejected(:stuck, 7)) is none
}

test "a peak is remembered for ten minutes, and is a gust at ten knots above the mean" {
  expect fastest_wind(blowing(90, 29.5, 1) + blowing(90, 20, 119)) == known_peak(30)
  expect fastest_wind(blowing(90, 29.5, 1) + blowing(90, 20, 120)) == known_peak(20)
  expect fastest_wind(blowing(90, 20, 89) + rejected(:stuck, 31)) == at_least(20)

  mean = MeanWind { direction: :from(90), knots: 20 }
  expect is_gust(30, mean) and not is_gust(29, mean)
}

test "a lone good sample is the fastest for ten minutes" {
  expect fastest_wind(blowing(90, 34.5, 1) + rejected(:stuck, 119)) == at_least(35)
  expect fastest_wind(blowing(90, 34.5, 1) + rejected(:stuck, 120)) is none
}
