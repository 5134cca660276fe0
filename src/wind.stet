// Turns wind samples into a mean, a direction and a gust.
import ./quality { Raw, Reading, is_sound }
import ./units { Bearing, Knots, bearing }
import ./windows {
  Sample, good_count, good_ones, good_readings, is_enough, is_nearest, long_window, short_window,
}

pub data WindReading { from: Bearing, speed: Knots }

// The readings can't tell a lone gust from a spike, so only a speed that no wind reaches is one.
const max_speed: Knots = 250

pub WindReading is Reading {
  // Even in a calm the vane wanders, which is what tells a calm from frozen cups.
  fn should_flicker(self) -> Bool {
    claim result

    true
  }

  // Its neighbors have no say, or a real gust could be outvoted by spikes and silence.
  fn is_spike(self, _context: [Raw<WindReading>]) -> Bool {
    claim result == (@speed > 250)

    @speed > max_speed
  }
}

// No speed over 250 knots gets into a value. Any other does, whatever the speeds around it, if the
// anemometer is in service and its reading changes just before and after. So does the very first.
pub proof fn gusts_pass_and_spikes_do_not(ten: [Raw<WindReading>], reading: WindReading) {
  require ten.size == 10, ten[6].reading == reading

  claim if reading.speed > 250 { not is_sound(ten) }
  claim if reading.speed <= 250 and not ten[6].is_in_maintenance and every at in [5, 7] {
    ten[at].is_before_start or (ten[at].reading is some(other) and other != reading)
  } {
    is_sound(ten)
  }
}

// North is 360, as is the custom, so that a direction is never zero.
pub type Direction = from(degrees: Int) | variable | calm

pub fn direction_from(degrees: Bearing) -> Direction {
  :from(if degrees == 0 { 360 } else { degrees })
}

pub data MeanWind { direction: Direction, knots: Int }

// A peak counts as a gust if it's this many knots above the mean.
const gust_margin = 10

// The mean of the directions' unit vectors is 1 long in a steady wind, and 0 if they cancel out.
const min_steadiness = 0.5

// The mean wind of the last two minutes.
pub fn mean_wind(samples: [Sample<WindReading>]) -> MeanWind? {
  claim (result is none) == (good_count(samples, 24) < 18)

  // It's made from the good readings, and from all of them.
  spec good = good_ones(samples, 24)
  claim if result is some(mean) {
    is_nearest(mean.knots, good.sum(reading => reading.speed.units), 10 * good.size)
  }

  claim if result is some(mean) {
    mean.direction
      == if mean.knots == 0 { :calm } else { mean_direction(good.map(reading => reading.from)) }
  }

  readings = try good_readings(samples, short_window)
  knots = mean_knots(readings.sum(reading => reading.speed), readings.size)
  direction = if knots == 0 { :calm } else { mean_direction(readings.map(reading => reading.from)) }
  MeanWind { direction, knots }
}

fn mean_knots(total: Knots, count: Size) -> Int {
  require count > 0

  claim is_nearest(result, total.units, 10 * count)

  whole_knots(total.div(count, :down))
}

fn mean_direction(bearings: [Bearing]) -> Direction {
  var east = 0.0, north = 0.0
  for degrees in bearings {
    east += F64(degrees).to_radians().sin()
    north += F64(degrees).to_radians().cos()
  }

  if east.hypot(north) < min_steadiness * F64(bearings.size) { return :variable }
  angle = east.atan2(north).to_degrees().round().to_int() else panic("an angle is finite")
  direction_from(bearing(angle))
}

// Whether a good sample of the last ten minutes rounds to so many knots or more.
pub spec fn reaches(samples: [Sample<WindReading>], knots: Int) -> Bool {
  any reading in good_ones(samples, 120) { reading.speed.units + 5 >= 10 * knots }
}

// The fastest good sample of the last ten minutes. It's only the peak if enough samples are good,
// since the rest may hide a faster one.
pub data FastestWind { knots: Int, is_peak: Bool }

// This is none only if no sample is good.
pub fn fastest_wind(samples: [Sample<WindReading>]) -> FastestWind? {
  claim (result is some(fastest) and fastest.is_peak) == (good_count(samples, 120) >= 90)
  claim every knots: Int {
    if knots > 0 {
      reaches(samples, knots) == (result is some(fastest) and fastest.knots >= knots)
    }
  }

  // It's the speed of a good reading, and no good reading is faster.
  spec good = good_ones(samples, 120)
  claim if result is some(fastest) {
    any reading in good {
      is_nearest(fastest.knots, reading.speed.units, 10)
        and every other in good { other.speed <= reading.speed }
    }
  }

  readings = samples.last_items(long_window).filter_map(sample => sample.reading())
  fastest = try readings.max_by(reading => reading.speed.units)
  FastestWind { knots: whole_knots(fastest.speed), is_peak: is_enough(readings.size, long_window) }
}

pub fn is_gust(peak: Int, mean: MeanWind) -> Bool { peak >= mean.knots + gust_margin }

pub fn whole_knots(speed: Knots) -> Int { speed.to_int(:half_up) }
