// Finds each hour's fastest wind sample, without keeping the hour's samples.
import ./station_time { Time, samples_per_hour }
import ./wind { Direction, WindReading, direction_from, whole_knots }
import ./windows { Sample, is_enough, is_nearest }

pub data HourPeak { knots: Int, direction: Direction, at: Time }

// Something from the anemometer, and when it was taken. Before the start, that's below zero.
pub data Timed<T> { value: T, at: Int }

// Of two equally fast readings, the later counts as the faster.
fn outranks(one: Timed<WindReading>, other: Timed<WindReading>) -> Bool {
  if one.value.speed == other.value.speed {
    one.at > other.at
  } else {
    one.value.speed > other.value.speed
  }
}

// Whether this is the reading of a good sample, with none faster and no later one as fast.
spec fn is_fastest(reading: WindReading, at: Int, samples: [Timed<Sample<WindReading>>]) -> Bool {
  samples.has(Timed { value: Sample.good(reading), at }) and every timed in samples {
    if timed.value is :good(other) {
      other.speed < reading.speed or (other.speed == reading.speed and timed.at <= at)
    }
  }
}

// The rule for an hour's peak. It's missing if under 540 samples are good, and otherwise its speed,
// direction and time are all those of the fastest.
pub spec fn is_peak_of(hour_peak: HourPeak?, samples: [Timed<Sample<WindReading>>]) -> Bool {
  has_enough = samples.count(timed => timed.value is :good(_)) >= 540
  peak = hour_peak else return not has_enough
  has_enough and any timed in samples {
    timed.value is :good(reading)
      and timed.at == peak.at
      and is_fastest(reading, peak.at, samples)
      and is_nearest(peak.knots, reading.speed.units, 10)
      and match peak.direction {
        :from(degrees) => peak.knots != 0 and 1 <= degrees <= 360 and degrees % 360 == reading.from
        :calm => peak.knots == 0
        :variable => false
      }
  }
}

// What's known of the open hour's samples.
pub type PeakFinder {
  good_count: Size = 0,
  fastest: Timed<WindReading>? = none,
  pub readonly samples: ProofOnly<List<Timed<Sample<WindReading>>>> = proof_only([]),
}
  claim @good_count == @samples.count(timed => timed.value is :good(_))
  claim if @fastest is some(fastest) {
    is_fastest(fastest.value, fastest.at, @samples)
  } else {
    @good_count == 0
  }

pub fn PeakFinder.new() -> PeakFinder { PeakFinder {} }

// Adds a sample to the open hour. Those from before the station started are never good.
pub fn PeakFinder.add(edit self, sample: Sample<WindReading>, taken_at: Int) {
  claim @samples == old @samples + [Timed { value: sample, at: taken_at }]

  @samples = proof_only(@samples + [Timed { value: sample, at: taken_at }])
  :good(reading) = sample else return
  @good_count += 1
  timed = Timed { value: reading, at: taken_at }
  if @fastest is not some(fastest) or outranks(timed, fastest) { @fastest = timed }
}

// Ends the open hour, and begins the next. The peak is none if too few samples were good.
pub fn PeakFinder.close_hour(edit self) -> HourPeak? {
  claim is_peak_of(result, old @samples)
  claim @samples.is_empty()

  closed = replace(edit self, PeakFinder())
  if not is_enough(closed.good_count, samples_per_hour) { return none }
  fastest = closed.fastest else panic("there are enough readings")
  knots = whole_knots(fastest.value.speed)
  direction = if knots == 0 { :calm } else { direction_from(fastest.value.from) }
  HourPeak { knots, direction, at: fastest.at }
}
