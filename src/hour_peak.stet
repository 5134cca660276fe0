// Finds each hour's fastest wind sample, without keeping the hour's samples.
import ./quality { Sample, is_enough }
import ./station_time { Time, samples_per_hour }
import ./wind { Direction, WindReading, direction_from, whole_knots }

pub data HourPeak { knots: Int, direction: Direction, at: Time }

data TimedReading { reading: WindReading, at: Time }

// What's known of the open hour's good samples.
pub type PeakFinder { good_count: Size = 0, fastest: TimedReading? = none }

pub fn PeakFinder.new() -> PeakFinder { PeakFinder {} }

// Adds the hour's next sample. Those from before the station started have a time below zero, and
// are never good.
pub fn PeakFinder.add(edit self, sample: Sample<WindReading>, taken_at: Int) {
  :good(reading) = sample else return
  @good_count += 1
  if @fastest is some(fastest) and fastest.reading.speed > reading.speed { return }
  @fastest = TimedReading { reading, at: taken_at }
}

// Ends the open hour, and begins the next. The peak is none if too few samples were good.
pub fn PeakFinder.close_hour(edit self) -> HourPeak? {
  closed = replace(edit self, PeakFinder())
  if not is_enough(closed.good_count, samples_per_hour) { return none }
  fastest = closed.fastest else panic("there are enough readings")
  knots = whole_knots(fastest.reading.speed)
  direction = if knots == 0 { :calm } else { direction_from(fastest.reading.from) }
  HourPeak { knots, direction, at: fastest.at }
}
