// A second set of sensors, with the same noise as a station's. It shows a test the readings as they
// were before any check. It has the script's faults, but none that a caller begins on the station.
import ./quality { neighbors }
import ./script { Script }
import ./sensors { Readings, Sensors }
import ./station_time { Time, sample_interval }

pub data Twin {
  day: Frozen<Script>,
  sensors: Sensors,
  now: Time = 0,
  readings: List<Readings> = [],  // all that it has given, in order
}

pub fn Twin.sample(edit self) {
  for fault in @day.faults_starting_at(@now) { @sensors.begin_fault(fault) }
  @readings.push(@sensors.sample(@day.weather_at(@now)))
  @now += sample_interval
}

// The readings that a station has just judged. There are none for its first three samples.
pub fn Twin.just_judged(self) -> Readings? { @readings.get(@readings.size - 1 - neighbors) }
