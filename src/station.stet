// The station itself: it samples its sensors, checks what they say, and issues reports.
import ./observation { Observation }
import ./pressure { PressureReading }
import ./quality { Channel, Raw, good_count, new_channel }
import ./rain { Gauge }
import ./report { Report }
import ./script { Script }
import ./sensors { Sensors }
import ./sky { Echo }
import ./specials { Watch }
import ./station_time { Time, hour, minute, sample_interval }
import ./wind { WindReading }

pub type Station {
  pub readonly now: Time = 0,
  script: Frozen<Script>,
  sensors: Sensors,
  anemometer: Channel<WindReading> = new_channel(),
  barometer: Channel<PressureReading> = new_channel(),
  ceilometer: Channel<Echo> = new_channel(),
  gauge: Gauge = Gauge(),
  pub readonly watch: Watch = Watch(),
}

pub fn Station.new(take day: Script, seed: Int) -> Station {
  Station { script: Frozen.of(day), sensors: Sensors(seed) }
}

// Lets one sampling interval pass, and returns the reports that are then due. A sample that's taken
// on the hour covers the seconds before it, so it belongs to the period that ends there.
pub fn Station.tick(edit self) -> List<Report> {
  claim @now == old @now + sample_interval

  // A rain period ends on each hour and at no other time, and goes into one routine report.
  claim result.count(report => report.kind is :routine(_)) == if @now % 3600 == 0 { 1 } else { 0 }
  claim if @now % 3600 != 0 { @gauge.closed == old @gauge.closed }
  claim every report in result {
    if report.kind is :routine(period) { @gauge.closed == old @gauge.closed + [period.tips] }
  }

  @take_samples()
  var reports = List<Report>()
  if @now % minute != 0 { return reports }

  seen = @observe()
  reasons = @watch.update(seen)
  if not reasons.is_empty() {
    reports.push(Report { kind: :special(reasons), observation: seen })
  }

  if @now % hour == 0 {
    reports.push(Report { kind: :routine(@gauge.close_period()), observation: seen })
  }

  reports
}

fn Station.take_samples(edit self) {
  for fault in @script.faults_starting_at(@now) { @sensors.begin_fault(fault) }
  readings = @sensors.sample(@script.weather_at(@now))
  @now += sample_interval
  @anemometer.add(Raw { reading: readings.wind })
  @barometer.add(Raw { reading: readings.pressure })
  @ceilometer.add(Raw { reading: readings.echo })
  @gauge.add(Raw { reading: readings.tips })
}

pub fn Station.observe(self) -> Observation {
  // A value is missing exactly when too few of its own instrument's samples are good.
  claim (result.wind is none) == (good_count(@anemometer.samples, 24) < 18)
  claim (result.peak_knots is none) == (good_count(@anemometer.samples, 120) < 90)
  claim (result.pressure is none) == (good_count(@barometer.samples, 24) < 18)
  claim (result.sky is none) == (good_count(@ceilometer.samples, 120) < 90)
  claim (result.rain_per_hour is none) == (good_count(@gauge.samples, 120) < 114)

  Observation {
    at: @now,
    wind: wind.mean_wind(@anemometer.samples),
    peak_knots: wind.peak_knots(@anemometer.samples),
    pressure: pressure.mean_pressure(@barometer.samples),
    sky: sky.layers(@ceilometer.samples),
    rain_per_hour: rain.rate_per_hour(@gauge.samples),
  }
}
