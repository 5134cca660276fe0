// The station itself: it samples its sensors, checks what they say, and issues reports.
part station_rules

import ./conditions { Condition, Level, Levels }
import ./hour_peak { PeakFinder, Timed, is_peak_of }
import ./ladder { Change, is_updated }
import ./logbook { Logbook, Note, Remark }
import ./observation { Observation }
import ./pressure { PressureReading }
import ./quality { Channel, Raw, finding, new_channel, verdict_delay }
import ./rain { Gauge, Period, Tips }
import ./report { Kind, Report, explains_gap, is_explained, told_changes, told_levels }
import ./script { Fault, Script }
import ./sensors { Readings, Sensors }
import ./sky { Echo }
import ./specials { Reason, Watch, changes_in }
import ./station_time { Minutes, Time, hour, minute, sample_interval }
import ./units { Instrument }
import ./wind { WindReading }
import ./windows { Flaw, Sample, good_count }

pub type Station {
  pub readonly now: Time = 0,
  script: Frozen<Script>,
  pub readonly sensors: Sensors,
  in_maintenance: [Bool; 4] = [false; 4],
  anemometer: Channel<WindReading> = new_channel(),
  pub readonly peak_finder: PeakFinder = PeakFinder(),
  barometer: Channel<PressureReading> = new_channel(),
  ceilometer: Channel<Echo> = new_channel(),
  pub readonly gauge: Gauge = Gauge(),
  pub readonly watch: Watch = Watch(),
  logbook: Logbook = Logbook(),
}
  // Only its switch begins or ends maintenance, and nothing is ever struck from the logbook.
  claim every method except [set_maintenance] { @in_maintenance == old @in_maintenance }
  claim every method { (old @logbook.entries).is_prefix_of(@logbook.entries) }

  // Only the desk changes the levels.
  claim every method except [set_levels] {
    every condition: Condition {
      @watch.ladder(condition).levels == (old @watch).ladder(condition).levels
        and @watch.ladder(condition).has_kept_defaults
          == (old @watch).ladder(condition).has_kept_defaults
    }
  }

pub fn Station.new(take day: Script, seed: Int) -> Station {
  Station { script: Frozen.of(day), sensors: Sensors(seed) }
}

// Lets one sampling interval pass, and returns the reports that are then due. A sample that's taken
// on the hour covers the seconds before it, so it belongs to the period that ends there.
// station_rules.stet spells out each rule that's named here.
pub fn Station.tick(edit self) -> List<Report> {
  claim @now == old @now + sample_interval

  // Samples.
  claim Sensors.sample.calls.size == 1
  claim any Sensors.sample(_, _) returned readings {
    checks_each_reading(old self, readings, self)
      and judges_the_rain(old self, readings.tips, self)
      and counts_every_tip(old self, readings.tips, self)
  }

  // All reports.
  claim are_due(result, @now)
  claim every report in result { report.observation == @observe() }

  // Notes.
  claim logs_maintenance(old self, self)
  claim notes_the_past_hour(result, self)
  claim explains_missing_totals(old self, result, self)

  // The open hour, and the routine report that closes it.
  claim carries_the_open_hour(old self, self)
  claim every report in result {
    if report.kind is :routine(period, peak) {
      (any Gauge.close_period(_) returned closed { period == closed })
        and lists_tips_once(old self, period, self)
        and totals_only_a_sound_hour(old self, period, self)
        and is_peak_of(peak, hour_of_wind(old self, self))
    }
  }

  // Specials.
  claim if @now % 60 == 0 {
    checks_each_condition(old @watch, @observe(), result, @watch)
      and warns_of_gusts(@watch, @anemometer.samples)
      and keeps_high_wind_in_gusts(old @watch, @observe(), told_changes(result, :high_wind))
  } else {
    identical(@watch, old @watch)
  }

  claim tells_every_standing(old @watch, result, @watch)

  @take_samples()

  // The claim about an hour's total rests on this, and is slow to prove without it.
  prove @gauge.was_silent or @sensors.unread_tips == 0
  var reports = List<Report>()
  if @now % minute != 0 { return reports }

  seen = @observe()
  reasons = @watch.update(seen)
  spec found = reasons
  proof wind_rules_follow(old @watch, @anemometer.samples, seen, reasons, @watch)
  if not reasons.is_empty() {
    kind = Kind.special(reasons, @watch.standings())
    reports.push(Report { kind, observation: seen, notes: @notes() })
  }

  if @now % hour == 0 {
    kind = Kind.routine(@gauge.close_period(), @peak_finder.close_hour())
    reports.push(Report { kind, observation: seen, notes: @notes() })
  }

  // The claims about specials rest on this, and are slow to prove without it.
  prove every condition: Condition {
    told_changes(reports, condition) == changes_in(found, condition)
  }

  reports
}

fn Station.take_samples(edit self) {
  claim identical(@watch, old @watch)

  // Every rain sample that's rejected is noted at once.
  claim if @is_rain_rejected() { @has_noted_gap(@now - 1) }

  for fault in @script.faults_starting_at(@now) { @sensors.begin_fault(fault) }
  readings = @sensors.sample(@script.weather_at(@now))
  @now += sample_interval
  @anemometer.add(@raw(:wind, readings.wind))
  @barometer.add(@raw(:pressure, readings.pressure))
  @ceilometer.add(@raw(:cloud, readings.echo))
  @gauge.add(@raw(:rain, readings.tips))

  wind_verdict = @anemometer.samples.last() else panic("it has just judged one")
  @peak_finder.add(wind_verdict, @now - verdict_delay)

  @note_sample(:wind, readings.wind is none, finding(@anemometer.samples))
  @note_sample(:pressure, readings.pressure is none, finding(@barometer.samples))
  @note_sample(:cloud, readings.echo is none, finding(@ceilometer.samples))
  @note_sample(:rain, readings.tips is none, finding(@gauge.samples))
}

fn Station.raw<T>(self, instrument: Instrument, take reading: T?) -> Raw<T> {
  Raw { reading, is_in_maintenance: @is_in_maintenance(instrument) }
}

// The remark that a flaw calls for. A verdict may come a few samples late, so it's only used for
// what the station can't know at once.
fn remark_on(flaw: Flaw) -> Remark? {
  match flaw {
    :stuck => :stuck
    :spike => :spike
    :held_over => :silent  // The silence itself may have been noted in the hour before.
    :before_start | :silent | :maintenance => none
  }
}

fn Station.note_sample(edit self, instrument: Instrument, is_silent: Bool, flaw: Flaw?) {
  claim identical(self, Station { ..old self, logbook: @logbook })
  claim every other: Instrument {
    @service_times(other)
      == (old self).service_times(other)
        + if other == instrument and @is_in_maintenance(other) { [@now] } else { [] }
  }

  if @is_in_maintenance(instrument) { @logbook.note(instrument, :maintenance, @now) }
  if @sensors.is_heated(instrument) { @logbook.note(instrument, :heater, @now) }
  if is_silent { @logbook.note(instrument, :silent, @now) }
  if flaw is some(found) and remark_on(found) is some(remark) {
    @logbook.note(instrument, remark, @now)
  }
}

pub fn Station.is_in_maintenance(self, instrument: Instrument) -> Bool {
  @in_maintenance[Int(instrument)]
}

pub fn Station.set_maintenance(edit self, instrument: Instrument, is_on: Bool) {
  claim every other: Instrument {
    @is_in_maintenance(other)
      == if other == instrument { is_on } else { (old self).is_in_maintenance(other) }
  }

  // Maintenance is logged even if it ends before the next sample.
  claim if is_on {
    @service_times(instrument).last() is some(at) and at == @now + 5
  }

  @in_maintenance[Int(instrument)] = is_on
  if is_on { @note_switch(instrument, :maintenance) }
}

pub fn Station.set_heater(edit self, instrument: Instrument, is_on: Bool) {
  @sensors.set_heater(instrument, is_on)
  if is_on { @note_switch(instrument, :heater) }
}

// A switch may be off again before the next sample, so it's noted as it's thrown. It counts as part
// of that sample, since any report for the present time has already been issued.
fn Station.note_switch(edit self, instrument: Instrument, remark: Remark) {
  @logbook.note(instrument, remark, @now + sample_interval)
}

pub fn Station.ice(edit self, instrument: Instrument, minutes: Minutes) {
  @sensors.begin_fault(Fault { kind: :ice, instrument, minutes })
}

pub fn Station.set_levels(edit self, take levels: Levels) { @watch.set_levels(levels) }

pub fn Station.notes(self) -> List<Note> { @logbook.recent(@now) }

pub fn Station.observe(self) -> Observation {
  // A value is missing exactly when too few of its own instrument's samples are good.
  claim (result.wind is none) == (good_count(@anemometer.samples, 24) < 18)
  claim (result.peak_knots() is none) == (good_count(@anemometer.samples, 120) < 90)
  claim (result.pressure is none) == (good_count(@barometer.samples, 24) < 18)
  claim (result.sky is none) == (good_count(@ceilometer.samples, 120) < 90)
  claim (result.rain_per_hour is none) == (good_count(@gauge.samples, 120) < 114)

  // Each is just what those samples give.
  claim result.at == @now
  claim result.wind == wind.mean_wind(@anemometer.samples)
  claim result.fastest == wind.fastest_wind(@anemometer.samples)
  claim result.pressure == pressure.mean_pressure(@barometer.samples)
  claim result.sky == sky.layers(@ceilometer.samples)
  claim result.rain_per_hour == rain.rate_per_hour(@gauge.samples)

  Observation {
    at: @now,
    wind: wind.mean_wind(@anemometer.samples),
    fastest: wind.fastest_wind(@anemometer.samples),
    pressure: pressure.mean_pressure(@barometer.samples),
    sky: sky.layers(@ceilometer.samples),
    rain_per_hour: rain.rate_per_hour(@gauge.samples),
  }
}
