// The station itself: it samples its sensors, checks what they say, and issues reports.
import ./conditions { Condition, Level, Levels, is_missing }
import ./hour_peak { PeakFinder, Timed, is_peak_of }
import ./ladder { Ladder, is_updated }
import ./logbook { Logbook, Note, Remark }
import ./observation { Observation }
import ./pressure { PressureReading }
import ./quality { Channel, Raw, finding, new_channel, verdict_delay }
import ./rain { Gauge }
import ./report { Kind, Report, explains_gap, is_explained, told_changes, told_levels }
import ./script { Fault, Script }
import ./sensors { Sensors }
import ./sky { Echo }
import ./specials { Watch, changes_in }
import ./station_time { Minutes, Time, hour, minute, sample_interval }
import ./units { Instrument }
import ./wind { WindReading }
import ./windows { Flaw, Sample, good_count }

pub type Station {
  pub readonly now: Time = 0,
  script: Frozen<Script>,
  pub readonly sensors: Sensors,
  in_maintenance: [Bool; 4] = [false; 4],
  anemometer: Channel<WindReading> = new_channel(),
  pub readonly peak_finder: PeakFinder = PeakFinder(),
  barometer: Channel<PressureReading> = new_channel(),
  ceilometer: Channel<Echo> = new_channel(),
  pub readonly gauge: Gauge = Gauge(),
  pub readonly watch: Watch = Watch(),
  logbook: Logbook = Logbook(),
}
  // Only its switch begins or ends maintenance, and nothing is ever struck from the logbook.
  claim every method except [set_maintenance] { @in_maintenance == old @in_maintenance }
  claim every method { (old @logbook.entries).is_prefix_of(@logbook.entries) }

  // Only the desk changes the levels.
  claim every method except [set_levels] {
    every condition: Condition {
      @watch.ladder(condition).levels == (old @watch).ladder(condition).levels
        and @watch.ladder(condition).has_kept_defaults
          == (old @watch).ladder(condition).has_kept_defaults
    }
  }

// The times of the samples for which the logbook has this instrument in maintenance.
spec fn Station.service_times(self, instrument: Instrument) -> [Time] {
  @logbook.entries
    .filter(entry => entry.note.instrument == instrument and entry.note.remark is :maintenance)
    .map(entry => entry.at)
}

// Whether the logbook says why the gauge had a gap, at some time after this.
spec fn Station.has_noted_gap(self, since: Int) -> Bool {
  any entry in @logbook.entries { explains_gap(entry.note) and entry.at > since }
}

// Whether any gap in the open hour's rain has a note from that same hour.
pub spec fn Station.is_gap_noted(self) -> Bool {
  if @gauge.has_gap { @has_noted_gap(@now - @now % 3600) }
}

// The latest wind sample to be judged, which was taken three samples ago.
spec fn Station.latest_wind(self) -> Timed<Sample<WindReading>> {
  Timed { value: @anemometer.samples.last() else :rejected(:before_start), at: @now - 15 }
}

pub fn Station.new(take day: Script, seed: Int) -> Station {
  Station { script: Frozen.of(day), sensors: Sensors(seed) }
}

spec fn adds_one<T: Equal>(
  after: [Raw<T>],
  before: [Raw<T>],
  reading: T?,
  is_in_maintenance: Bool,
) -> Bool {
  after == before + [Raw { reading, is_in_maintenance }]
}

// Whether every level that a good sample rounds to, or a worse one, is in force.
spec fn warns_of_gusts(gusts: Ladder, samples: [Sample<WindReading>]) -> Bool {
  every level in gusts.levels.values {
    if wind.reaches(samples, level) { gusts.standing is some(worst) and worst >= level }
  }
}

// Lets one sampling interval pass, and returns the reports that are then due. A sample that's taken
// on the hour covers the seconds before it, so it belongs to the period that ends there.
pub fn Station.tick(edit self) -> List<Report> {
  claim @now == old @now + sample_interval

  // Each instrument's checks get its one reading, which is marked if it was taken in maintenance.
  claim Sensors.sample.calls.size == 1
  claim any Sensors.sample(_, _) returned readings {
    adds_one(@anemometer.taken, old @anemometer.taken, readings.wind, @is_in_maintenance(:wind))
      and adds_one(
        @barometer.taken,
        old @barometer.taken,
        readings.pressure,
        @is_in_maintenance(:pressure),
      )
      and adds_one(
        @ceilometer.taken,
        old @ceilometer.taken,
        readings.echo,
        @is_in_maintenance(:cloud),
      )
  }

  // A rain sample is good exactly when the gauge's own reading meets the rule.
  claim any Sensors.sample(_, _) returned readings {
    if not @is_in_maintenance(:rain)
        and readings.tips is some(tips)
        and tips <= (if old @gauge.was_silent { 0 } else { 5 }) {
      @gauge.samples.last() == :good(tips)
    } else {
      @gauge.samples.last() is some(:rejected(_))
    }
  }

  claim any Sensors.sample(_, _) returned readings { @gauge.was_silent == (readings.tips is none) }

  claim if @is_in_maintenance(:rain) {
    @gauge.samples.last() is some(:rejected(_)) and @gauge.good_tips <= old @gauge.good_tips
  }

  // Maintenance is logged at each sample that it lasts for, and at no other. A report notes it
  // exactly if it was logged in the hour before.
  claim every instrument: Instrument {
    @service_times(instrument)
      == (old self).service_times(instrument)
        + if @is_in_maintenance(instrument) { [@now] } else { [] }
  }

  claim every report in result {
    every note: Note {
      report.notes.has(note) == @logbook.has_entry_after(note, @now - 3600)
    }
  }

  // The gauge is given every tip that's read.
  claim any Sensors.sample(_, _) returned readings {
    @gauge.tips.last_tip == old @gauge.tips.last_tip + (readings.tips else 0)
  }

  // A rain period ends on each hour and at no other time, and goes into one routine report.
  claim result.count(report => report.kind is :routine(_, _))
    == if @now % 3600 == 0 { 1 } else { 0 }
  claim if @now % 3600 != 0 { @gauge.closed == old @gauge.closed }
  claim every report in result {
    if report.kind is :routine(period, _) { @gauge.closed == old @gauge.closed + [period.tips] }
  }

  // That report has the period just as the gauge closed it, total and all.
  claim every report in result {
    if report.kind is :routine(period, _) {
      any Gauge.close_period(_) returned closed { period == closed }
    }
  }

  // One rejected sample leaves a gap for the rest of its hour, which then has no total.
  claim @gauge.has_gap
    == (@now % 3600 != 0 and (old @gauge.has_gap or @gauge.samples.last() is some(:rejected(_))))
  claim every report in result {
    if report.kind is :routine(period, _) {
      (period.total is none) == (old @gauge.has_gap or @gauge.samples.last() is some(:rejected(_)))
    }
  }

  // A gap is noted in its own hour, so a report that has no total says why.
  claim if old @now % 5 == 0 and (old self).is_gap_noted() {
    @is_gap_noted() and every report in result { is_explained(report) }
  }

  // An hour's total counts every one of its tips, and none is still waiting in the gauge.
  claim every report in result {
    if report.kind is :routine(period, _) and period.total is some(total) {
      total.units == 2 * (period.tips.last_tip - period.tips.tips_before)
        and @sensors.unread_tips == 0
    }
  }

  // The verdict on the wind sample of 15 seconds ago joins the open hour. On the hour, the routine
  // report has the peak of just those samples, and the next hour begins with none.
  claim @peak_finder.samples
    == if @now % 3600 == 0 { [] } else { old @peak_finder.samples + [@latest_wind()] }
  claim every report in result {
    if report.kind is :routine(_, peak) {
      is_peak_of(peak, old @peak_finder.samples + [@latest_wind()])
    }
  }

  // Every report has the observation of this moment. Each condition is checked against it on every
  // minute, the hour included, and a special report tells just what changed.
  claim every report in result { report.observation == @observe() }
  claim if @now % 60 != 0 { result.is_empty() and identical(@watch, old @watch) }
  claim every condition: Condition {
    if @now % 60 == 0 {
      is_updated(
        (old @watch).ladder(condition),
        @observe(),
        told_changes(result, condition),
        @watch.ladder(condition),
      )
    }
  }

  // A special gives the standing of every condition, and without a special none changes.
  claim every condition: Condition {
    standing = @watch.ladder(condition).standing
    match told_levels(result, condition) {
      [] => standing == (old @watch).ladder(condition).standing
      [told] => told == standing
      else => false
    }
  }

  // A condition only eases or ends after ten minutes that were clear of the level that it leaves,
  // and never because that level was removed.
  claim every condition: Condition {
    if told_changes(result, condition).any(change => change is :eased | :ended) {
      (old @watch).ladder(condition).standing is some(left)
        and @watch.ladder(condition).levels.values.has(left)
        and @watch.ladder(condition).was_clear(left, 10)
    }
  }

  // No measured gust goes without its warning, however many other samples were rejected.
  claim if @now % 60 == 0 {
    warns_of_gusts(@watch.ladder(:strong_gusts), @anemometer.samples)
  }

  // While a condition's value is missing, its warning is never lowered or taken down.
  claim every condition: Condition {
    if is_missing(condition, @observe()) and (old @watch).ladder(condition).standing is some(was) {
      @watch.ladder(condition).standing is some(level) and not condition.is_worse(was, level)
    }
  }

  // High wind only eases or ends when the peak is known, and is under 140% of the level it leaves.
  claim if told_changes(result, :high_wind).any(change => change is :eased | :ended) {
    (old @watch).ladder(:high_wind).standing is some(left)
      and @observe().peak_knots() is some(peak)
      and 100 * peak < 140 * left
  }

  // There's one special at most, which has a reason and comes before any routine report.
  claim every at, report in result {
    if report.kind is :special(reasons, _) { at == 0 and not reasons.is_empty() }
  }

  @take_samples()

  // The claim about an hour's total rests on this, and is slow to prove without it.
  prove @gauge.was_silent or @sensors.unread_tips == 0
  var reports = List<Report>()
  if @now % minute != 0 { return reports }

  seen = @observe()
  reasons = @watch.update(seen)

  // The claim about gusts rests on this.
  prove every level: Level {
    if wind.reaches(@anemometer.samples, level) {
      Condition.strong_gusts.zone(level, seen) is :beyond
    }
  }

  prove warns_of_gusts(@watch.ladder(:strong_gusts), @anemometer.samples)

  // The claim about high wind rests on this, and is slow to prove without it.
  prove if changes_in(reasons, :high_wind).any(change => change is :eased | :ended) {
    (old @watch).ladder(:high_wind).standing is some(left)
      and Condition.high_wind.zone(left, seen) is :clear
  }

  if not reasons.is_empty() {
    kind = Kind.special(reasons, @watch.standings())
    reports.push(Report { kind, observation: seen, notes: @notes() })
  }

  if @now % hour == 0 {
    kind = Kind.routine(@gauge.close_period(), @peak_finder.close_hour())
    reports.push(Report { kind, observation: seen, notes: @notes() })
  }

  reports
}

fn Station.take_samples(edit self) {
  // Every rain sample that's rejected is noted at once.
  claim if @gauge.samples.last() is some(:rejected(_)) { @has_noted_gap(@now - 1) }

  for fault in @script.faults_starting_at(@now) { @sensors.begin_fault(fault) }
  readings = @sensors.sample(@script.weather_at(@now))
  @now += sample_interval
  @anemometer.add(@raw(:wind, readings.wind))
  @barometer.add(@raw(:pressure, readings.pressure))
  @ceilometer.add(@raw(:cloud, readings.echo))
  @gauge.add(@raw(:rain, readings.tips))

  wind_verdict = @anemometer.samples.last() else panic("it has just judged one")
  @peak_finder.add(wind_verdict, @now - verdict_delay)

  @note_sample(:wind, readings.wind is none, finding(@anemometer.samples))
  @note_sample(:pressure, readings.pressure is none, finding(@barometer.samples))
  @note_sample(:cloud, readings.echo is none, finding(@ceilometer.samples))
  @note_sample(:rain, readings.tips is none, finding(@gauge.samples))
}

fn Station.raw<T>(self, instrument: Instrument, take reading: T?) -> Raw<T> {
  Raw { reading, is_in_maintenance: @is_in_maintenance(instrument) }
}

// The remark that a flaw calls for. A verdict may come a few samples late, so it's only used for
// what the station can't know at once.
fn remark_on(flaw: Flaw) -> Remark? {
  match flaw {
    :stuck => :stuck
    :spike => :spike
    :held_over => :silent  // The silence itself may have been noted in the hour before.
    :before_start | :silent | :maintenance => none
  }
}

fn Station.note_sample(edit self, instrument: Instrument, is_silent: Bool, flaw: Flaw?) {
  claim identical(self, Station { ..old self, logbook: @logbook })
  claim every other: Instrument {
    @service_times(other)
      == (old self).service_times(other)
        + if other == instrument and @is_in_maintenance(other) { [@now] } else { [] }
  }

  if @is_in_maintenance(instrument) { @logbook.note(instrument, :maintenance, @now) }
  if @sensors.is_heated(instrument) { @logbook.note(instrument, :heater, @now) }
  if is_silent { @logbook.note(instrument, :silent, @now) }
  if flaw is some(found) and remark_on(found) is some(remark) {
    @logbook.note(instrument, remark, @now)
  }
}

pub fn Station.is_in_maintenance(self, instrument: Instrument) -> Bool {
  @in_maintenance[Int(instrument)]
}

pub fn Station.set_maintenance(edit self, instrument: Instrument, is_on: Bool) {
  claim every other: Instrument {
    @is_in_maintenance(other)
      == if other == instrument { is_on } else { (old self).is_in_maintenance(other) }
  }

  // Maintenance is logged even if it ends before the next sample.
  claim if is_on {
    @service_times(instrument).last() is some(at) and at == @now + 5
  }

  @in_maintenance[Int(instrument)] = is_on
  if is_on { @note_switch(instrument, :maintenance) }
}

pub fn Station.set_heater(edit self, instrument: Instrument, is_on: Bool) {
  @sensors.set_heater(instrument, is_on)
  if is_on { @note_switch(instrument, :heater) }
}

// A switch may be off again before the next sample, so it's noted as it's thrown. It counts as part
// of that sample, since any report for the present time has already been issued.
fn Station.note_switch(edit self, instrument: Instrument, remark: Remark) {
  @logbook.note(instrument, remark, @now + sample_interval)
}

pub fn Station.ice(edit self, instrument: Instrument, minutes: Minutes) {
  @sensors.begin_fault(Fault { kind: :ice, instrument, minutes })
}

pub fn Station.set_levels(edit self, take levels: Levels) { @watch.set_levels(levels) }

pub fn Station.notes(self) -> List<Note> { @logbook.recent(@now) }

pub fn Station.observe(self) -> Observation {
  // A value is missing exactly when too few of its own instrument's samples are good.
  claim (result.wind is none) == (good_count(@anemometer.samples, 24) < 18)
  claim (result.peak_knots() is none) == (good_count(@anemometer.samples, 120) < 90)
  claim (result.pressure is none) == (good_count(@barometer.samples, 24) < 18)
  claim (result.sky is none) == (good_count(@ceilometer.samples, 120) < 90)
  claim (result.rain_per_hour is none) == (good_count(@gauge.samples, 120) < 114)

  // Each is just what those samples give.
  claim result.at == @now
  claim result.wind == wind.mean_wind(@anemometer.samples)
  claim result.fastest == wind.fastest_wind(@anemometer.samples)
  claim result.pressure == pressure.mean_pressure(@barometer.samples)
  claim result.sky == sky.layers(@ceilometer.samples)
  claim result.rain_per_hour == rain.rate_per_hour(@gauge.samples)

  Observation {
    at: @now,
    wind: wind.mean_wind(@anemometer.samples),
    fastest: wind.fastest_wind(@anemometer.samples),
    pressure: pressure.mean_pressure(@barometer.samples),
    sky: sky.layers(@ceilometer.samples),
    rain_per_hour: rain.rate_per_hour(@gauge.samples),
  }
}
