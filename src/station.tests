import ./hour_peak { HourPeak }
import ./script { Fault, FaultKind }
import ./twin { Twin }
import ./units { Instrument }

const steady_day = """
  00:00 wind 270 20 gusts 32
  00:00 pressure 1000
  00:00 rain 12
  00:00 cloud 3000/6
  """

fn steady_station(lines: Str = "", seed: Int = 1) -> Station {
  Station(script.parse("{steady_day}\n{lines}") catch e { panic("{e}") }, seed)
}

// A twin of the sensors as they are now, with any faults that are under way.
fn Station.twin(self) -> Twin { Twin { day: @script, sensors: @sensors, now: @now } }

fn Station.tick_with(edit self, edit twin: Twin) -> List<Report> {
  twin.sample()
  @tick()
}

// Whether each good sample is the one that a sound sensor gave, if that one is good too.
fn is_untainted<T: Equal>(samples: [Sample<T>], sound: [Sample<T>]) -> Bool {
  for at, sample in samples {
    if sample is :good(_) and sound[at] is :good(_) and sample != sound[at] { return false }
  }

  true
}

test "no faulty reading is taken for a good one, however two faults overlap" {
  instrument: Instrument = each(:wind, :pressure, :cloud)
  first = Fault { kind: each(FaultKind.all), instrument, minutes: 1 }
  second = Fault { kind: each(FaultKind.all), instrument, minutes: 1 }
  delay = each(0..=16)

  var sound = steady_station(), broken = steady_station()
  for step in 0..60 {
    if step == 10 { broken.sensors.begin_fault(first) }
    if step == 10 + delay { broken.sensors.begin_fault(second) }
    _ = sound.tick()
    _ = broken.tick()
  }

  expect is_untainted(broken.anemometer.samples, sound.anemometer.samples)
  expect is_untainted(broken.barometer.samples, sound.barometer.samples)
  expect is_untainted(broken.ceilometer.samples, sound.ceilometer.samples)
}

test "no false pressure is good, whatever the pressure did under the ice and however that ends" {
  pressure = each(950, 975, 1000, 1024, 1025, 1026, 1050)
  lines = "00:01 pressure 1000\n00:02 pressure {pressure}\n23:59 pressure {pressure}"

  // The ice lasts until step 34. Near that, spikes begin, and an outage or maintenance may end.
  spikes_at = each(28..=37)
  cover: Flaw? = each(none, :silent, :maintenance)
  cover_at = if cover is none { 0 } else { each(18..=25) }

  var station = steady_station(lines), twin = station.twin()
  for step in 0..60 {
    if step == 10 { station.ice(:pressure, 2) }
    if step == spikes_at {
      station.sensors.begin_fault(Fault { kind: :spikes, instrument: :pressure, minutes: 1 })
    }

    if step == cover_at and cover == :silent {
      station.sensors.begin_fault(Fault { kind: :outage, instrument: :pressure, minutes: 1 })
    }

    station.set_maintenance(:pressure, cover == :maintenance and cover_at <= step < cover_at + 12)
    _ = station.tick_with(edit twin)
    if station.barometer.samples.last() is some(:good(reading)) {
      expect reading == twin.just_judged()?.pressure
    }
  }

  expect station.barometer.samples.last_items(6).all(sample => sample is :good(_))
}

test "sound sensors get no notes, though now and then a few readings match by chance" {
  var station = steady_station("00:01 wind 270 0\n23:59 wind 270 0"), chance_runs = 0
  while station.now < 72 * hour {
    for report in station.tick() { expect report.notes.is_empty() }
    if station.barometer.samples.last() == Sample<PressureReading>.rejected(:stuck) {
      chance_runs += 1
    }
  }

  expect chance_runs > 0
}

// Whether the good samples are just these readings, apart from any run of four that are alike.
fn keeps_all<T: Equal + Copy>(samples: [Sample<T>], readings: [T?]) -> Bool {
  for at, sample in samples[quality.neighbors..] {
    is_stuck = any start in max(at - 3, 0)..=at {
      readings[start..start + 4].all(other => other == readings[at])
    }

    if sample.reading() != (if is_stuck { none } else { readings[at] }) { return false }
  }

  true
}

test "from the very start, no sound reading is lost, and no iced one is good" (
  seed: Int,
  is_iced: Bool,
) {
  var station = Station(script.parse(steady_day.replace("3000/6", "3000/8")), seed)
  if is_iced {
    for instrument in Instrument.all { station.ice(instrument, 1) }
  }

  var twin = station.twin()
  while station.now < 2 * minute { _ = station.tick_with(edit twin) }
  expect keeps_all(station.anemometer.samples, twin.readings.map(each => each.wind))
  expect keeps_all(station.barometer.samples, twin.readings.map(each => each.pressure))
  expect keeps_all(station.ceilometer.samples, twin.readings.map(each => each.echo))
}

type Pause = Int where 0 <= it <= 400  // in samples
type FaultMinutes = Int where 1 <= it <= 30

type Action =
  | fault(FaultKind, Instrument, FaultMinutes)
  | heat(Instrument, Bool)
  | service(Instrument, Bool)

// What a data desk would keep for itself, to check the station's reports against.
type Desk {
  station: Station,
  last_tip: Int = 0,
  in_maintenance: Set<Instrument> = Set(),
  serviced_this_hour: Set<Instrument> = Set(),
  gauge_unsound_at: Int = -1,  // the time of its latest sample with a fault or in maintenance
}

fn Desk.act(edit self, action: Action) {
  match action {
    :fault(kind, instrument, minutes) =>
      @station.sensors.begin_fault(Fault { kind, instrument, minutes })
    :heat(instrument, is_on) => @station.set_heater(instrument, is_on)
    :service(instrument, is_on) => {
      @station.set_maintenance(instrument, is_on)
      if is_on {
        @in_maintenance.add(instrument)
        @serviced_this_hour.add(instrument)
      } else {
        @in_maintenance.swap_remove(instrument)
      }
    }
  }
}

fn Desk.tick(edit self) {
  @serviced_this_hour.add_all(@in_maintenance)

  // The twin gives the gauge's next reading, before any check. A sound one has one tip at most.
  var twin = @station.twin()
  reports = @station.tick_with(edit twin)
  tips = twin.readings[0].tips
  if @in_maintenance.has(:rain) or tips is not some(0 | 1) { @gauge_unsound_at = @station.now }
  for report in reports { @check(report) }

  // Whatever goes wrong, a value is either missing or close to the scripted weather.
  if @station.now % minute != 0 { return }
  seen = @station.observe()
  expect seen.wind is not some(mean) or 19 <= mean.knots <= 23
  expect seen.wind is not some(mean) or (mean.direction is :from(degrees) and 258 <= degrees <= 282)
  expect seen.peak_knots() is not some(peak) or 20 <= peak <= 32
  expect seen.pressure is not some(mean) or 999.9 <= mean <= 1000.1
  expect seen.sky is not some(layers) or layers.map(layer => layer.base) == [3000]
  expect seen.rain_per_hour is not some(rate) or 6 <= rate <= 13.2
}

fn Desk.check(edit self, report: Report) {
  noted =
    Set.of(report.notes.filter(note => note.remark is :maintenance).map(note => note.instrument))
  expect noted.has_all(@serviced_this_hour)
  :routine(period, hour_peak) = report.kind else return

  expect hour_peak is not some(peak) or 20 <= peak.knots <= 32
  expect noted == @serviced_this_hour and period.tips.tips_before == @last_tip

  // A silence just before the hour may or may not leave a tip held over, which spoils the total.
  hour_began_at = @station.now - hour
  if @gauge_unsound_at > hour_began_at { expect period.total is none }
  if @gauge_unsound_at < hour_began_at { expect period.total is not none }
  expect period.total is not some(total) or total == 12
  expect period.total is not none
    or report.notes.any(note => note.instrument is :rain and note.remark is not :heater | :stuck)
  @last_tip = period.tips.last_tip
  @serviced_this_hour = Set()
}

test "a real tip that falls in a chattering sample is rejected with it, and there's no total" {
  var desk = Desk { station: steady_station() }
  for _ in 0..2 { desk.tick() }
  desk.act(:fault(:spikes, :rain, 8))
  while desk.station.now < hour - sample_interval { desk.tick() }
  expect desk.station.tick().last()?.kind is some(:routine(period, _))
    and period.total is none
    and period.rejected_tips == 32 * 20 + 8
}

test "reports stay true to the weather, whatever callers and faults do" (
  steps: [(Action, Pause); 12],
) {
  var desk = Desk { station: steady_station() }
  for (action, pause) in steps {
    desk.act(action)
    for _ in 0..pause { desk.tick() }
  }

  // The last hour lets every outage end, so that the gauge gives up the tips that it held.
  end = desk.station.now.round_up(hour) + hour
  while desk.station.now < end { desk.tick() }

  // At 12 mm an hour the bucket tips once a minute. Only ice loses rain, and only spikes add tips.
  actions = steps.map(((action, _)) => action)
  if not actions.any(action => action is :fault(:ice, :rain, _)) {
    expect desk.last_tip >= end / minute
  }

  if not actions.any(action => action is :fault(:spikes, :rain, _)) {
    expect desk.last_tip <= end / minute
  }
}

test "a spike isn't taken for a gust, however strong the real gusts beside it are" {
  (mean, peak) =
    each((0, 0), (0, 90), (0, 200), (20, 75), (20, 110), (20, 200), (100, 200), (200, 200))
  wind = "wind 270 {mean} gusts {peak}"
  var station = steady_station("00:01 {wind}\n00:01 spikes wind 59\n23:59 {wind}")
  while station.now < hour {
    _ = station.tick()

    // The sensor's noise adds up to a tenth to the mean, and it's a gust of 32 knots at first.
    if station.anemometer.samples.last() is some(:good(reading)) {
      expect reading.speed.to_int(:down) <= max(max(peak, 32), mean + mean / 10)
    }
  }
}

type ScriptedTenths = Int where 0 <= it <= 2000  // of a knot

test "whatever the wind and the faults, no real reading is a spike, and no false one is good" (
  speeds: [ScriptedTenths; 2],
  faults: [FaultKind?; 12],
  seed: Int,
) {
  mean = units.Knots.units(min(speeds[0], speeds[1]))
  peak = units.Knots.units(max(speeds[0], speeds[1]))
  wind = "wind 270 {mean} gusts {peak}"
  weather = "00:01 {wind}\n23:59 {wind}\n"
  var lines = copy weather
  for at, fault in faults {
    if fault is some(kind) { lines.add("00:{10 + at} {kind} wind 1\n") }
  }

  // One twin has the station's faults too, and the other reads the real wind.
  var station = steady_station(lines, seed), faulty = station.twin()
  var sound = steady_station(weather, seed).twin()
  while station.now < hour {
    sound.sample()
    _ = station.tick_with(edit faulty)
    given = faulty.just_judged() else continue
    real = sound.just_judged()?.wind
    verdict = station.anemometer.samples.last() else panic("it has just judged one")
    if verdict is :good(reading) { expect reading == real }
    if verdict is :rejected(:spike) { expect given.wind != real }
  }
}

test "the highest deck and a gust 35 knots above the mean are reported, and aren't spikes" {
  wind = "wind 270 20 gusts 55"
  var station = steady_station("00:01 cloud 25000/8\n00:01 {wind}\n23:59 {wind}")
  while station.now < hour { _ = station.tick() }
  seen = station.observe()
  expect seen.sky is some([layer]) and 24_800 <= layer.base <= 25_200 and layer.cover == 8
  expect seen.peak_knots() is some(peak) and 50 <= peak <= 55
  expect station.notes().is_empty()
}

type MeanKnots = Int where 0 <= it <= 30
type GustKnots = Int where 0 <= it <= 20

test "neither wind condition eases or ends while the anemometer is still reading gusts" (
  spells: [(MeanKnots, GustKnots); 6],
) {
  (least_mean, least_gust) = each((0, 0), (0, 20), (0, 40), (20, 0), (40, 10))
  var lines = ""
  for at, (mean, gust) in spells {
    wind = "wind 270 {least_mean + mean} gusts {least_mean + mean + least_gust + gust}"
    lines.add("0{at}:01 {wind}\n0{at}:59 {wind}\n")
  }

  var station = steady_station(lines), twin = station.twin()
  while station.now < 6 * hour {
    stood_at = Map.of(station.watch.standings(), standing => (standing.condition, standing.level))
    for report in station.tick_with(edit twin) {
      :special(reasons, _) = report.kind else continue
      ended = reasons.filter(reason => reason.change is :ended).map(reason => reason.condition)

      // The last three haven't been judged yet.
      recent = twin.readings[..twin.readings.size - 3].last_items(120)
        .map(readings => readings.wind?.speed else panic("it's sound"))
      if ended.has(:strong_gusts) { expect recent.all(speed => speed < 30) }
      if ended.has(:high_wind) { expect recent.all(speed => speed < 35) }
      for reason in reasons.filter(reason => reason.change is :eased) {
        left = stood_at.get(reason.condition) else panic("it eased from no level")
        percent = if reason.condition is :high_wind { 140 } else { 85 }
        expect recent.all(speed => 100 * speed.to_int(:half_up) < percent * left)
      }
    }
  }
}

// A plain model of the hour's peak, from every good reading so far and when it was taken.
fn peak_before(end: Time, good: [(Time, WindReading)]) -> HourPeak? {
  in_hour = good.filter(((at, _)) => end - 3610 <= at <= end - 15)
  if in_hour.size < 540 { return none }
  (at, fastest) = try in_hour.max_by(((taken_at, reading)) => (reading.speed.units, taken_at))
  knots = (fastest.speed.units + 5) / 10
  HourPeak {
    knots,
    direction: if knots == 0 { :calm } else { :from((fastest.from + 359) % 360 + 1) },
    at,
  }
}

test "each hour's peak is the plain model's, whatever callers and faults do" (
  steps: [(Action, Pause); 12],
  seed: Int,
) {
  wind = "wind 355 {each("0", "0.5", "2", "20 gusts 60")}"
  var desk = Desk { station: steady_station("00:01 {wind}\n23:59 {wind}", seed) }

  // The twin reads the real wind, and its own clock says when each sample was taken.
  var twin = desk.station.twin(), good = List<(Time, WindReading)>()
  for step, (action, pause) in steps {
    desk.act(action)
    edit station = desk.station

    // After the last step, it goes on for two more hours.
    for _ in 0..if step == steps.size - 1 { pause + 1440 } else { pause } {
      reports = station.tick_with(edit twin)
      if station.anemometer.samples.last() is some(:good(_)) {
        good.push((twin.now - 15, twin.just_judged()?.wind else panic("it's sound")))
      }

      for report in reports {
        :routine(_, peak) = report.kind else continue
        expect peak == peak_before(station.now, good)
        if peak is some(highest) and report.observation.peak_knots() is some(recent) {
          expect highest.knots >= recent
        }
      }
    }
  }
}
