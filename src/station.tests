import ./quality { Sample }
import ./script { Fault, FaultKind }
import ./units { Instrument }

const steady_day = """
  00:00 wind 270 20 gusts 32
  00:00 pressure 1000
  00:00 rain 12
  00:00 cloud 3000/6
  """

fn steady_station(lines: Str = "") -> Station {
  Station(script.parse("{steady_day}\n{lines}") catch e { panic("{e}") }, 1)
}

// Whether each good sample is the one that a sound sensor gave, if that one is good too.
fn is_untainted<T: Equal>(samples: [Sample<T>], sound: [Sample<T>]) -> Bool {
  for at, sample in samples {
    if sample is :good(_) and sound[at] is :good(_) and sample != sound[at] { return false }
  }

  true
}

test "no faulty reading is taken for a good one, however two faults overlap" {
  instrument: Instrument = each(:wind, :pressure, :cloud)
  first = Fault { kind: each(FaultKind.all), instrument, minutes: 1 }
  second = Fault { kind: each(FaultKind.all), instrument, minutes: 1 }
  delay = each(0..=16)

  var sound = steady_station(), broken = steady_station()
  for step in 0..60 {
    if step == 10 { broken.sensors.begin_fault(first) }
    if step == 10 + delay { broken.sensors.begin_fault(second) }
    _ = sound.tick()
    _ = broken.tick()
  }

  expect is_untainted(broken.anemometer.samples, sound.anemometer.samples)
  expect is_untainted(broken.barometer.samples, sound.barometer.samples)
  expect is_untainted(broken.ceilometer.samples, sound.ceilometer.samples)
}

test "sound sensors get no notes, though now and then a few readings match by chance" {
  var station = steady_station("00:01 wind 270 0\n23:59 wind 270 0"), chance_runs = 0
  while station.now < 72 * hour {
    for report in station.tick() { expect report.notes.is_empty() }
    if station.barometer.samples.last() == Sample<PressureReading>.rejected(:stuck) {
      chance_runs += 1
    }
  }

  expect chance_runs > 0
}
