import ./script { FaultKind }

const wet = Weather {
  wind: Breeze { from: 270, mean: 20, peak: 35 },
  pressure: 1000,
  rain_per_hour: 12,
  decks: [Deck { base: 3000, cover: 8 }],
}

fn Sensors.run(edit self, minutes: Size) -> List<Readings> {
  var all = List<Readings>()
  for _ in 0..minutes * samples_per_minute { all.push(@sample(wet)) }
  all
}

fn faulty(kind: FaultKind, instrument: Instrument) -> Sensors {
  var sensors = Sensors(1)
  sensors.begin_fault(Fault { kind, instrument, minutes: 10 })
  sensors
}

test "working sensors read near the scripted weather" (seed: Int) {
  var sensors = Sensors(seed)
  all = sensors.run(10)
  for readings in all {
    expect readings.wind is some(wind) and 258 <= wind.from <= 282 and 18 <= wind.speed <= 35
    expect readings.pressure is some(reading) and 999.88 <= reading.pressure <= 1000.12
    expect readings.echo is some(:hit(height)) and 2880 <= height <= 3120
  }

  expect all.filter_map(readings => readings.tips).sum() == 10
}

test "ice stops the cups until it melts, which a heater does in five minutes" {
  is_heated = each(false, true)
  var sensors = faulty(:ice, :wind)
  sensors.set_heater(:wind, is_heated)
  stopped = sensors.run(20).count(readings => readings.wind?.speed == 0)
  expect stopped == if is_heated { 60 } else { 120 }
  expect not sensors.is_iced(:wind)
}

test "icing again restarts the heater's five minutes, and never shortens the ice" {
  is_heated = each(false, true)
  var sensors = faulty(:ice, :wind)
  sensors.set_heater(:wind, is_heated)
  _ = sensors.run(3)
  sensors.begin_fault(Fault { kind: :ice, instrument: :wind, minutes: 1 })
  stopped = sensors.run(20).count(readings => readings.wind?.speed == 0)
  expect stopped == if is_heated { 60 } else { 84 }
}

test "only every third sample is wild, even if the spikes are begun again at each one" {
  var sensors = Sensors(1)
  for at in 0..12 {
    sensors.begin_fault(Fault { kind: :spikes, instrument: :wind, minutes: 1 })
    expect sensors.sample(wet).wind is some(wind) and (wind.speed > 35) == (at % 3 == 0)
  }
}

test "the bucket tips through an outage, but not under ice" {
  var dead = faulty(:outage, :rain), iced = faulty(:ice, :rain)
  expect dead.run(10).all(readings => readings.tips is none) and dead.sample(wet).tips == 10
  expect iced.run(10).all(readings => readings.tips is none) and iced.sample(wet).tips == 0
}

test "a fault changes only its own instrument's readings" {
  instrument = each(Instrument.all)
  var sound = Sensors(1), broken = faulty(each(FaultKind.all), instrument)
  expected = sound.run(20)
  actual = broken.run(20)
  expect (actual.map(r => r.wind) != expected.map(r => r.wind)) == (instrument is :wind)
  expect (actual.map(r => r.pressure) != expected.map(r => r.pressure)) == (instrument is :pressure)
  expect (actual.map(r => r.tips) != expected.map(r => r.tips)) == (instrument is :rain)
  expect (actual.map(r => r.echo) != expected.map(r => r.echo)) == (instrument is :cloud)
}
