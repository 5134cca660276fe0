// The simulated hardware, which turns scripted weather into noisy readings. The station isn't told
// of its faults, and has to find them from the readings.
import random
import ./pressure { PressureReading }
import ./rain { Tips, tip_size }
import ./script { Breeze, Deck, Fault, Weather }
import ./sky { Echo }
import ./station_time { samples_per_hour, samples_per_minute }
import ./units { Bearing, Hectopascals, Instrument, Knots, Millimeters, bearing }
import ./wind { WindReading }

pub data Readings { wind: WindReading?, pressure: PressureReading?, tips: Tips?, echo: Echo? }

// A heater clears any ice once it has run for this many samples.
const heating_to_thaw = 5 * samples_per_minute

// A spiking instrument gives one wild sample in this many.
const spike_interval = 3

// What is wrong with one instrument. Each count is of the samples that are left.
type Health {
  ice: Size = 0,
  spikes: Size = 0,
  outage: Size = 0,
  heating_needed: Size = 0,
  is_heated: Bool = false,
}

type Behavior = working | iced | wild | dead

// Returns how the instrument behaves for one sample, and lets that sample's time pass.
fn Health.next(edit self) -> Behavior {
  is_wild = @spikes > 0 and @spikes % spike_interval == 0
  behavior: Behavior = if @outage > 0 {
    :dead
  } else if @ice > 0 {
    :iced
  } else if is_wild {
    :wild
  } else {
    :working
  }

  if @outage > 0 { @outage -= 1 }
  if @spikes > 0 { @spikes -= 1 }
  if @ice > 0 { @ice -= 1 }
  if @is_heated and @heating_needed > 0 { @heating_needed -= 1 }
  if @heating_needed == 0 { @ice = 0 }
  behavior
}

// Each sample makes the same draws from `noise` whatever is wrong, so that a fault on one
// instrument never changes what another reads.
pub type Sensors {
  noise: random.Rng,
  health: [Health; 4] = [Health {}; 4],

  // The readings that ice would freeze.
  vane: Bearing = 0,
  sealed_pressure: Hectopascals = 1013.25,

  // The sum of the hourly rates at each sample, which keeps the water exact.
  bucket: Millimeters = 0,
  pub readonly unread_tips: Tips = 0,
}

pub fn Sensors.new(seed: Int) -> Sensors { Sensors { noise: random.new(seed) } }

// A fault never shortens one that's already under way.
pub fn Sensors.begin_fault(edit self, fault: Fault) {
  edit health = @health[Int(fault.instrument)]
  samples = fault.minutes * samples_per_minute
  match fault.kind {
    :ice => {
      health.ice = max(health.ice, samples)
      health.heating_needed = heating_to_thaw
    }
    // This keeps the beat of spikes that are under way, or wild samples could come together.
    :spikes => health.spikes = max(health.spikes, samples + health.spikes % spike_interval)
    :outage => health.outage = max(health.outage, samples)
  }
}

pub fn Sensors.set_heater(edit self, instrument: Instrument, is_on: Bool) {
  @health[Int(instrument)].is_heated = is_on
}

pub fn Sensors.is_heated(self, instrument: Instrument) -> Bool {
  @health[Int(instrument)].is_heated
}

pub fn Sensors.is_iced(self, instrument: Instrument) -> Bool { @health[Int(instrument)].ice > 0 }

pub fn Sensors.sample(edit self, weather: Weather) -> Readings {
  // A gauge that answers holds no tip back.
  claim if result.tips is not none { @unread_tips == 0 }

  Readings {
    wind: @sample_wind(weather.wind),
    pressure: @sample_pressure(weather.pressure),
    tips: @sample_rain(weather.rain_per_hour),
    echo: @sample_cloud(weather.decks),
  }
}

fn Sensors.behavior_of(edit self, instrument: Instrument) -> Behavior {
  @health[Int(instrument)].next()
}

// Returns a number from -size to size.
fn Sensors.jitter(edit self, size: Int) -> Int { @noise.between(-size, size) }

// This takes a wild sample over the 250 knots that make a spike, even in a calm. The strongest wind
// that a script can ask for stays under them, at 220 with its noise.
const wind_spike: Knots = 300

// Ice stops the cups and freezes the vane, which looks much like a calm.
fn Sensors.sample_wind(edit self, breeze: Breeze) -> WindReading? {
  from = bearing(breeze.from + @jitter(12))
  steady = breeze.mean + Knots.units(@jitter(breeze.mean.units / 10))
  gust = breeze.peak - Knots.units(@noise.between(0, breeze.peak.units / 10))
  speed = if @noise.below(2 * samples_per_minute) == 0 { gust } else { steady }

  behavior = @behavior_of(:wind)
  if behavior is not :iced { @vane = from }
  match behavior {
    :working => WindReading { from, speed }
    :iced => WindReading { from: @vane, speed: 0 }
    :wild => WindReading { from, speed: speed + wind_spike }
    :dead => none
  }
}

// Ice seals the barometer's port.
fn Sensors.sample_pressure(edit self, actual: Hectopascals) -> PressureReading? {
  pressure = actual + Hectopascals.units(@jitter(12))
  behavior = @behavior_of(:pressure)
  if behavior is not :iced { @sealed_pressure = pressure }
  match behavior {
    :working | :iced => PressureReading { pressure: @sealed_pressure }
    :wild => PressureReading { pressure: pressure - 25 }
    :dead => none
  }
}

const full_bucket: Millimeters = tip_size * samples_per_hour

// Ice plugs the funnel, so the rain is lost and the gauge gives no reading. In an outage the bucket
// goes on tipping, and the gauge keeps the count until it can answer.
fn Sensors.sample_rain(edit self, per_hour: Millimeters) -> Tips? {
  if not @is_iced(:rain) { @bucket += per_hour }
  while @bucket >= full_bucket {
    @bucket -= full_bucket
    @unread_tips += 1
  }

  match @behavior_of(:rain) {
    :working => replace(edit @unread_tips, 0)
    :wild => replace(edit @unread_tips, 0) + 20
    :iced | :dead => none
  }
}

// The beam stops at the first deck that it meets. Ice on the window echoes at a height of zero.
fn Sensors.sample_cloud(edit self, decks: [Deck]) -> Echo? {
  var echo = Echo.nothing
  for deck in decks {
    if @noise.below(8) < deck.cover {
      echo = :hit(deck.base + @jitter(20 + deck.base / 30))
      break
    }
  }

  match @behavior_of(:cloud) {
    :working => echo
    :iced => :hit(0)
    :wild => :hit(65_535)
    :dead => none
  }
}
