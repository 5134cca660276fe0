// The conditions that call for a special report, and when a level of each is reached or clear.
import ./alarm { Zone, zone_of }
import ./observation { Observation }
import ./pressure { ReportedPressure }
import ./sky { Layer }
import ./units { Millimeters }

// A threshold, in its condition's own unit: knots, feet, millimeters an hour or hectopascals.
pub type Level = Int where 2 <= it <= 10_000

pub table Condition | defaults: [Level] | least: Level | most: Level | step: u8 {
  high_wind         | [25, 34, 48, 64]  | 10           | 200         | 1
  strong_gusts      | [35, 50, 65, 80]  | 20           | 200         | 1
  low_ceiling       | [1000, 500, 200]  | 200          | 10_000      | 100
  heavy_rain        | [8, 20, 50]       | 2            | 500         | 1
  low_pressure      | [990, 970, 950]   | 300          | 1100        | 1
}

const max_levels = 6

// One condition's levels, mildest first.
pub data Levels { condition: Condition, values: List<Level> } where condition.allows(values)

pub fn Condition.allows(self, levels: [Level]) -> Bool {
  1 <= levels.size <= max_levels
    and levels.all(level => @least <= level <= @most and level % @step == 0)
    and every at in 1..levels.size { @is_worse(levels[at], levels[at - 1]) }
}

pub fn Condition.is_worse(self, level: Level, than: Level) -> Bool {
  match self {
    :high_wind | :strong_gusts | :heavy_rain => level > than
    :low_ceiling | :low_pressure => level < than
  }
}

// Whether a report would say `missing` for the value that a condition is about.
pub spec fn is_missing(condition: Condition, seen: Observation) -> Bool {
  match condition {
    :high_wind => seen.wind is none
    :strong_gusts => seen.peak_knots() is none
    :low_ceiling => seen.sky is none
    :heavy_rain => seen.rain_per_hour is none
    :low_pressure => seen.pressure is none
  }
}

// Whether the value that the condition is about is known.
pub fn Condition.has_value(self, seen: Observation) -> Bool {
  claim result == not is_missing(self, seen)

  match self {
    :high_wind => seen.wind is not none
    :strong_gusts => seen.peak_knots() is not none
    :low_ceiling => seen.sky is not none
    :heavy_rain => seen.rain_per_hour is not none
    :low_pressure => seen.pressure is not none
  }
}

pub fn Condition.zone(self, level: Level, seen: Observation) -> Zone {
  match self {
    :high_wind => high_wind_zone(level, seen)
    :strong_gusts => gusts_zone(level, seen)
    :low_ceiling => ceiling_zone(level, seen.sky else return :missing)
    :heavy_rain => {
      rate = Millimeters.units(10 * level)
      zone_of(seen.rain_per_hour, begins_at: rate, clear_below: rate.div(2, :up))
    }
    :low_pressure => {
      mean = seen.pressure else return :missing
      low = ReportedPressure.units(10 * level)
      if mean <= low { :beyond } else if mean > low + 1 { :clear } else { :near }
    }
  }
}

// To reach a level is to reach every milder one, and to be clear of it is to be clear of any worse.
pub proof fn zones_nest(condition: Condition, mild: Level, worse: Level, seen: Observation) {
  require not condition.is_worse(mild, worse)

  claim if condition.zone(worse, seen) is :beyond { condition.zone(mild, seen) is :beyond }
  claim if condition.zone(mild, seen) is :clear { condition.zone(worse, seen) is :clear }
}

// A whole number is under this exactly when it's under that percentage of the level, unrounded.
fn margin(level: Level, percent: u8) -> Int { (level * percent).ceil_div(100) }

// Gusts can carry the mean right across its margin, so it's only clear once they've dropped too.
fn high_wind_zone(level: Level, seen: Observation) -> Zone {
  claim if result is :clear { seen.peak_knots() is some(peak) and 100 * peak < 140 * level }

  zone = zone_of(seen.wind?.knots, begins_at: level, clear_below: margin(level, 80))
  if zone is not :clear { return zone }
  peak = seen.peak_knots() else return :missing
  if peak < margin(level, 140) { :clear } else { :near }
}

// One good sample shows that a gust came, but it takes a known peak to show that none did.
fn gusts_zone(level: Level, seen: Observation) -> Zone {
  fastest = seen.fastest else return :missing
  zone = zone_of(fastest.knots, begins_at: level, clear_below: margin(level, 85))
  if fastest.is_peak or zone is :beyond { zone } else { :missing }
}

// A ceiling can hover in its cover as well as in its height, so both have a margin.
fn ceiling_zone(level: Level, layers: [Layer]) -> Zone {
  if sky.ceiling(layers) is some(base) and base < level { return :beyond }
  scattered = sky.lowest_base(layers, min_cover: 3) else return :clear
  if scattered < margin(level, 120) { :near } else { :clear }
}
