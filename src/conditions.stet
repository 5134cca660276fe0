// The conditions that call for a special report, and their thresholds.
import ./alarm { Zone, zone_of }
import ./observation { Observation }
import ./sky { Layer }
import ./units { Millimeters }

pub type Condition = high_wind | strong_gusts | low_ceiling | heavy_rain | low_pressure

pub fn Condition.zone(self, seen: Observation) -> Zone {
  match self {
    :high_wind => high_wind_zone(seen)
    :strong_gusts => zone_of(seen.peak_knots, begins_at: 35, clear_below: 30)
    :low_ceiling => ceiling_zone(seen.sky else return :missing)
    :heavy_rain => zone_of<Millimeters>(seen.rain_per_hour, begins_at: 8, clear_below: 4)
    :low_pressure => {
      pressure = seen.pressure else return :missing
      if pressure <= 990 { :beyond } else if pressure > 991 { :clear } else { :near }
    }
  }
}

// Gusts can carry the mean right across its margin, so it's only clear once they've dropped too.
fn high_wind_zone(seen: Observation) -> Zone {
  zone = zone_of(seen.wind?.knots, begins_at: 25, clear_below: 20)
  if zone is not :clear { return zone }
  peak = seen.peak_knots else return :missing
  if peak < 35 { :clear } else { :near }
}

// A ceiling can hover in its cover as well as in its height, so both have a margin.
fn ceiling_zone(layers: [Layer]) -> Zone {
  if sky.ceiling(layers) is some(base) and base < 1000 { return :beyond }
  if sky.lowest_base(layers, min_cover: 3) is some(base) and base < 1200 { :near } else { :clear }
}
