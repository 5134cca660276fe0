// What the station makes of the weather at one time, and how that's written. A value that's none is
// missing.
import ./pressure { ReportedPressure }
import ./sky { Layer }
import ./station_time { Time }
import ./units { Millimeters, Oktas }
import ./wind { Direction, FastestWind, MeanWind }

pub data Observation {
  at: Time,
  wind: MeanWind?,
  fastest: FastestWind?,
  pressure: ReportedPressure?,
  sky: List<Layer>?,
  rain_per_hour: Millimeters?,
}

// The fastest wind is only reported if it's known to be the peak.
pub fn Observation.peak_knots(self) -> Int? {
  claim result
    == if @fastest is some(fastest) and fastest.is_peak { some(fastest.knots) } else { none }

  fastest = try @fastest
  if fastest.is_peak { fastest.knots } else { none }
}

// Every measured value is written through this, so none can fall back to a zero.
pub fn field(name: Str, value: Text?) -> Text { "{name}={value else "missing"}" }

pub fn Observation.text(self) -> Text {
  fields = [
    station_time.text(@at),
    field("wind_dir", @wind.map(mean => direction_text(mean.direction))),
    field("wind_kt", @wind.map(mean => "{mean.knots}")),
    field("gust_kt", @gust_text()),
    field("peak_kt", @peak_knots().map(peak => "{peak}")),
    field("pressure_hpa", @pressure.map(mean => mean.text())),
    field("sky", @sky.map(layers => sky_text(layers))),
    field("rain_mm_h", @rain_per_hour.map(rate => rate.text())),
  ]
  fields.join(" ")
}

pub fn direction_text(direction: Direction) -> Text {
  match direction {
    :from(degrees) => degrees.zero_pad(3)
    :variable => "variable"
    :calm => "calm"
  }
}

fn Observation.gust_text(self) -> Text? {
  peak = try @peak_knots()
  if wind.is_gust(peak, try @wind) { "{peak}" } else { "none" }
}

table cover_code(cover: Oktas) -> Str {
  1..=2 => "FEW"
  3..=4 => "SCT"
  5..=7 => "BKN"
  else  => "OVC"
}

fn sky_text(layers: [Layer]) -> Text {
  if layers.is_empty() { return "clear" }
  layers.map(layer => "{cover_code(layer.cover)}{(layer.base / 100).zero_pad(3)}").join(",")
}
