// A plain model of the specials, written from README.md. It shares no rule with the station's code,
// and has to stay that way.
import ../quality { Raw }
import ../script
import ../sensors { Sensors }
import ../twin { Twin }
import ../wind { WindReading }
import ./caller { ask, begins_or_ends, field }

pub const default_levels: List<(Text, List<Int>)> = [
  ("high_wind", [25, 34, 48, 64]),
  ("strong_gusts", [35, 50, 65, 80]),
  ("low_ceiling", [1000, 500, 200]),
  ("heavy_rain", [8, 20, 50]),
  ("low_pressure", [990, 970, 950]),
]

// A twin of the station's anemometer, since no reply shows a gust while the peak is missing.
pub type WindLog {
  pub twin: Twin,
  pub is_in_maintenance: Bool = false,
  taken: List<Raw<WindReading>> = [],
}

fn WindLog.run_minute(edit self) {
  for _ in 0..12 {
    @twin.sample()
    reading = @twin.readings[@taken.size].wind
    @taken.push(Raw { reading, is_in_maintenance: @is_in_maintenance })
  }
}

// The fastest good sample of the last ten minutes that have been judged, by README.md's rule.
fn WindLog.fastest(self) -> Int? {
  var speeds = List<Int>()
  for at in max(@taken.size - 123, 0)..@taken.size - 3 {
    reading = @taken[at].reading else continue
    is_stuck = any start in max(at - 3, 0)..=at {
      @taken[start..start + 4].all(raw => raw.reading is none or raw.reading == reading)
    }

    if not is_stuck and not @taken[at].is_in_maintenance and reading.speed <= 250 {
      speeds.push((reading.speed.units + 5) / 10)
    }
  }

  speeds.max()
}

// Whether a minute reaches a level, and whether it's clear of it, by README.md's table. A missing
// value is neither, but any good wind sample can reach a level of gusts.
fn verdict(reply: Str, fastest: Int?, condition: Str, level: Int) -> (Bool, Bool) {
  limit = F64(level)
  sky = field(reply, "sky")
  layers = sky.split(',').filter_map(layer => (layer[..3], 100 * try layer[3..].to_int()))
  has_low_peak = field(reply, "peak_kt").to_int() is some(peak) and 100 * peak < 140 * level
  match condition {
    "high_wind" => judge(field(reply, "wind_kt"), knots => {
      (knots >= limit, 100.0 * knots < 80.0 * limit and has_low_peak)
    })
    "strong_gusts" => (
      fastest is some(knots) and knots >= level,
      field(reply, "peak_kt").to_int() is some(peak) and 100 * peak < 85 * level,
    )
    "low_ceiling" => (
      layers.any(((code, feet)) => code is "BKN" | "OVC" and feet < level),
      sky != "missing" and layers.all(((code, feet)) => code == "FEW" or 100 * feet >= 120 * level),
    )
    "heavy_rain" => judge(field(reply, "rain_mm_h"), rate => (rate >= limit, rate < limit / 2.0))
    else => judge(field(reply, "pressure_hpa"), hpa => (hpa <= limit, hpa > limit + 1.0))
  }
}

fn judge(value: Str, test: fn(F64) -> (Bool, Bool)) -> (Bool, Bool) {
  value.to_float().map(number => test(number)) else (false, false)
}

table value_name(condition: Str) -> Str {
  "high_wind"    => "wind_kt"
  "strong_gusts" => "peak_kt"
  "low_ceiling"  => "sky"
  "heavy_rain"   => "rain_mm_h"
  else           => "pressure_hpa"
}

// A plain model of the specials. It has the minute that each level in force was last not clear.
pub type Forecaster {
  levels: Map<Text, List<Int>> = Map.of_pairs(default_levels),
  in_force: Map<(Text, Int), Int> = Map(),
  standings: Map<Text, Int> = Map(),
  has_set_levels: Bool = false,
}

pub fn Forecaster.set_levels(edit self, condition: Str, levels: [Int]) {
  words = levels.map(level => "{level}").join(" ")
  expect ask("LEVELS {condition} {words}") == "OK {condition} {words}"
  @levels[condition] = levels
  @has_set_levels = true
}

fn Forecaster.reasons(edit self, minute: Int, reply: Str, fastest: Int?) -> List<Text> {
  last_in_force = replace(edit @in_force, Map())
  last_standings = replace(edit @standings, Map())
  var reasons = List<Text>()
  for condition, levels in @levels {
    // While the value is missing, the levels in force are watched whether they're listed or not.
    var watched = copy levels
    if field(reply, value_name(condition)) == "missing" {
      for (other, level), _ in last_in_force {
        if other == condition { watched.push_unique(level) }
      }
    }

    watched.sort_by(level => if condition.starts_with("low_") { -level } else { level })
    for level in watched {
      (is_reached, is_clear) = verdict(reply, fastest, condition, level)
      last_not_clear = last_in_force.get((condition, level))
      if is_reached or (last_not_clear is not none and not is_clear) {
        @in_force[(condition, level)] = minute
      } else if last_not_clear is some(since) and minute < since + 10 {
        @in_force[(condition, level)] = since
      }

      if @in_force.has((condition, level)) { @standings[condition] = level }
    }

    change = match (last_standings.get(condition), @standings.get(condition)) {
      (before, after) if before == after => continue
      (none, _) => "began"
      (some(before), _) if not levels.has(before) => "reset"
      (_, none) => "ended"
      (some(before), some(after)) => {
        is_later = levels.find(after) is some(at) and levels[..at].has(before)
        if is_later { "worsened" } else { "eased" }
      }
    }

    reasons.push("{condition}:{change}")
  }

  reasons
}

fn Forecaster.levels_field(self) -> Text {
  items = @standings.map((condition, level) => "{condition}:{level}")
  if items.is_empty() { "levels=none" } else { "levels={items.join(",")}" }
}

// Reads NOW each minute, and expects a poll to give just the reports that it calls for.
pub fn watch_each_minute(
  day: Str,
  minutes: Int,
  before_minute: fn(Int, edit Forecaster, edit WindLog),
) {
  var forecaster = Forecaster {}, next = 1
  var wind_log = WindLog { twin: Twin { day: Frozen.of(script.parse(day)), sensors: Sensors(1) } }
  var one_level = Forecaster {
    levels: Map.of(default_levels, ((condition, levels)) => (condition, copy levels[..1])),
  }

  for minute in 1..=minutes {
    before_minute(minute, edit forecaster, edit wind_log)
    expect ask("STATUS").ends_with(" {forecaster.levels_field()}")
    _ = ask("ADVANCE 1")
    wind_log.run_minute()
    now = ask("NOW")
    fastest = wind_log.fastest()
    expect field(now, "peak_kt").to_int() is not some(peak) or peak == fastest
    (values, _) = now.trim_prefix("OK ").cut_text(" notes=")
    notes = "notes={field(now, "notes")}"
    reasons = forecaster.reasons(minute, now, fastest)
    levels = forecaster.levels_field()
    expect ask("STATUS").ends_with(" {levels}")

    // The worse default levels don't move a beginning or an end.
    if not forecaster.has_set_levels {
      expect one_level.reasons(minute, now, fastest)
        == reasons.filter(reason => begins_or_ends(reason))
    }

    page = ask("REPORTS {next}")
    lines = page.lines()[1..]

    var count = 0
    if not reasons.is_empty() {
      expect lines.first() == "{next} SPECIAL {values} reasons={reasons.join(",")} {levels} {notes}"
      count += 1
    }

    if minute % 60 == 0 {
      expect lines.last() is some(line)
        and line.starts_with("{next + count} ROUTINE {values} rain_mm=")
        and line.ends_with(" {notes}")
      count += 1
    }

    expect page.lines()[0] == "OK {count}" and lines.size == count
    next += count
  }
}
