// Whole days, in which every minute's reports are checked against the plain model.
import random
import server/scenarios
import ../main { built_in_day, damp_day, with_station }
import ../script { Fault }
import ../units { Instrument }
import ./caller { ask, specials }
import ./forecaster { default_levels, watch_each_minute }

const winter_day: Str = embed "../winter_day.txt"

// Each condition has few levels to draw from, so that a new list often keeps some of the old.
const level_choices: List<(Text, List<Int>)> = [
  ("high_wind", [10, 24, 25, 34, 48, 64]),
  ("strong_gusts", [20, 35, 50, 51, 65, 80]),
  ("low_ceiling", [3000, 1000, 900, 500, 300, 200]),
  ("heavy_rain", [2, 7, 8, 20, 50, 60]),
  ("low_pressure", [1000, 990, 989, 970, 950, 949]),
]

// Five hours of weather that jumps among those levels, with faults that make each value missing.
fn wild_weather(edit rng: random.Rng) -> Text {
  choices = [
    ("wind 270", ["5", "19 gusts 30", "26 gusts 38", "36 gusts 52", "70 gusts 95"]),
    ("pressure", ["1005", "990.5", "989", "970", "945"]),
    ("rain", ["0", "3", "8", "22", "70"]),
    ("cloud", ["clear", "1100/3 2500/8", "800/8", "400/6", "100/8"]),
  ]

  var lines = ""
  for minute in 1..300 by 25 {
    at = "0{minute / 60}:{(minute % 60).zero_pad(2)}"
    for (instrument, values) in choices { lines.add("{at} {instrument} {values[rng.below(5)]}\n") }
    lines.add("{at} outage {["wind", "pressure", "rain", "cloud"][rng.below(4)]} 4\n")
  }

  lines
}

test "the built-in day's reports are those that each minute's observation calls for"
    with scenarios {
  with_station(built_in_day, () => {
    watch_each_minute(winter_day, 1440, (_, _, _) => {})
  })
}

test "reports follow the model as weather swings about every threshold and callers interfere"
    with scenarios {
  var lines = ""
  for turn in 1..=24 {
    at = "0{turn * 13 / 60}:{(turn * 13 % 60).zero_pad(2)}"
    lines.add("{at} wind 360 {["26 gusts 37", "22 gusts 32", "12", "10", "25"][turn % 5]}\n")
    lines.add("{at} pressure {["989.9", "990.6", "989.5", "993", "992"][turn % 5]}\n")
    lines.add("{at} rain {["9", "6", "9", "0", "2", "30"][turn % 6]}\n")
    lines.add("{at} cloud {["900/5", "1100/8", "500/1 800/7", "1300/8", "clear"][turn % 5]}\n")
  }

  day = damp_day(lines)
  with_station(day, () => {
    watch_each_minute(day, 330, (minute, _, wind_log) => {
      instrument = Instrument.all[minute / 37 % 4]
      match minute % 37 {
        1 => {
          _ = ask("ICE {instrument} 4")
          wind_log.twin.sensors.begin_fault(Fault { kind: :ice, instrument, minutes: 4 })
        }
        20 => _ = ask("MAINTENANCE {instrument} on")
        23 => _ = ask("MAINTENANCE {instrument} off")
        else => {}
      }

      wind_log.is_in_maintenance = instrument is :wind and 20 <= minute % 37 < 23
    })

    reasons = specials("reasons").join(",")
    expect default_levels.all(((condition, _)) => reasons.count("{condition}:ended") >= 2)
  })
}

test "reports follow the model in wild weather, with the default levels or changing ones"
    with scenarios {
  var rng = random.new(each(1..=4))
  is_setting = each(false, true)
  day = damp_day(wild_weather(edit rng))
  with_station(day, () => {
    watch_each_minute(day, 300, (_, forecaster, _) => {
      while is_setting and rng.below(4) == 0 {
        (condition, choices) = level_choices[rng.below(5)]
        levels = choices.filter(_ => rng.below(3) > 0)
        if not levels.is_empty() { forecaster.set_levels(condition, levels) }
      }
    })

    reasons = specials("time reasons levels").join(" ")
    expect ["began", "worsened", "eased", "ended"].all(change => reasons.contains(":{change}"))
    expect reasons.contains(":reset") == is_setting
  })
}
