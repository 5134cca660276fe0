// These tests run the real main on a simulated network and clock.
import tasks
import server/scenarios { checkpoint, close, send_sigterm, start, wait }
import ./scenes/caller {
  all_reports, ask, ask_as, begins_or_ends, field, headings, hour_peak, poll_as, specials,
}

pub const built_in_day: Str? = none

// Starts a station on this day's script, and plays the scene. Unless it's given another speed, its
// time only moves on ADVANCE. A flag that's none is left out, so the station uses its own default.
pub fn with_station(day: Str?, seed: Int? = none, speed: Int? = 0, scene: fn()) {
  var flags = "--listen 127.0.0.1:8090"
  if day is not none { flags.add(" --script day.txt") }
  if seed is some(number) { flags.add(" --seed {number}") }
  if speed is some(number) { flags.add(" --speed {number}") }
  script = day else ""
  scenarios.run(main, settings: flags.words().list(), files: [("day.txt", script.bytes)], scene)
}

// A day that begins with this weather.
pub fn plain_day(
  wind: Str = "270 10",
  pressure: Str = "1000",
  rain: Str = "0",
  cloud: Str = "clear",
  lines: Str = "",
) -> Text {
  "00:00 wind {wind}\n00:00 pressure {pressure}\n00:00 rain {rain}\n00:00 cloud {cloud}\n{lines}"
}

// A day on which every instrument has something to measure, though nothing reaches a level.
pub fn damp_day(lines: Str = "") -> Text {
  plain_day(wind: "360 20", rain: "1.2", cloud: "3000/8", lines: lines)
}

// Lines for a plain day, with a squall that's over before the second hour ends.
pub const squall = """
  01:20 wind 270 10
  01:25 wind 310 40 gusts 62
  01:35 wind 310 40 gusts 62
  01:40 wind 270 10
  23:00 wind 270 10
  """

test "by default a minute passes each second" with scenarios {
  with_station(built_in_day, speed: none, () => {
    wait(30s)
    expect ask("ADVANCE 60").starts_with("OK day=1 time=01:30:")
  })
}

test "a shutdown doesn't wait for an idle caller" with scenarios {
  with_station(built_in_day, speed: none, () => {
    expect ask("ADVANCE 1").starts_with("OK")
    since = checkpoint()
    send_sigterm()
    expect since.exit_codes() == [0]
    expect checkpoint().at - since.at < 1000
  })
}

test "scripted faults make values missing, and they come back" with scenarios {
  faults = "00:20 ice wind 9\n00:20 spikes pressure 9\n00:20 outage rain 9\n00:20 ice cloud 9"
  with_station(damp_day(faults), () => {
    _ = ask("ADVANCE 25")
    expect ask("NOW").count("=missing") == 7
    _ = ask("ADVANCE 15")
    expect field(ask("NOW"), "wind_kt") == "20" and not ask("NOW").contains("missing")
  })
}

test "a bad script stops the station from starting" with scenarios {
  scenarios.run(main, autostart: false, files: [("day.txt", "00:00 rain lots")], () => {
    since = checkpoint()
    start(["--listen", "127.0.0.1:8090", "--speed", "0", "--script", "day.txt"])
    expect since.exit_codes() == [2] and since.was_logged("line 1: expected `rain MM_PER_HOUR`")
  })
}

test "the built-in day has its hours' peaks, in routine reports alone" with scenarios {
  with_station(built_in_day, () => {
    _ = ask("ADVANCE 1440")
    reports = all_reports()
    expect reports.size == 41
    expect reports[24].starts_with("25 ROUTINE day=1 time=15:00:00 ")
    expect hour_peak(reports[24]) == "47 217 14:52:20"
    expect reports[31].starts_with("32 ROUTINE day=1 time=17:00:00 ")
    expect field(reports[31], "peak_kt") == "34" and hour_peak(reports[31]) == "41 294 16:00:10"
    for line in reports + [ask("NOW"), ask("STATUS")] {
      expect line.contains("hour_peak") == line.contains(" ROUTINE ")
    }
  })
}

test "a wind spike is noted, and isn't reported as a gust" with scenarios {
  with_station(plain_day(lines: "00:55 spikes wind 1"), () => {
    _ = ask("ADVANCE 60")
    expect ask("ROUTINE").contains(" wind_kt=10 gust_kt=none peak_kt=11 ")
    expect field(ask("ROUTINE"), "hour_peak_kt") == "11"
    expect field(ask("ROUTINE"), "notes") == "wind:spike" and ask("SPECIAL") == "ERR none_yet"
  })
}

test "iced cups are missing and never calm, until the heater clears them" with scenarios {
  with_station(damp_day(), () => {
    _ = ask("ADVANCE 20")
    expect ask("ICE wind") == "OK day=1 time=00:20:00"
    for _ in 0..10 {
      _ = ask("ADVANCE 1")
      expect ask("NOW").contains(" wind_dir=missing wind_kt=missing gust_kt=missing ")
    }

    expect ask("HEATER wind on") == "OK day=1 time=00:30:00"
    _ = ask("ADVANCE 6")
    expect field(ask("NOW"), "wind_kt") == "missing"
    _ = ask("ADVANCE 1")
    expect field(ask("NOW"), "wind_kt") == "20"
    _ = ask("HEATER wind off")
    _ = ask("ADVANCE 23")
    expect field(ask("ROUTINE"), "notes") == "wind:heater,wind:stuck"
    _ = ask("ADVANCE 60")
    expect field(ask("ROUTINE"), "notes") == "none"
  })
}

test "a pressure spike that matches the iced reading before it isn't reported" with scenarios {
  lines = """
    01:00 pressure 975
    11:00 pressure 1000
    23:00 pressure 1000
    01:00 ice pressure 600
    11:00 spikes pressure 1
    """
  with_station(plain_day(pressure: "975", lines: lines), speed: 10, () => {
    _ = ask("ADVANCE 661")
    var pressures = Map<Text, Text>()
    while not pressures.has("11:03:00") {
      now = ask("NOW")
      pressures[field(now, "time")] = field(now, "pressure_hpa")
      wait(100ms)
    }

    expect pressures.size == 25 and pressures.get("11:03:00") == "1000.0"
    expect Set.of(pressures.values()).keys() == ["missing", "1000.0"]
  })
}

test "maintenance hides only its own instrument's values, and is noted" with scenarios {
  (instrument, values) = each(
    ("wind", "wind_dir wind_kt gust_kt peak_kt hour_peak_kt hour_peak_dir hour_peak_time"),
    ("pressure", "pressure_hpa"),
    ("rain", "rain_mm_h rain_mm"),
    ("cloud", "sky"),
  )
  with_station(damp_day(), () => {
    _ = ask("ADVANCE 40")
    _ = ask_as("technician", "MAINTENANCE {instrument} on")
    close("technician")
    _ = ask("ADVANCE 20")
    routine = ask("ROUTINE")
    expect routine.words().filter_map(word => word.strip_suffix("=missing")).join(" ") == values
    expect field(routine, "notes") == "{instrument}:maintenance"

    _ = ask("MAINTENANCE {instrument} off")
    _ = ask("ADVANCE 60")
    expect not ask("ROUTINE").contains("missing") and field(ask("ROUTINE"), "notes") == "none"
  })
}

test "callers that work on different instruments at once are all noted" with scenarios {
  lines = ["HEATER wind on", "ICE pressure 5", "MAINTENANCE rain on", "MAINTENANCE cloud on"]
  with_station(damp_day(), () => {
    _ = simulate(only: [], () => tasks.map(lines, line => ask_as(line, line)))
    _ = ask("ADVANCE 60")
    expect field(ask("ROUTINE"), "notes")
      == "wind:heater,pressure:stuck,rain:maintenance,cloud:maintenance"
  })
}

test "each fault is noted against its own instrument, for an hour" with scenarios {
  instrument = each("wind", "pressure", "rain", "cloud")
  iced = if instrument == "rain" { "silent" } else { "stuck" }
  (fault, remark) = each(("spikes", "spike"), ("outage", "silent"), ("ice", iced))
  with_station(damp_day("00:20 {fault} {instrument} 5"), () => {
    _ = ask("ADVANCE 84")
    expect field(ask("ROUTINE"), "notes") == "{instrument}:{remark}"
    expect field(ask("NOW"), "notes") == "{instrument}:{remark}"
    _ = ask("ADVANCE 2")
    expect field(ask("NOW"), "notes") == "none"
  })
}

test "a heater that's off again before the next sample is still noted" with scenarios {
  with_station(damp_day(), () => {
    for line in ["HEATER cloud on", "HEATER cloud off", "ADVANCE 60"] { _ = ask(line) }
    expect field(ask("ROUTINE"), "notes") == "cloud:heater"
  })
}

test "the built-in day's fog and storm pass through their levels" with scenarios {
  with_station(built_in_day, () => {
    _ = ask("ADVANCE 1440")
    expect headings().size == 41
      and specials("time reasons levels")[0] == "04:06:00 low_ceiling:began low_ceiling:500"
    expect specials("day time reasons") == [
      "1 04:06:00 low_ceiling:began",
      "1 07:17:00 low_ceiling:eased",
      "1 08:46:00 low_ceiling:ended",
      "1 11:56:00 high_wind:began",
      "1 13:24:00 low_pressure:began",
      "1 13:41:00 strong_gusts:began",
      "1 14:43:00 heavy_rain:began",
      "1 14:44:00 high_wind:worsened",
      "1 14:47:00 low_ceiling:began",
      "1 14:49:00 heavy_rain:worsened",
      "1 15:45:00 heavy_rain:eased",
      "1 15:49:00 heavy_rain:ended",
      "1 15:56:00 low_ceiling:ended",
      "1 16:02:00 high_wind:eased",
      "1 16:37:00 low_pressure:ended",
      "1 17:40:00 high_wind:ended",
      "1 17:59:00 strong_gusts:ended",
    ]
  })
}

// The built-in day's reports with the default seed. If a change is meant to alter them, renew the
// record from the project's top, in bash, and check each line of its diff against that change:
//
//   stet build
//   tmp/main --listen 127.0.0.1:9000 --speed 0 & sleep 1
//   exec 3<> /dev/tcp/127.0.0.1/9000
//   printf 'ADVANCE 1440\nREPORTS\nQUIT\n' >&3
//   grep -v '^OK' <&3 > src/winter_day_reports.txt
//   kill $!
const winter_day_reports: Str = embed "winter_day_reports.txt"

test "the built-in day's reports are word for word those on record" with scenarios {
  with_station(built_in_day, () => {
    _ = ask("ADVANCE 1440")
    expect ask("REPORTS") == "OK 41\n{winter_day_reports.trim_end()}"
  })
}

test "the built-in day has each kind of special, and the next day has them again" with scenarios {
  with_station(built_in_day, () => {
    _ = ask("ADVANCE 1440")
    _ = ask("ADVANCE 1440")
    one_day = """
      low_ceiling:began low_ceiling:ended high_wind:began low_pressure:began strong_gusts:began
      heavy_rain:began low_ceiling:began heavy_rain:ended low_ceiling:ended low_pressure:ended
      high_wind:ended strong_gusts:ended
      """.words()
      .map(word => "{word}")

    // The worse levels that the storm reaches depend on each day's noise.
    expect specials("reasons").filter(reasons => begins_or_ends(reasons)) == one_day + one_day
  })
}

// The first twenty reports of the built-in day, at this speed and with this seed.
fn first_reports(speed: Int, seed: Int, let_time_pass: fn()) -> List<Text> {
  var reports = List<Text>()
  with_station(built_in_day, seed: seed, speed: speed, () => {
    let_time_pass()
    poll_as("desk", edit reports)
  })

  reports[..20]
}

test "a running clock gives the same reports as ADVANCE does, for the same seed" with scenarios {
  running = first_reports(3599, 7, () => wait(18s))
  expect running == first_reports(0, 7, () => _ = ask("ADVANCE 1080"))
  expect running != first_reports(0, 8, () => _ = ask("ADVANCE 1080"))
}

test "maintenance that ends before the next sample is noted for an hour, in specials too"
    with scenarios {
  instrument = each("wind", "pressure", "rain", "cloud")
  with_station(damp_day("01:58 rain 100"), () => {
    for line in ["ADVANCE 60", "MAINTENANCE {instrument} on", "MAINTENANCE {instrument} off"] {
      _ = ask(line)
    }

    _ = ask("ADVANCE 60")
    notes = all_reports().map(report => field(report, "notes"))
    noted = "{instrument}:maintenance"
    expect notes == ["none", noted, noted, noted]
    _ = ask("ADVANCE 1")
    expect field(ask("NOW"), "notes") == "none"
  })
}

test "a heater doesn't stop ice from forming, and maintenance doesn't clear it" with scenarios {
  with_station(plain_day(), () => {
    for line in ["HEATER cloud on", "ADVANCE 20", "ICE cloud 60", "ADVANCE 4"] { _ = ask(line) }
    expect field(ask("STATUS"), "iced") == "cloud" and field(ask("NOW"), "sky") == "missing"
    _ = ask("ADVANCE 1")
    expect field(ask("STATUS"), "iced") == "none"
    for line in [
      "ICE pressure 30",
      "MAINTENANCE pressure on",
      "ADVANCE 10",
      "MAINTENANCE pressure off",
    ] {
      _ = ask(line)
    }

    expect field(ask("STATUS"), "iced") == "pressure"
    _ = ask("ADVANCE 25")
    expect ask("ROUTINE")
      .ends_with(" notes=pressure:maintenance,pressure:stuck,cloud:heater,cloud:stuck")
  })
}

test "a fast fall in pressure is noted as a spike only at the start, with no earlier neighbors"
    with scenarios {
  (fall, minutes, pressure, notes) = each(
    ("00:05 pressure 975", 2, "995.6", "pressure:spike"),
    ("00:10 pressure 1000\n00:15 pressure 975", 12, "996.4", "none"),
  )
  with_station(plain_day(lines: "{fall}\n23:00 pressure 975"), () => {
    _ = ask("ADVANCE {minutes}")
    expect field(ask("NOW"), "pressure_hpa") == pressure and field(ask("NOW"), "notes") == notes
  })
}

test "a wind that turns right round is variable on the way, and keeps its speed" with scenarios {
  lines = "00:10 wind 90 8\n00:11 wind 270 8\n23:00 wind 270 8"
  with_station(plain_day(wind: "90 8", lines: lines), () => {
    for (minutes, direction) in [(10, "090"), (1, "071"), (1, "variable"), (1, "272")] {
      _ = ask("ADVANCE {minutes}")
      expect ask("NOW").contains(" wind_dir={direction} wind_kt=8 ")
    }
  })
}
