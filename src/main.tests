// These tests run the real main on a simulated network and clock.
import tasks
import server/scenarios { checkpoint, close, send_sigterm, start, wait }
import ./scenes/caller {
  all_reports, ask, ask_as, begins_or_ends, field, fields, headings, hour_peak, poll_as, specials,
}

pub const built_in_day: Str? = none

// Starts a station on this day's script, and plays the scene. Unless it's given another speed, its
// time only moves on ADVANCE. A flag that's none is left out, so the station uses its own default.
pub fn with_station(day: Str?, seed: Int? = none, speed: Int? = 0, scene: fn()) {
  var flags = "--listen 127.0.0.1:8090"
  if day is not none { flags.add(" --script day.txt") }
  if seed is some(number) { flags.add(" --seed {number}") }
  if speed is some(number) { flags.add(" --speed {number}") }
  script = day else ""
  scenarios.run(main, settings: flags.words().list(), files: [("day.txt", script.bytes)], scene)
}

// A day that begins with this weather.
pub fn plain_day(
  wind: Str = "270 10",
  pressure: Str = "1000",
  rain: Str = "0",
  cloud: Str = "clear",
  lines: Str = "",
) -> Text {
  "00:00 wind {wind}\n00:00 pressure {pressure}\n00:00 rain {rain}\n00:00 cloud {cloud}\n{lines}"
}

// A day on which every instrument has something to measure, though nothing reaches a level.
pub fn damp_day(lines: Str = "") -> Text {
  plain_day(wind: "360 20", rain: "1.2", cloud: "3000/8", lines: lines)
}

// Lines for a plain day, with a squall that's over before the second hour ends.
pub const squall = """
  01:20 wind 270 10
  01:25 wind 310 40 gusts 62
  01:35 wind 310 40 gusts 62
  01:40 wind 270 10
  23:00 wind 270 10
  """

test "by default a minute passes each second" with scenarios {
  with_station(built_in_day, speed: none, () => {
    wait(30s)
    expect ask("ADVANCE 60").starts_with("OK day=1 time=01:30:")
  })
}

test "a shutdown doesn't wait for an idle caller" with scenarios {
  with_station(built_in_day, speed: none, () => {
    expect ask("ADVANCE 1").starts_with("OK")
    since = checkpoint()
    send_sigterm()
    expect since.exit_codes() == [0]
    expect checkpoint().at - since.at < 1000
  })
}

test "scripted faults make values missing, and they come back" with scenarios {
  faults = "00:20 ice wind 9\n00:20 spikes pressure 9\n00:20 outage rain 9\n00:20 ice cloud 9"
  with_station(damp_day(faults), () => {
    _ = ask("ADVANCE 25")
    expect ask("NOW").count("=missing") == 7
    _ = ask("ADVANCE 15")
    expect field(ask("NOW"), "wind_kt") == "20" and not ask("NOW").contains("missing")
  })
}

test "a bad script stops the station from starting" with scenarios {
  scenarios.run(main, autostart: false, files: [("day.txt", "00:00 rain lots")], () => {
    since = checkpoint()
    start(["--listen", "127.0.0.1:8090", "--speed", "0", "--script", "day.txt"])
    expect since.exit_codes() == [2] and since.was_logged("line 1: expected `rain MM_PER_HOUR`")
  })
}

test "the built-in day has its hours' peaks, in routine reports alone" with scenarios {
  with_station(built_in_day, () => {
    _ = ask("ADVANCE 1440")
    reports = all_reports()
    expect reports.size == 41
    expect reports[24].starts_with("25 ROUTINE day=1 time=15:00:00 ")
    expect hour_peak(reports[24]) == "47 217 14:52:20"
    expect reports[31].starts_with("32 ROUTINE day=1 time=17:00:00 ")
    expect field(reports[31], "peak_kt") == "34" and hour_peak(reports[31]) == "41 294 16:00:10"
    for line in reports + [ask("NOW"), ask("STATUS")] {
      expect line.contains("hour_peak") == line.contains(" ROUTINE ")
    }
  })
}

test "a wind that hovers at the threshold for hours gets one special, and one when it drops"
    with scenarios {
  var lines = ""
  for hour in 1..=8 {
    lines.add("0{hour}:00 wind 360 27\n0{hour}:30 wind 360 22\n")
  }

  with_station(damp_day("{lines}09:00 wind 360 10"), () => {
    expect ask("SPECIAL") == "ERR none_yet"
    _ = ask("ADVANCE 510")
    expect specials("reasons") == ["high_wind:began"]
    expect ask("SPECIAL").starts_with("OK 1 SPECIAL day=1 time=00:")
    expect field(ask("SPECIAL"), "wind_kt") == "25"
    _ = ask("ADVANCE 60")
    expect specials("reasons") == ["high_wind:began", "high_wind:ended"]
  })
}

test "a low deck that hovers at half of the sky gets one special, whatever is just above it"
    with scenarios {
  with_station(damp_day("00:01 cloud 900/4 1050/1 1250/8"), () => {
    _ = ask("ADVANCE 1440")
    _ = ask("ADVANCE 1440")
    expect specials("reasons") == ["low_ceiling:began"]
  })
}

test "steady violent gusts get one special for each level, and one when they drop" with scenarios {
  with_station(
    damp_day("00:01 wind 270 20 gusts 65\n20:00 wind 270 20 gusts 65\n20:01 wind 270 10"),
    () => {
      _ = ask("ADVANCE 1200")
      expect specials("reasons").filter(reasons => reasons.contains("strong_gusts:"))
        == ["strong_gusts:began", "strong_gusts:worsened"]
      expect field(ask("STATUS"), "conditions").contains("strong_gusts")
      _ = ask("ADVANCE 21")
      expect specials("reasons").last() == "high_wind:ended,strong_gusts:ended"
    },
  )
}

test "a violent gust is reported, and raises its specials" with scenarios {
  with_station(plain_day(wind: "270 20 gusts 75"), () => {
    _ = ask("ADVANCE 60")
    expect ask("ROUTINE").contains(" wind_kt=22 gust_kt=73 peak_kt=73 ")
    expect field(ask("ROUTINE"), "notes") == "none"
    expect specials("day time reasons")
      == ["1 00:06:00 strong_gusts:began", "1 00:23:00 high_wind:began"]
  })
}

test "a wind spike is noted, and isn't reported as a gust" with scenarios {
  with_station(plain_day(lines: "00:55 spikes wind 1"), () => {
    _ = ask("ADVANCE 60")
    expect ask("ROUTINE").contains(" wind_kt=10 gust_kt=none peak_kt=11 ")
    expect field(ask("ROUTINE"), "hour_peak_kt") == "11"
    expect field(ask("ROUTINE"), "notes") == "wind:spike" and ask("SPECIAL") == "ERR none_yet"
  })
}

test "a wind spike doesn't put off the end of strong gusts" with scenarios {
  lines = "02:00 wind 270 12 gusts 45\n02:01 wind 270 12\n23:00 wind 270 12\n"
  spikes = each("", "02:09 spikes wind 1")
  with_station(plain_day(wind: "270 12 gusts 45", lines: "{lines}{spikes}"), () => {
    _ = ask("ADVANCE 180")
    expect specials("day time reasons")
      == ["1 00:06:00 strong_gusts:began", "1 02:19:00 strong_gusts:ended"]
  })
}

test "five days of unchanging gusty wind get one special about high wind" with scenarios {
  with_station(plain_day(wind: "270 19 gusts 55"), () => {
    for _ in 0..5 { _ = ask("ADVANCE 1440") }
    expect specials("day time reasons")
      == ["1 00:06:00 strong_gusts:began", "1 04:15:00 high_wind:began"]
  })
}

test "high wind outlasts its mean, and ends when the gusts do" with scenarios {
  lines = """
    01:00 wind 270 30 gusts 45
    01:01 wind 270 12 gusts 45
    02:00 wind 270 12 gusts 45
    02:01 wind 270 12
    23:00 wind 270 12
    02:09 spikes wind 1
    """
  with_station(plain_day(wind: "270 30 gusts 45", lines: lines), () => {
    _ = ask("ADVANCE 180")
    expect specials("day time reasons") == [
      "1 00:02:00 high_wind:began",
      "1 00:06:00 strong_gusts:began",
      "1 02:19:00 high_wind:ended,strong_gusts:ended",
    ]
  })
}

test "a wind that grows between two hours is reported at each worse standing" with scenarios {
  lines = """
    01:05 wind 270 26 gusts 38
    01:06 wind 270 70 gusts 95
    01:30 wind 270 70 gusts 95
    01:31 wind 270 26 gusts 38
    """
  with_station(plain_day(wind: "270 26 gusts 38", lines: lines), () => {
    _ = ask("ADVANCE 180")
    expect specials("time reasons levels") == [
      "00:02:00 high_wind:began high_wind:25",
      "00:06:00 strong_gusts:began high_wind:25,strong_gusts:35",
      "01:06:00 strong_gusts:worsened high_wind:25,strong_gusts:50",
      "01:07:00 high_wind:worsened,strong_gusts:worsened high_wind:48,strong_gusts:65",
      "01:08:00 high_wind:worsened high_wind:64,strong_gusts:65",
      "01:09:00 strong_gusts:worsened high_wind:64,strong_gusts:80",
      "01:46:00 high_wind:eased high_wind:48,strong_gusts:80",
      "01:50:00 high_wind:eased,strong_gusts:eased high_wind:25,strong_gusts:35",
    ]
  })
}

test "a squall gets its gust warnings, though spikes leave the peak missing" with scenarios {
  with_station(plain_day(lines: "{squall}\n01:15 spikes wind 35"), () => {
    _ = ask("ADVANCE 150")
    expect specials("time reasons levels") == [
      "01:24:00 strong_gusts:began strong_gusts:35",
      "01:25:00 strong_gusts:worsened strong_gusts:50",
      "02:02:00 strong_gusts:ended none",
    ]
    expect all_reports()[2]
      == "3 SPECIAL day=1 time=01:25:00 wind_dir=missing wind_kt=missing gust_kt=missing "
        + "peak_kt=missing pressure_hpa=1000.0 sky=clear rain_mm_h=0.0 "
        + "reasons=strong_gusts:worsened levels=strong_gusts:50 notes=wind:spike"
  })
}

test "a ceiling worsens as it falls, and eases as it lifts" with scenarios {
  lines = "01:10 cloud 400/8\n01:30 cloud 100/8\n02:00 cloud 800/8\n02:30 cloud clear"
  with_station(plain_day(cloud: "900/8", lines: lines), () => {
    _ = ask("ADVANCE 180")
    expect specials("time reasons levels") == [
      "00:08:00 low_ceiling:began low_ceiling:1000",
      "01:16:00 low_ceiling:worsened low_ceiling:500",
      "01:36:00 low_ceiling:worsened low_ceiling:200",
      "02:17:00 low_ceiling:eased low_ceiling:1000",
      "02:47:00 low_ceiling:ended none",
    ]
    expect all_reports()[2]
      == "3 SPECIAL day=1 time=01:16:00 wind_dir=271 wind_kt=10 gust_kt=none peak_kt=11 "
        + "pressure_hpa=1000.0 sky=BKN004,OVC009 rain_mm_h=0.0 reasons=low_ceiling:worsened "
        + "levels=low_ceiling:500 notes=none"
  })
}

test "values that hover at their second levels for three days are each reported once"
    with scenarios {
  with_station(plain_day(wind: "270 33", pressure: "970.05", rain: "19.5"), () => {
    for _ in 0..3 { _ = ask("ADVANCE 1440") }
    expect specials("day time reasons") == [
      "1 00:01:00 strong_gusts:began",
      "1 00:02:00 high_wind:began,low_pressure:began",
      "1 00:07:00 low_pressure:worsened",
      "1 00:10:00 heavy_rain:began",
      "1 00:13:00 heavy_rain:worsened",
      "1 00:21:00 high_wind:worsened",
    ]
    expect ask("STATUS")
      .ends_with(" levels=high_wind:34,strong_gusts:35,heavy_rain:20,low_pressure:970")
  })
}

test "a wind that drops while the cups are iced keeps its standing, and then just ends"
    with scenarios {
  lines = "00:30 wind 270 50\n00:31 wind 270 10\n23:00 wind 270 10"
  with_station(plain_day(wind: "270 50", lines: lines), () => {
    for line in ["ADVANCE 20", "ICE wind 40", "ADVANCE 40"] { _ = ask(line) }
    expect ask("STATUS").ends_with(" levels=high_wind:48,strong_gusts:50")
    _ = ask("ADVANCE 30")
    expect specials("time reasons levels") == [
      "00:01:00 strong_gusts:began strong_gusts:50",
      "00:02:00 high_wind:began high_wind:48,strong_gusts:50",
      "01:17:00 high_wind:ended,strong_gusts:ended none",
    ]
  })
}

test "a special is issued in its first minute, and on the hour it comes before the routine report"
    with scenarios {
  (downpour_at, expected) = each(
    ("00:57", "1 SPECIAL 00:58:00, 2 SPECIAL 00:59:00, 3 ROUTINE 01:00:00, 4 SPECIAL 01:02:00"),
    ("00:58", "1 SPECIAL 00:59:00, 2 SPECIAL 01:00:00, 3 ROUTINE 01:00:00, 4 SPECIAL 01:03:00"),
    ("00:59", "1 SPECIAL 01:00:00, 2 ROUTINE 01:00:00, 3 SPECIAL 01:01:00, 4 SPECIAL 01:04:00"),
    ("01:00", "1 ROUTINE 01:00:00, 2 SPECIAL 01:01:00, 3 SPECIAL 01:02:00, 4 SPECIAL 01:05:00"),
  )
  with_station(damp_day("{downpour_at} rain 100"), () => {
    _ = ask("ADVANCE 90")
    expect headings().join(", ") == expected
    expect specials("reasons") == ["heavy_rain:began", "heavy_rain:worsened", "heavy_rain:worsened"]
    page = ask("REPORTS")
    expect ask("SPECIAL") == "OK {page.lines()[4]}"
    expect [ask("ROUTINE")]
      == page.lines().filter(line => line.contains(" ROUTINE ")).map(line => "OK {line}")
  })
}

test "a condition that ends on the hour gets its special too" with scenarios {
  with_station(damp_day("00:30 rain 100\n00:41 rain 0"), () => {
    _ = ask("ADVANCE 90")
    expect headings().join(", ")
      == "1 SPECIAL 00:31:00, 2 SPECIAL 00:32:00, 3 SPECIAL 00:35:00, 4 SPECIAL 00:58:00, "
        + "5 SPECIAL 00:59:00, 6 SPECIAL 01:00:00, 7 ROUTINE 01:00:00"
    expect specials("reasons")
      == "began worsened worsened eased eased ended".words().map(change => "heavy_rain:{change}")
  })
}

test "faults raise no special, and don't end one" with scenarios {
  var lines = "00:05 cloud 500/8\n"
  for instrument in ["wind", "pressure", "rain", "cloud"] {
    lines.add(
      "01:00 ice {instrument} 30\n02:00 spikes {instrument} 1\n03:00 outage {instrument} 50\n"
    )
  }

  with_station(damp_day(lines), () => {
    _ = ask("ADVANCE 300")
    expect specials("reasons") == ["low_ceiling:began"]
  })
}

test "iced cups are missing and never calm, until the heater clears them" with scenarios {
  with_station(damp_day(), () => {
    _ = ask("ADVANCE 20")
    expect ask("ICE wind") == "OK day=1 time=00:20:00"
    for _ in 0..10 {
      _ = ask("ADVANCE 1")
      expect ask("NOW").contains(" wind_dir=missing wind_kt=missing gust_kt=missing ")
    }

    expect ask("HEATER wind on") == "OK day=1 time=00:30:00"
    _ = ask("ADVANCE 6")
    expect field(ask("NOW"), "wind_kt") == "missing"
    _ = ask("ADVANCE 1")
    expect field(ask("NOW"), "wind_kt") == "20"
    _ = ask("HEATER wind off")
    _ = ask("ADVANCE 23")
    expect field(ask("ROUTINE"), "notes") == "wind:heater,wind:stuck"
    _ = ask("ADVANCE 60")
    expect field(ask("ROUTINE"), "notes") == "none"
  })
}

test "a pressure spike that matches the iced reading before it isn't reported" with scenarios {
  lines = """
    01:00 pressure 975
    11:00 pressure 1000
    23:00 pressure 1000
    01:00 ice pressure 600
    11:00 spikes pressure 1
    """
  with_station(plain_day(pressure: "975", lines: lines), speed: 10, () => {
    _ = ask("ADVANCE 661")
    var pressures = Map<Text, Text>()
    while not pressures.has("11:03:00") {
      now = ask("NOW")
      pressures[field(now, "time")] = field(now, "pressure_hpa")
      wait(100ms)
    }

    expect pressures.size == 25 and pressures.get("11:03:00") == "1000.0"
    expect Set.of(pressures.values()).keys() == ["missing", "1000.0"]
  })
}

test "maintenance hides only its own instrument's values, and is noted" with scenarios {
  (instrument, values) = each(
    ("wind", "wind_dir wind_kt gust_kt peak_kt hour_peak_kt hour_peak_dir hour_peak_time"),
    ("pressure", "pressure_hpa"),
    ("rain", "rain_mm_h rain_mm"),
    ("cloud", "sky"),
  )
  with_station(damp_day(), () => {
    _ = ask("ADVANCE 40")
    _ = ask_as("technician", "MAINTENANCE {instrument} on")
    close("technician")
    _ = ask("ADVANCE 20")
    routine = ask("ROUTINE")
    expect routine.words().filter_map(word => word.strip_suffix("=missing")).join(" ") == values
    expect field(routine, "notes") == "{instrument}:maintenance"

    _ = ask("MAINTENANCE {instrument} off")
    _ = ask("ADVANCE 60")
    expect not ask("ROUTINE").contains("missing") and field(ask("ROUTINE"), "notes") == "none"
  })
}

test "callers that work on different instruments at once are all noted" with scenarios {
  lines = ["HEATER wind on", "ICE pressure 5", "MAINTENANCE rain on", "MAINTENANCE cloud on"]
  with_station(damp_day(), () => {
    _ = simulate(only: [], () => tasks.map(lines, line => ask_as(line, line)))
    _ = ask("ADVANCE 60")
    expect field(ask("ROUTINE"), "notes")
      == "wind:heater,pressure:stuck,rain:maintenance,cloud:maintenance"
  })
}

test "each fault is noted against its own instrument, for an hour" with scenarios {
  instrument = each("wind", "pressure", "rain", "cloud")
  iced = if instrument == "rain" { "silent" } else { "stuck" }
  (fault, remark) = each(("spikes", "spike"), ("outage", "silent"), ("ice", iced))
  with_station(damp_day("00:20 {fault} {instrument} 5"), () => {
    _ = ask("ADVANCE 84")
    expect field(ask("ROUTINE"), "notes") == "{instrument}:{remark}"
    expect field(ask("NOW"), "notes") == "{instrument}:{remark}"
    _ = ask("ADVANCE 2")
    expect field(ask("NOW"), "notes") == "none"
  })
}

test "a heater that's off again before the next sample is still noted" with scenarios {
  with_station(damp_day(), () => {
    for line in ["HEATER cloud on", "HEATER cloud off", "ADVANCE 60"] { _ = ask(line) }
    expect field(ask("ROUTINE"), "notes") == "cloud:heater"
  })
}

test "new levels take effect at the next check, and earlier reports stay as they were"
    with scenarios {
  with_station(plain_day(wind: "270 30"), () => {
    _ = ask("ADVANCE 10")
    issued = all_reports()
    _ = ask("LEVELS high_wind 40 50")
    expect ask("STATUS").ends_with(" conditions=high_wind levels=high_wind:25")
    _ = ask("ADVANCE 1")
    expect fields(ask("SPECIAL"), "time reasons levels") == "00:11:00 high_wind:reset none"
    for line in ["LEVELS high_wind 20 28 40", "ADVANCE 1"] { _ = ask(line) }
    expect fields(ask("SPECIAL"), "time reasons levels") == "00:12:00 high_wind:began high_wind:28"
    for line in ["LEVELS high_wind 20", "ADVANCE 1"] { _ = ask(line) }
    expect fields(ask("SPECIAL"), "time reasons levels") == "00:13:00 high_wind:reset high_wind:20"
    expect all_reports()[..issued.size] == issued
  })
}

test "levels that are put back before the next check carry on as they were" with scenarios {
  is_setting = each(false, true)
  with_station(plain_day(rain: "30", lines: "00:30 rain 0"), () => {
    _ = ask("ADVANCE 42")
    if is_setting {
      for levels in ["heavy_rain 100", "heavy_rain 8 20 60"] {
        expect ask("LEVELS {levels}") == "OK {levels}"
      }
    }

    _ = ask("ADVANCE 18")
    expect specials("time reasons levels") == [
      "00:10:00 heavy_rain:began heavy_rain:20",
      "00:46:00 heavy_rain:eased heavy_rain:8",
      "00:48:00 heavy_rain:ended none",
    ]
  })
}

test "stricter levels don't take a warning down while the cups are iced" with scenarios {
  with_station(plain_day(wind: "270 60"), () => {
    for line in ["ADVANCE 20", "ICE wind 30", "ADVANCE 10", "LEVELS high_wind 20 30 45 60"] {
      _ = ask(line)
    }

    _ = ask("ADVANCE 10")
    expect ask("STATUS").ends_with(" levels=high_wind:48,strong_gusts:65")
    expect ask("LEVELS high_wind") == "OK high_wind 20 30 45 60"
    _ = ask("ADVANCE 20")
    expect specials("time reasons levels") == [
      "00:01:00 strong_gusts:began strong_gusts:65",
      "00:02:00 high_wind:began high_wind:48,strong_gusts:65",
      "00:52:00 high_wind:reset high_wind:60,strong_gusts:65",
    ]
  })
}

test "a level that's removed in maintenance is reset once there's a value, unless it's back"
    with scenarios {
  is_put_back = each(false, true)
  with_station(plain_day(pressure: "960"), () => {
    for line in ["ADVANCE 10", "MAINTENANCE pressure on", "ADVANCE 5", "LEVELS low_pressure 940"] {
      _ = ask(line)
    }

    _ = ask("ADVANCE 5")
    expect ask("STATUS").ends_with(" levels=low_pressure:970")
    if is_put_back { _ = ask("LEVELS low_pressure 970") }
    for line in ["MAINTENANCE pressure off", "ADVANCE 5"] { _ = ask(line) }
    both: List<Text> = [
      "00:02:00 low_pressure:began low_pressure:970",
      "00:22:00 low_pressure:reset none",
    ]
    expect specials("time reasons levels") == both[..if is_put_back { 1 } else { 2 }]
  })
}

test "the built-in day's fog and storm pass through their levels" with scenarios {
  with_station(built_in_day, () => {
    _ = ask("ADVANCE 1440")
    expect headings().size == 41
      and specials("time reasons levels")[0] == "04:06:00 low_ceiling:began low_ceiling:500"
    expect specials("day time reasons") == [
      "1 04:06:00 low_ceiling:began",
      "1 07:17:00 low_ceiling:eased",
      "1 08:46:00 low_ceiling:ended",
      "1 11:56:00 high_wind:began",
      "1 13:24:00 low_pressure:began",
      "1 13:41:00 strong_gusts:began",
      "1 14:43:00 heavy_rain:began",
      "1 14:44:00 high_wind:worsened",
      "1 14:47:00 low_ceiling:began",
      "1 14:49:00 heavy_rain:worsened",
      "1 15:45:00 heavy_rain:eased",
      "1 15:49:00 heavy_rain:ended",
      "1 15:56:00 low_ceiling:ended",
      "1 16:02:00 high_wind:eased",
      "1 16:37:00 low_pressure:ended",
      "1 17:40:00 high_wind:ended",
      "1 17:59:00 strong_gusts:ended",
    ]
  })
}

// The built-in day's reports with the default seed. If a change is meant to alter them, renew the
// record from the project's top, in bash, and check each line of its diff against that change:
//
//   stet build
//   tmp/main --listen 127.0.0.1:9000 --speed 0 & sleep 1
//   exec 3<> /dev/tcp/127.0.0.1/9000
//   printf 'ADVANCE 1440\nREPORTS\nQUIT\n' >&3
//   grep -v '^OK' <&3 > src/winter_day_reports.txt
//   kill $!
const winter_day_reports: Str = embed "winter_day_reports.txt"

test "the built-in day's reports are word for word those on record" with scenarios {
  with_station(built_in_day, () => {
    _ = ask("ADVANCE 1440")
    expect ask("REPORTS") == "OK 41\n{winter_day_reports.trim_end()}"
  })
}

test "the built-in day has each kind of special, and the next day has them again" with scenarios {
  with_station(built_in_day, () => {
    _ = ask("ADVANCE 1440")
    _ = ask("ADVANCE 1440")
    one_day = """
      low_ceiling:began low_ceiling:ended high_wind:began low_pressure:began strong_gusts:began
      heavy_rain:began low_ceiling:began heavy_rain:ended low_ceiling:ended low_pressure:ended
      high_wind:ended strong_gusts:ended
      """.words()
      .map(word => "{word}")

    // The worse levels that the storm reaches depend on each day's noise.
    expect specials("reasons").filter(reasons => begins_or_ends(reasons)) == one_day + one_day
  })
}

test "callers that set levels while others advance leave whole lists, and no silent change"
    with scenarios {
  lists = ["high_wind 20 28", "high_wind 25 40", "high_wind 50"]
  with_station(plain_day(wind: "270 30"), () => {
    _ = ask("ADVANCE 2")
    _ = simulate(only: [], () => tasks.map(lists, levels => {
      for _ in 0..2 {
        expect ask_as(levels, "LEVELS {levels}") == "OK {levels}"
        _ = ask_as(levels, "ADVANCE 1")
      }
    }))

    last = lists.find(ask("LEVELS high_wind").trim_prefix("OK ")) else panic("nobody set that")
    expect field(ask("STATUS"), "levels") == ["high_wind:28", "high_wind:25", "none"][last]

    // No two lists share a level, so every change from a level is a reset.
    var standing = "none"
    for special in all_reports() {
      expect field(special, "levels") != standing
      expect field(special, "reasons")
        == if standing == "none" { "high_wind:began" } else { "high_wind:reset" }
      standing = field(special, "levels")
    }

    expect standing == field(ask("STATUS"), "levels")
  })
}

// The first twenty reports of the built-in day, at this speed and with this seed.
fn first_reports(speed: Int, seed: Int, let_time_pass: fn()) -> List<Text> {
  var reports = List<Text>()
  with_station(built_in_day, seed: seed, speed: speed, () => {
    let_time_pass()
    poll_as("desk", edit reports)
  })

  reports[..20]
}

test "a running clock gives the same reports as ADVANCE does, for the same seed" with scenarios {
  running = first_reports(3599, 7, () => wait(18s))
  expect running == first_reports(0, 7, () => _ = ask("ADVANCE 1080"))
  expect running != first_reports(0, 8, () => _ = ask("ADVANCE 1080"))
}

test "maintenance that ends before the next sample is noted for an hour, in specials too"
    with scenarios {
  instrument = each("wind", "pressure", "rain", "cloud")
  with_station(damp_day("01:58 rain 100"), () => {
    for line in ["ADVANCE 60", "MAINTENANCE {instrument} on", "MAINTENANCE {instrument} off"] {
      _ = ask(line)
    }

    _ = ask("ADVANCE 60")
    notes = all_reports().map(report => field(report, "notes"))
    noted = "{instrument}:maintenance"
    expect notes == ["none", noted, noted, noted]
    _ = ask("ADVANCE 1")
    expect field(ask("NOW"), "notes") == "none"
  })
}

test "a heater doesn't stop ice from forming, and maintenance doesn't clear it" with scenarios {
  with_station(plain_day(), () => {
    for line in ["HEATER cloud on", "ADVANCE 20", "ICE cloud 60", "ADVANCE 4"] { _ = ask(line) }
    expect field(ask("STATUS"), "iced") == "cloud" and field(ask("NOW"), "sky") == "missing"
    _ = ask("ADVANCE 1")
    expect field(ask("STATUS"), "iced") == "none"
    for line in [
      "ICE pressure 30",
      "MAINTENANCE pressure on",
      "ADVANCE 10",
      "MAINTENANCE pressure off",
    ] {
      _ = ask(line)
    }

    expect field(ask("STATUS"), "iced") == "pressure"
    _ = ask("ADVANCE 25")
    expect ask("ROUTINE")
      .ends_with(" notes=pressure:maintenance,pressure:stuck,cloud:heater,cloud:stuck")
  })
}

test "a fast fall in pressure is noted as a spike only at the start, with no earlier neighbors"
    with scenarios {
  (fall, minutes, pressure, notes) = each(
    ("00:05 pressure 975", 2, "995.6", "pressure:spike"),
    ("00:10 pressure 1000\n00:15 pressure 975", 12, "996.4", "none"),
  )
  with_station(plain_day(lines: "{fall}\n23:00 pressure 975"), () => {
    _ = ask("ADVANCE {minutes}")
    expect field(ask("NOW"), "pressure_hpa") == pressure and field(ask("NOW"), "notes") == notes
  })
}

test "once its milder levels are removed, a condition ends where it would have eased"
    with scenarios {
  (is_removed, lifted) = each(
    (true, "00:47:00 low_ceiling:ended none"),
    (false, "00:47:00 low_ceiling:eased low_ceiling:1000"),
  )
  with_station(plain_day(cloud: "400/8", lines: "00:30 cloud 800/8"), () => {
    _ = ask("ADVANCE 20")
    if is_removed { _ = ask("LEVELS low_ceiling 500") }
    _ = ask("ADVANCE 39")
    expect specials("time reasons levels")
      == ["00:08:00 low_ceiling:began low_ceiling:500", "{lifted}"]
  })
}

test "while the peak is missing, a gust resets a removed level to a worse one" with scenarios {
  lines = """
    00:30 wind 270 10 gusts 45
    00:31 wind 270 10 gusts 70
    23:00 wind 270 10 gusts 70
    00:15 spikes wind 40
    """
  with_station(plain_day(wind: "270 10 gusts 45", lines: lines), () => {
    for line in ["ADVANCE 28", "LEVELS strong_gusts 60", "ADVANCE 2"] { _ = ask(line) }
    expect ask("STATUS").ends_with(" levels=strong_gusts:35")
    _ = ask("ADVANCE 15")
    expect specials("time reasons levels") == [
      "00:06:00 strong_gusts:began strong_gusts:35",
      "00:33:00 strong_gusts:reset strong_gusts:60",
    ]
    expect field(ask("SPECIAL"), "peak_kt") == "missing"
  })
}

test "a wind that turns right round is variable on the way, and keeps its speed" with scenarios {
  lines = "00:10 wind 90 8\n00:11 wind 270 8\n23:00 wind 270 8"
  with_station(plain_day(wind: "90 8", lines: lines), () => {
    for (minutes, direction) in [(10, "090"), (1, "071"), (1, "variable"), (1, "272")] {
      _ = ask("ADVANCE {minutes}")
      expect ask("NOW").contains(" wind_dir={direction} wind_kt=8 ")
    }
  })
}
