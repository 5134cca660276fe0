// What the values and the notes say when an instrument is upset, iced, heated or in maintenance.
import tasks
import server/scenarios { close, wait }
import ../main { damp_day, plain_day, with_station }
import ./caller { all_reports, ask, ask_as, field }

test "scripted faults make values missing, and they come back" with scenarios {
  faults = "00:20 ice wind 9\n00:20 spikes pressure 9\n00:20 outage rain 9\n00:20 ice cloud 9"
  with_station(damp_day(faults), () => {
    _ = ask("ADVANCE 25")
    expect ask("NOW").count("=missing") == 7
    _ = ask("ADVANCE 15")
    expect field(ask("NOW"), "wind_kt") == "20" and not ask("NOW").contains("missing")
  })
}

test "each fault is noted against its own instrument, for an hour" with scenarios {
  instrument = each("wind", "pressure", "rain", "cloud")
  iced = if instrument == "rain" { "silent" } else { "stuck" }
  (fault, remark) = each(("spikes", "spike"), ("outage", "silent"), ("ice", iced))
  with_station(damp_day("00:20 {fault} {instrument} 5"), () => {
    _ = ask("ADVANCE 84")
    expect field(ask("ROUTINE"), "notes") == "{instrument}:{remark}"
    expect field(ask("NOW"), "notes") == "{instrument}:{remark}"
    _ = ask("ADVANCE 2")
    expect field(ask("NOW"), "notes") == "none"
  })
}

test "a wind spike is noted, and isn't reported as a gust" with scenarios {
  with_station(plain_day(lines: "00:55 spikes wind 1"), () => {
    _ = ask("ADVANCE 60")
    expect ask("ROUTINE").contains(" wind_kt=10 gust_kt=none peak_kt=11 ")
    expect field(ask("ROUTINE"), "hour_peak_kt") == "11"
    expect field(ask("ROUTINE"), "notes") == "wind:spike" and ask("SPECIAL") == "ERR none_yet"
  })
}

test "a wind that turns right round is variable on the way, and keeps its speed" with scenarios {
  lines = "00:10 wind 90 8\n00:11 wind 270 8\n23:00 wind 270 8"
  with_station(plain_day(wind: "90 8", lines: lines), () => {
    for (minutes, direction) in [(10, "090"), (1, "071"), (1, "variable"), (1, "272")] {
      _ = ask("ADVANCE {minutes}")
      expect ask("NOW").contains(" wind_dir={direction} wind_kt=8 ")
    }
  })
}

test "a pressure spike that matches the iced reading before it isn't reported" with scenarios {
  lines = """
    01:00 pressure 975
    11:00 pressure 1000
    23:00 pressure 1000
    01:00 ice pressure 600
    11:00 spikes pressure 1
    """
  with_station(plain_day(pressure: "975", lines: lines), speed: 10, () => {
    _ = ask("ADVANCE 661")
    var pressures = Map<Text, Text>()
    while not pressures.has("11:03:00") {
      now = ask("NOW")
      pressures[field(now, "time")] = field(now, "pressure_hpa")
      wait(100ms)
    }

    expect pressures.size == 25 and pressures.get("11:03:00") == "1000.0"
    expect Set.of(pressures.values()).keys() == ["missing", "1000.0"]
  })
}

test "a fast fall in pressure is noted as a spike only at the start, with no earlier neighbors"
    with scenarios {
  (fall, minutes, pressure, notes) = each(
    ("00:05 pressure 975", 2, "995.6", "pressure:spike"),
    ("00:10 pressure 1000\n00:15 pressure 975", 12, "996.4", "none"),
  )
  with_station(plain_day(lines: "{fall}\n23:00 pressure 975"), () => {
    _ = ask("ADVANCE {minutes}")
    expect field(ask("NOW"), "pressure_hpa") == pressure and field(ask("NOW"), "notes") == notes
  })
}

test "iced cups are missing and never calm, until the heater clears them" with scenarios {
  with_station(damp_day(), () => {
    _ = ask("ADVANCE 20")
    expect ask("ICE wind") == "OK day=1 time=00:20:00"
    for _ in 0..10 {
      _ = ask("ADVANCE 1")
      expect ask("NOW").contains(" wind_dir=missing wind_kt=missing gust_kt=missing ")
    }

    expect ask("HEATER wind on") == "OK day=1 time=00:30:00"
    _ = ask("ADVANCE 6")
    expect field(ask("NOW"), "wind_kt") == "missing"
    _ = ask("ADVANCE 1")
    expect field(ask("NOW"), "wind_kt") == "20"
    _ = ask("HEATER wind off")
    _ = ask("ADVANCE 23")
    expect field(ask("ROUTINE"), "notes") == "wind:heater,wind:stuck"
    _ = ask("ADVANCE 60")
    expect field(ask("ROUTINE"), "notes") == "none"
  })
}

test "a heater doesn't stop ice from forming, and maintenance doesn't clear it" with scenarios {
  with_station(plain_day(), () => {
    for line in ["HEATER cloud on", "ADVANCE 20", "ICE cloud 60", "ADVANCE 4"] { _ = ask(line) }
    expect field(ask("STATUS"), "iced") == "cloud" and field(ask("NOW"), "sky") == "missing"
    _ = ask("ADVANCE 1")
    expect field(ask("STATUS"), "iced") == "none"
    for line in [
      "ICE pressure 30",
      "MAINTENANCE pressure on",
      "ADVANCE 10",
      "MAINTENANCE pressure off",
    ] {
      _ = ask(line)
    }

    expect field(ask("STATUS"), "iced") == "pressure"
    _ = ask("ADVANCE 25")
    expect ask("ROUTINE")
      .ends_with(" notes=pressure:maintenance,pressure:stuck,cloud:heater,cloud:stuck")
  })
}

test "a heater that's off again before the next sample is still noted" with scenarios {
  with_station(damp_day(), () => {
    for line in ["HEATER cloud on", "HEATER cloud off", "ADVANCE 60"] { _ = ask(line) }
    expect field(ask("ROUTINE"), "notes") == "cloud:heater"
  })
}

test "maintenance hides only its own instrument's values, and is noted" with scenarios {
  (instrument, values) = each(
    ("wind", "wind_dir wind_kt gust_kt peak_kt hour_peak_kt hour_peak_dir hour_peak_time"),
    ("pressure", "pressure_hpa"),
    ("rain", "rain_mm_h rain_mm"),
    ("cloud", "sky"),
  )
  with_station(damp_day(), () => {
    _ = ask("ADVANCE 40")
    _ = ask_as("technician", "MAINTENANCE {instrument} on")
    close("technician")
    _ = ask("ADVANCE 20")
    routine = ask("ROUTINE")
    expect routine.words().filter_map(word => word.strip_suffix("=missing")).join(" ") == values
    expect field(routine, "notes") == "{instrument}:maintenance"

    _ = ask("MAINTENANCE {instrument} off")
    _ = ask("ADVANCE 60")
    expect not ask("ROUTINE").contains("missing") and field(ask("ROUTINE"), "notes") == "none"
  })
}

test "maintenance that ends before the next sample is noted for an hour, in specials too"
    with scenarios {
  instrument = each("wind", "pressure", "rain", "cloud")
  with_station(damp_day("01:58 rain 100"), () => {
    for line in ["ADVANCE 60", "MAINTENANCE {instrument} on", "MAINTENANCE {instrument} off"] {
      _ = ask(line)
    }

    _ = ask("ADVANCE 60")
    notes = all_reports().map(report => field(report, "notes"))
    noted = "{instrument}:maintenance"
    expect notes == ["none", noted, noted, noted]
    _ = ask("ADVANCE 1")
    expect field(ask("NOW"), "notes") == "none"
  })
}

test "callers that work on different instruments at once are all noted" with scenarios {
  lines = ["HEATER wind on", "ICE pressure 5", "MAINTENANCE rain on", "MAINTENANCE cloud on"]
  with_station(damp_day(), () => {
    _ = simulate(only: [], () => tasks.map(lines, line => ask_as(line, line)))
    _ = ask("ADVANCE 60")
    expect field(ask("ROUTINE"), "notes")
      == "wind:heater,pressure:stuck,rain:maintenance,cloud:maintenance"
  })
}
