// What becomes of a warning when the desk changes its levels.
import tasks
import server/scenarios
import ../main { plain_day, with_station }
import ./caller { all_reports, ask, ask_as, field, fields, specials }

test "new levels take effect at the next check, and earlier reports stay as they were"
    with scenarios {
  with_station(plain_day(wind: "270 30"), () => {
    _ = ask("ADVANCE 10")
    issued = all_reports()
    _ = ask("LEVELS high_wind 40 50")
    expect ask("STATUS").ends_with(" conditions=high_wind levels=high_wind:25")
    _ = ask("ADVANCE 1")
    expect fields(ask("SPECIAL"), "time reasons levels") == "00:11:00 high_wind:reset none"
    for line in ["LEVELS high_wind 20 28 40", "ADVANCE 1"] { _ = ask(line) }
    expect fields(ask("SPECIAL"), "time reasons levels") == "00:12:00 high_wind:began high_wind:28"
    for line in ["LEVELS high_wind 20", "ADVANCE 1"] { _ = ask(line) }
    expect fields(ask("SPECIAL"), "time reasons levels") == "00:13:00 high_wind:reset high_wind:20"
    expect all_reports()[..issued.size] == issued
  })
}

test "levels that are put back before the next check carry on as they were" with scenarios {
  is_setting = each(false, true)
  with_station(plain_day(rain: "30", lines: "00:30 rain 0"), () => {
    _ = ask("ADVANCE 42")
    if is_setting {
      for levels in ["heavy_rain 100", "heavy_rain 8 20 60"] {
        expect ask("LEVELS {levels}") == "OK {levels}"
      }
    }

    _ = ask("ADVANCE 18")
    expect specials("time reasons levels") == [
      "00:10:00 heavy_rain:began heavy_rain:20",
      "00:46:00 heavy_rain:eased heavy_rain:8",
      "00:48:00 heavy_rain:ended none",
    ]
  })
}

test "once its milder levels are removed, a condition ends where it would have eased"
    with scenarios {
  (is_removed, lifted) = each(
    (true, "00:47:00 low_ceiling:ended none"),
    (false, "00:47:00 low_ceiling:eased low_ceiling:1000"),
  )
  with_station(plain_day(cloud: "400/8", lines: "00:30 cloud 800/8"), () => {
    _ = ask("ADVANCE 20")
    if is_removed { _ = ask("LEVELS low_ceiling 500") }
    _ = ask("ADVANCE 39")
    expect specials("time reasons levels")
      == ["00:08:00 low_ceiling:began low_ceiling:500", "{lifted}"]
  })
}

test "stricter levels don't take a warning down while the cups are iced" with scenarios {
  with_station(plain_day(wind: "270 60"), () => {
    for line in ["ADVANCE 20", "ICE wind 30", "ADVANCE 10", "LEVELS high_wind 20 30 45 60"] {
      _ = ask(line)
    }

    _ = ask("ADVANCE 10")
    expect ask("STATUS").ends_with(" levels=high_wind:48,strong_gusts:65")
    expect ask("LEVELS high_wind") == "OK high_wind 20 30 45 60"
    _ = ask("ADVANCE 20")
    expect specials("time reasons levels") == [
      "00:01:00 strong_gusts:began strong_gusts:65",
      "00:02:00 high_wind:began high_wind:48,strong_gusts:65",
      "00:52:00 high_wind:reset high_wind:60,strong_gusts:65",
    ]
  })
}

test "a level that's removed in maintenance is reset once there's a value, unless it's back"
    with scenarios {
  is_put_back = each(false, true)
  with_station(plain_day(pressure: "960"), () => {
    for line in ["ADVANCE 10", "MAINTENANCE pressure on", "ADVANCE 5", "LEVELS low_pressure 940"] {
      _ = ask(line)
    }

    _ = ask("ADVANCE 5")
    expect ask("STATUS").ends_with(" levels=low_pressure:970")
    if is_put_back { _ = ask("LEVELS low_pressure 970") }
    for line in ["MAINTENANCE pressure off", "ADVANCE 5"] { _ = ask(line) }
    both: List<Text> = [
      "00:02:00 low_pressure:began low_pressure:970",
      "00:22:00 low_pressure:reset none",
    ]
    expect specials("time reasons levels") == both[..if is_put_back { 1 } else { 2 }]
  })
}

test "while the peak is missing, a gust resets a removed level to a worse one" with scenarios {
  lines = """
    00:30 wind 270 10 gusts 45
    00:31 wind 270 10 gusts 70
    23:00 wind 270 10 gusts 70
    00:15 spikes wind 40
    """
  with_station(plain_day(wind: "270 10 gusts 45", lines: lines), () => {
    for line in ["ADVANCE 28", "LEVELS strong_gusts 60", "ADVANCE 2"] { _ = ask(line) }
    expect ask("STATUS").ends_with(" levels=strong_gusts:35")
    _ = ask("ADVANCE 15")
    expect specials("time reasons levels") == [
      "00:06:00 strong_gusts:began strong_gusts:35",
      "00:33:00 strong_gusts:reset strong_gusts:60",
    ]
    expect field(ask("SPECIAL"), "peak_kt") == "missing"
  })
}

test "callers that set levels while others advance leave whole lists, and no silent change"
    with scenarios {
  lists = ["high_wind 20 28", "high_wind 25 40", "high_wind 50"]
  with_station(plain_day(wind: "270 30"), () => {
    _ = ask("ADVANCE 2")
    _ = simulate(only: [], () => tasks.map(lists, levels => {
      for _ in 0..2 {
        expect ask_as(levels, "LEVELS {levels}") == "OK {levels}"
        _ = ask_as(levels, "ADVANCE 1")
      }
    }))

    last = lists.find(ask("LEVELS high_wind").trim_prefix("OK ")) else panic("nobody set that")
    expect field(ask("STATUS"), "levels") == ["high_wind:28", "high_wind:25", "none"][last]

    // No two lists share a level, so every change from a level is a reset.
    var standing = "none"
    for special in all_reports() {
      expect field(special, "levels") != standing
      expect field(special, "reasons")
        == if standing == "none" { "high_wind:began" } else { "high_wind:reset" }
      standing = field(special, "levels")
    }

    expect standing == field(ask("STATUS"), "levels")
  })
}
