// The specials that each kind of weather gets, with the default levels.
import server/scenarios
import ../main { damp_day, plain_day, squall, with_station }
import ./caller { all_reports, ask, field, headings, specials }

test "a wind that hovers at the threshold for hours gets one special, and one when it drops"
    with scenarios {
  var lines = ""
  for hour in 1..=8 {
    lines.add("0{hour}:00 wind 360 27\n0{hour}:30 wind 360 22\n")
  }

  with_station(damp_day("{lines}09:00 wind 360 10"), () => {
    expect ask("SPECIAL") == "ERR none_yet"
    _ = ask("ADVANCE 510")
    expect specials("reasons") == ["high_wind:began"]
    expect ask("SPECIAL").starts_with("OK 1 SPECIAL day=1 time=00:")
    expect field(ask("SPECIAL"), "wind_kt") == "25"
    _ = ask("ADVANCE 60")
    expect specials("reasons") == ["high_wind:began", "high_wind:ended"]
  })
}

test "a low deck that hovers at half of the sky gets one special, whatever is just above it"
    with scenarios {
  with_station(damp_day("00:01 cloud 900/4 1050/1 1250/8"), () => {
    _ = ask("ADVANCE 1440")
    _ = ask("ADVANCE 1440")
    expect specials("reasons") == ["low_ceiling:began"]
  })
}

test "values that hover at their second levels for three days are each reported once"
    with scenarios {
  with_station(plain_day(wind: "270 33", pressure: "970.05", rain: "19.5"), () => {
    for _ in 0..3 { _ = ask("ADVANCE 1440") }
    expect specials("day time reasons") == [
      "1 00:01:00 strong_gusts:began",
      "1 00:02:00 high_wind:began,low_pressure:began",
      "1 00:07:00 low_pressure:worsened",
      "1 00:10:00 heavy_rain:began",
      "1 00:13:00 heavy_rain:worsened",
      "1 00:21:00 high_wind:worsened",
    ]
    expect ask("STATUS")
      .ends_with(" levels=high_wind:34,strong_gusts:35,heavy_rain:20,low_pressure:970")
  })
}

test "five days of unchanging gusty wind get one special about high wind" with scenarios {
  with_station(plain_day(wind: "270 19 gusts 55"), () => {
    for _ in 0..5 { _ = ask("ADVANCE 1440") }
    expect specials("day time reasons")
      == ["1 00:06:00 strong_gusts:began", "1 04:15:00 high_wind:began"]
  })
}

test "steady violent gusts get one special for each level, and one when they drop" with scenarios {
  with_station(
    damp_day("00:01 wind 270 20 gusts 65\n20:00 wind 270 20 gusts 65\n20:01 wind 270 10"),
    () => {
      _ = ask("ADVANCE 1200")
      expect specials("reasons").filter(reasons => reasons.contains("strong_gusts:"))
        == ["strong_gusts:began", "strong_gusts:worsened"]
      expect field(ask("STATUS"), "conditions").contains("strong_gusts")
      _ = ask("ADVANCE 21")
      expect specials("reasons").last() == "high_wind:ended,strong_gusts:ended"
    },
  )
}

test "a violent gust is reported, and raises its specials" with scenarios {
  with_station(plain_day(wind: "270 20 gusts 75"), () => {
    _ = ask("ADVANCE 60")
    expect ask("ROUTINE").contains(" wind_kt=22 gust_kt=73 peak_kt=73 ")
    expect field(ask("ROUTINE"), "notes") == "none"
    expect specials("day time reasons")
      == ["1 00:06:00 strong_gusts:began", "1 00:23:00 high_wind:began"]
  })
}

test "a wind spike doesn't put off the end of strong gusts" with scenarios {
  lines = "02:00 wind 270 12 gusts 45\n02:01 wind 270 12\n23:00 wind 270 12\n"
  spikes = each("", "02:09 spikes wind 1")
  with_station(plain_day(wind: "270 12 gusts 45", lines: "{lines}{spikes}"), () => {
    _ = ask("ADVANCE 180")
    expect specials("day time reasons")
      == ["1 00:06:00 strong_gusts:began", "1 02:19:00 strong_gusts:ended"]
  })
}

test "high wind outlasts its mean, and ends when the gusts do" with scenarios {
  lines = """
    01:00 wind 270 30 gusts 45
    01:01 wind 270 12 gusts 45
    02:00 wind 270 12 gusts 45
    02:01 wind 270 12
    23:00 wind 270 12
    02:09 spikes wind 1
    """
  with_station(plain_day(wind: "270 30 gusts 45", lines: lines), () => {
    _ = ask("ADVANCE 180")
    expect specials("day time reasons") == [
      "1 00:02:00 high_wind:began",
      "1 00:06:00 strong_gusts:began",
      "1 02:19:00 high_wind:ended,strong_gusts:ended",
    ]
  })
}

test "a wind that grows between two hours is reported at each worse standing" with scenarios {
  lines = """
    01:05 wind 270 26 gusts 38
    01:06 wind 270 70 gusts 95
    01:30 wind 270 70 gusts 95
    01:31 wind 270 26 gusts 38
    """
  with_station(plain_day(wind: "270 26 gusts 38", lines: lines), () => {
    _ = ask("ADVANCE 180")
    expect specials("time reasons levels") == [
      "00:02:00 high_wind:began high_wind:25",
      "00:06:00 strong_gusts:began high_wind:25,strong_gusts:35",
      "01:06:00 strong_gusts:worsened high_wind:25,strong_gusts:50",
      "01:07:00 high_wind:worsened,strong_gusts:worsened high_wind:48,strong_gusts:65",
      "01:08:00 high_wind:worsened high_wind:64,strong_gusts:65",
      "01:09:00 strong_gusts:worsened high_wind:64,strong_gusts:80",
      "01:46:00 high_wind:eased high_wind:48,strong_gusts:80",
      "01:50:00 high_wind:eased,strong_gusts:eased high_wind:25,strong_gusts:35",
    ]
  })
}

test "a squall gets its gust warnings, though spikes leave the peak missing" with scenarios {
  with_station(plain_day(lines: "{squall}\n01:15 spikes wind 35"), () => {
    _ = ask("ADVANCE 150")
    expect specials("time reasons levels") == [
      "01:24:00 strong_gusts:began strong_gusts:35",
      "01:25:00 strong_gusts:worsened strong_gusts:50",
      "02:02:00 strong_gusts:ended none",
    ]
    expect all_reports()[2]
      == "3 SPECIAL day=1 time=01:25:00 wind_dir=missing wind_kt=missing gust_kt=missing "
        + "peak_kt=missing pressure_hpa=1000.0 sky=clear rain_mm_h=0.0 "
        + "reasons=strong_gusts:worsened levels=strong_gusts:50 notes=wind:spike"
  })
}

test "a ceiling worsens as it falls, and eases as it lifts" with scenarios {
  lines = "01:10 cloud 400/8\n01:30 cloud 100/8\n02:00 cloud 800/8\n02:30 cloud clear"
  with_station(plain_day(cloud: "900/8", lines: lines), () => {
    _ = ask("ADVANCE 180")
    expect specials("time reasons levels") == [
      "00:08:00 low_ceiling:began low_ceiling:1000",
      "01:16:00 low_ceiling:worsened low_ceiling:500",
      "01:36:00 low_ceiling:worsened low_ceiling:200",
      "02:17:00 low_ceiling:eased low_ceiling:1000",
      "02:47:00 low_ceiling:ended none",
    ]
    expect all_reports()[2]
      == "3 SPECIAL day=1 time=01:16:00 wind_dir=271 wind_kt=10 gust_kt=none peak_kt=11 "
        + "pressure_hpa=1000.0 sky=BKN004,OVC009 rain_mm_h=0.0 reasons=low_ceiling:worsened "
        + "levels=low_ceiling:500 notes=none"
  })
}

test "a wind that drops while the cups are iced keeps its standing, and then just ends"
    with scenarios {
  lines = "00:30 wind 270 50\n00:31 wind 270 10\n23:00 wind 270 10"
  with_station(plain_day(wind: "270 50", lines: lines), () => {
    for line in ["ADVANCE 20", "ICE wind 40", "ADVANCE 40"] { _ = ask(line) }
    expect ask("STATUS").ends_with(" levels=high_wind:48,strong_gusts:50")
    _ = ask("ADVANCE 30")
    expect specials("time reasons levels") == [
      "00:01:00 strong_gusts:began strong_gusts:50",
      "00:02:00 high_wind:began high_wind:48,strong_gusts:50",
      "01:17:00 high_wind:ended,strong_gusts:ended none",
    ]
  })
}

test "faults raise no special, and don't end one" with scenarios {
  var lines = "00:05 cloud 500/8\n"
  for instrument in ["wind", "pressure", "rain", "cloud"] {
    lines.add(
      "01:00 ice {instrument} 30\n02:00 spikes {instrument} 1\n03:00 outage {instrument} 50\n"
    )
  }

  with_station(damp_day(lines), () => {
    _ = ask("ADVANCE 300")
    expect specials("reasons") == ["low_ceiling:began"]
  })
}

test "a special is issued in its first minute, and on the hour it comes before the routine report"
    with scenarios {
  (downpour_at, expected) = each(
    ("00:57", "1 SPECIAL 00:58:00, 2 SPECIAL 00:59:00, 3 ROUTINE 01:00:00, 4 SPECIAL 01:02:00"),
    ("00:58", "1 SPECIAL 00:59:00, 2 SPECIAL 01:00:00, 3 ROUTINE 01:00:00, 4 SPECIAL 01:03:00"),
    ("00:59", "1 SPECIAL 01:00:00, 2 ROUTINE 01:00:00, 3 SPECIAL 01:01:00, 4 SPECIAL 01:04:00"),
    ("01:00", "1 ROUTINE 01:00:00, 2 SPECIAL 01:01:00, 3 SPECIAL 01:02:00, 4 SPECIAL 01:05:00"),
  )
  with_station(damp_day("{downpour_at} rain 100"), () => {
    _ = ask("ADVANCE 90")
    expect headings().join(", ") == expected
    expect specials("reasons") == ["heavy_rain:began", "heavy_rain:worsened", "heavy_rain:worsened"]
    page = ask("REPORTS")
    expect ask("SPECIAL") == "OK {page.lines()[4]}"
    expect [ask("ROUTINE")]
      == page.lines().filter(line => line.contains(" ROUTINE ")).map(line => "OK {line}")
  })
}

test "a condition that ends on the hour gets its special too" with scenarios {
  with_station(damp_day("00:30 rain 100\n00:41 rain 0"), () => {
    _ = ask("ADVANCE 90")
    expect headings().join(", ")
      == "1 SPECIAL 00:31:00, 2 SPECIAL 00:32:00, 3 SPECIAL 00:35:00, 4 SPECIAL 00:58:00, "
        + "5 SPECIAL 00:59:00, 6 SPECIAL 01:00:00, 7 ROUTINE 01:00:00"
    expect specials("reasons")
      == "began worsened worsened eased eased ended".words().map(change => "heavy_rain:{change}")
  })
}
