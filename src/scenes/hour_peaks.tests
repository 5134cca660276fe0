// The hour's highest wind, in routine reports.
import server/scenarios
import ../main { plain_day, squall, with_station }
import ./caller { all_reports, ask, field, hour_peak, specials }

test "a squall between two hours is in the next routine report, and only that one" with scenarios {
  with_station(plain_day(lines: squall), () => {
    _ = ask("ADVANCE 120")
    expect ask("ROUTINE")
      == "OK 9 ROUTINE day=1 time=02:00:00 wind_dir=266 wind_kt=10 gust_kt=none peak_kt=11 "
        + "pressure_hpa=1000.0 sky=clear rain_mm_h=0.0 rain_mm=0.0 tips=none rejected_tips=0 "
        + "hour_peak_kt=61 hour_peak_dir=298 hour_peak_time=01:32:00 notes=none"
    _ = ask("ADVANCE 60")
    expect hour_peak(ask("ROUTINE")) == "11 263 02:59:40"
  })
}

test "the hour's peak is the latest of equally fast samples, up to midnight" with scenarios {
  with_station(plain_day(), () => {
    _ = ask("ADVANCE 1440")
    reports = all_reports()
    expect reports.size == 24 and reports[23].starts_with("24 ROUTINE day=2 time=00:00:00 ")
    expect hour_peak(reports[0]) == "11 281 00:59:15"
    expect hour_peak(reports[23]) == "11 266 23:57:05"
  })
}

test "an hour's last three wind samples count toward the next hour's peak" with scenarios {
  lines = "00:58 wind 270 10\n00:59 wind 270 60\n01:00 wind 270 10\n23:00 wind 270 10"
  with_station(plain_day(lines: lines), () => {
    _ = ask("ADVANCE 120")
    routines = all_reports().filter(line => line.contains(" ROUTINE "))
    expect routines.map(line => hour_peak(line)) == ["65 263 00:59:05", "22 281 00:59:50"]
  })
}

test "the hour's peak from due north is from 360" with scenarios {
  with_station(plain_day(wind: "355 20 gusts 30"), () => {
    _ = ask("ADVANCE 60")
    expect field(ask("ROUTINE"), "peak_kt") == "29"
    expect hour_peak(ask("ROUTINE")) == "30 360 00:47:45"
  })
}

test "a still hour's peak is calm, at its last sample" with scenarios {
  with_station(plain_day(wind: "270 0"), () => {
    _ = ask("ADVANCE 60")
    expect hour_peak(ask("ROUTINE")) == "0 calm 00:59:45"
  })
}

test "the hour's peak is missing once over a quarter of the hour is lost" with scenarios {
  (minutes, expected) = each((14, "30 360 00:47:45"), (15, "missing missing missing"))

  // The first hour also lacks the three samples from before midnight, so 15 minutes are too many.
  with_station(plain_day(wind: "355 20 gusts 30"), () => {
    for line in ["MAINTENANCE wind on", "ADVANCE {minutes}", "MAINTENANCE wind off"] {
      _ = ask(line)
    }

    _ = ask("ADVANCE {60 - minutes}")
    expect field(ask("ROUTINE"), "peak_kt") == "29" and hour_peak(ask("ROUTINE")) == expected
  })
}

test "a gust in the very first sample is the hour's peak, and gets its warning" with scenarios {
  day = plain_day(wind: "270 10 gusts 60", lines: "00:01 wind 270 10\n23:59 wind 270 10")
  with_station(day, seed: 36, () => {
    _ = ask("ADVANCE 60")
    expect hour_peak(ask("ROUTINE")) == "56 275 00:00:05"
      and field(ask("ROUTINE"), "notes") == "none"
    expect specials("time reasons levels")
      == ["00:01:00 strong_gusts:began strong_gusts:50", "00:20:00 strong_gusts:ended none"]
  })
}

test "an hour of iced cups has no peak, and isn't called calm" with scenarios {
  with_station(plain_day(lines: "00:00 ice wind 60"), () => {
    _ = ask("ADVANCE 60")
    expect hour_peak(ask("ROUTINE")) == "missing missing missing"
  })
}
