// The reports of the built-in day.
import server/scenarios
import ../main { built_in_day, with_station }
import ./caller { all_reports, ask, begins_or_ends, field, headings, hour_peak, specials }

// The built-in day's reports with the default seed. If a change is meant to alter them, renew the
// record from the project's top, in bash, and check each line of its diff against that change:
//
//   stet build
//   tmp/main --listen 127.0.0.1:9000 --speed 0 & sleep 1
//   exec 3<> /dev/tcp/127.0.0.1/9000
//   printf 'ADVANCE 1440\nREPORTS\nQUIT\n' >&3
//   grep -v '^OK' <&3 > src/winter_day_reports.txt
//   kill $!
const winter_day_reports: Str = embed "../winter_day_reports.txt"

test "the built-in day's reports are word for word those on record" with scenarios {
  with_station(built_in_day, () => {
    _ = ask("ADVANCE 1440")
    expect ask("REPORTS") == "OK 41\n{winter_day_reports.trim_end()}"
  })
}

test "the built-in day's fog and storm pass through their levels" with scenarios {
  with_station(built_in_day, () => {
    _ = ask("ADVANCE 1440")
    expect headings().size == 41
      and specials("time reasons levels")[0] == "04:06:00 low_ceiling:began low_ceiling:500"
    expect specials("day time reasons") == [
      "1 04:06:00 low_ceiling:began",
      "1 07:17:00 low_ceiling:eased",
      "1 08:46:00 low_ceiling:ended",
      "1 11:56:00 high_wind:began",
      "1 13:24:00 low_pressure:began",
      "1 13:41:00 strong_gusts:began",
      "1 14:43:00 heavy_rain:began",
      "1 14:44:00 high_wind:worsened",
      "1 14:47:00 low_ceiling:began",
      "1 14:49:00 heavy_rain:worsened",
      "1 15:45:00 heavy_rain:eased",
      "1 15:49:00 heavy_rain:ended",
      "1 15:56:00 low_ceiling:ended",
      "1 16:02:00 high_wind:eased",
      "1 16:37:00 low_pressure:ended",
      "1 17:40:00 high_wind:ended",
      "1 17:59:00 strong_gusts:ended",
    ]
  })
}

test "the built-in day has its hours' peaks, in routine reports alone" with scenarios {
  with_station(built_in_day, () => {
    _ = ask("ADVANCE 1440")
    reports = all_reports()
    expect reports.size == 41
    expect reports[24].starts_with("25 ROUTINE day=1 time=15:00:00 ")
    expect hour_peak(reports[24]) == "47 217 14:52:20"
    expect reports[31].starts_with("32 ROUTINE day=1 time=17:00:00 ")
    expect field(reports[31], "peak_kt") == "34" and hour_peak(reports[31]) == "41 294 16:00:10"
    for line in reports + [ask("NOW"), ask("STATUS")] {
      expect line.contains("hour_peak") == line.contains(" ROUTINE ")
    }
  })
}

test "the built-in day has each kind of special, and the next day has them again" with scenarios {
  with_station(built_in_day, () => {
    _ = ask("ADVANCE 1440")
    _ = ask("ADVANCE 1440")
    one_day = """
      low_ceiling:began low_ceiling:ended high_wind:began low_pressure:began strong_gusts:began
      heavy_rain:began low_ceiling:began heavy_rain:ended low_ceiling:ended low_pressure:ended
      high_wind:ended strong_gusts:ended
      """.words()
      .map(word => "{word}")

    // The worse levels that the storm reaches depend on each day's noise.
    expect specials("reasons").filter(reasons => begins_or_ends(reasons)) == one_day + one_day
  })
}
