// Each hour's rain total and tips, when the gauge fails or is in maintenance.
import server/scenarios
import ../main { damp_day, plain_day, with_station }
import ./caller { all_reports, ask, field }

test "tips made in an outage across the hour are listed once, and not as rain" with scenarios {
  with_station(damp_day("00:45 outage rain 30"), () => {
    _ = ask("ADVANCE 60")
    expect ask("ROUTINE").contains(" rain_mm=missing tips=1-4 rejected_tips=0")
    _ = ask("ADVANCE 60")
    expect ask("ROUTINE").contains(" rain_mm=missing tips=5-12 rejected_tips=3")
  })
}

test "an outage across midnight costs both of its hours their totals, and loses no tip"
    with scenarios {
  with_station(plain_day(rain: "6", lines: "23:50 outage rain 20"), () => {
    for line in ["ADVANCE 1440", "ADVANCE 120"] { _ = ask(line) }
    [before, after, next] = all_reports()[23..] else panic("expected 26 reports")
    expect before.contains(" rain_mm=missing tips=691-715 rejected_tips=0 ")
    expect after.contains(" rain_mm=missing tips=716-750 rejected_tips=10 ")
    expect before.ends_with(" notes=rain:silent") and after.ends_with(" notes=rain:silent")
    expect next.contains(" rain_mm=6.0 tips=751-780 rejected_tips=0 ")
    expect field(next, "notes") == "none"
  })
}

test "an hour isn't called dry if the gauge is still holding its shower when it ends"
    with scenarios {
  with_station(damp_day("00:01 rain 0\n00:57 rain 100\n00:57 outage rain 3\n01:00 rain 0"), () => {
    _ = ask("ADVANCE 60")
    expect ask("ROUTINE").contains(" rain_mm=missing tips=none rejected_tips=0 ")
    _ = ask("ADVANCE 60")
    expect ask("ROUTINE").contains(" rain_mm=missing tips=1-25 rejected_tips=25 ")
    _ = ask("ADVANCE 60")
    expect ask("ROUTINE").contains(" rain_mm=0.0 tips=none rejected_tips=0 ")
  })
}

test "an hour with a shower in a short outage has no total, though a good tip follows"
    with scenarios {
  lines = "00:20 rain 150\n00:20 outage rain 2\n00:22 rain 0\n00:40 rain 12\n00:41 rain 0"
  with_station(plain_day(lines: lines), () => {
    _ = ask("ADVANCE 60")
    expect ask("ROUTINE").contains(" rain_mm=missing tips=1-26 rejected_tips=25 ")
    _ = ask("ADVANCE 60")
    expect ask("ROUTINE").contains(" rain_mm=0.0 tips=none rejected_tips=0 ")
  })
}

test "an hour whose only shower fell on an iced gauge isn't called dry" with scenarios {
  with_station(plain_day(lines: "00:20 rain 150\n00:20 ice rain 2\n00:22 rain 0"), () => {
    _ = ask("ADVANCE 60")
    expect ask("ROUTINE").contains(" rain_mm=missing tips=none rejected_tips=0 ")
    expect ask("ROUTINE").ends_with(" notes=rain:silent")
  })
}

test "tips that are read just after an outage leave a note in the hour that they spoil"
    with scenarios {
  (rain, second_hour, notes, third_total) = each(
    ("5", "rain_mm=missing tips=21-50 rejected_tips=5", "rain:silent", "5.0"),
    ("0", "rain_mm=0.0 tips=none rejected_tips=0", "none", "0.0"),
  )
  with_station(plain_day(rain: rain, lines: "00:50 outage rain 10"), () => {
    _ = ask("ADVANCE 180")
    [_, second, third] = all_reports() else panic("expected three reports")
    expect second.contains(" {second_hour} ") and field(second, "notes") == notes
    expect field(third, "rain_mm") == third_total and field(third, "notes") == "none"
  })
}

test "a tip that's read just after ice leaves a note in the hour that it spoils" with scenarios {
  with_station(plain_day(rain: "200", lines: "00:50 ice rain 10"), () => {
    _ = ask("ADVANCE 120")
    expect ask("ROUTINE").contains(" rain_mm=missing tips=834-1833 rejected_tips=1 ")
    expect field(ask("ROUTINE"), "notes") == "rain:silent"
  })
}

test "tips from an outage that are read in maintenance get just its note" with scenarios {
  with_station(plain_day(rain: "5", lines: "00:50 outage rain 10"), () => {
    for line in ["ADVANCE 60", "MAINTENANCE rain on", "ADVANCE 1", "MAINTENANCE rain off"] {
      _ = ask(line)
    }

    _ = ask("ADVANCE 59")
    expect ask("ROUTINE").contains(" rain_mm=missing tips=21-50 rejected_tips=5 ")
    expect field(ask("ROUTINE"), "notes") == "rain:maintenance"
  })
}

test "maintenance costs the hour its rain total, unless no sample is taken in it" with scenarios {
  with_station(plain_day(rain: "12"), () => {
    for line in ["ADVANCE 20", "MAINTENANCE rain on", "ADVANCE 1", "MAINTENANCE rain off"] {
      _ = ask(line)
    }

    _ = ask("ADVANCE 39")
    expect ask("ROUTINE").contains(" rain_mm_h=12.0 rain_mm=missing tips=1-60 rejected_tips=1 ")
    _ = ask("ADVANCE 60")
    expect ask("ROUTINE").contains(" rain_mm=12.0 tips=61-120 rejected_tips=0 ")
    for line in ["MAINTENANCE rain on", "MAINTENANCE rain off", "ADVANCE 60"] { _ = ask(line) }
    expect ask("ROUTINE").contains(" rain_mm=12.0 tips=121-180 rejected_tips=0 ")
    expect ask("ROUTINE").ends_with(" notes=rain:maintenance")
  })
}
