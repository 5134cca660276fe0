// The protocol: what each command replies, what's refused, and when the station hangs up.
import tasks
import server/scenarios { wait, write_bytes }
import ../main { damp_day, plain_day, with_station }
import ./caller { all_reports, ask, ask_as, field, headings, poll_as }

const levels_usage = "LEVELS high_wind|strong_gusts|low_ceiling|heavy_rain|low_pressure [level ...]"

test "ADVANCE moves the time that all callers share" with scenarios {
  with_station(damp_day(), () => {
    expect ask_as("a", "ADVANCE 90") == "OK day=1 time=01:30:00"
    wait(10s)
    expect ask_as("b", "advance 1440\r") == "OK day=2 time=01:30:00"
  })
}

test "callers that advance at once each move the time" with scenarios {
  with_station(damp_day(), () => {
    replies = simulate(only: [], () => tasks.map_index(3, i => ask_as("caller-{i}", "ADVANCE 1")))
    expect replies.sorted() == List.filled_by(3, i => "OK day=1 time=00:0{i + 1}:00")
  })
}

test "bad arguments keep the connection, and anything else closes it" with scenarios {
  with_station(damp_day(), () => {
    for line in ["ADVANCE", "ADVANCE 0", "ADVANCE 1441", "ADVANCE -1", "ADVANCE 1 2"] {
      expect ask(line) == "ERR usage ADVANCE minutes"
    }

    unknown = write_bytes("desk", "EHLO there\nADVANCE 1\n", 1s)
    expect unknown.bytes() == "ERR unknown_command\n" and unknown.is_closed()
    expect ask_as("long", "A".repeat(300)) == "ERR too_long"
  })
}

test "a line may have 256 bytes, and a longer or an empty one closes the connection"
    with scenarios {
  with_station(plain_day(), () => {
    expect ask("NOW".pad_end(256)).starts_with("OK day=1 time=00:00:00 wind_dir=")
    long = write_bytes("desk", "{"NOW".pad_end(257)}\n", 1s)
    expect long.bytes() == "ERR too_long\n" and long.is_closed()
    empty = write_bytes("other", "\n", 1s)
    expect empty.bytes() == "ERR unknown_command\n" and empty.is_closed()
  })
}

test "the station hangs up after a minute's silence, and not before" with scenarios {
  with_station(damp_day(), () => {
    _ = ask("STATUS")
    wait(55s)
    expect not write_bytes("desk", "", 1s).is_closed()
    expect write_bytes("desk", "", 10s).is_closed()
  })
}

test "HELP lists the commands, and QUIT closes the connection" with scenarios {
  with_station(damp_day(), () => {
    expect ask("HELP").starts_with("OK 12\nNOW\n") and ask("HELP").count("\n") == 12
    expect ask("HELP").contains("\n{levels_usage}\n")
    reply = write_bytes("desk", "QUIT\nNOW\n", 1s)
    expect reply.bytes() == "OK bye\n" and reply.is_closed()
  })
}

test "NOW is missing until there are enough samples, and then gives the weather" with scenarios {
  with_station(damp_day(), () => {
    expect ask("NOW").count("=missing") == 7
    _ = ask("ADVANCE 2")
    expect ask("NOW").count("=missing") == 4
    _ = ask("ADVANCE 8")
    expect ask("NOW")
      == "OK day=1 time=00:10:00 wind_dir=358 wind_kt=20 gust_kt=none peak_kt=22 "
        + "pressure_hpa=1000.0 sky=OVC030 rain_mm_h=1.2 notes=none"
  })
}

test "a routine report is issued on each hour, with that hour's tips" with scenarios {
  with_station(damp_day("01:30 rain 0"), () => {
    _ = ask("ADVANCE 59")
    expect ask("ROUTINE") == "ERR none_yet" and ask("REPORTS") == "OK 0"
    _ = ask("ADVANCE 2")
    expect ask("ROUTINE").starts_with("OK 1 ROUTINE day=1 time=01:00:00 wind_dir=")
    expect ask("ROUTINE").contains(" rain_mm=1.2 tips=1-6 rejected_tips=0")

    _ = ask("ADVANCE 120")
    page = ask("REPORTS 2")
    [count, second, third] = page.lines() else panic("expected two reports in {page}")
    expect count == "OK 2" and ask("ROUTINE") == "OK {third}"
    expect second.contains(" rain_mm=0.6 tips=7-9 ") and third.contains(" rain_mm=0.0 tips=none ")
    expect ask("REPORTS 4") == "OK 0" and ask("REPORTS 5") == "ERR not_issued next=4"
    expect ask("REPORTS 0") == "ERR usage REPORTS [first_number]"
  })
}

test "pollers get each report once and in order while other callers advance" with scenarios {
  with_station(damp_day("00:59 rain 100\n01:41 rain 0"), () => {
    polled = simulate(only: [], () => tasks.map_index(4, i => {
      var reports = List<Text>()
      if i < 2 {
        for _ in 0..5 { poll_as("poller-{i}", edit reports) }
      } else {
        for _ in 0..3 { _ = ask_as("driver-{i}", "ADVANCE 30") }
      }

      reports
    }))

    expect headings().join(", ")
      == "1 SPECIAL 01:00:00, 2 ROUTINE 01:00:00, 3 SPECIAL 01:01:00, 4 SPECIAL 01:04:00, "
        + "5 SPECIAL 01:58:00, 6 SPECIAL 01:59:00, 7 SPECIAL 02:00:00, 8 ROUTINE 02:00:00, "
        + "9 ROUTINE 03:00:00"

    all = all_reports()
    for reports in polled[..2] { expect reports == all[..reports.size] }
  })
}

test "a control needs a real instrument and setting" with scenarios {
  with_station(damp_day(), () => {
    for line in ["HEATER roof on", "HEATER wind", "MAINTENANCE wind maybe", "ICE", "ICE wind 0"] {
      expect ask(line).starts_with("ERR usage {line.cut(' ').0} wind|pressure|rain|cloud ")
    }
  })
}

test "STATUS shows the switches, the ice and the conditions in force" with scenarios {
  with_station(damp_day("00:01 rain 30"), () => {
    expect ask("STATUS")
      == "OK day=1 time=00:00:00 heaters=none maintenance=none iced=none conditions=none levels=none"
    for line in ["HEATER cloud on", "HEATER rain on", "MAINTENANCE pressure on", "ICE wind"] {
      _ = ask(line)
    }

    _ = ask("ADVANCE 59")
    expect ask("STATUS")
      == "OK day=1 time=00:59:00 heaters=rain,cloud maintenance=pressure "
        + "iced=wind conditions=heavy_rain levels=heavy_rain:20"
    _ = ask("ADVANCE 1")
    expect field(ask("STATUS"), "iced") == "none"
  })
}

test "LEVELS gives and sets a list that all callers share, and a bad one changes nothing"
    with scenarios {
  with_station(plain_day(), () => {
    six = "low_ceiling 3000 1500 1000 500 300 200"
    expect ask("LEVELS low_ceiling") == "OK low_ceiling 1000 500 200"
    expect ask("LEVELS {six}") == "OK {six}"
    for line in [
      "LEVELS",
      "LEVELS fog",
      "LEVELS low_ceiling 500 1000",
      "LEVELS low_ceiling 500 500",
      "LEVELS low_ceiling 1000 450",
      "LEVELS low_ceiling 1000 100",
      "LEVELS heavy_rain 7.5",
      "LEVELS high_wind 201",
      "LEVELS high_wind 10 20 30 40 50 60 70",
      "LEVELS high_wind 30 20",
      "LEVELS high_wind 30 gale",
      "LEVELS high_wind -30",
      "LEVELS high_wind 99999999999999999999",
      "LEVELS low_pressure 950 990",
    ] {
      expect ask(line) == "ERR usage {levels_usage}"
    }

    expect ask_as("other", "levels LOW_CEILING") == "OK {six}"
    expect ask_as("other", "LEVELS high_wind") == "OK high_wind 25 34 48 64"
  })
}

test "each condition's levels may reach both ends of its range, and no further" with scenarios {
  (condition, ends, outside) = each(
    ("high_wind", "10 200", "9 201"),
    ("strong_gusts", "20 200", "19 201"),
    ("low_ceiling", "10000 200", "10100 100"),
    ("heavy_rain", "2 500", "1 501"),
    ("low_pressure", "1100 300", "1101 299"),
  )
  with_station(damp_day(), () => {
    expect ask("LEVELS {condition} {ends}") == "OK {condition} {ends}"
    for level in outside.words() {
      expect ask("LEVELS {condition} {level}") == "ERR usage {levels_usage}"
    }
  })
}
