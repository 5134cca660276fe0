// A scene runs the real main on a simulated network and clock. This file has the way to start one,
// and the tests of starting, stopping and keeping time. The other scenes are in scenes/.
import server/scenarios { checkpoint, send_sigterm, start, wait }
import ./scenes/caller { ask, poll_as }

pub const built_in_day: Str? = none

// Starts a station on this day's script, and plays the scene. Unless it's given another speed, its
// time only moves on ADVANCE. A flag that's none is left out, so the station uses its own default.
pub fn with_station(day: Str?, seed: Int? = none, speed: Int? = 0, scene: fn()) {
  var flags = "--listen 127.0.0.1:8090"
  if day is not none { flags.add(" --script day.txt") }
  if seed is some(number) { flags.add(" --seed {number}") }
  if speed is some(number) { flags.add(" --speed {number}") }
  script = day else ""
  scenarios.run(main, settings: flags.words().list(), files: [("day.txt", script.bytes)], scene)
}

// A day that begins with this weather.
pub fn plain_day(
  wind: Str = "270 10",
  pressure: Str = "1000",
  rain: Str = "0",
  cloud: Str = "clear",
  lines: Str = "",
) -> Text {
  "00:00 wind {wind}\n00:00 pressure {pressure}\n00:00 rain {rain}\n00:00 cloud {cloud}\n{lines}"
}

// A day on which every instrument has something to measure, though nothing reaches a level.
pub fn damp_day(lines: Str = "") -> Text {
  plain_day(wind: "360 20", rain: "1.2", cloud: "3000/8", lines: lines)
}

// Lines for a plain day, with a squall that's over before the second hour ends.
pub const squall = """
  01:20 wind 270 10
  01:25 wind 310 40 gusts 62
  01:35 wind 310 40 gusts 62
  01:40 wind 270 10
  23:00 wind 270 10
  """

// The first twenty reports of the built-in day, at this speed and with this seed.
fn first_reports(speed: Int, seed: Int, let_time_pass: fn()) -> List<Text> {
  var reports = List<Text>()
  with_station(built_in_day, seed: seed, speed: speed, () => {
    let_time_pass()
    poll_as("desk", edit reports)
  })

  reports[..20]
}

test "by default a minute passes each second" with scenarios {
  with_station(built_in_day, speed: none, () => {
    wait(30s)
    expect ask("ADVANCE 60").starts_with("OK day=1 time=01:30:")
  })
}

test "a shutdown doesn't wait for an idle caller" with scenarios {
  with_station(built_in_day, speed: none, () => {
    expect ask("ADVANCE 1").starts_with("OK")
    since = checkpoint()
    send_sigterm()
    expect since.exit_codes() == [0]
    expect checkpoint().at - since.at < 1000
  })
}

test "a bad script stops the station from starting" with scenarios {
  scenarios.run(main, autostart: false, files: [("day.txt", "00:00 rain lots")], () => {
    since = checkpoint()
    start(["--listen", "127.0.0.1:8090", "--speed", "0", "--script", "day.txt"])
    expect since.exit_codes() == [2] and since.was_logged("line 1: expected `rain MM_PER_HOUR`")
  })
}

test "a running clock gives the same reports as ADVANCE does, for the same seed" with scenarios {
  running = first_reports(3599, 7, () => wait(18s))
  expect running == first_reports(0, 7, () => _ = ask("ADVANCE 1080"))
  expect running != first_reports(0, 8, () => _ = ask("ADVANCE 1080"))
}
