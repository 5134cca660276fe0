import ./station_time { hour, minute }

const quiet = """
  00:00 wind 350 10  # A comment.
  00:00 pressure 1000

  00:00 rain 0
  00:00 cloud clear
  """

fn quiet_with(lines: Str) -> Script { parse("{quiet}\n{lines}") }

test "wind glides the short way round, and back to midnight's" {
  script = quiet_with("12:00 wind 30 20 gusts 30")
  expect script.weather_at(3 * hour).wind == Breeze { from: 0, mean: 12.5, peak: 15 }
  expect script.weather_at(12 * hour).wind == Breeze { from: 30, mean: 20, peak: 30 }
  expect script.weather_at(18 * hour).wind == Breeze { from: 10, mean: 15, peak: 20 }
  expect script.weather_at(day).wind == Breeze { from: 350, mean: 10, peak: 10 }
}

test "pressure glides, and rain and cloud step" {
  script = quiet_with("02:00 pressure 990.5\n02:00 rain 4.5\n02:00 cloud 9000/8 800/3")
  expect script.weather_at(hour).pressure == 995.25
  before = script.weather_at(2 * hour - 1)
  expect before.rain_per_hour == 0 and before.decks.is_empty()
  after = script.weather_at(2 * hour)
  expect after.rain_per_hour == 4.5
  expect after.decks == [Deck { base: 800, cover: 3 }, Deck { base: 9000, cover: 8 }]
}

test "a fault starts at its time every day" {
  script = quiet_with("00:10 ice wind 30")
  ice = Fault { kind: :ice, instrument: :wind, minutes: 30 }
  expect script.faults_starting_at(10 * minute) == [ice]
  expect script.faults_starting_at(day + 10 * minute) == [ice]
  expect script.faults_starting_at(10 * minute + 5).is_empty()
}

test "a bad line is refused with its number" {
  cases: List<(Str, Problem)> = [
    ("24:00 rain 1", :bad_line),
    ("23:60 rain 1", :bad_line),
    ("1:00 rain 1", :bad_line),
    ("01:00", :bad_line),
    ("01:00 snow 1", :bad_line),
    ("01:00 wind 361 5", :bad_wind),
    ("01:00 wind 90 20 gusts 19", :bad_wind),
    ("01:00 wind 90 -1", :bad_wind),
    ("01:00 pressure 0", :bad_pressure),
    ("01:00 rain 501", :bad_rain),
    ("01:00 cloud", :bad_cloud),
    ("01:00 cloud 800/9", :bad_cloud),
    ("01:00 cloud 99/1", :bad_cloud),
    ("01:00 ice roof 5", :bad_fault),
    ("01:00 outage wind 0", :bad_fault),
    ("00:00 rain 1", :out_of_order),
  ]
  for (line, problem) in cases {
    expect quiet_with(line) fails e and e == :at_line(6, problem)
  }

  expect quiet_with("01:00 cloud{" 800/1".repeat(21)}") fails :at_line(6, :bad_cloud)
}

test "every instrument needs weather from midnight" {
  expect parse("") fails :no_lines_for(:wind)
  expect parse(quiet.replace("00:00 cloud clear", "")) fails :no_lines_for(:cloud)
  expect parse("01:00 rain 1") fails :at_line(1, :out_of_order)
}

const winter_day: Str = embed "winter_day.txt"

test "the built-in day reads, with either kind of line ending" {
  script = parse(winter_day.replace("\n", each("\n", "\r\n")))
  expect script.weather_at(15 * hour) == Weather {
    wind: Breeze { from: 225, mean: 34, peak: 52 },
    pressure: 986.5,
    rain_per_hour: 22,
    decks: [Deck { base: 700, cover: 7 }, Deck { base: 2000, cover: 8 }],
  }
}

test "any line is either refused or gives weather all day" (
  subject: Instrument,
  values: Text,
  now: u32,
) {
  script = quiet_with("06:00 {subject} {values}") catch _ { return }
  expect script.weather_at(Int(now)).pressure >= 300
}
