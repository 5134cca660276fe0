import ./pressure { PressureReading }
import ./sky { Echo }
import ./units
import ./wind { WindReading }

// A plain number that's judged as a pressure is, with a spike at over 10 from its neighbors.
data FakeReading { value: Int }

FakeReading is Reading {
  fn should_flicker(self) -> Bool { true }

  fn is_spike(self, context: [Raw<FakeReading>]) -> Bool {
    not is_backed(context, (other, is_stale) => (@value - other.value).abs() <= 10 and not is_stale)
  }
}

// Returns a letter for each judged sample: `.` if it's good, and otherwise its flaw's.
fn verdicts<T: Reading + Equal + Copy + Owned>(raws: [Raw<T>]) -> Text {
  var channel = new_channel<T>(), letters = ""
  for raw in raws { channel.add(raw) }
  for sample in channel.samples[neighbors..] {
    letters.add(match sample {
      :good(_) => "."
      :rejected(:before_start) => panic("the blanks come first, and were skipped")
      :rejected(:held_over) => panic("only the gauge holds anything over")
      :rejected(:silent) => "_"
      :rejected(:stuck) => "="
      :rejected(:spike) => "^"
      :rejected(:maintenance) => "m"
    })
  }

  letters
}

// A word that isn't a number stands for silence, and `m` before one for maintenance.
fn check(words: Str) -> Text {
  verdicts(words.words().map(word => Raw {
    reading: word.trim_prefix("m").to_int().map(value => FakeReading { value }),
    is_in_maintenance: word.starts_with("m"),
  }))
}

test "a spike is rejected, and its neighbors aren't" {
  expect check("1 2 3 4 90 5 6 7 8 9 8") == "....^..."
  expect check("1 2 3 4 90 91 6 7 8 9 8 7 6") == "....^^...."
  expect check("1 2 3 4 90 5 6 91 7 8 92 9 8 7 6 5") == "....^..^..^.."
}

test "a step that lasts is weather" { expect check("1 2 3 4 90 91 92 93 94 95 96") == "........" }

test "all of a stuck run is rejected, but three alike can happen" {
  expect check("1 2 3 4 0 0 0 0 5 6 7 8 9") == "....====.."
  expect check("1 2 3 4 0 0 0 5 6 7 8 9") == "........."
}

test "silence and maintenance are rejected, and so is a reading with nothing to back it" {
  expect check("1 2 3 4 - - m5 m- 6 7 8 9 8") == "....__mm.."
  expect check("- - - 90 - - - -") == "_____"
  expect check("1 2 - 90 - 3 4 5 6").ends_with("_^_.")
}

test "the time before the start is rejected as that, and isn't called silent" {
  var channel = new_channel<FakeReading>()
  for _ in 0..4 { channel.add(Raw { reading: none }) }
  expect channel.samples[..3].all(sample => sample is :rejected(:before_start))
  expect channel.samples[3] is :rejected(:silent)
}

test "the time before the start is no part of a stuck run, and backs no reading" {
  expect check("0 0 0 1 2 3 4") == "...."
  expect check("0 0 0 0 1 2 3 4") == "====."
  expect check("0 0 - - 1 2 3 4") == "____."
  expect check("90 91 92 1 2 3 4") == "^^^."
}

test "a stuck run that a silence cuts short isn't taken for good" {
  expect check("1 2 3 4 0 0 - - - - -") == "....____"
}

test "a stuck run doesn't back a spike, however little of it is near, and whatever hides it" {
  expect check("1 2 3 4 0 0 0 0 1 90 91 92 93 94 95 96") == "....====^...."
  expect check("1 2 3 4 0 0 0 0 90 1 91 92 2 93 94 95").starts_with("....====^^")
  expect check("1 2 3 4 m0 m0 m0 m0 1 90 91 92 93 94 95 96") == "....mmmm^...."
  expect check("1 2 3 4 0 - - 0 0 0 1 90 91 92 93 94 95 96") == "....______^...."
}

test "a sound reading backs the next, even if it repeats by chance or follows a silence" {
  expect check("1 2 3 4 5 5 5 6 90 91 92 93") == "........."
  expect check("1 2 3 4 - - - 5 6 7 8 90 91 92 93").ends_with("____....")
}

test "a moving neighbor backs a reading even in maintenance, and a stuck one backs a cloud hit" {
  expect check("1 2 3 4 m5 m6 m7 8 90 91 92 93") == "....mmm.."
  heights = [0, 0, 0, 0, 500, 65_535, 510, 520]
  expect verdicts(heights.map(height => Raw { reading: Echo.hit(height) })) == "====."
}

// The verdict on one reading, which has three of `steady` on each side.
fn verdict_among<T: Reading + Equal + Copy + Owned>(steady: T, odd: T) -> Text {
  readings = List.filled_by(7, at => if at == 3 { copy odd } else { copy steady })
  verdicts(readings.map(reading => Raw { reading })).last_bytes(1)
}

test "a wind sample is a spike once it's over 250 knots, whatever its neighbors' speed" {
  speeds: List<units.Knots> = [0, 90.1, 250, 250.1]
  steady = WindReading { from: 90, speed: each(0, 50, 250) }
  expect speeds.map(speed => verdict_among(steady, WindReading { from: 270, speed })).join("")
    == "...^"
}

test "a gust among the spikes that follow an outage is good" {
  speeds: List<units.Knots?> = [none, none, none, 320, 75, 21, 319, 20, 22, 321]
  raws = speeds.map(known => Raw { reading: known.map(speed => WindReading { from: 90, speed }) })
  expect verdicts(raws) == "____..^"
}

test "a pressure sample is a spike once it's over 1 hPa from its neighbors" {
  pressures: List<units.Hectopascals> = [998.99, 999, 1001, 1001.01]
  steady = PressureReading { pressure: 1000 }
  expect pressures.map(pressure => verdict_among(steady, PressureReading { pressure })).join("")
    == "^..^"
}

test "a cloud hit is a spike once it's over 30,000 feet up" {
  steady = each(Echo.nothing, Echo.hit(500))
  expect [0, 30_000, 30_001].map(height => verdict_among(steady, Echo.hit(height))).join("")
    == "..^"
}

test "it takes eight stuck samples running to call a sensor stuck" {
  stuck = List.filled(8, Sample<Int>.rejected(:stuck))
  expect finding(stuck) == :stuck
  expect finding(stuck + [Sample.good(7)] + stuck[1..]) is none
}

test "a channel keeps ten minutes" {
  var channel = new_channel<FakeReading>()
  for value in 0..500 { channel.add(Raw { reading: FakeReading { value } }) }
  expect channel.samples.size == 120 and channel.samples[119] == :good(FakeReading { value: 496 })
}
