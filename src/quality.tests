data Level { value: Int }

Level is Reading {
  fn should_flicker(self) -> Bool { true }

  fn agrees_with(self, other: Level) -> Bool { (@value - other.value).abs() <= 10 }
}

// Returns a letter for each judged sample: `.` if it's good, and otherwise its flaw's.
fn verdicts(raws: [Raw<Level>]) -> Text {
  var channel = new_channel<Level>(), letters = ""
  for raw in raws { channel.add(raw) }
  for sample in channel.samples[neighbors..] {
    letters.add(match sample {
      :good(_) => "."
      :rejected(:silent) => "_"
      :rejected(:stuck) => "="
      :rejected(:spike) => "^"
      :rejected(:maintenance) => "m"
    })
  }

  letters
}

// The first sample follows a silence, so it's always rejected.
// A word that isn't a number stands for silence, and `m` before one for maintenance.
fn check(words: Str) -> Text {
  verdicts(words.words().map(word => Raw {
    reading: word.trim_prefix("m").to_int().map(value => Level { value }),
    is_in_maintenance: word.starts_with("m"),
  }))
}

test "a spike is rejected, and its neighbors aren't" {
  expect check("1 2 3 4 90 5 6 7 8 9 8") == "_...^..."
  expect check("1 2 3 4 90 91 6 7 8 9 8 7 6") == "_...^^...."
  expect check("1 2 3 4 90 5 6 91 7 8 92 9 8 7 6 5") == "_...^..^..^.."
}

test "a step that lasts is weather" { expect check("1 2 3 4 90 91 92 93 94 95 96") == "_......." }

test "all of a stuck run is rejected, but three alike can happen" {
  expect check("1 2 3 4 0 0 0 0 5 6 7 8 9") == "_...====.."
  expect check("1 2 3 4 0 0 0 5 6 7 8 9") == "_........"
}

test "silence and maintenance are rejected, and so is a reading with nothing to back it" {
  expect check("1 2 3 4 - - m5 m- 6 7 8 9 8") == "_...__mm.."
  expect check("- - - 90 - - - -") == "_____"
  expect check("1 2 - 90 - 3 4 5 6").ends_with("_^_.")
}

test "a stuck run that a silence cuts short isn't taken for good" {
  expect check("1 2 3 4 0 0 - - - - -") == "_...____"
}

test "three quarters of a window have to be good" {
  good: Sample<Int> = :good(7)
  bad: Sample<Int> = :rejected(:stuck)
  expect good_readings([bad, good, bad, good, good], 4) == [7, 7, 7]
  expect good_readings([good, good, bad, bad, good], 4) is none
  expect good_readings([good, good], 4) is none
}

test "a channel keeps ten minutes" {
  var channel = new_channel<Level>()
  for value in 0..500 { channel.add(Raw { reading: Level { value } }) }
  expect channel.samples.size == 120 and channel.samples[119] == :good(Level { value: 496 })
}
