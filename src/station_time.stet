// The station's own time, which runs at whatever speed the operator chose.

// Seconds since midnight at the start of day 1.
pub type Time = Int where it >= 0

pub const minute = 60
pub const hour = 60 * minute
pub const day = 24 * hour

// Every instrument is sampled once in this many seconds.
pub const sample_interval = 5
pub const samples_per_minute = minute / sample_interval
pub const samples_per_hour = hour / sample_interval

// How long a caller or a script may ask for something to last, which is up to a day.
pub type Minutes = Int where 1 <= it <= day / minute

pub fn parse_minutes(word: Str) -> Minutes? { Minutes.of(try word.parse_digits(10)) }

pub fn time_of_day_text(time: Time) -> Text {
  parts = [time % day / hour, time % hour / minute, time % minute]
  parts.map(part => part.zero_pad(2)).join(":")
}

pub fn text(time: Time) -> Text { "day={time / day + 1} time={time_of_day_text(time)}" }

expect text(0) == "day=1 time=00:00:00"
expect text(day - 5) == "day=1 time=23:59:55"
expect text(day) == "day=2 time=00:00:00"
