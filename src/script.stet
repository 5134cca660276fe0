// A scripted day: the weather at each time of day, and when each instrument goes wrong. README.md
// gives the format.
import time
import ./station_time { Minutes, Time, day, parse_minutes }
import ./units { Bearing, Feet, Hectopascals, Instrument, Knots, Millimeters, Oktas, bearing }

pub data Breeze { from: Bearing, mean: Knots, peak: Knots }
pub data Deck { base: Feet, cover: Oktas }

// `decks` has the lowest first.
pub data Weather {
  wind: Breeze,
  pressure: Hectopascals,
  rain_per_hour: Millimeters,
  decks: List<Deck>,
}

pub type FaultKind = ice | spikes | outage
pub data Fault { kind: FaultKind, instrument: Instrument, minutes: Minutes }

// `at` is seconds since midnight.
data Cue<T> { at: Int, value: T }

// Each list of cues is in order of time, and `parse` sees that it begins at midnight.
pub type Script {
  wind: List<Cue<Breeze>> = [],
  pressure: List<Cue<Hectopascals>> = [],
  rain: List<Cue<Millimeters>> = [],
  cloud: List<Cue<List<Deck>>> = [],
  faults: Map<Int, List<Fault>> = Map(),
}

pub table Problem | advice: Literal {
  bad_line        | "expected HH:MM and then wind, pressure, rain, cloud, ice, spikes or outage"
  bad_wind        | "expected `wind DEGREES KNOTS [gusts KNOTS]`, with 0 <= KNOTS <= gusts <= 200"
  bad_pressure    | "expected `pressure HPA`, from 300 to 1100"
  bad_rain        | "expected `rain MM_PER_HOUR`, from 0 to 500"
  bad_cloud       | "expected `clear` or up to 20 of FEET/OKTAS, with 100 to 25000 and 1 to 8"
  bad_fault       | "expected an instrument, and then from 1 to 1440 minutes"
  out_of_order    | "an instrument's lines have to begin at 00:00, and each be later than the last"
}

pub type ScriptError = at_line(number: Int, problem: Problem) | no_lines_for(Instrument)

pub ScriptError is Shown {
  fn text(self) -> LogLine {
    match self {
      :at_line(number, problem) => "line {number}: {problem.advice}"
      :no_lines_for(instrument) => "there's no line for {instrument}"
    }
  }
}

pub fn parse(text: Str) -> Script fails ScriptError {
  var script = Script {}
  for index, line in text.lines() {
    (content, _) = line.cut('#')
    if content.is_blank() { continue }
    script.add_line(content.words().list()) catch problem {
      fail ScriptError.at_line(index + 1, problem)
    }
  }

  if script.wind.is_empty() { fail ScriptError.no_lines_for(:wind) }
  if script.pressure.is_empty() { fail ScriptError.no_lines_for(:pressure) }
  if script.rain.is_empty() { fail ScriptError.no_lines_for(:rain) }
  if script.cloud.is_empty() { fail ScriptError.no_lines_for(:cloud) }
  script
}

fn Script.add_line(edit self, words: [Str]) fails Problem {
  [clock, subject, ..] = words else fail Problem.bad_line
  at = parse_clock(clock) else fail Problem.bad_line
  values = words[2..]
  if FaultKind.from_name(subject) is some(kind) {
    fault = parse_fault(kind, values) else fail Problem.bad_fault
    @faults.get_or_insert(at, []).push(fault)
    return
  }

  match Instrument.from_name(subject) else fail Problem.bad_line {
    :wind => add_cue(edit @wind, at, parse_wind(values) else fail Problem.bad_wind)
    :pressure => add_cue(edit @pressure, at, parse_pressure(values) else fail Problem.bad_pressure)
    :rain => add_cue(edit @rain, at, parse_rain(values) else fail Problem.bad_rain)
    :cloud => add_cue(edit @cloud, at, parse_cloud(values) else fail Problem.bad_cloud)
  }
}

fn add_cue<T>(edit cues: List<Cue<T>>, at: Int, take value: T) fails Problem {
  is_in_order = if cues.last() is some(last) { last.at < at } else { at == 0 }
  if not is_in_order { fail Problem.out_of_order }
  cues.push(Cue { at, value })
}

fn parse_clock(word: Str) -> Int? {
  if word.size != "HH:MM".size { return none }
  (try time.TimeOfDay.parse("{word}:00")).ms_since_midnight() / 1000
}

fn parse_wind(values: [Str]) -> Breeze? {
  match values {
    [from, mean] => parse_breeze(from, mean, mean)
    [from, mean, "gusts", peak] => parse_breeze(from, mean, peak)
    else => none
  }
}

fn parse_breeze(from: Str, mean_text: Str, peak_text: Str) -> Breeze? {
  degrees = try from.to_int()
  mean = try Knots.read(mean_text)
  peak = try Knots.read(peak_text)
  if not (0 <= degrees <= 360 and 0 <= mean <= peak <= 200) { return none }
  Breeze { from: bearing(degrees), mean, peak }
}

fn parse_pressure(values: [Str]) -> Hectopascals? {
  [word] = values else return none
  pressure = try Hectopascals.read(word)
  if 300 <= pressure <= 1100 { pressure } else { none }
}

fn parse_rain(values: [Str]) -> Millimeters? {
  [word] = values else return none
  rate = try Millimeters.read(word)
  if 0 <= rate <= 500 { rate } else { none }
}

// Every sample copies the decks, so a line with thousands would hold up all callers.
const max_decks = 20

fn parse_cloud(values: [Str]) -> List<Deck>? {
  if not 1 <= values.size <= max_decks { return none }
  var decks = List<Deck>()
  if values is ["clear"] { return decks }
  for word in values {
    (feet, oktas) = word.cut('/')
    base = try feet.to_int()
    if not 100 <= base <= 25_000 { return none }
    decks.push(Deck { base, cover: try Oktas.of(try (try oktas).to_int()) })
  }

  decks.sorted_by(deck => deck.base)
}

fn parse_fault(kind: FaultKind, values: [Str]) -> Fault? {
  [name, minutes] = values else return none
  Fault { kind, instrument: try Instrument.from_name(name), minutes: try parse_minutes(minutes) }
}

// The cues on each side of a time, and how far it is between them.
data Span<T> { start: T, end: T, elapsed: Int, length: Int }

// The day repeats, so the last cue is followed by the first.
fn span_at<T: Copy>(cues: [Cue<T>], now: Time) -> Span<T> {
  second = now % day
  next = cues.partition_point(cue => cue.at <= second)
  before = cues[next - 1]
  ends_at = cues.get(next)?.at else day
  Span {
    start: before.value,
    end: cues[next % cues.size].value,
    elapsed: second - before.at,
    length: ends_at - before.at,
  }
}

// The part of `change` that has happened so far.
fn Span.share(self, change: Int) -> Int { change * @elapsed / @length }

// Wind and pressure glide from one cue to the next. Rain and cloud hold until their next cue.
pub fn Script.weather_at(self, now: Time) -> Weather {
  wind = span_at(@wind, now)
  pressure = span_at(@pressure, now)
  shorter_turn = bearing(wind.end.from - wind.start.from + 180) - 180
  Weather {
    wind: Breeze {
      from: bearing(wind.start.from + wind.share(shorter_turn)),
      mean: wind.start.mean + Knots.units(wind.share((wind.end.mean - wind.start.mean).units)),
      peak: wind.start.peak + Knots.units(wind.share((wind.end.peak - wind.start.peak).units)),
    },
    pressure: pressure.start
      + Hectopascals.units(pressure.share((pressure.end - pressure.start).units)),
    rain_per_hour: span_at(@rain, now).start,
    decks: span_at(@cloud, now).start,
  }
}

pub fn Script.faults_starting_at(self, now: Time) -> List<Fault> { @faults.get(now % day) else [] }
