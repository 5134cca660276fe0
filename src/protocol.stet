// Turns a caller's line into a command. README.md describes each one.
import ./conditions { Condition, Level, Levels }
import ./station_time { Minutes, parse_minutes }
import ./units { Instrument }

const default_ice_minutes = 60

pub type ReportNumber = Int where it >= 1

pub type Command =
  | now
  | routine
  | special
  | reports(first: ReportNumber?)
  | heater(Instrument, is_on: Bool)
  | maintenance(Instrument, is_on: Bool)
  | ice(Instrument, Minutes)
  | levels(Condition)
  | set_levels(Levels)
  | advance(Minutes)
  | status
  | help
  | quit

pub type BadLine = unknown_command | bad_arguments(usage: Text)

table Verb    | usage: Str {
  now         | "NOW"
  routine     | "ROUTINE"
  special     | "SPECIAL"
  reports     | "REPORTS [first_number]"
  heater      | "HEATER wind|pressure|rain|cloud on|off"
  maintenance | "MAINTENANCE wind|pressure|rain|cloud on|off"
  ice         | "ICE wind|pressure|rain|cloud [minutes]"
  levels      | "LEVELS high_wind|strong_gusts|low_ceiling|heavy_rain|low_pressure [level ...]"
  advance     | "ADVANCE minutes"
  status      | "STATUS"
  help        | "HELP"
  quit        | "QUIT"
}

pub fn usages() -> List<Text> { Verb.all.map(verb => "{verb.usage}") }

pub fn parse(line: [u8]) -> Command fails BadLine {
  text = line.utf8()?.lower_ascii() else fail BadLine.unknown_command
  words = text.words().list()
  verb = Verb.from_name(words.first() else "") else fail BadLine.unknown_command
  parse_arguments(verb, words[1..]) else fail BadLine.bad_arguments(verb.usage)
}

fn parse_arguments(verb: Verb, arguments: [Str]) -> Command? {
  match (verb, arguments) {
    (:now, []) => :now
    (:routine, []) => :routine
    (:special, []) => :special
    (:reports, []) => :reports(none)
    (:reports, [first]) => :reports(try ReportNumber.of(try first.parse_digits(10)))
    (:heater, [name, word]) => :heater(try Instrument.from_name(name), try parse_switch(word))
    (:maintenance, [name, word]) =>
      :maintenance(try Instrument.from_name(name), try parse_switch(word))
    (:ice, [name]) => :ice(try Instrument.from_name(name), default_ice_minutes)
    (:ice, [name, minutes]) => :ice(try Instrument.from_name(name), try parse_minutes(minutes))
    (:levels, [name]) => :levels(try Condition.from_name(name))
    (:levels, [name, ..]) =>
      :set_levels(try parse_levels(try Condition.from_name(name), arguments[1..]))
    (:advance, [minutes]) => :advance(try parse_minutes(minutes))
    (:status, []) => :status
    (:help, []) => :help
    (:quit, []) => :quit
    else => none
  }
}

fn parse_levels(condition: Condition, words: [Str]) -> Levels? {
  var values = List<Level>()
  for word in words { values.push(try Level.of(try word.parse_digits(10))) }
  if condition.allows(values) { Levels { condition, values } } else { none }
}

fn parse_switch(word: Str) -> Bool? {
  match word {
    "on" => true
    "off" => false
    else => none
  }
}
