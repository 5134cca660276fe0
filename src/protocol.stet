// Turns a caller's line into a command. README.md describes each one.
import ./station_time { Minutes, parse_minutes }

pub type ReportNumber = Int where it >= 1

pub type Command = now | routine | special | reports(first: ReportNumber?) | advance(Minutes)

pub type BadLine = unknown_command | bad_arguments(usage: Text)

table Verb | usage: Str {
  now      | "NOW"
  routine  | "ROUTINE"
  special  | "SPECIAL"
  reports  | "REPORTS [first_number]"
  advance  | "ADVANCE minutes"
}

pub fn parse(line: [u8]) -> Command fails BadLine {
  text = line.utf8()?.lower_ascii() else fail BadLine.unknown_command
  words = text.words().list()
  verb = Verb.from_name(words.first() else "") else fail BadLine.unknown_command
  parse_arguments(verb, words[1..]) else fail BadLine.bad_arguments(verb.usage)
}

fn parse_arguments(verb: Verb, arguments: [Str]) -> Command? {
  match (verb, arguments) {
    (:now, []) => :now
    (:routine, []) => :routine
    (:special, []) => :special
    (:reports, []) => :reports(none)
    (:reports, [first]) => :reports(try ReportNumber.of(try first.parse_digits(10)))
    (:advance, [minutes]) => :advance(try parse_minutes(minutes))
    else => none
  }
}
