// How a scene talks to its station, and reads the replies.
import server/scenarios { write_bytes }

// Sends a line on the named connection, which stays open, and returns the reply.
pub fn ask_as(caller: Str, line: Str) -> Text {
  write_bytes(caller, "{line}\n", 1s).bytes().utf8_lossy().trim_end()
}

pub fn ask(line: Str) -> Text { ask_as("desk", line) }

// The value of one field in a reply.
pub fn field(reply: Str, name: Str) -> Text {
  word = reply.words().first_where(word => word.starts_with("{name}="))
    else panic("no {name} in {reply}")
  word.trim_prefix("{name}=")
}

// The values of several fields. Their names have spaces between them, and so do the values.
pub fn fields(reply: Str, names: Str) -> Text {
  names.words().map(name => field(reply, name)).join(" ")
}

// Polls once from the next number, and adds the page to the reports that the caller already has.
pub fn poll_as(caller: Str, edit reports: List<Text>) {
  page = ask_as(caller, "REPORTS {reports.size + 1}")
  expect page.lines()[0] == "OK {page.lines().size - 1}"
  for line in page.lines()[1..] { reports.push(line) }
}

// Every report so far, however many pages they take.
pub fn all_reports() -> List<Text> {
  var reports = List<Text>()
  loop {
    had = reports.size
    poll_as("desk", edit reports)
    if reports.size == had { return reports }
  }
}

// These fields of every special so far.
pub fn specials(names: Str) -> List<Text> {
  all_reports().filter(line => line.contains(" SPECIAL ")).map(line => fields(line, names))
}

// The number, kind and time of every report so far.
pub fn headings() -> List<Text> {
  all_reports().map(line => {
    [number, kind, ..] = line.words().list() else panic("no heading in {line}")
    "{number} {kind} {field(line, "time")}"
  })
}

// The speed, direction and time of a routine report's peak.
pub fn hour_peak(routine: Str) -> Text {
  fields(routine, "hour_peak_kt hour_peak_dir hour_peak_time")
}

pub fn begins_or_ends(reasons: Str) -> Bool {
  reasons.contains(":began") or reasons.contains(":ended")
}
