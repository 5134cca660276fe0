// Checks the built server on real sockets, with the largest script, the longest lists of levels,
// many callers, a full archive and the top speed.
import io
import net
import tasks
import server/listener
import ./harness { ask, check, next_line, with_server }

// A script of nearly 1 MiB, with a line for each instrument in every minute.
fn largest_script() -> Text {
  var text = ""
  for minute in 0..1440 {
    at = "{(minute / 60).zero_pad(2)}:{(minute % 60).zero_pad(2)}"
    decks = List.filled_by(20, i => "{1000 + i * 1200}/1").join(" ")
    text.add("{at} wind {minute % 360} 150 gusts 200\n{at} pressure 1100\n{at} rain 500\n")
    text.add("{at} cloud {decks}\n")
    text.add("{at} spikes pressure 1440\n".repeat(18))
  }

  text
}

fn set_most_levels(port: net.Port) {
  socket = net.connect("127.0.0.1", port)
  var caller = listener.wrap_outgoing(socket.id(), 120s)
  for levels in [
    "high_wind 10 25 34 48 64 100",
    "strong_gusts 20 35 50 65 80 100",
    "low_ceiling 10000 8000 1000 500 300 200",
    "heavy_rain 2 8 20 50 200 500",
    "low_pressure 1100 990 970 950 500 300",
  ] {
    reply = ask(edit caller, "LEVELS {levels}")
    check(reply == "OK {levels}", reply)
  }
}

// Thirty callers take the longest step at once, often enough to overfill the archive.
fn advance_together(port: net.Port) {
  replies = tasks.map_index(30, _ => {
    socket = net.connect("127.0.0.1", port)
    var caller = listener.wrap_outgoing(socket.id(), 120s), times = List<Text>()
    for _ in 0..15 { times.push(ask(edit caller, "ADVANCE 1440")) }
    times
  })

  if Set.of(replies.flat_map(times => times)).size != 450 { panic("two steps overlapped") }
}

// At 500 mm an hour, each report has to own the next 2,500 tips. It also has a peak of its own
// hour.
fn read_archive(port: net.Port) {
  socket = net.connect("127.0.0.1", port)
  var caller = listener.wrap_outgoing(socket.id(), 120s)
  next_before = next_number(edit caller)
  refusal = ask(edit caller, "REPORTS 1")
  oldest = refusal.strip_prefix("ERR expired oldest=")?.to_int() else panic("got {refusal}")
  unnumbered = first_on_default_page(edit caller)

  // Both name the oldest of 10,000, though the station may issue a report between two replies.
  next_after = next_number(edit caller)
  check(next_before - 10_000 <= oldest <= unnumbered <= next_after - 10_000, refusal)

  // The station is still running, so this keeps well ahead of the reports that expire.
  first = oldest + 100
  var last_tip: Int? = none
  for page in 0..99 {
    count = ask(edit caller, "REPORTS {first + page * 100}")
    check(count == "OK 100", count)
    for index in 0..100 {
      line = next_line(edit caller)
      check(line.starts_with("{first + page * 100 + index} ROUTINE "), line)
      before = last_tip else first_tip(line) - 1
      check(line.contains(" rain_mm=500.0 tips={before + 1}-{before + 2500} "), line)
      check_hour_peak(line)
      last_tip = before + 2500
    }
  }
}

// A gust reads up to a tenth under the script's 200 knots, and every hour has some.
fn check_hour_peak(line: Str) {
  check(field(line, "hour_peak_kt").to_int() is some(knots) and 180 <= knots <= 200, line)
  age = (seconds(field(line, "time")) - seconds(field(line, "hour_peak_time"))).floor_mod(86_400)
  check(15 <= age <= 3610, line)
}

fn field(line: Str, name: Str) -> Str {
  line.cut_text(" {name}=").1?.cut(' ').0 else panic("no {name} in {line}")
}

fn seconds(time: Str) -> Int {
  [hour, minute, second] =
    time.split(':').filter_map(part => part.to_int()) else panic("{time} isn't a time")
  3600 * hour + 60 * minute + second
}

fn next_number(edit caller: listener.Connection) -> Int {
  refusal = ask(edit caller, "REPORTS 1000000")
  refusal.strip_prefix("ERR not_issued next=")?.to_int() else panic("got {refusal}")
}

// The number of the first report that a plain REPORTS gives.
fn first_on_default_page(edit caller: listener.Connection) -> Int {
  count = ask(edit caller, "REPORTS")
  check(count == "OK 100", count)
  line = next_line(edit caller)
  for _ in 1..100 { _ = next_line(edit caller) }
  line.cut(' ').0.to_int() else panic("no number in {line}")
}

fn first_tip(line: Str) -> Int {
  line.cut_text(" tips=").1?.cut('-').0.to_int() else panic("no tips in {line}")
}

fn main() {
  io.save("day.txt", largest_script())
  with_server(["--speed", "3600", "--script", "day.txt"], port => {
    set_most_levels(port)
    advance_together(port)
    read_archive(port)
  })
}
