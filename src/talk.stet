// Handles one connection: it reads each line, runs its command, and sends the reply.
import net
import shared_state
import tasks
import server/listener
import ./conditions { Levels }
import ./protocol { Command }
import ./report
import ./state { Shared, State }
import ./station { Station }
import ./station_time { samples_per_minute }
import ./units { Instrument }

const max_line_size = 256

pub const options: listener.Options = listener.Options {
  shutdown_timeout: 4s,
  files_per_connection: 0,
  limits: tasks.Limits { cpu: :per_slice(10s), memory: 16 << 20 },
}

pub fn handle_connection(edit connection: listener.Connection) {
  loop {
    connection.mark_idle()  // A shutdown doesn't wait for a connection that is between requests.
    line = connection.read_line(max_line_size)
    command = protocol.parse(line) catch e {
      match e {
        // This closes the connection, since the caller may be speaking some other protocol.
        :unknown_command => return connection.send("ERR unknown_command\n")
        :bad_arguments(usage) => connection.send("ERR usage {usage}\n")
      }

      continue
    }

    connection.send("{reply_to(command)}\n")
    if command is :quit { return }
  }
}

fn reply_to(command: Command) -> Text {
  match command {
    :now => shared_state.read(Shared, state => {
      "OK {state.station.observe().text()} {report.notes_field(state.station.notes())}"
    })
    :routine => shared_state.read(Shared, state => latest(state.archive.latest_routine))
    :special => shared_state.read(Shared, state => latest(state.archive.latest_special))
    :reports(first) => listing(
      shared_state.read(Shared, state => state.archive.page(first))
    ) catch e {
      match e {
        :expired(oldest) => "ERR expired oldest={oldest}"
        :not_issued(next) => "ERR not_issued next={next}"
      }
    }
    :heater(instrument, is_on) => change(state => state.set_heater(instrument, is_on))
    :maintenance(instrument, is_on) => change(state => state.set_maintenance(instrument, is_on))
    :ice(instrument, minutes) => change(state => state.ice(instrument, minutes))
    :levels(condition) =>
      shared_state.read(Shared, state => levels_reply(state.station.watch.ladder(condition).levels))
    :set_levels(levels) => {
      shared_state.change(Shared, (state, _) => state.set_levels(levels))
      levels_reply(levels)
    }
    :advance(minutes) => change(state => state.run(minutes * samples_per_minute))
    :status => shared_state.read(Shared, state => status(state.station))
    :help => listing(protocol.usages())
    :quit => "OK bye"
  }
}

fn status(station: Station) -> Text {
  standings = station.watch.standings()
  fields = [
    station_time.text(station.now),
    instruments_field("heaters", instrument => station.sensors.is_heated(instrument)),
    instruments_field("maintenance", instrument => station.is_in_maintenance(instrument)),
    instruments_field("iced", instrument => station.sensors.is_iced(instrument)),
    report.list_field("conditions", standings.map(standing => "{standing.condition}")),
    report.levels_field(standings),
  ]
  "OK {fields.join(" ")}"
}

fn instruments_field(name: Str, test: fn(Instrument) -> Bool) -> Text {
  report.list_field(name, Instrument.all.filter(test).map(instrument => "{instrument}"))
}

fn levels_reply(levels: Levels) -> Text {
  "OK {levels.condition} {levels.values.map(level => "{level}").join(" ")}"
}

// Makes a change, and replies with the station's time once it's made.
fn change(action: pure fn(edit State)) -> Text {
  shared_state.change(Shared, (state, _) => {
    action(edit state)
    "OK {station_time.text(state.station.now)}"
  })
}

fn latest(report: Str?) -> Text {
  if report is some(line) { "OK {line}" } else { "ERR none_yet" }
}

fn listing(lines: [Text]) -> Text {
  var reply = "OK {lines.size}"
  for line in lines { reply.add("\n{line}") }
  reply
}

// The listener calls this whenever a connection ends, unless handle_connection returned normally.
pub fn send_goodbye(socket: net.Conn, reason: listener.EndReason) {
  match reason {
    :full => _ = Net.write(socket, "ERR full\n")
    :too_long => _ = Net.write(socket, "ERR too_long\n")
    :draining | :idle | :stopped(_) | :closed | :aborted => {}
  }
}
