// An automatic weather station that callers poll over TCP. README.md has the protocol.
import cli
import io
import net
import tasks
import server/config
import server/listener
import ./pace { Speed }
import ./script { Script }
import ./state { Shared }
import ./talk

data Options is cli.Cli {
  listen: net.Address,  // where callers connect
  speed: Speed = 60,    // station seconds in a real second, or 0 to move only on ADVANCE
  script: cli.File?,    // the day to play, in place of the built-in winter day
  seed: Int = 1,        // picks the sensors' noise
}

const winter_day: Str = embed "winter_day.txt"
const max_script_size = 1 << 20

fn load_script(file: cli.File?) -> Script {
  given = file else return script.parse(winter_day)
  script.parse(io.read_text(given.path(), max_script_size)) catch e {
    fail config.exit_error(2, "can't use the script {given}: {e}")
  }
}

// The exit code is 2 for a bad option or script, and 1 for any other failure.
fn main() {
  options = cli.read<Options>("station")
  with Shared = state.new(load_script(options.script), options.seed) {
    has_listened = listener.serve(
      options.listen.host,
      options.listen.port,
      talk.options,
      port => Console.line("listening on {options.listen.line_with_port(port)}"),
      connection => talk.handle_connection(edit connection),
      talk.send_goodbye,
      background: () => pace.keep_sampling(options.speed),
    )
    if not has_listened { tasks.quit(1) }
  }
}
