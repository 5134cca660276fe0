// An automatic weather station that callers poll over TCP. README.md has the protocol.
import cli
import net
import tasks
import server/listener
import ./pace { Speed }
import ./state { Shared }
import ./talk

data Options is cli.Cli {
  listen: net.Address,  // where callers connect
  speed: Speed = 60,    // station seconds in a real second, or 0 to move only on ADVANCE
}

// The exit code is 2 for a bad option, and 1 for any other failure.
fn main() {
  options = cli.read<Options>("station")
  with Shared = state.new() {
    has_listened = listener.serve(
      options.listen.host,
      options.listen.port,
      talk.options,
      port => Console.line("listening on {options.listen.line_with_port(port)}"),
      connection => talk.handle_connection(edit connection),
      talk.send_goodbye,
      background: () => pace.keep_sampling(options.speed),
    )
    if not has_listened { tasks.quit(1) }
  }
}
