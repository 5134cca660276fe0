// Checks what a caller is told by a full station. With only 64 open files, the built server has
// places for 40.
import exec
import net
import settings
import server/listener

const places = 40

fn ask(edit caller: listener.Connection, line: Str) -> Text {
  caller.send("{line}\n")
  caller.read_line(4096).utf8_lossy()
}

fn check(is_right: Bool, reply: Str) {
  if not is_right { panic("unexpected reply: {reply}") }
}

// Each caller stays connected for as long as its socket is in the list.
fn overfill(port: net.Port) {
  var sockets = List<net.Conn>()
  for number in 1..=places + 1 {
    sockets.push(net.connect("127.0.0.1", port))
    var caller = listener.wrap_outgoing(sockets[number - 1].id(), 30s)
    reply = ask(edit caller, "STATUS")
    if number <= places {
      check(reply.starts_with("OK day=1 time=00:00:00 heaters="), reply)
    } else {
      check(reply == "ERR full", reply)
      expect_hang_up(edit caller)
    }
  }

  var first = listener.wrap_outgoing(sockets[0].id(), 30s)
  now = ask(edit first, "NOW")
  check(now.starts_with("OK day=1 time=00:00:00 wind_dir="), now)
}

fn expect_hang_up(edit caller: listener.Connection) {
  line = caller.read_line(4096) catch :closed { return }
  panic("expected a hang-up, and got: {line.utf8_lossy()}")
}

fn main() {
  program = Env.get("PROGRAM") else panic("PROGRAM isn't set")
  port = settings.port("PORT") else panic("PORT isn't set")
  launch = `ulimit -n 64 && exec "$0" --listen "$1" --speed 0`
  command = exec.any_program("sh", ["-c", launch, copy Str(program), "127.0.0.1:{port}"])
  :started(server) = exec.start(command, exec.Start { output: :pipe, error: :inherit })
    else panic("the server didn't start")
  if Exec.stream(server, :output)?.next() is none { panic("the server didn't start") }

  overfill(port)
  if exec.stop(server, :term, 10s) is not :exited(0) { panic("the server didn't stop cleanly") }
}
