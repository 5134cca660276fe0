// Checks what a caller is told by a full station. With only 64 open files, the built server has
// places for 40.
import net
import server/listener
import ./harness { ask, check, next_line, with_server }

const places = 40

// Each caller stays connected for as long as its socket is in the list.
fn overfill(port: net.Port) {
  var sockets = List<net.Conn>()
  for number in 1..=places + 1 {
    sockets.push(net.connect("127.0.0.1", port))
    var caller = listener.wrap_outgoing(sockets[number - 1].id(), 30s)
    reply = ask(edit caller, "STATUS")
    if number <= places {
      check(reply.starts_with("OK day=1 time=00:00:00 heaters="), reply)
    } else {
      check(reply == "ERR full", reply)
      expect_hang_up(edit caller)
    }
  }

  var first = listener.wrap_outgoing(sockets[0].id(), 30s)
  now = ask(edit first, "NOW")
  check(now.starts_with("OK day=1 time=00:00:00 wind_dir="), now)
}

fn expect_hang_up(edit caller: listener.Connection) {
  line = next_line(edit caller) catch :closed { return }
  panic("expected a hang-up, and got: {line}")
}

fn main() { with_server(["--speed", "0"], max_files: 64, overfill) }
