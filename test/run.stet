// Checks the built server on real sockets, with many callers and the largest requests.
import exec
import net
import settings

fn main() {
  program = Env.get("PROGRAM") else panic("PROGRAM isn't set")
  port = settings.port("PORT") else panic("PORT isn't set")
  command = exec.any_program(program, ["--listen", "127.0.0.1:{port}", "--speed", "0"])
  :started(server) = exec.start(command, exec.Start { output: :pipe, error: :inherit })
    else panic("the server didn't start")
  if Exec.stream(server, :output)?.next() is none { panic("the server didn't start") }

  var callers = List<net.Conn>(), replies = Set<Text>()
  for _ in 0..100 { callers.push(net.connect("127.0.0.1", port)) }
  for caller in callers { caller.add("ADVANCE 1440\n".bytes) }
  for caller in callers {
    replies.add((caller.next() else panic("no reply")).utf8_lossy())
  }

  for day in 2..=101 {
    if not replies.has("OK day={day} time=00:00:00\n") { panic("nobody reached day {day}") }
  }

  if exec.stop(server, :term, 10s) is not :exited(0) { panic("the server didn't stop cleanly") }
}
