// What the scripts share: running the built server, and talking to it.
import exec
import net
import settings
import server/listener

// Runs the server with these flags until `calls` has returned, and expects it to stop cleanly.
pub fn with_server<E>(flags: [Text], max_files: Int? = none, calls: fn(net.Port) fails E) {
  program = Env.get("PROGRAM") else panic("PROGRAM isn't set")
  port = settings.port("PORT") else panic("PORT isn't set")
  limit = max_files.map(count => "ulimit -n {count} && ") else ""
  words: List<Text> = [
    "-c",
    limit + `exec "$0" "$@"`,
    copy Str(program),
    "--listen",
    "127.0.0.1:{port}",
  ]
  command = exec.any_program("sh", words + flags)
  :started(server) = exec.start(command, exec.Start { output: :pipe, error: :inherit })
    else panic("the server didn't start")
  if Exec.stream(server, :output)?.next() is none { panic("the server didn't start") }

  calls(port)
  if exec.stop(server, :term, 10s) is not :exited(0) { panic("the server didn't stop cleanly") }
}

pub fn ask(edit caller: listener.Connection, line: Str) -> Text {
  caller.send("{line}\n")
  next_line(edit caller)
}

pub fn next_line(edit caller: listener.Connection) -> Text { caller.read_line(4096).utf8_lossy() }

pub fn check(is_right: Bool, reply: Str) {
  if not is_right { panic("unexpected reply: {reply}") }
}
