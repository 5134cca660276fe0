// These tests run the real main on a simulated network and clock.
import tasks
import server/scenarios { checkpoint, send_sigterm, wait, write_bytes }

// Starts a station whose time only moves on ADVANCE.
fn with_station(scenario: fn()) {
  scenarios.run(main, settings: ["--listen", "127.0.0.1:8090", "--speed", "0"], scenario)
}

// Sends a line on the named connection, which stays open, and returns the reply.
fn ask_as(caller: Str, line: Str) -> Text {
  write_bytes(caller, "{line}\n", 1s).bytes().utf8_lossy().trim_end()
}

fn ask(line: Str) -> Text { ask_as("desk", line) }

test "ADVANCE moves the time that all callers share" with scenarios {
  with_station(() => {
    expect ask_as("a", "ADVANCE 90") == "OK day=1 time=01:30:00"
    wait(10s)
    expect ask_as("b", "advance 1440\r") == "OK day=2 time=01:30:00"
  })
}

test "by default a minute passes each second" with scenarios {
  scenarios.run(main, settings: ["--listen", "127.0.0.1:8090"], () => {
    wait(30s)
    expect ask("ADVANCE 60").starts_with("OK day=1 time=01:30:")
  })
}

test "bad arguments keep the connection, and anything else closes it" with scenarios {
  with_station(() => {
    for line in ["ADVANCE", "ADVANCE 0", "ADVANCE 1441", "ADVANCE -1", "ADVANCE 1 2"] {
      expect ask(line) == "ERR usage ADVANCE minutes"
    }

    unknown = write_bytes("desk", "EHLO there\nADVANCE 1\n", 1s)
    expect unknown.bytes() == "ERR unknown_command\n" and unknown.is_closed()
    expect ask_as("long", "A".repeat(300)) == "ERR too_long"
  })
}

test "callers that advance at once each move the time" with scenarios {
  with_station(() => {
    replies = simulate(only: [], () => tasks.map_index(3, i => ask_as("caller-{i}", "ADVANCE 1")))
    expect replies.sorted() == List.filled_by(3, i => "OK day=1 time=00:0{i + 1}:00")
  })
}

test "a shutdown doesn't wait for an idle caller" with scenarios {
  scenarios.run(main, settings: ["--listen", "127.0.0.1:8090"], () => {
    expect ask("ADVANCE 1").starts_with("OK")
    since = checkpoint()
    send_sigterm()
    expect since.exit_codes() == [0]
    expect checkpoint().at - since.at < 1000
  })
}
