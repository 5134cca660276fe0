// Keeps README.md's example true.
import server/scenarios
import ../main { built_in_day, with_station }
import ./caller { ask }

const readme: Str = embed "../../README.md"

test "the session in README.md runs as shown" with scenarios {
  with_station(built_in_day, () => {
    // Each command is followed by its reply, up to the next command or a blank line.
    exchanges = readme.split_text("\n    > ").list()[1..]
    expect exchanges.size == 12
    for exchange in exchanges {
      (command, reply) = exchange.cut_text("\n\n").0.cut('\n')
      expect reply is some(shown) and ask(command) == shown.trim().replace("\n    ", "\n")
    }
  })
}
