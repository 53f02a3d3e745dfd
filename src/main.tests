// These tests run the real main on a simulated network, disk and clock.
import server/scenarios { checkpoint, power_loss, send_sigterm, set_disk_fault, start, write_bytes }

with scenarios

fn with_server(scenario: fn()) { scenarios.run(main, settings: ["--port", "8090"], scenario) }

// Sends a line as the player, and returns the page without its closing dot.
fn ask(line: Str, connection: Str = "player") -> Text {
  reply = write_bytes(connection, "{line}\n", 10s).bytes().utf8_lossy()
  reply.strip_suffix("\n.\n") else "no whole page: {reply}"
}

// ## The player's connection

const usual_limit = "Your comfortable limit is 1200 Pa for sips and 1800 Pa for puffs."

test "a stated limit survives a power failure" {
  with_server(() => {
    expect ask("limit").starts_with("State your comfortable limit first")
    expect ask("Limit 1200 1800") == usual_limit

    power_loss()
    start([])
    expect ask("limit", "later") == usual_limit
  })
}

test "a limit that's mistyped or can't be saved leaves the old one" {
  with_server(() => {
    expect ask("limit 1200 1800") == usual_limit
    for line in ["limit 900", "limit 49 900", "limit 900 30001", "limit a b", "limit 90 90 90"] {
      expect ask(line) == "Give two pressures from 50 to 30000: limit SIP PUFF"
    }

    set_disk_fault(:full)
    expect ask("limit 900 900").starts_with("The server couldn't use its saved data.")
    expect ask("limit") == usual_limit
  })
}

test "a line that isn't a command closes the connection, and the lines after it aren't run" {
  with_server(() => {
    reply = write_bytes("stranger", "HELLO\nlimit 900 900\n", 1s)
    expect reply.bytes().starts_with("That isn't a command.") and reply.is_closed()
    expect ask("limit").starts_with("State your comfortable limit first")
  })
}

test "a shutdown doesn't wait for an idle client" {
  with_server(() => {
    expect ask("help").contains("limit SIP PUFF")
    since = checkpoint()
    send_sigterm()
    expect since.exit_codes() == [0] and checkpoint().at - since.at < 1000
  })
}
