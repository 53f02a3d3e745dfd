// These tests run the real main on a simulated network, disk and clock. So do those in scenes/,
// which has a file for each other topic.
import server/scenarios { checkpoint, power_loss, send_sigterm, set_disk_fault, start, write_bytes }
import ./scenes/steps { enter, usual_limit }

with scenarios

pub fn with_server(scenario: fn()) {
  scenarios.run(main, settings: ["--controller", "127.0.0.1:8091", "--port", "8090"], scenario)
}

// ## The player's connection

test "a stated limit survives a power failure" {
  with_server(() => {
    expect enter("limit").starts_with("State your comfortable limit first")
    expect enter("Limit 1200 1800") == usual_limit

    power_loss()
    start([])
    expect enter("limit", "later") == usual_limit
  })
}

test "a limit that's mistyped or can't be saved leaves the old one" {
  with_server(() => {
    expect enter("limit 1200 1800") == usual_limit
    for line in ["limit 900", "limit 49 900", "limit 900 30001", "limit a b", "limit 90 90 90"] {
      expect enter(line) == "Give two pressures from 50 to 30000: limit SIP PUFF"
    }

    set_disk_fault(:full)
    expect enter("limit 900 900").starts_with("The server couldn't use its saved data.")
    expect enter("limit") == usual_limit
  })
}

test "a line that isn't a command closes the connection, and the lines after it aren't run" {
  with_server(() => {
    reply = write_bytes("stranger", "HELLO\nlimit 900 900\n", 1s)
    expect reply.bytes().starts_with("That isn't a command.") and reply.is_closed()
    expect enter("limit").starts_with("State your comfortable limit first")
  })
}

type Magnitude = Int where 0 <= it <= 19

test "a line of any length is answered, and one that could name 10,000 sessions is run" (
  magnitude: Magnitude,
  extra: u8,
) {
  longest_needed = "suggest".size + 10_000 * " {Int.max_value()}".size
  with_server(() => {
    for size in [(1 << magnitude) + 5 + Int(extra), longest_needed] {
      page = enter("limit".pad_end(size), "player-{size}")
      expect page.starts_with("State your comfortable limit first")
        or (size > longest_needed and page.starts_with("That isn't a command."))
    }

    expect enter("x".repeat(1 << magnitude)).starts_with("That isn't a command.")
  })
}

test "a shutdown doesn't wait for an idle client" {
  with_server(() => {
    expect enter("help").contains("limit SIP PUFF")
    since = checkpoint()
    send_sigterm()
    expect since.exit_codes() == [0] and checkpoint().at - since.at < 1000
  })
}
