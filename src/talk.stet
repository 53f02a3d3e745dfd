// Handles one of the player's connections. He sends a line, and gets a page of text that ends with
// a line holding only a dot.
import error
import net
import server/listener
import server/rules
import ./reports
import ./state { database }
import ./tuning { Limit }

const max_line_size = 1_024

// A person is typing, and may take his time.
pub const options: listener.Options = listener.Options { idle_timeout: 1h, shutdown_timeout: 4s }

const help = """
  limit SIP PUFF    state the most pressure that's comfortable, in pascals
  limit             show that limit
  sessions          list the recorded sessions
  help              show this list
  """

// A request that can't be met, and what to tell the player.
type Refusal { reason: Text }
type UnknownCommand {}

pub fn handle_connection(edit connection: listener.Connection) {
  loop {
    connection.mark_idle()
    line = connection.read_line(max_line_size).utf8_lossy().lower_ascii()
    page = respond(line.words().list()) catch e {
      match e {
        // The client may be speaking another protocol, so its later lines mustn't run as commands.
        UnknownCommand(_) => return connection.send("That isn't a command. These are:\n{help}\n.\n")
        Refusal(refusal) => refusal.reason
        error.Error(failure) => {
          Log.line("the store failed: {failure}")
          "The server couldn't use its saved data. Check whether a change took effect."
        }
      }
    }

    connection.send("{page}\n.\n")
  }
}

// The protocol has no message for the end of a connection.
pub fn send_goodbye(_socket: net.Conn, _reason: listener.EndReason) {}

fn respond(words: [Str]) -> Text {
  match words {
    [] | ["help", ..] => help
    ["limit"] => reports.limit(stated_limit())
    ["limit", ..] => set_limit(words[1..])
    ["sessions", ..] => reports.sessions(database.state().sessions.all().to_list())
    else => fail UnknownCommand {}
  }
}

fn stated_limit() -> Limit {
  database.state().limit
    else fail Refusal { reason: "State your comfortable limit first, as in: limit 1200 1800" }
}

fn parse_limit(words: [Str]) -> Limit? {
  [sip, puff] = words else return none
  Limit { sip: try tuning.parse_threshold(sip), puff: try tuning.parse_threshold(puff) }
}

fn set_limit(words: [Str]) -> Text {
  limit = parse_limit(words) else fail Refusal {
    reason: "Give two pressures from {tuning.rest_band} to {tuning.max_threshold}: limit SIP PUFF",
  }

  database.change(rules.no_caller(), (state, _) => { state.limit = limit })
  reports.limit(limit)
}
