// Handles one of the player's connections. He sends a line, and gets a page of text that ends with
// a line holding only a dot.
import cores
import error
import net
import server/listener
import server/rules
import server/saved_state
import server/store
import ./advice { Goal }
import ./labels
import ./loading { current_settings, history_of, stated_limit, Loaded }
import ./packets
import ./refusals { Refusal }
import ./reports
import ./staleness { Advice, Terms }
import ./state { database, Obstacle, State }
import ./tuning { Limit, Settings }

const max_line_size = 262_144           // This has room to name 10,000 sessions.
const chunks_forgotten_at_once = 1_000  // Datagrams wait for each batch.

// A person is typing, and may take his time.
pub const options: listener.Options = listener.Options { idle_timeout: 1h, shutdown_timeout: 4s }

const help = """
  limit SIP PUFF    state the most pressure that's comfortable, in pascals
  limit             show that limit
  sessions          list the recorded sessions
  report [N]        show what was misread in session N, or in the latest
  strength [N]      show how your strength changed during it
  suggest [N ...]   suggest lighter settings, from those sessions or the recent ones
  pin COMMAND       have suggestions leave that command as it is, as in: pin soft-sip
  unpin COMMAND     let them tune it again
  pin               show what's pinned
  try CHANGE ...    replay the recent ones with your own changes, as in: try hard-puff=900/40
  apply COLUMN      put a suggestion on your controller, on trial, as in: apply accurate
  apply CHANGE ...  do the same with your own changes
  keep              keep the settings that are on trial
  revert            go back to the settings that you had before
  status            show how the last change is going, and whether it helped
  forget N          delete session N
  help              show this list
  """

const not_a_command = "That isn't a command. These are:\n{help}\n.\n"

type UnknownCommand {}

pub fn handle_connection(edit connection: listener.Connection) {
  // **No page waits for a later command,** since it could go stale meanwhile.
  claim before respond(_, _) {
    after listener.Connection.send returned _ { listener.Connection.flush returned _ }
  }

  var last_advice: Advice? = none
  loop {
    connection.mark_idle()
    line = connection.read_line(max_line_size) catch :too_long {
      return connection.send(not_a_command)
    }

    page = respond(line.utf8_lossy().lower_ascii().words().list(), edit last_advice) catch e {
      match e {
        // The client may be speaking another protocol, so its later lines mustn't run as commands.
        UnknownCommand(_) => return connection.send(not_a_command)
        Refusal(refusal) => refusal.reason
        Obstacle(obstacle) => refusals.explain(obstacle)
        error.Error(failure) => {
          Log.line("the store failed: {failure}")
          "The server couldn't use its saved data. Check whether a change took effect."
        }
      }
    }

    connection.send("{page}\n.\n")
    connection.flush()  // `send` holds it back if his next line has already arrived.
  }
}

// The protocol has no message for the end of a connection.
pub fn send_goodbye(_socket: net.Conn, _reason: listener.EndReason) {}

fn respond(words: [Str], edit last_advice: Advice?) -> Text {
  match words {
    [] | ["help", ..] => help
    ["limit"] => reports.limit(stated_limit(database.state()))
    ["limit", ..] => set_limit(words[1..])
    ["sessions", ..] => reports.sessions(database.state().oldest_first())
    ["report", ..] => report(words[1..])
    ["strength", ..] => show_strength(words[1..])
    ["suggest", ..] => {
      last_advice = none  // If this one is refused, it has no columns.
      given = suggest(load_basis(words[1..]))
      last_advice = given
      given.page
    }
    ["pin"] => reports.pinned(database.state().pins)
    ["pin", ..] => set_pin(words, is_pinned: true)
    ["unpin", ..] => set_pin(words, is_pinned: false)
    ["try", ..] => try_changes(words[1..])
    ["apply", ..] => apply(words[1..], last_advice)
    ["keep", ..] => keep(words[1..])
    ["revert", ..] => revert()
    ["status", ..] => status()
    ["forget", ..] => forget(words[1..])
    else => fail UnknownCommand {}
  }
}

// ## The limit

fn parse_limit(words: [Str]) -> Limit? {
  [sip, puff] = words else return none
  Limit { sip: try tuning.parse_threshold(sip), puff: try tuning.parse_threshold(puff) }
}

fn set_limit(words: [Str]) -> Text {
  limit = parse_limit(words) else fail Refusal {
    reason: "Give two pressures from {tuning.rest_band} to {tuning.max_threshold}: limit SIP PUFF",
  }

  restored = database.change(rules.no_caller(), (state, _) => state.set_limit(limit))
  reports.new_limit(limit, restored)
}

// ## Pins

// The first word is `pin` or `unpin`.
fn set_pin(words: [Str], is_pinned: Bool) -> Text {
  named = if words is [_, word] { tuning.parse_command(word) } else { none }
  command = named else fail Refusal {
    reason: "Give one of soft-sip, hard-sip, soft-puff and hard-puff, as in: {words[0]} soft-sip",
  }

  database.change(rules.no_caller(), (state, _) => {
    state.set_pin(command, is_pinned)
    reports.pinned(state.pins)
  })
}

// ## Reading sessions

// Long work runs on another thread, so that datagrams are still collected meanwhile.
fn compute<T: Copy + Owned>(work: pure fn() -> T) -> T {
  cores.compute(work) else fail Refusal { reason: "That was interrupted. Ask again." }
}

fn report(words: [Str]) -> Text {
  loaded = store.read_state(database.state(), state => loading.one(state, words))
  compute(() => reports.session(loaded.id, loaded.session, loaded.recording()))
}

fn show_strength(words: [Str]) -> Text {
  loaded = store.read_state(database.state(), state => loading.one(state, words))
  compute(() => {
    recording = loaded.recording()
    if recording.check() is :differs(at_ms) { return reports.mismatch(loaded.id, at_ms) }
    reports.strength_over_time(loaded.id, labels.label(recording), recording.setup.settings)
  })
}

// ## Other settings

// All that a suggestion is worked out from, as it was at one moment.
data Basis { terms: Terms, sessions: List<Loaded> }

fn load_basis(words: [Str]) -> Basis {
  store.read_state(database.state(), state => {
    Basis { terms: Terms(state), sessions: loading.several(state, words) }
  })
}

fn suggest(basis: Basis) -> Advice {
  // **Never stale.** The page is for the limit, the settings and the pins that are saved once the
  // work is done.
  claim before advice.suggest(_, current, limit, pins) {
    basis.terms == Terms { limit, current, pins }
  }

  claim if succeeds {
    after compute returned _ { saved_state.Database.state called }
  }

  claim if succeeds {
    last saved_state.Database<State>.state(_) returned now and basis.terms.are_saved_in(now)
  }

  // **No pin is broken** by a column that he could apply.
  claim if succeeds {
    result.terms == basis.terms and every it in result.suggestions {
      advice.keeps_pins(it.settings, basis.terms.current, basis.terms.pins)
    }
  }

  Terms { limit, current, pins } = basis.terms
  (page, suggestions) = compute(() => {
    history = history_of(basis.sessions)
    found = advice.suggest(history.labeled, current, limit, pins)
    (reports.suggestions(history, current, limit, pins, found), found)
  })

  // The work can take seconds, and the promises are about what he has now.
  basis.terms.confirm(database.state())
  Advice { page, suggestions, terms: basis.terms }
}

fn with_changes(base: Settings, words: [Str]) -> Settings {
  tuning.parse_settings(words, base) else fail Refusal {
    reason: "Write each change as in hard-puff=900/40, and keep soft thresholds under hard ones.",
  }
}

fn try_changes(words: [Str]) -> Text {
  (limit, current, tried, sessions) = store.read_state(database.state(), state => {
    base = current_settings(state)
    (state.limit, base, with_changes(base, words), loading.recent(state))
  })

  compute(() => reports.tried_changes(history_of(sessions), current, tried, limit))
}

// ## Settings on trial

// The settings that the words after `apply` stand for.
fn chosen_settings(state: State, words: [Str], last_advice: Advice?) -> Settings {
  current = current_settings(state)
  if words is [word] and Goal.from_name(word) is some(goal) {
    return staleness.column_of(last_advice, goal, state)
  }

  with_changes(current, words)
}

fn apply(words: [Str], last_advice: Advice?) -> Text {
  applied = database.change(rules.no_caller(), (state, _) => {
    settings = chosen_settings(state, words, last_advice)
    state.apply(settings)
    settings
  })

  reports.applied(applied)
}

fn keep(words: [Str]) -> Text {
  // Otherwise "keep old" would do the opposite of what it says.
  if not words.is_empty() {
    fail Refusal { reason: "To keep the new settings, type just: keep" }
  }

  database.change(rules.no_caller(), (state, _) => state.keep())
  reports.kept
}

fn revert() -> Text {
  restored = database.change(rules.no_caller(), (state, tx) => {
    tx.allow_when_full()
    state.revert()
  })

  reports.going_back(restored)
}

fn status() -> Text {
  (change, before, after) = store.read_state(database.state(), state => {
    last = state.change else fail Refusal { reason: "There has been no change yet." }
    with_old = loading.played_with(state, last.old_settings)
    (last, with_old, loading.played_with(state, last.new_settings))
  })

  compute(() => reports.status(change, history_of(before), history_of(after)))
}

// ## Forgetting

fn forget(words: [Str]) -> Text {
  // It only touches the session that he named.
  claim before State.forget_part(_, id, _) {
    words.size == 1 and packets.parse_session_id(words[0]) == id
  }

  [word] = words else fail Refusal { reason: "Give the number of one session: forget N" }
  (id, forgotten) = loading.find_session(database.state(), word)
  may_be_running = database.state().may_be_running(id)
  var is_gone = false
  while not is_gone {
    is_gone = database.change(rules.no_caller(), (state, tx) => {
      tx.allow_when_full()
      state.forget_part(id, chunks_forgotten_at_once)
    })
  }

  now_current = database.state().latest_if_before(forgotten.place(id))
  reports.forgot(id, now_current, may_be_running)
}
