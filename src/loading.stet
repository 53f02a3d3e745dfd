// Reads what a command needs from the saved state: his limit, his settings, and the sessions that
// it's about. If something isn't there, the command is refused.
import ./packets { SessionId }
import ./recordings { Recording, Run }
import ./refusals { Refusal }
import ./state { Session, State }
import ./tradeoffs { History }
import ./tuning { Limit, Settings }

const max_recent_sessions = 10

// A copy of a saved session, so that it can be replayed away from the store.
pub data Loaded { id: SessionId, session: Session, runs: List<Run> }

pub fn Loaded.recording(self) -> Recording { Recording(@session.setup, @session.length, @runs) }

pub fn history_of(sessions: [Loaded]) -> History {
  var history = History {}
  for loaded in sessions { history.add(loaded.id, loaded.recording()) }
  history
}

// ## His limit and settings

pub fn stated_limit(state: State) -> Limit {
  state.limit else fail Refusal { reason: refusals.explain(:no_limit) }
}

pub fn current_settings(state: State) -> Settings {
  claim if succeeds { state.has_current(result) }

  latest(state).1.setup.settings
}

// ## Choosing sessions

fn latest(state: State) -> (SessionId, Session) {
  state.latest() else fail Refusal { reason: refusals.explain(:no_session) }
}

pub fn find_session(state: State, word: Str) -> (SessionId, Session) {
  if packets.parse_session_id(word) is some(id) and state.sessions.get(id) is some(session) {
    return (id, session)
  }

  fail Refusal { reason: "There's no such session. To list them, type: sessions" }
}

// The latest sessions that have samples, up to as many samples as one session may have.
fn recent_sessions(state: State) -> Map<SessionId, Session> {
  var chosen = Map<SessionId, Session>(), samples = 0
  for row in state.sessions.all_by(it => it.order).reversed() {
    session = row.value()
    samples += session.received
    if samples > packets.max_session_samples or chosen.size == max_recent_sessions { break }
    if session.received > 0 { chosen[row.key()] = session }
  }

  chosen
}

// ## Loading them

// The session that the words name, or else the latest.
pub fn one(state: State, words: [Str]) -> Loaded {
  (id, session) = match words {
    [] => latest(state)
    [word] => find_session(state, word)
    else => fail Refusal { reason: "Give one session's number, or none for the latest." }
  }

  load(state, id, session)
}

// The sessions that the words name, each once, or else the recent ones.
pub fn several(state: State, words: [Str]) -> List<Loaded> {
  if words.is_empty() { return recent(state) }

  named = Map.of(words, word => find_session(state, word))
  if named.values().sum(session => session.received) > packets.max_session_samples {
    fail Refusal { reason: "Those sessions are too long to replay together. Name fewer." }
  }

  load_all(state, named)
}

pub fn recent(state: State) -> List<Loaded> { load_all(state, recent_sessions(state)) }

// Those of the recent sessions that had exactly these settings.
pub fn played_with(state: State, settings: Settings) -> List<Loaded> {
  var chosen = recent_sessions(state)
  chosen.retain((_, session) => session.setup.settings == settings)
  load_all(state, chosen)
}

fn load_all(state: State, chosen: Map<SessionId, Session>) -> List<Loaded> {
  chosen.map((id, session) => load(state, id, session))
}

fn load(state: State, id: SessionId, session: Session) -> Loaded {
  Loaded { id, session, runs: state.runs(id) }
}
