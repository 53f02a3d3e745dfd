// The saved data, and the changes that can be made to it.
import server/saved_state
import server/store
import ./advice
import ./packets { Chunk, Packet, Position, SessionId, Setup }
import ./recordings { Run }
import ./trials { Change, Place }
import ./tuning { Command, Limit, Pins, Settings }

const max_sessions = 10_000  // A change that's under way may go past this.

pub data Session {
  setup: Setup,
  started: Moment,
  received: Size = 0,        // how many samples have arrived
  length: Position? = none,  // how many were sent, once the controller has said

  // A session that began later has a higher one. Those saved before there were turns all have 0,
  // and go by their numbers.
  turn: Int = 0,
}

pub fn Session.place(self, id: SessionId) -> Place { (@turn, id) }

// The claims' own reading of that order, so that a slip in `place` can't change them too.
spec fn rank(id: SessionId, session: Session) -> Place { (session.turn, id) }

pub data SessionIndexes { order: store.Index<Place> }

pub SessionIndexes is store.Indexes<SessionId, Session> {
  fn add_keys(edit self, id: SessionId, session: Session) { @order.add(session.place(id)) }
}

// Chunks never overlap or run past the end, so if the counts agree then nothing is missing.
pub fn Session.is_complete(self) -> Bool { @length is some(length) and length == @received }

pub type State {
  pub readonly limit: Limit? = none,
  pub readonly sessions: store.Table<SessionId, Session, store.InMemory, SessionIndexes> =
    store.Table(),
  chunks: store.Table<(SessionId, Position), Chunk, store.OnDisk> = store.Table(),

  // A change that forgets part of a session says so here, since no other may remove anything.
  forgets: Int = 0,
  last_forgotten: SessionId = 0,

  pub readonly change: Change? = none,  // the last one that he applied

  // What each forgotten session began with, so that a late copy of its start can be recognized.
  forgotten_starts: store.Table<SessionId, List<Setup>, store.OnDisk> = store.Table(),

  pub readonly pins: Pins = Set(),
}

pub State is store.Tables

pub State is saved_state.Stored {
  fn rules(before: State, after: State, edit tx: saved_state.Tx) {
    // A new field won't compile until it's listed here.
    State {
      limit,
      sessions,
      chunks,
      forgets,
      last_forgotten,
      change: _,
      forgotten_starts: _,
      pins: _,
    } = after

    forgotten: SessionId? = if forgets != before.forgets { last_forgotten } else { none }

    samples_stay = chunks.all_changes(before.chunks, ((id, _), was, now) => {
      was is none or (now is none and forgotten == id)
    })

    kept_samples = tx.keeps_rule("samples stay unchanged until they're forgotten", samples_stay)
    proved require kept_samples

    sessions_stay = sessions.all_changes(before.sessions, (id, was, now) => {
      earlier = was else return true
      later = now else return forgotten == id
      later.setup == earlier.setup
        and later.started == earlier.started
        and later.turn == earlier.turn
        and (earlier.length is none or later.length == earlier.length)
    })

    kept_sessions =
      tx.keeps_rule("a start or an end stays unchanged until it's forgotten", sessions_stay)
    proved require kept_sessions

    limit_stays = before.limit is none or limit is not none
    kept_limit = tx.keeps_rule("a stated limit is never dropped", limit_stays)
    proved require kept_limit

    if not tx.skips_proof {
      proved require if before.is_consistent() { after.is_consistent() }
      proved require if before.waits_within_limit() { after.waits_within_limit() }
      proved require after.carries_on_change(before)
    }
  }
}

// **No sample is saved twice.** A session's chunks never overlap, and none runs past its end.
spec fn State.is_consistent(self) -> Bool {
  every id: SessionId, first: Position {
    if @chunks.row((id, first)) is some(chunk) {
      end = first + chunk.samples.size
      first < end <= (@sessions.row(id)?.length else packets.max_session_samples)
        and every later: Position {
          if later > first and @chunks.row((id, later)) is not none { end <= later }
        }
    }
  }
}

spec fn State.is_within_limit(self, settings: Settings) -> Bool {
  @limit is some(limit)
    and max(settings.sip.soft.threshold, settings.sip.hard.threshold) <= limit.sip
    and max(settings.puff.soft.threshold, settings.puff.hard.threshold) <= limit.puff
}

spec fn State.waits_within_limit(self) -> Bool {
  if @change is some(change) and change.stage is :waiting { @is_within_limit(change.new_settings) }
}

// **A trial can't be escaped.** A change that's under way keeps its settings, and never gains time.
// It only ends by being kept while on trial, or once the new settings aren't the current ones.
spec fn State.carries_on_change(self, before: State) -> Bool {
  was = before.change else return true
  if was.stage is :kept | :reverted | :dropped { return true }
  now = @change else return false
  now == Change { ..was, stage: now.stage } and match now.stage {
    :waiting => was.stage is :waiting
    :on_trial(left) => was.stage is :waiting or (was.stage is :on_trial(had) and left <= had)
    :going_back => true
    :kept => was.stage is :on_trial(_)
    :reverted => @has_current(was.old_settings) and not @has_current(was.new_settings)
    :dropped => not @has_current(was.new_settings)
  }
}

pub proof fn new_state_is_consistent() {
  claim State {}.is_consistent()
  claim State {}.waits_within_limit()
}

pub const database = saved_state.Database<State>.new()

spec fn State.is_latest(self, id: SessionId) -> Bool {
  @sessions.row(id) is some(session) and every other: SessionId {
    if @sessions.row(other) is some(it) { rank(other, it) <= rank(id, session) }
  }
}

// The player's current settings are those of the session that began last.
pub spec fn State.has_current(self, settings: Settings) -> Bool {
  any id: SessionId {
    @is_latest(id) and @sessions.row(id)?.setup.settings == settings
  }
}

// A change only ends once its sessions are saved, and they can't be forgotten until then. So the
// limit doesn't apply while one is under way.
fn State.is_full(self) -> Bool { @sessions.size() >= max_sessions and not @is_changing() }

pub fn State.oldest_first(self) -> List<(SessionId, Session)> {
  @sessions.all_by(it => it.order).to_list()
}

pub fn State.latest(self) -> (SessionId, Session)? {
  claim match result {
    some((id, session)) => @is_latest(id) and @sessions.row(id) == session
    none => every id: SessionId { @sessions.row(id) is none }
  }

  @sessions.all_by(it => it.order).reversed().limit(1).to_list().first()
}

// The latest session, if it began before this place.
pub fn State.latest_if_before(self, place: Place) -> SessionId? {
  (id, session) = try @latest()
  if session.place(id) < place { id } else { none }
}

// Whether the controller may still be in this session.
pub fn State.may_be_running(self, id: SessionId) -> Bool {
  @latest() is some((latest, session)) and latest == id and session.length is none
}

pub fn State.runs(self, id: SessionId) -> List<Run> {
  spec saved = @chunks.entries().filter(row => row.0.0 == id)

  // **Joining.** Every saved sample and event is at its own position, and nothing else is there.
  claim recordings.samples_of(result)
    == saved.flat_map(row => recordings.placed_samples(row.0.1, row.1))
  claim recordings.events_of(result)
    == saved.flat_map(row => recordings.placed_events(row.0.1, row.1))
  claim recordings.are_apart(result)

  // The walk gives the rows of `saved` in order, since both go by position.
  prove every i in 0..saved.size {
    every j in 0..i { saved[j].0.1 < saved[i].0.1 }
  }

  // No row is missing from `saved`. Without this step, the proof takes a long search.
  prove every first: Position {
    if @chunks.row((id, first)) is not none {
      any row in saved { row.0 == (id, first) }
    }
  }

  var runs = List<Run>()
  spec var done = 0
  for row in @chunks.all().under(id) {
    invariant every i in 0..saved.size { _rest.rows_left().has(saved[i].0) == (i >= done) }
    invariant recordings.samples_of(runs)
      == saved[..done].flat_map(it => recordings.placed_samples(it.0.1, it.1))
    invariant recordings.events_of(runs)
      == saved[..done].flat_map(it => recordings.placed_events(it.0.1, it.1))

    // The next row is one of this session's.
    prove row.key().0 == id and @chunks.row(row.key()) is not none
    recordings.add_chunk(edit runs, row.key().1, row.value())
    spec done += 1
  }

  runs
}

spec fn State.has_forgotten(self, id: SessionId, setup: Setup) -> Bool {
  @forgotten_starts.row(id) is some(setups) and setups.has(setup)
}

// Whether a session's furthest saved sample is just before this position, which is 0 if it has
// none.
spec fn State.reaches(self, id: SessionId, end: Int) -> Bool {
  (end == 0 or any first: Position {
    @chunks.row((id, first)) is some(it) and first + it.samples.size == end
  })
    and every first: Position {
      if @chunks.row((id, first)) is some(chunk) { first + chunk.samples.size <= end }
    }
}

// Why a packet wasn't saved. The controller is sent the case's name.
pub type Rejection = unknown_session | conflict | full

// Packets may come in any order after the start, and any number of times. One that disagrees with
// what's already saved is rejected.
pub fn State.record(edit self, packet: Packet, now: Moment) fails Rejection {
  // **Accepted means saved,** just as it was sent.
  claim if succeeds {
    match packet {
      :start(id, setup) => @sessions.row(id)?.setup == setup
      :data(id, first, chunk) => @chunks.row((id, first)) == chunk
      :end(id, length) => @sessions.row(id)?.length == length
    }
  }

  // **The last start counts.** A new session's settings become the current ones, whatever its
  // number, and no other packet changes which are.
  claim if succeeds and packet is :start(id, setup) and (old self).sessions.row(id) is none {
    @has_current(setup.settings)
  } else {
    every settings: Settings { @has_current(settings) == (old self).has_current(settings) }
  }

  // **Late or repeated starts.** While a change is under way, neither a saved session's start nor a
  // forgotten one's changes anything.
  claim if (old self).is_changing()
      and packet is :start(id, setup)
      and ((old self).sessions.row(id) is not none or (old self).has_forgotten(id, setup)) {
    identical(self, old self)
  }

  // **There's room** for a session with an unused number, unless the server has 10,000 and no
  // change is under way. Then `forget_part` refuses none, so he's never stuck.
  claim if packet is :start(id, setup)
      and (old self).sessions.row(id) is none
      and not (old self).has_forgotten(id, setup) {
    if (old self).is_changing() or (old self).sessions.size() < 10_000 {
      succeeds and @is_latest(id)
    } else {
      fails :full
    }
  }

  // **A trial begins** with the first new session that has the new settings.
  claim if succeeds
      and old @change is some(was)
      and was.stage is :waiting
      and packet is :start(id, setup)
      and (old self).sessions.row(id) is none
      and setup.settings == was.new_settings {
    @change?.stage == some(:on_trial(300_000))
      and @sessions.row(id) is some(session)
      and rank(id, session) > was.applied_in
  }

  // **It runs out.** Each of its sessions uses up the time by which its furthest sample moves on.
  claim if succeeds
      and (old self).is_consistent()
      and old @change is some(was)
      and was.stage is :on_trial(had)
      and packet is :data(id, first, chunk)
      and (old self).sessions.row(id) is some(session) {
    if rank(id, session) > was.applied_in and session.setup.settings == was.new_settings {
      every furthest: Int {
        if (old self).reaches(id, furthest) {
          left = had - max(0, first + chunk.samples.size - furthest) * session.setup.period_ms
          if left > 0 {
            @change?.stage is some(:on_trial(has)) and has == left
          } else {
            @change?.stage is some(:going_back)
          }
        }
      }
    } else {
      @change == was
    }
  }

  claim if fails { identical(self, old self) }
  claim @limit == old @limit and @forgets == old @forgets

  match packet {
    :start(id, setup) => @start_session(id, setup, now)
    :data(id, first, chunk) => @add_chunk(id, first, chunk)
    :end(id, length) => @end_session(id, length)
  }
}

fn State.start_session(edit self, id: SessionId, setup: Setup, now: Moment) fails Rejection {
  if @sessions.get(id) is some(session) {
    if session.setup != setup { fail :conflict }
    return
  }

  // A late copy would end the change, or take the place of the session that the controller is in.
  // Either way, he'd never be offered his old settings.
  if @is_changing() and @forgotten_starts.get(id)?.has(setup) == true { fail :conflict }

  if @is_full() { fail :full }

  // It comes after the last `apply` too, even if that one's session has been forgotten.
  turn = max(@latest()?.1.turn else 0, @change?.applied_turn() else 0) + 1
  @sessions.insert(id, Session { setup, started: now, turn })
  if edit @change is some(change) { change.see_start(setup.settings) }
}

fn State.add_chunk(edit self, id: SessionId, first: Position, chunk: Chunk) fails Rejection {
  require chunk.samples.size > 0

  session = @sessions.get(id) else fail :unknown_session
  if @chunks.get((id, first)) == chunk { return }

  end = Position(first + chunk.samples.size)
  if session.length is some(length) and end > length { fail :conflict }
  if @reach(id, starting_before: end) > first { fail :conflict }
  @time_trial(id, session, end)
  @chunks.insert((id, first), chunk)
  @sessions.put(id, Session { ..session, received: session.received + chunk.samples.size })
}

// Samples up to `end` are about to be saved. A session counts through its furthest sample, so those
// that only fill a gap add no time.
fn State.time_trial(edit self, id: SessionId, session: Session, end: Position) {
  if @change?.is_timing(session.place(id), session.setup.settings) != true { return }

  added = end - @reach(id)
  if added > 0 and edit @change is some(change) { change.see_play(added * session.setup.period_ms) }
}

fn State.end_session(edit self, id: SessionId, length: Position) fails Rejection {
  session = @sessions.get(id) else fail :unknown_session
  if session.length == length { return }
  if session.length is not none or @reach(id) > length { fail :conflict }
  @sessions.put(id, Session { ..session, length })
}

// Removes up to `max_chunks` from the end of a session, and then the session itself if none is
// left. Returns whether it's gone. Until then, it's like any session that lost datagrams.
pub fn State.forget_part(edit self, id: SessionId, max_chunks: Size) -> Bool fails Obstacle {
  claim @limit == old @limit
  claim @forgets == old @forgets or @last_forgotten == id

  // A change that's under way keeps the session that it was applied in, and all later ones.
  claim if (old self).sessions.row(id) is some(session) {
    fails
      == ((old self).is_changing()
        and old @change is some(change)
        and rank(id, session) >= change.applied_in)
  }

  claim if fails { identical(self, old self) }
  claim if (old self).sessions.row(id) is some(session) and @sessions.row(id) is none {
    @has_forgotten(id, session.setup)
  }

  session = @sessions.get(id) else return true
  if @change is some(change) and change.needs(session.place(id)) { fail :needed_by_change }

  @forgets += 1
  @last_forgotten = id
  var received = session.received
  for (key, chunk) in @chunks.all().under(id).reversed().limit(max_chunks).to_list() {
    @chunks.remove(key)
    received -= chunk.samples.size
  }

  if received == 0 {
    @sessions.remove(id)
    var setups = @forgotten_starts.get(id) else []
    setups.push_unique(session.setup)
    @forgotten_starts.put(id, setups)
  } else {
    @sessions.put(id, Session { ..session, received })
  }

  received == 0
}

// The position just past the last of a session's chunks that start before the given one.
fn State.reach(
  self,
  id: SessionId,
  starting_before: Position = packets.max_session_samples,
) -> Int {
  claim if @is_consistent() {
    every first: Position {
      if first < starting_before and @chunks.row((id, first)) is some(chunk) {
        first + chunk.samples.size <= result
      }
    }
  }

  claim result == 0 or any first: Position {
    @chunks.row((id, first)) is some(chunk) and first + chunk.samples.size == result
  }

  var earlier = @chunks.all().under(id).before((id, starting_before)).reversed()
  row = earlier.next() else return 0
  row.key().1 + row.value().samples.size
}

// ## Pins

pub fn State.set_pin(edit self, command: Command, is_pinned: Bool) {
  claim every other: Command {
    @pins.has(other) == if other == command { is_pinned } else { (old @pins).has(other) }
  }

  if is_pinned { @pins.add(command) } else { @pins.swap_remove(command) }
}

// ## Settings on trial

// Why one of the player's commands was refused.
pub type Obstacle =
  | no_limit
  | no_session
  | under_way
  | over_limit
  | no_difference
  | full(to_forget: Int)
  | not_on_trial
  | nothing_to_revert
  | needed_by_change

fn State.is_changing(self) -> Bool { @change is some(change) and change.is_under_way() }

pub fn State.apply(edit self, settings: Settings) fails Obstacle {
  claim succeeds
    == ((old self).is_within_limit(settings)
      and not (old self).is_changing()
      and (old self).sessions.size() < 10_000
      and any current: Settings { (old self).has_current(current) and current != settings })

  claim if succeeds {
    @change is some(change)
      and change.stage is :waiting
      and change.new_settings == settings
      and @has_current(change.old_settings)
  } else {
    identical(self, old self)
  }

  limit = @limit else fail :no_limit
  (id, latest) = @latest() else fail :no_session
  if @is_changing() { fail :under_way }
  if not advice.is_comfortable(settings, limit) { fail :over_limit }
  if settings == latest.setup.settings { fail :no_difference }
  if @is_full() { fail :full(@sessions.size() - max_sessions + 1) }
  @change = Change {
    old_settings: latest.setup.settings,
    new_settings: settings,
    applied_in: latest.place(id),
  }
}

pub fn State.keep(edit self) fails Obstacle {
  edit change = @change else fail :not_on_trial
  if not change.keep() { fail :not_on_trial }
}

// Returns the settings that it's going back to.
pub fn State.revert(edit self) -> Settings fails Obstacle {
  claim if succeeds {
    old @change is some(was)
      and result == was.old_settings
      and @change == Change { ..was, stage: :going_back }
  }

  claim if old @change is some(was)
      and (was.is_under_way()
        or (was.stage is :kept and (old self).has_current(was.new_settings))) {
    succeeds
  }

  current = @latest()?.1.setup.settings
  is_full = @is_full()
  edit change = @change else fail :nothing_to_revert
  change.revert(current, is_full) else fail :nothing_to_revert
}

// If that reverts a waiting change, it returns the settings that it's going back to.
pub fn State.set_limit(edit self, limit: Limit) -> Settings? {
  @limit = limit
  edit change = @change else return none
  change.see_limit(limit)
}

// The settings for a controller that's in this session, if it should change them.
pub fn State.offer(self, id: SessionId) -> Settings? {
  // **What's offered** is his old settings, or exactly those that he applied, within his limit.
  claim if result is some(offered) and @waits_within_limit() {
    @is_latest(id)
      and @change is some(change)
      and (offered == change.old_settings
        or (offered == change.new_settings and @is_within_limit(offered)))
  }

  // **The way back** is always open to the latest session.
  claim if @is_latest(id) and @change is some(change) and change.stage is :going_back {
    result == change.old_settings
  }

  // Nor are new settings ever held back from it.
  claim if @is_latest(id) and @change is some(change) and change.stage is :waiting {
    result == change.new_settings
  }

  if @latest()?.0 != id { return none }
  (try @change).offer()
}
