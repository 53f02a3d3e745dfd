// A slow, plain reading of README.md's rules for a change. It shares types with the server, and
// none of its functions or constants.
import ./packets { Setup }
import ./tuning { Limit, Settings }

data Recorded {
  setup: Setup,
  positions: Set<Int> = Set(),
  is_held: Bool = true,  // whether it was latest at the last apply, or began after that
  is_trial: Bool = false,
}

pub type Model {
  pub readonly state: Text = "no change",
  limit: Limit,
  sessions: Map<Int, Recorded> = Map(),  // in the order that they began
  forgotten: List<(Int, Setup)> = [],
  old_settings: Settings? = none,
  new_settings: Settings? = none,
}

pub fn Model.new(limit: Limit) -> Model { Model { limit } }

fn Model.is_under_way(self) -> Bool { @state is "waiting" | "on trial" | "going back" }

pub fn Model.is_full(self) -> Bool { not @is_under_way() and @sessions.size >= 10_000 }

fn Model.current(self) -> Settings? { @sessions.values().last()?.setup.settings }

fn Model.allows(self, settings: Settings) -> Bool {
  [settings.sip.soft, settings.sip.hard].all(it => it.threshold <= @limit.sip)
    and [settings.puff.soft, settings.puff.hard].all(it => it.threshold <= @limit.puff)
}

pub fn Model.left_ms(self) -> Int {
  300_000 - @sessions.values().filter(it => it.is_trial).sum(it => {
    ((it.positions.keys().max() else -1) + 1) * it.setup.period_ms
  })
}

// The end of the reply to an `ask`.
pub fn Model.answer(self, id: Int) -> Text {
  if not @sessions.has(id) { return "unknown_session" }
  if @sessions.keys().last() != id { return "none" }
  offered = match @state[..] {
    "waiting" => @new_settings
    "going back" => @old_settings
    else => none
  }

  offered?.words() else "none"
}

// ## What can happen
//
// Each returns whether it's accepted.

table after_start(state: Str, is_new: Bool, is_old: Bool) -> Str {
  "waiting"    | true | _    => "on trial"
  "waiting"    | _    | true => "waiting"
  "on trial"   | true | _    => "on trial"
  "on trial"   | _    | true => "reverted"
  "going back" | true | _    => "going back"
  "going back" | _    | true => "reverted"
  _            | _    | _    => "dropped"
}

pub fn Model.start(edit self, id: Int, setup: Setup) -> Bool {
  if @sessions.get(id) is some(saved) { return saved.setup == setup }
  if @is_full() { return false }
  if @is_under_way() {
    if @forgotten.has((id, setup)) { return false }
    @state = after_start(@state, setup.settings == @new_settings, setup.settings == @old_settings)
  }

  @sessions[id] = Recorded { setup, is_trial: @state == "on trial" }
  true
}

pub fn Model.sample(edit self, id: Int, position: Int) -> Bool {
  edit session = @sessions.get(id) else return false
  session.positions.add(position)
  if @state == "on trial" and @left_ms() <= 0 { @state = "going back" }
  true
}

pub fn Model.apply(edit self, settings: Settings) -> Bool {
  current = @current() else return false
  if @is_under_way() or settings == current or not @allows(settings) { return false }
  if @is_full() { return false }
  latest = @sessions.keys().last()
  for id in @sessions.keys() {
    @sessions[id] = Recorded { ..@sessions[id], is_held: latest == id, is_trial: false }
  }

  @state = "waiting"
  @old_settings = current
  @new_settings = settings
  true
}

pub fn Model.keep(edit self) -> Bool {
  if @state != "on trial" { return false }
  @state = "kept"
  true
}

pub fn Model.revert(edit self) -> Bool {
  may_be_in_use = @current() == @new_settings or (@is_full() and @current() == @old_settings)
  if not @is_under_way() and not (@state == "kept" and may_be_in_use) { return false }
  @state = "going back"
  true
}

pub fn Model.forget(edit self, id: Int) -> Bool {
  session = @sessions.get(id) else return false
  if @is_under_way() and session.is_held { return false }
  @forgotten.push((id, session.setup))
  @sessions.retain((other, _) => other != id)
  true
}

// This one returns whether it acts as a revert.
pub fn Model.set_limit(edit self, limit: Limit) -> Bool {
  @limit = limit
  @state == "waiting" and @new_settings is some(settings) and not @allows(settings) and @revert()
}
