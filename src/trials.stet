// A change of settings that the player has applied, and every move between its stages. README.md
// has the same rules, under "Settings on trial".
import ./advice
import ./packets { SessionId }
import ./tuning { Limit, Settings }

pub const trial_ms = 5 * 60 * 1000

pub type TimeLeft = Int where 0 < it <= trial_ms

pub type Stage = waiting | on_trial(left_ms: TimeLeft) | going_back | kept | reverted | dropped

// A session's turn and its number, which together put the sessions in order. `Session.place` gives
// it. It's saved as part of a change, so it has to stay a tuple.
pub type Place = (Int, SessionId)

pub data Change {
  old_settings: Settings,
  new_settings: Settings,
  applied_in: Place,  // the session that was latest then
  stage: Stage = :waiting,
}

pub fn Change.is_under_way(self) -> Bool { @stage is :waiting | :on_trial(_) | :going_back }

// The turn of the session that it was applied in.
pub fn Change.applied_turn(self) -> Int {
  (turn, _) = @applied_in
  turn
}

// Whether the session at this place mustn't be forgotten yet.
pub fn Change.needs(self, place: Place) -> Bool { @is_under_way() and place >= @applied_in }

// What the controller gets when it asks.
pub fn Change.offer(self) -> Settings? {
  match @stage {
    :waiting => @new_settings
    :going_back => @old_settings
    :on_trial(_) | :kept | :reverted | :dropped => none
  }
}

// Whether a session with this place and these settings is part of a trial that's running.
pub fn Change.is_timing(self, place: Place, settings: Settings) -> Bool {
  @stage is :on_trial(_) and place > @applied_in and settings == @new_settings
}

// ## From stage to stage

type Which = new_ones | old_ones | others

// The stage once another session has started, by that session's settings.
table after_start(stage: Stage, settings: Which) -> Stage {
  :waiting                       | :new_ones => :on_trial(trial_ms)
  :waiting                       | :old_ones => :waiting
  :waiting                       | :others   => :dropped
  :on_trial(left_ms)             | :new_ones => :on_trial(left_ms)
  :on_trial(_)                   | :old_ones => :reverted
  :on_trial(_)                   | :others   => :dropped
  :going_back                    | :new_ones => :going_back
  :going_back                    | :old_ones => :reverted
  :going_back                    | :others   => :dropped
  :kept or :reverted or :dropped | _         => stage
}

fn Change.which(self, settings: Settings) -> Which {
  if settings == @new_settings { return :new_ones }
  if settings == @old_settings { :old_ones } else { :others }
}

pub fn Change.see_start(edit self, settings: Settings) {
  @stage = after_start(@stage, @which(settings))
}

// One of the trial's sessions has grown by this much.
pub fn Change.see_play(edit self, ms: Int) {
  require ms > 0

  :on_trial(left_ms) = @stage else return
  @stage = if ms < left_ms { :on_trial(left_ms - ms) } else { :going_back }
}

// Returns whether that's accepted.
pub fn Change.keep(edit self) -> Bool {
  if @stage is not :on_trial(_) { return false }
  @stage = :kept
  true
}

// Returns the settings that it's going back to, or none if it can't be reverted.
pub fn Change.revert(edit self, current: Settings?, is_server_full: Bool) -> Settings? {
  // Forgetting the session with the new settings can make the old ones current. If the server is
  // still full, the controller can't start another to show that it has the new.
  may_be_in_use = current == @new_settings or (is_server_full and current == @old_settings)
  if @is_under_way() or (@stage is :kept and may_be_in_use) { @go_back() } else { none }
}

// If the limit reverts the change, this returns the settings that it's going back to.
pub fn Change.see_limit(edit self, limit: Limit) -> Settings? {
  is_over = not advice.is_comfortable(@new_settings, limit)
  if @stage is :waiting and is_over { @go_back() } else { none }
}

fn Change.go_back(edit self) -> Settings {
  @stage = :going_back
  @old_settings
}
