// A change of settings that the player has applied, and the stages that it goes through. README.md
// has their table.
import ./packets { SessionId }
import ./tuning { Settings }

pub const trial_ms = 5 * 60 * 1000

pub type TimeLeft = Int where 0 < it <= trial_ms

pub type Stage = waiting | on_trial(left_ms: TimeLeft) | going_back | kept | reverted | dropped

// A session's turn and its number, which together put the sessions in order. `Session.place` gives
// it. It's saved as part of a change, so it has to stay a tuple.
pub type Place = (Int, SessionId)

pub data Change {
  old_settings: Settings,
  new_settings: Settings,
  applied_in: Place,  // the session that was latest then
  stage: Stage = :waiting,
}

pub fn Change.is_under_way(self) -> Bool { @stage is :waiting | :on_trial(_) | :going_back }

// The turn of the session that it was applied in.
pub fn Change.applied_turn(self) -> Int {
  (turn, _) = @applied_in
  turn
}

// Whether the session at this place mustn't be forgotten yet.
pub fn Change.needs(self, place: Place) -> Bool { @is_under_way() and place >= @applied_in }

// What the controller gets when it asks.
pub fn Change.offer(self) -> Settings? {
  match @stage {
    :waiting => @new_settings
    :going_back => @old_settings
    :on_trial(_) | :kept | :reverted | :dropped => none
  }
}

// Another session has started, with these settings.
pub fn Change.see_start(edit self, settings: Settings) {
  if not @is_under_way() { return }

  if settings == @new_settings {
    if @stage is :waiting { @stage = :on_trial(trial_ms) }
  } else if settings == @old_settings {
    if @stage is not :waiting { @stage = :reverted }
  } else {
    @stage = :dropped
  }
}

// Whether a session with this place and these settings is part of a trial that's running.
pub fn Change.is_timing(self, place: Place, settings: Settings) -> Bool {
  @stage is :on_trial(_) and place > @applied_in and settings == @new_settings
}

// One of the trial's sessions has grown by this much.
pub fn Change.see_play(edit self, ms: Int) {
  require ms > 0

  :on_trial(left_ms) = @stage else return
  @stage = if ms < left_ms { :on_trial(left_ms - ms) } else { :going_back }
}
