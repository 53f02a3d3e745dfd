// A change of settings that the player has applied, and the stages that it goes through. README.md
// has their table.
import ./tuning { Settings }

pub type Stage = waiting | on_trial | going_back | kept | reverted | dropped

pub data Change { old_settings: Settings, new_settings: Settings, stage: Stage = :waiting }

pub fn Change.is_under_way(self) -> Bool { @stage is :waiting | :on_trial | :going_back }

// What the controller gets when it asks.
pub fn Change.offer(self) -> Settings? {
  match @stage {
    :waiting => @new_settings
    :going_back => @old_settings
    :on_trial | :kept | :reverted | :dropped => none
  }
}

// Another session has started, with these settings.
pub fn Change.see_start(edit self, settings: Settings) {
  if not @is_under_way() { return }

  if settings == @new_settings {
    if @stage is :waiting { @stage = :on_trial }
  } else if settings == @old_settings {
    if @stage is not :waiting { @stage = :reverted }
  } else {
    @stage = :dropped
  }
}
