// What the player is told when a command can't be carried out.
import ./reports
import ./state { Obstacle }

pub data Refusal { reason: Text }

pub table explain(obstacle: Obstacle) -> Text {
  :no_limit          => "State your comfortable limit first, as in: limit 1200 1800"
  :no_session        => "Nothing has been recorded yet."
  :under_way         => "A change is already under way. To see it, type: status"
  :over_limit        => "Those settings would have a threshold over your comfortable limit."
  :no_difference     => "Those are your current settings, so nothing would change."
  :full(to_forget)   => reports.full(to_forget)
  :not_on_trial      => "No change is on trial, so there's nothing to keep."
  :nothing_to_revert => "There's no change that can be reverted."
  :needed_by_change  => "That session can't be forgotten while your change is under way."
}
