// Decides when advice is stale: before its page is shown, and before a column of it is applied.
import ./advice { Goal, Suggestion }
import ./loading { current_settings, stated_limit }
import ./refusals { Refusal }
import ./state { State }
import ./tuning { Limit, Pins, Settings }

// What advice is for. It goes stale once any of these changes, but not with more play.
pub data Terms { limit: Limit, current: Settings, pins: Pins }

pub fn Terms.new(state: State) -> Terms {
  Terms { limit: stated_limit(state), current: current_settings(state), pins: state.pins }
}

pub spec fn Terms.are_saved_in(self, state: State) -> Bool {
  state.limit == @limit and state.has_current(@current) and state.pins == @pins
}

type Changed = limit_or_settings | pins

fn Terms.what_changed(self, now: State) -> Changed? {
  if stated_limit(now) != @limit or current_settings(now) != @current { return :limit_or_settings }
  if now.pins != @pins { :pins } else { none }
}

// Refuses a page that went stale while it was being worked out.
pub fn Terms.confirm(self, now: State) {
  changed = @what_changed(now) else return
  reason = match changed {
    :limit_or_settings => "Your limit or your settings changed meanwhile. Ask again."
    :pins => "Your pins changed meanwhile. Ask again."
  }

  fail Refusal { reason }
}

pub data Advice { page: Text, suggestions: List<Suggestion>, terms: Terms }

pub fn column_of(last_advice: Advice?, goal: Goal, now: State) -> Settings {
  // A column is only given under the terms that its page was for.
  claim if succeeds {
    last_advice is some(page)
      and page.terms.are_saved_in(now)
      and any it in page.suggestions { it.settings == result }
  }

  _ = stated_limit(now)  // With none, it's no use sending him to `suggest`.
  given = last_advice else fail Refusal { reason: "Get a suggestion first. Type: suggest" }
  column = given.suggestions.first_where(it => it.goal == goal)
    else fail Refusal { reason: "Your last suggestions had no such column." }
  changed = given.terms.what_changed(now) else return column.settings
  reason = match changed {
    :limit_or_settings => "Your limit or your settings have changed since then. Type: suggest"
    :pins => "Your pins have changed since then. Type: suggest"
  }

  fail Refusal { reason }
}
