// A change, from its `apply` to its end, by examples. drawn_trials.tests has drawn runs.
import tasks
import server/scenarios { move_clock, power_loss, start }
import ../fixtures { usual, usual_with, usual_words }
import ../games { Steady }
import ../main { with_server }
import ./steps {
  after_table, apply_lighter, enter, going_back, lighter_words, listed_sessions, may_be_in_it,
  not_on_trial, nothing_to_revert, offered, play_first_session, play_steady, progress, record,
  row_of, send, send_zeros, start_session, state_limit, tiring_puffs,
}

with scenarios

// ## Applying his own changes

test "his own changes wait for the controller, even through a power failure" {
  with_server(() => {
    apply_lighter()
    expect offered(1) == lighter_words and offered(1) == lighter_words
    expect enter("apply hard-puff=1000/20").starts_with("A change is already under way.")

    power_loss()
    start([])
    expect offered(1) == lighter_words
    expect enter("status", "later").lines()[..3] == [
      "The last change is waiting for your controller.",
      "Old: {usual_words}",
      "New: {lighter_words}",
    ]
    expect row_of(enter("suggest", "later"), "soft-puff (Pa/ms)")[0] == "400/30"
  })
}

test "an apply that's refused says why, and changes nothing" {
  with_server(() => {
    expect enter("apply hard-puff=1000/20") == "Nothing has been recorded yet."
    start_session(1)
    expect enter("apply hard-puff=1000/20").starts_with("State your comfortable limit first")

    state_limit(900, 1000)
    for line in ["apply soft-puff=300/30", "apply hard-puff=1000/20 hard-sip=901/20"] {
      expect enter(line) == "Those settings would have a threshold over your comfortable limit."
    }

    state_limit(2000, 1900)
    for line in ["apply hard-puff=1200/20", "apply"] {
      expect enter(line) == "Those are your current settings, so nothing would change."
    }

    expect enter("apply soft-puff=1200/30").starts_with("Write each change as in")
    expect enter("status") == "There has been no change yet." and offered(1) == "none"
  })
}

// ## Applying a column

const no_suggestion = "Get a suggestion first. Type: suggest"

test "he can apply a suggestion that he has been shown" {
  with_server(() => {
    play_first_session()
    expect offered(1) == "none" and send("ask 9") == "no ask 9 unknown_session"
    expect enter("apply accurate") == no_suggestion

    expect after_table(enter("suggest")) == "Accurate: {lighter_words}"
    expect enter("apply lightest") == "Your last suggestions had no such column."
    expect enter("apply accurate") == """
      New: {lighter_words}
      Your controller gets them the next time that it asks, for a trial of 5 minutes.
      Your old settings come back after that. To keep the new ones, during the trial type: keep
      """
    expect offered(1) == lighter_words
  })
}

test "each column is applied as it was shown, even if more play would now give another" {
  with_server(() => {
    state_limit(1200, 1100)
    record(7, tiring_puffs())
    shown = after_table(enter("suggest"))
    play_steady(8, usual, [Steady { count: 12, pressure: -400 }])
    expect after_table(enter("suggest", "other")) != shown

    line = shown.lines()[each(0, 1)]
    (title, words) = line.cut_text(": ")
    expect enter("apply {title}").starts_with("New:") and words == offered(8)
  })
}

test "of three columns, he can apply the balanced one" {
  with_server(() => {
    state_limit(2000, 2000)
    play_steady(1, usual, [
      Steady { count: 20, pressure: 1500 },
      Steady { count: 20, pressure: 500 },
      Steady { count: 2, pressure: 850 },
      Steady { count: 2, pressure: 700 },
      Steady { count: 4, pressure: 1000, prompt: fixtures.hard_puff },
      Steady { count: 9, pressure: 250 },
    ])

    expect row_of(enter("suggest"), "Misread") == ["4", "0", "2", "4"]
    expect enter("apply balanced").starts_with("New:")
    expect offered(1) == "soft-sip=300/30 hard-sip=900/20 soft-puff=260/30 hard-puff=720/20"
  })
}

test "a column needs a session first, then a limit, and then a suggestion" {
  with_server(() => {
    expect enter("apply accurate") == "Nothing has been recorded yet."
    start_session(1)
    expect enter("apply accurate").starts_with("State your comfortable limit first")
    state_limit(2000, 2000)
    expect enter("apply accurate") == no_suggestion
  })
}

test "a suggestion is only for its own connection, limit and settings, and until the next" {
  with_server(() => {
    stale = "Your limit or your settings have changed since then. Type: suggest"
    play_first_session()
    _ = enter("suggest")
    expect enter("apply accurate", "other") == no_suggestion

    state_limit(2000, 1900)
    expect enter("apply accurate") == stale
    state_limit(2000, 2000)
    start_session(2, usual_with("hard-sip=900/21").words())
    expect enter("apply accurate") == stale

    start_session(3)
    expect enter("suggest 9").starts_with("There's no such session.")
    expect enter("apply accurate") == no_suggestion
    expect enter("status") == "There has been no change yet." and offered(3) == "none"
  })
}

// ## From state to state

test "only the latest session is given settings, and one with others drops the change" {
  with_server(() => {
    apply_lighter()
    start_session(2)
    expect offered(2) == lighter_words and offered(1) == "none"

    start_session(3, usual_with("hard-puff=1000/20").words())
    expect progress().starts_with("was dropped") and offered(3) == "none"
    expect enter("revert") == nothing_to_revert
    expect enter("forget 1") == "Forgot session 1."
  })
}

test "a change goes on trial with its first session, and is reverted by one with the old settings" {
  with_server(() => {
    apply_lighter()
    start_session(2, lighter_words)
    expect progress() == "is on trial, with 0:05:00 of play left."
    expect offered(1) == "none" and offered(2) == "none"

    start_session(3)
    expect progress() == "was reverted." and offered(3) == "none"
    start_session(4, lighter_words)
    expect progress() == "was reverted."
  })
}

test "only a change that's on trial can be kept, and he can still revert it" {
  with_server(() => {
    expect enter("keep") == not_on_trial and enter("revert") == nothing_to_revert
    apply_lighter()
    expect enter("keep") == not_on_trial

    start_session(2, lighter_words)
    expect enter("keep old") == "To keep the new settings, type just: keep"
    expect enter("keep").starts_with("The new settings are kept.") and progress() == "was kept."
    send_zeros(2, 0, 40_000)
    expect enter("keep") == not_on_trial and offered(2) == "none"

    expect enter("revert") == going_back and offered(2) == usual_words
    start_session(3)
    expect progress() == "was reverted." and offered(3) == "none"
    expect enter("revert") == nothing_to_revert
  })
}

test "a kept change can be reverted only while its settings are current" {
  with_server(() => {
    apply_lighter()
    start_session(2, lighter_words)
    expect enter("keep").starts_with("The new settings are kept.")
    start_session(3)
    expect enter("revert") == nothing_to_revert and progress() == "was kept."

    start_session(4, lighter_words)
    expect enter("revert") == going_back and offered(4) == usual_words
  })
}

test "a change goes back even if the controller had already taken it" {
  with_server(() => {
    apply_lighter()
    expect enter("revert") == going_back and offered(1) == usual_words
    start_session(2, lighter_words)
    expect offered(2) == usual_words

    start_session(1)
    expect progress() == "is going back."
    start_session(3)
    expect progress() == "was reverted."
  })
}

test "a limit that a waiting change exceeds sends it back, to settings that may be over it too" {
  with_server(() => {
    play_first_session()
    state_limit(2000, 1000)
    expect enter("apply soft-puff=300/30").ends_with("over your comfortable limit.")
    expect enter("apply hard-puff=1000/20").ends_with("type: keep")
    expect enter("limit 900 1000").lines().size == 1
    expect offered(1) == usual_with("hard-puff=1000/20").words()

    expect enter(each("limit 2000 999", "limit 899 2000")).lines()[1..]
      == ["The settings that you applied are over that, so this acts as a revert.", going_back]
    expect progress() == "is going back." and offered(1) == usual_words
  })
}

test "a lower limit leaves a change on trial, and he can still keep it and revert it" {
  with_server(() => {
    state_limit(2000, 2000)
    start_session(1)
    expect enter("apply hard-puff=1900/20").starts_with("New:")
    start_session(2, usual_with("hard-puff=1900/20").words())
    expect enter("limit 1500 1500")
      == "Your comfortable limit is 1500 Pa for sips and 1500 Pa for puffs."

    expect enter("status now").lines()[0]
      == "The last change is on trial, with 0:05:00 of play left."
    expect enter("keep").starts_with("The new settings are kept.")
    expect enter("revert please") == going_back and offered(2) == usual_words
  })
}

// ## A trial's time

test "a trial runs out once its sessions add up to five minutes, gaps included" {
  with_server(() => {
    apply_lighter()
    start_session(2, lighter_words)
    send_zeros(2, 0, 20_000)
    start_session(3, lighter_words)
    send_zeros(3, 9998, 9999)
    expect offered(3) == "none" and progress() == "is on trial, with 0:00:01 of play left."

    send_zeros(3, 9999, 10_000)
    expect offered(3) == usual_words
    power_loss()
    start([])
    expect offered(3) == usual_words and progress("later") == "is going back."
    expect enter("keep", "later") == not_on_trial
  })
}

test "only its own sessions' furthest samples use up a trial, however late they come" {
  with_server(() => {
    start_session(8, lighter_words)
    start_session(9)
    state_limit(2000, 2000)
    expect enter("apply soft-puff=200/30").starts_with("New:")
    start_session(1)
    start_session(2, lighter_words, period_ms: 100)
    start_session(3, lighter_words)

    for id in [8, 9, 1] { send_zeros(id, 50_000, 50_001) }
    for first in [599, 599, 0, 598] { send_zeros(2, first, first + 1) }
    expect send("end 2 9000") == "ok end 2"
    expect send("data 2 9000 0") == "no data 2 9000 conflict"
    move_clock(1h)
    expect progress("later") == "is on trial, with 0:04:00 of play left."

    send_zeros(2, 2999, 3000)
    expect offered(3) == usual_words and offered(2) == "none"
  })
}

// ## Forgetting sessions

test "if he forgets the session that he's in, he's told what follows, and can still revert" {
  with_server(() => {
    state_limit(2000, 2000)
    start_session(1)
    expect enter("apply soft-puff=200/30").starts_with("New:")
    start_session(2, lighter_words)
    send_zeros(2, 0, 1)
    expect enter("keep").starts_with("The new settings are kept.")

    has_ended = each(false, true)
    if has_ended { expect send("end 2 1") == "ok end 2" }
    forgot = "Forgot session 2. The settings of session 1 now count as your current ones."
    expect enter("forget 2") == if has_ended { forgot } else { forgot + may_be_in_it }

    expect send("ask 2") == "no ask 2 unknown_session"
    start_session(3, lighter_words)
    expect enter("revert") == going_back and offered(3) == usual_words
  })
}

const still_needed = "That session can't be forgotten while your change is under way."

test "a change that's under way holds the session that it was applied in, and all later ones" {
  with_server(() => {
    start_session(9)
    apply_lighter()
    expect enter("forget 1") == still_needed
    start_session(0, lighter_words)
    expect enter("forget 1") == still_needed and enter("forget 0") == still_needed
    expect enter("forget 9") == "Forgot session 9."
    expect listed_sessions() == [1, 0] and enter("report 1").contains("complete")
  })
}

test "a later session is held even if those before it were forgotten while the change was kept" {
  with_server(() => {
    for id in 7..=9 { start_session(id) }
    apply_lighter()
    start_session(2, lighter_words)
    expect enter("keep").starts_with("The new settings are kept.")
    for id in [1, 2, 8, 9] { expect enter("forget {id}").starts_with("Forgot") }

    start_session(3, lighter_words)
    expect enter("revert") == going_back
    expect enter("forget 3") == still_needed and enter("forget 7") == "Forgot session 7."
  })
}

test "a late copy of a forgotten session's start doesn't take a trial's place" {
  with_server(() => {
    earlier = each(usual, usual_with("soft-puff=200/30"), usual_with("soft-puff=350/30")).words()
    start_session(0, earlier)
    apply_lighter()
    expect enter("forget 0") == "Forgot session 0."
    start_session(2, lighter_words)

    late = send("start 0 10 {earlier}")
    send_zeros(2, 29_999, 30_000)
    expect offered(2) == usual_words and late == "no start 0 conflict"

    // Any other start with that number is a new session, and so is this one once the change is
    // over.
    expect send("start 0 20 {usual_words}") == "ok start 0" and progress() == "was reverted."
    expect enter("forget 0").starts_with("Forgot session 0.")
    start_session(0, earlier)
  })
}

// ## A full server

fn start_many(first: Int, last: Int, words: Str) {
  for id in first..=last { start_session(id, words) }
}

fn is_refused_as_full(id: Int, words: Str) -> Bool {
  send("start {id} 10 {words}") == "no start {id} full"
}

fn must_forget(sessions: Str) -> Text {
  "The server is full. To apply settings, first forget {sessions}."
}

test "a trial that fills the server still runs out, and a full one refuses the next apply" {
  set_time_limit(120s)
  with_server(() => {
    state_limit(2000, 2000)
    start_many(1, 10_000, usual_words)
    expect enter("apply soft-puff=200/30") == must_forget("1 session") and offered(10_000) == "none"
    expect enter("forget 1") == "Forgot session 1."
    expect enter("apply soft-puff=200/30").starts_with("New:") and offered(10_000) == lighter_words

    start_many(10_001, 10_002, lighter_words)
    send_zeros(10_002, 40_000, 40_001)
    expect offered(10_002) == usual_words
    start_session(10_003)
    expect progress() == "was reverted."

    power_loss()
    start([])
    expect is_refused_as_full(10_004, usual_words)
    expect enter("apply soft-puff=200/30", "later") == must_forget("3 sessions")
    expect enter("apply", "later") == "Those are your current settings, so nothing would change."
    for id in 2..=4 {
      expect is_refused_as_full(10_004, usual_words)
      expect enter("forget {id}", "later") == "Forgot session {id}."
    }

    start_session(10_004)
  })
}

test "a change that was kept in his first session can be reverted on a full server" {
  set_time_limit(120s)
  with_server(() => {
    apply_lighter()
    start_session(2, lighter_words)
    expect enter("keep").starts_with("The new settings are kept.")
    start_many(3, 10_000, lighter_words)
    expect is_refused_as_full(10_001, lighter_words)

    expect enter("revert") == going_back
    start_session(10_001, lighter_words)
    expect offered(10_001) == usual_words
    start_session(10_002)
    expect progress() == "was reverted." and enter("forget 5") == "Forgot session 5."
  })
}

test "a change that's still waiting at 10,000 sessions isn't held back" {
  set_time_limit(120s)
  with_server(() => {
    apply_lighter()
    start_many(2, 10_000, usual_words)
    expect progress() == "is waiting for your controller."
      and not enter("status").contains("forget")
    expect enter("forget 5") == still_needed and offered(10_000) == lighter_words

    start_session(10_001, lighter_words)
    expect progress() == "is on trial, with 0:05:00 of play left."
  })
}

test "a kept change can be reverted though a full server has no session with its settings" {
  set_time_limit(120s)
  with_server(() => {
    apply_lighter()
    start_many(2, 10_000, usual_words)
    start_session(10_001, lighter_words)
    expect enter("keep").starts_with("The new settings are kept.")
    expect enter("forget 10001").starts_with("Forgot session 10001.")
    expect is_refused_as_full(10_002, lighter_words)

    expect enter("revert") == going_back
    start_session(10_002, lighter_words)
    expect offered(10_002) == usual_words
  })
}

// ## Races and failures

test "of two applies at once, one is accepted, and its settings are the ones offered" {
  with_server(() => {
    play_first_session()
    pages = simulate(only: [], () => {
      tasks.map_index(2, i => enter("apply soft-puff={200 + i}/30", "player-{i}"))
    })

    [accepted] = pages.filter(page => page.starts_with("New:")) else panic("{pages}")
    expect accepted.starts_with("New: {offered(1)}\n")
  })
}

test "an apply that races a lower limit or a forget leaves no change that they rule out" {
  with_server(() => {
    start_session(0)
    play_first_session()
    (_, _, forgot) = simulate(
      only: [],
      () => tasks.all(
        () => enter("apply soft-puff=200/30", "a"),
        () => enter("limit 2000 1199", "b"),
        () => enter("forget 1", "c"),
      ),
    )

    if forgot == still_needed {
      expect offered(1) == usual_words
    } else {
      expect offered(0) == if progress() == "is going back." { usual_words } else { "none" }
    }
  })
}

test "a keep that races the end of a trial is either accepted or refused whole" {
  with_server(() => {
    apply_lighter()
    start_session(2, lighter_words)
    (page, _) =
      simulate(only: [], () => tasks.all(() => enter("keep"), () => send("data 2 29999 0")))
    expect offered(2) == if page == not_on_trial { usual_words } else { "none" }
  })
}

test "whatever fails, a trial's time is counted once, and an acknowledged revert holds" {
  set_time_limit(120s)
  with_server(() => {
    state_limit(2000, 2000)
    start_session(1)
    expect enter("apply soft-puff=200/30").starts_with("New:")
    _ = simulate(() => [send("start 2 10 {lighter_words}", "a"), send("data 2 5999 0", "b")])
    power_loss()
    start([])
    start_session(2, lighter_words)
    send_zeros(2, 5999, 6000)
    expect progress("later") == "is on trial, with 0:04:00 of play left."

    page = simulate(() => enter("revert", "later"))
    power_loss()
    start([])
    expect offered(2) == usual_words or (page != going_back and offered(2) == "none")
  })
}
