// The `suggest` and `try` pages, by examples. drawn_suggestions.tests has drawn sessions.
import server/scenarios { set_disk_fault, write_bytes }
import ../fixtures { usual, usual_with }
import ../games { Steady }
import ../main { with_server }
import ./steps {
  after_table, enter, play_steady, record, row_of, start_session, state_limit, tiring_puffs,
  usual_limit,
}

with scenarios

test "a suggestion needs a limit and a recording, and shows its tradeoffs" {
  with_server(() => {
    expect enter("suggest").starts_with("State your comfortable limit first")
    expect enter("limit 1200 1100").ends_with("1100 Pa for puffs.")
    expect enter("suggest") == "Nothing has been recorded yet."

    record(7, tiring_puffs())
    expect enter("suggest") == """
      Replayed 25 labeled breaths from session 7.
      Your comfortable limit is 1200 Pa for sips and 1100 Pa for puffs.
      Your current settings ask for more than that.
      Tuning soft-sip takes at least 10 examples of it.
      Tuning hard-sip takes at least 10 examples of it.

                                    Current  Accurate  Lightest
      soft-sip (Pa/ms)               300/30    300/30    300/30
      hard-sip (Pa/ms)               900/20    900/20    900/20
      soft-puff (Pa/ms)              400/30    260/30    200/30
      hard-puff (Pa/ms)             1200/20    550/20    550/20
      Average pressure needed (Pa)      800       405       375
      Added delay (ms)                    0         0         0
      Misread                             3         0         1
        late in a session                 3         0         0
        fired by accident                 0         0         1
      Misreads fixed                      0         3         3
      New misreads                        0         0         1

      Accurate: soft-sip=300/30 hard-sip=900/20 soft-puff=260/30 hard-puff=550/20
      Lightest: soft-sip=300/30 hard-sip=900/20 soft-puff=200/30 hard-puff=550/20
      """

    expect enter("limit 1200 500").ends_with("500 Pa for puffs.")
    expect enter("suggest").ends_with("within your limit and as accurate.")
  })
}

// If it did, he could lower his limit meanwhile, and then get advice for the old one.
test "a finished suggestion doesn't wait for a slow command that was sent after it" {
  with_server(() => {
    expect enter("limit 1200 1800") == usual_limit
    record(6, "0")
    record(7, tiring_puffs())
    page = enter("suggest")

    set_disk_fault(:slow(2s))
    expect write_bytes("player", "suggest\nforget 6\n", 1s).bytes().utf8_lossy() == "{page}\n.\n"
    expect write_bytes("player", "", 30s).bytes() == "Forgot session 6.\n.\n"
  })
}

test "the player can try his own settings, and is warned if they're over his limit" {
  with_server(() => {
    record(7, tiring_puffs())
    expect enter("try hard-puff=1000/30 soft-puff=400/40") == """
      Replayed 25 labeled breaths from session 7.

                                    Current    Tried
      soft-sip (Pa/ms)               300/30   300/30
      hard-sip (Pa/ms)               900/20   900/20
      soft-puff (Pa/ms)              400/30   400/40
      hard-puff (Pa/ms)             1200/20  1000/30
      Average pressure needed (Pa)      800      700
      Added delay (ms)                    0       10
      Misread                             3       12
        late in a session                 3        4
        fired by accident                 0        0
      Misreads fixed                      0        3
      New misreads                        0       12
      """

    expect enter("limit 1200 1800") == usual_limit
    expect not enter("try hard-puff=1800/20").contains("more than your comfortable limit")
    expect enter("try hard-puff=1801/20").contains("more than your comfortable limit")
    expect enter("try hard-puff=400/20").starts_with("Write each change as in")
  })
}

test "a cough that he undid is only fixed by settings under which it fires nothing" {
  with_server(() => {
    state_limit(2000, 2000)
    play_steady(1, usual, [
      Steady { count: 12, pressure: 500 },
      Steady { count: 12, pressure: 1300 },
      Steady { count: 8, pressure: 800, is_undone: true },
    ])

    as_hard = enter("try hard-puff=600/20")
    expect row_of(as_hard, "Misread") == ["8", "8"]
    expect row_of(as_hard, "  fired by accident") == ["0", "0"]
    expect row_of(as_hard, "Misreads fixed") == ["0", "0"]
    expect row_of(as_hard, "New misreads") == ["0", "0"]

    page = enter("suggest")
    expect row_of(page, "Misread") == ["8", "8"]
    expect row_of(page, "Misreads fixed") == ["0", "0"]

    silenced = enter("try soft-puff=850/30")
    expect row_of(silenced, "Misread") == ["8", "12"]
    expect row_of(silenced, "Misreads fixed") == ["0", "8"]
    expect row_of(silenced, "New misreads") == ["0", "12"]
  })
}

// ## Which sessions are replayed

test "a suggestion is measured against the latest settings, even on an older session" {
  with_server(() => {
    expect enter("limit 1200 1800") == usual_limit
    record(7, tiring_puffs())
    lighter = "soft-sip=300/30 hard-sip=900/20 soft-puff=260/30 hard-puff=550/20"
    start_session(8, lighter)
    page = enter(each("suggest", "suggest 7", "suggest 7 7"))
    expect page.starts_with("Replayed 25 labeled breaths from session 7.")
    expect page.lines().has("Misread                             0         0")
    expect page.ends_with("soft-puff=260/30 hard-puff=522/20")
  })
}

test "the ten latest sessions are used, apart from any whose replay differs" {
  with_server(() => {
    expect enter("limit 1200 1800") == usual_limit
    for id in 1..=11 {
      record(id, "0 500 500 500 {if id == 5 { "" } else { "fired:soft-puff" }}")
    }

    expect enter("suggest").lines()[..2] == [
      "Session 5 can't be used: its replay differs from the controller at 0:00:00.",
      "Replayed 9 labeled breaths from sessions 11, 10, 9, 8, 7, 6, 4, 3, 2.",
    ]
    expect enter("suggest 5").lines()[1] == "There's no usable recording."
    expect enter("suggest 1 12").starts_with("There's no such session.")
  })
}

test "he can name a hundred sessions that are numbered by the time" {
  with_server(() => {
    expect enter("limit 1200 1800") == usual_limit
    ids = List.filled_by(100, i => 1_800_000_000 + i)
    for id in ids { start_session(id) }
    names = ids.map(id => "{id}")
    expect enter("suggest {names.join(" ")}").lines()[0].ends_with("sessions {names.join(", ")}.")
  })
}

// ## Seldom-used commands

test "a soft command that he has seldom used is left its room, under any limit" {
  with_server(() => {
    state_limit(2000, 2000)
    play_steady(1, usual_with("hard-puff=810/20"), [Steady { count: 12, pressure: 900 }])
    expect after_table(enter("suggest")) == "Accurate: {usual_with("hard-puff=607/20").words()}"

    state_limit(300, 510)
    expect after_table(enter("suggest"))
      == "Accurate: soft-sip=200/30 hard-sip=300/20 soft-puff=340/30 hard-puff=510/20"

    state_limit(60, 510)
    expect after_table(enter("suggest"))
      == "Accurate: soft-sip=50/30 hard-sip=60/20 soft-puff=340/30 hard-puff=510/20"

    expect row_of(enter("try hard-puff=405/20"), "hard-puff (Pa/ms)") == ["810/20", "405/20"]
  })
}

test "a hard command that he has seldom used only comes down to his limit" {
  with_server(() => {
    state_limit(2000, 1190)
    play_steady(1, usual, [
      Steady { count: 12, pressure: 500 },
      Steady { count: 1, pressure: 1300 },
    ])
    expect after_table(enter("suggest"))
      == "Accurate: soft-sip=300/30 hard-sip=900/20 soft-puff=200/30 hard-puff=1190/20"
  })
}

test "a seldom-used soft command that has little room already loses none of it" {
  with_server(() => {
    state_limit(2000, 2000)
    play_steady(1, usual_with("hard-puff=500/20"), [
      Steady { count: 12, pressure: 900 },
      Steady { count: 12, pressure: -400 },
    ])

    expect after_table(enter("suggest"))
      == "Accurate: soft-sip=150/30 hard-sip=900/20 soft-puff=400/30 hard-puff=500/20"
  })
}
