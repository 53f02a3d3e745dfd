// The pages about real play: `report`, `strength` and the table on `status`.
import random
import server/scenarios
import ../fixtures { usual, usual_with, usual_words }
import ../games { Steady }
import ../main { with_server }
import ../model { Game }
import ../tuning { PeriodMs, Settings }
import ./steps {
  enter, lighter_words, play_steady, record, row_of, send, send_game, start_session, state_limit,
}

with scenarios

// ## The report

test "a report says whether the replay matches the controller" {
  with_server(() => {
    expect enter("report") == "Nothing has been recorded yet."
    record(7, "0 500 500 500 fired:hard-puff 0")
    record(8, "0 500 500 500 fired:soft-puff 0")

    expect enter("report").lines()[..3].join("\n") == """
      Session 8: 0:00:00 recorded, complete.
      Played with {usual_words}
      The replay matches the controller exactly: 1 command.
      """
    expect enter("report 7").ends_with("its replay differs from the controller at 0:00:00.")
    expect enter("report 9").starts_with("There's no such session.")
    expect enter("report 7 8").starts_with("Give one session's number")
  })
}

test "a report lists the misread breaths" {
  with_server(() => {
    slow_puff = "500 800 1100 fired:soft-puff 1500 1500 0"
    record(7, """
      0 prompt:hard-puff {slow_puff} {slow_puff} undo 1300 1300 fired:hard-puff 0
      -250 -250 -250 0 -350 -350 -350 fired:soft-sip 0 60 0
      """)
    expect enter("report").lines()[3..].join("\n") == """
      6 breaths, of which 6 could be labeled: 1 prompted, 1 corrected, 1 retried, 2 kept, 1 stray.

      Misread: 3 (60%)
      Times  Meant      Read as
          2  hard-puff  soft-puff
          1  soft-sip   nothing

      The latest:
      Time     Meant      Read as       Peak  Length  Evidence
      0:00:00  hard-puff  soft-puff  1500 Pa   50 ms  prompted
      0:00:00  hard-puff  soft-puff  1500 Pa   50 ms  corrected
      0:00:00  soft-sip   nothing     250 Pa   30 ms  retried
      """

    start_session(8)
    expect enter("report").ends_with("0 breaths, of which 0 could be labeled.\n\nNone was misread.")
  })
}

test "a report counts every misread, and lists just the latest ten" {
  with_server(() => {
    play_steady(1, usual, [Steady { count: 12, pressure: 500, is_undone: true }])
    page = enter("report")
    expect page.lines().has("Misread: 12 (100%)")

    listed = (page.cut_text("The latest:\n").1 else "").lines()[1..]
    expect listed.size == 10
    expect listed[0].starts_with("0:00:15") and listed[9].starts_with("0:01:00")
    expect listed.all(it => it.ends_with("  not soft-puff  soft-puff  500 Pa   80 ms  undone"))
  })
}

test "an undo doesn't reach into the session before" {
  with_server(() => {
    record(1, "{"0 ".repeat(500)}500 500 500 fired:soft-puff 500 500 500 500 500{" 0".repeat(20)}")
    record(2, "{"0 ".repeat(31)}undo{" 0".repeat(469)}")
    expect enter("report 1").ends_with("labeled: 1 kept.\n\nNone was misread.")
  })
}

// ## Strength

// The cells of each row of a `strength` page, from its time to its number of breaths.
fn strength_rows(page: Str) -> List<List<Text>> {
  page.lines().filter(it => it.starts_with("0:")).map(it => it.words().map(word => "{word}"))
}

fn misreads_by_row(page: Str) -> List<Text> { strength_rows(page).map(it => it[5..].join(" ")) }

test "strength is shown through the session, and counts the breaths that fell short" {
  with_server(() => {
    // A prompted hard puff each second, and each is weaker than the last.
    seconds = List.filled_by(12, i => {
      peak = 2000 - 100 * i
      puff = if peak >= 1200 { "fired:hard-puff {peak}" } else { "{peak} fired:soft-puff" }
      "0 prompt:hard-puff {peak} {peak} {puff}{" 0".repeat(96)}"
    })

    record(7, seconds.join(" "))
    expect enter("strength") == """
      Session 7: your median peak pressure, in pascals.
      From       soft-sip  hard-sip  soft-puff  hard-puff  Misread
      0:00:00           -         -          -       1950   0 of 2
      0:00:02           -         -          -       1750   0 of 2
      0:00:04           -         -          -       1550   0 of 2
      0:00:06           -         -          -       1350   0 of 2
      0:00:08           -         -          -       1150   1 of 2
      0:00:10           -         -          -        950   2 of 2
      Threshold       300       900        400       1200

      From the first third to the last:
      soft-sip: too few breaths to tell
      hard-sip: too few breaths to tell
      soft-puff: too few breaths to tell
      hard-puff: 43% weaker (1850 to 1050 Pa)
      """

    record(8, "0 60 0")
    expect enter("strength") == "Session 8 has no breaths that were meant as commands."
    record(9, "0 500 500 500 0")
    expect enter("strength").starts_with("Session 9 can't be used")
  })
}

test "strength can also rise, or stay steady" {
  with_server(() => {
    play_steady(1, usual, [Steady { count: 6, pressure: 500 }, Steady { count: 6, pressure: 600 }])
    expect enter("strength").lines().has("soft-puff: 20% stronger (500 to 600 Pa)")

    play_steady(2, usual, [Steady { count: 12, pressure: 500 }])
    expect enter("strength").lines().has("soft-puff: steady (500 to 500 Pa)")
  })
}

test "a session's play runs on through the misreads at its end" {
  with_server(() => {
    state_limit(2000, 2000)
    play_steady(1, usual, [
      Steady { count: 30, pressure: 1300 },
      Steady { count: 20, pressure: 1000, is_undone: true },
    ])

    page = enter("strength")
    expect page.lines()[1..8].join("\n") == """
      From       soft-sip  hard-sip  soft-puff  hard-puff  Misread
      0:00:05           -         -          -       1300   0 of 9
      0:00:47           -         -          -       1300   0 of 8
      0:01:29           -         -          -       1300   0 of 8
      0:02:11           -         -          -       1300   4 of 9
      0:02:53           -         -          -          -   8 of 8
      0:03:35           -         -          -          -   8 of 8
      """
    expect page.ends_with("hard-puff: too few breaths to tell")

    for compared in [enter("suggest"), enter("try hard-puff=900/20")] {
      expect row_of(compared, "Misread")[0] == "20"
      expect row_of(compared, "  late in a session")[0] == "17"
    }
  })
}

test "a session in which he undid every command has rows of strength, with no peaks" {
  with_server(() => {
    play_steady(1, usual, [Steady { count: 3, pressure: 500, is_undone: true }])
    page = enter("strength")
    expect misreads_by_row(page) == ["1 of 1", "0 of 0", "1 of 1", "0 of 0", "0 of 0", "1 of 1"]
    expect strength_rows(page).all(it => it[1..5].join("") == "----")
  })
}

// ## Before and After

fn play_with_coughs(id: Int, settings: Settings, puffs: Size, coughs: Size) {
  play_steady(id, settings, [
    Steady { count: puffs, pressure: 500 },
    Steady { count: coughs, pressure: 800, is_undone: true },
  ])
}

test "the status compares real play with the old settings and with the new" {
  with_server(() => {
    changed = usual_with("hard-puff=1000/20")
    state_limit(2000, 2000)
    play_with_coughs(1, usual, 12, 4)
    expect enter("apply hard-puff=1000/20").starts_with("New:")
    expect enter("status") == """
      The last change is waiting for your controller.
      Old: {usual_words}
      New: {changed.words()}

                       Before  After
      Counted breaths      16      -
      Misread               4      -
      Percent misread     25%      -
      """

    play_with_coughs(2, changed, 9, 1)
    expect enter("status").lines().last_items(3) == [
      "Counted breaths      16     10",
      "Misread               4      1",
      "Percent misread     25%    10%",
    ]
  })
}

test "the status counts only recent sessions with just those settings, whose replay matches" {
  with_server(() => {
    state_limit(2000, 2000)
    play_with_coughs(1, usual_with("soft-puff=200/30"), 1, 1)
    play_with_coughs(2, usual_with("hard-sip=900/21"), 1, 1)
    record(3, "0 500 500 500 0")
    play_with_coughs(4, usual, 3, 0)
    play_with_coughs(5, usual, 1, 2)
    expect enter("apply soft-puff=200/30").starts_with("New:")

    page = enter("status")
    expect page.lines()[3].starts_with("Session 3 can't be used") and page.count("Session") == 1
    expect row_of(page, "Counted breaths") == ["6", "2"] and row_of(page, "Misread") == ["2", "1"]

    for id in 6..=14 { play_with_coughs(id, usual_with("soft-puff=200/30"), 1, 0) }
    later = enter("status")
    expect row_of(later, "Counted breaths") == ["3", "9"] and not later.contains("Session")
  })
}

test "the status names the sessions that it can't use, those with the new settings first" {
  with_server(() => {
    state_limit(2000, 2000)
    record(1, "0 500 500 500 0")
    expect enter("apply soft-puff=200/30").starts_with("New:")
    start_session(2, lighter_words)
    expect send("data 2 0 0 500 500 500 0") == "ok data 2 0" and send("end 2 5") == "ok end 2"

    page = enter("status")
    expect page.lines()[3].starts_with("Session 2 can't be used")
    expect page.lines()[4].starts_with("Session 1 can't be used")
    for title in ["Counted breaths", "Misread", "Percent misread"] {
      expect row_of(page, title) == ["-", "-"]
    }
  })
}

// ## Stray breaths

test "sensor noise doesn't make worse settings look better" {
  with_server(() => {
    state_limit(2000, 2000)
    play_steady(1, usual, [
      Steady { count: 4, pressure: 500, is_undone: true },
      Steady { count: 36, pressure: 500 },
    ])
    expect enter("apply soft-puff=200/30").starts_with("New:")
    play_steady(2, usual_with("soft-puff=200/30"), [
      Steady { count: 20, pressure: 500, is_undone: true, is_noisy: true },
      Steady { count: 20, pressure: 500, is_noisy: true },
    ])

    expect enter("status").lines().last_items(3) == [
      "Counted breaths      40     40",
      "Misread               4     20",
      "Percent misread     10%    50%",
    ]
    expect enter("report").contains(" 1000 stray.\n\nMisread: 20 (50%)\n")
    expect misreads_by_row(enter("strength"))
      == ["7 of 7", "7 of 7", "6 of 7", "0 of 6", "0 of 7", "0 of 6"]
  })
}

test "sensor noise adds no breaths to the rows of strength" {
  with_server(() => {
    play_steady(1, usual, [Steady { count: 12, pressure: 500, is_noisy: true }])
    expect misreads_by_row(enter("strength")) == List.filled(6, "0 of 2")
  })
}

test "stray breaths are reported and replayed, but aren't counted" {
  with_server(() => {
    state_limit(2000, 2000)
    play_steady(1, usual, [Steady { count: 12, pressure: 250 }])
    expect enter("report").ends_with("labeled: 12 stray.\n\nNone was misread.")
    expect enter("strength") == "Session 1 has no breaths that were meant as commands."

    tried = enter("try soft-puff=200/30")
    expect tried.starts_with("Replayed 12 labeled breaths")
    expect row_of(tried, "  fired by accident") == ["0", "12"]

    expect enter("apply soft-puff=200/30").starts_with("New:")
    page = enter("status")
    for title in ["Percent misread", "Misread", "Counted breaths"] {
      expect row_of(page, title) == ["-", "-"]
    }
  })
}

// ## Drawn sessions

fn number(word: Str) -> Int { word.to_int() else panic("{word} isn't a number") }

// The misreads and the breaths that the rows add up to.
fn strength_totals(id: Int) -> (Int, Int) {
  rows = strength_rows(enter("strength {id}"))
  (rows.sum(it => number(it[5])), rows.sum(it => number(it[7])))
}

// Judges a session's pages by the model alone, and returns what its column of `status` should be.
fn check_real_play(id: Int, game: Game) -> List<Text> {
  total = game.counted().size
  wrong = model.score(game.labeled(), game.setup.settings).misreads
  expect strength_totals(id) == (wrong, total)

  percent = wrong.mul_div(100, max(total, 1), :half_even) else panic("too many")
  summary = if wrong == 0 { "None was misread." } else { "Misread: {wrong} ({percent}%)" }
  expect enter("report {id}").lines().has(summary)
  if total == 0 { ["-", "-", "-"] } else { ["{total}", "{wrong}", "{percent}%"] }
}

test "each page measures misreads against the counted breaths of the plain model" (seed: u32) {
  with_server(() => {
    var rng = random.new(seed)
    played = List.filled_by(2, _ => {
      setup = games.draw_setup(edit rng, PeriodMs(games.pick(edit rng, [25, 60, 100])))
      games.draw(edit rng, setup, games.pick(edit rng, [1, 3, 10, 90]))
    })

    state_limit(2000, 2000)
    send_game(edit rng, 1, played[0])
    is_applied = enter("apply {played[1].setup.settings.words()}").starts_with("New:")
    expect is_applied == (played[0].setup.settings != played[1].setup.settings)
    send_game(edit rng, 2, played[1])

    (before, after) = (check_real_play(1, played[0]), check_real_play(2, played[1]))
    if not is_applied { return }
    for i, line in enter("status").lines().last_items(3) {
      expect line.words().list().last_items(2) == [before[i], after[i]]
    }
  })
}

test "whatever is lost, the rows of strength add up to the report" (seed: u32) {
  with_server(() => {
    var rng = random.new(seed)
    setup = games.draw_setup(edit rng, PeriodMs(games.pick(edit rng, [7, 25, 100])))
    game = games.draw(edit rng, setup, games.pick(edit rng, [1, 3, 10, 90]))
    start_session(1, setup.settings.words(), setup.period_ms)
    arrived = games.draw_arrivals(edit rng, game)
    for datagram in games.datagrams(edit rng, 1, game, arrived, 800) {
      expect send(datagram).starts_with("ok data")
    }

    if rng.chance(0.7) { expect send("end 1 {game.samples.size}") == "ok end 1" }

    // A page leaves out a number that's 0.
    words = enter("report").words().map(word => "{word}")
    labeled = number(words[(words.find("could") else panic("{words}")) - 1])
    stray = words.find("stray.").map(at => number(words[at - 1])) else 0
    wrong = words.find("Misread:").map(at => number(words[at + 1])) else 0
    expect strength_totals(1) == (wrong, labeled - stray)
  })
}
