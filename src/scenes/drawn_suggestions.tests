// Reads the promises off the `suggest` page, for drawn sessions, and judges them by the plain
// model.
import random
import server/scenarios
import ../fixtures
import ../games
import ../labels { Label }
import ../main { with_server }
import ../model { Blow, Game }
import ../packets { Mark }
import ../tuning { Limit, PeriodMs, Settings, Threshold, Triggers }
import ./steps { enter, row_of, send_game, state_limit }

with scenarios

// ## Drawing sessions

const session_ids: List<Int> = [3, 20, 100, 101]

data Played { id: Int, game: Game, is_faulty: Bool }

// Sends a few sessions, in any order of their numbers and each under settings of its own. One may
// be empty, or come from a controller that reports a command too many.
fn play_sessions(edit rng: random.Rng) -> List<Played> {
  var ids = copy session_ids
  rng.shuffle(edit ids)
  ids.first_items(2 + rng.below(3)).map(id => {
    period_ms = PeriodMs(games.pick(edit rng, [25, 60, 100]))
    moves = if rng.chance(0.15) { 0 } else { 90 }
    var game = games.draw(edit rng, games.draw_setup(edit rng, period_ms), moves)
    is_faulty = moves > 0 and rng.chance(0.15)
    if is_faulty {
      game.marks.push(Mark { at: game.samples.size, event: :fired(fixtures.soft_sip) })
      game.samples.push(0)
    }

    send_game(edit rng, id, game)
    Played { id, game, is_faulty }
  })
}

fn draw_limit(edit rng: random.Rng, current: Triggers) -> Threshold {
  max(50, current.hard.threshold + games.pick(edit rng, [-200, -1, 0, 30, 2000]))
}

// Drawn sessions that the server has recorded, and a limit that it has been told.
data Drawn { played: List<Played>, current: Settings, limit: Limit }

fn play_and_state_limit(edit rng: random.Rng) -> Drawn {
  played = play_sessions(edit rng)
  current = (played.last() else panic("no sessions")).game.setup.settings
  limit = Limit { sip: draw_limit(edit rng, current.sip), puff: draw_limit(edit rng, current.puff) }
  state_limit(limit.sip, limit.puff)
  Drawn { played, current, limit }
}

// Out of twenty seeds, how many get a suggestion. `check` returns how many suggestions it saw.
fn seeds_helped(check: fn(u32) -> Int) -> Int {
  var helped = 0
  for seed in 0..20 {
    if check(u32(seed)) > 0 { helped += 1 }
    for id in session_ids { _ = enter("forget {id}") }
  }

  helped
}

// ## Judging a page

fn labeled_in(used: [Played]) -> List<(Blow, Label)> {
  used.filter(it => not it.is_faulty).flat_map(it => it.game.labeled())
}

// The first column is the current settings.
fn check_counts(page: Str, used: [Played], columns: [Settings]) {
  labeled = labeled_in(used)
  late = used.filter(it => not it.is_faulty).flat_map(it => it.game.late())
  wrong = columns.map(it => labeled.filter(((blow, label)) => not model.is_right(blow, label, it)))
  expect row_of(page, "Misread") == wrong.map(it => "{it.size}")
  expect row_of(page, "  late in a session")
    == columns.map(it => "{model.score(late, it).misreads}")
  expect row_of(page, "  fired by accident")
    == wrong.map(it => "{it.count(((_, label)) => label.evidence is :stray)}")
  expect row_of(page, "Misreads fixed")
    == columns.map(it => "{wrong[0].count(((blow, label)) => model.is_right(blow, label, it))}")
  expect row_of(page, "New misreads")
    == wrong.map(it => "{it.count(((blow, label)) => model.is_right(blow, label, columns[0]))}")
}

fn suggested_in(page: Str) -> List<Settings> {
  page.lines().filter_map(line => {
    words = line.words().list()
    if words.first() is not some("Accurate:" | "Balanced:" | "Lightest:") { return none }
    tuning.parse_settings(words[1..]) else panic("bad settings in:\n{page}")
  })
}

// Judges a page by the model alone, and returns how many suggestions it has.
fn check_promises(page: Str, used: [Played], current: Settings, limit: Limit) -> Int {
  for it in used {
    expect page.contains("Session {it.id} can't be used") == it.is_faulty
  }

  labeled = labeled_in(used)
  expect labeled.size < 2 or page.contains("Replayed {labeled.size} labeled breaths")

  suggested = suggested_in(page)
  expect page.ends_with("within your limit and as accurate.") == suggested.is_empty()
  if suggested.is_empty() { return 0 }

  now = model.score(labeled, current)
  for it in suggested {
    expect max(it.sip.soft.threshold, it.sip.hard.threshold) <= limit.sip
    expect max(it.puff.soft.threshold, it.puff.hard.threshold) <= limit.puff
    expect model.score(labeled, it).misreads <= now.misreads
    expect model.score(labeled, it).effort < now.effort
    model.expect_spared(labeled, :sip, current.sip, limit.sip, it.sip)
    model.expect_spared(labeled, :puff, current.puff, limit.puff, it.puff)
  }

  // The table is true too, and is about the same settings.
  columns = [current] + suggested
  scores = columns.map(it => model.score(labeled, it))
  check_counts(page, used, columns)
  expect row_of(page, "Average pressure needed (Pa)")
    == scores.map(it => "{it.effort.mul_div(1, it.commands, :half_even) else 0}")
  for (name, triggers) in [
    ("soft-sip", columns.map(it => it.sip.soft)),
    ("hard-sip", columns.map(it => it.sip.hard)),
    ("soft-puff", columns.map(it => it.puff.soft)),
    ("hard-puff", columns.map(it => it.puff.hard)),
  ] {
    expect row_of(page, "{name} (Pa/ms)") == triggers.map(it => "{it.threshold}/{it.hold_ms}")
  }

  suggested.size
}

// ## With no pins

// Checks the pages for the recent sessions and for some named ones, and counts the suggestions.
fn check_drawn_sessions(seed: u32) -> Int {
  var rng = random.new(seed)
  Drawn { played, current, limit } = play_and_state_limit(edit rng)

  tried = games.draw_setup(edit rng, 10).settings
  check_counts(enter("try {tried.words()}"), played, [current, tried])

  named = played[1..]
  check_promises(enter("suggest"), played, current, limit)
    + check_promises(enter("suggest {named.map(it => "{it.id}").join(" ")}"), named, current, limit)
}

test "each suggestion on the page keeps the promises, over sessions with different settings" (
  seed: u32,
) {
  with_server(() => { _ = check_drawn_sessions(seed) })
}

// A server that never suggested anything would pass the test above.
test "most such sessions do get suggestions" {
  with_server(() => { expect seeds_helped(check_drawn_sessions) > 10 })
}

// ## With pins

// Pins some commands, frees the rest, and counts the suggestions that he gets with any pinned.
fn check_drawn_pins(seed: u32) -> Int {
  var rng = random.new(seed), pinned = List<Text>()
  Drawn { played, current, limit } = play_and_state_limit(edit rng)
  for name in ["soft-sip", "hard-sip", "soft-puff", "hard-puff"] {
    if rng.chance(0.35) { pinned.push(name) }
    _ = enter(if pinned.has(name) { "pin {name}" } else { "unpin {name}" })
  }

  page = enter("suggest")
  found = check_promises(page, played, current, limit)
  if pinned.is_empty() {
    expect not page.contains("Pinned")
    return 0
  }

  expect page.lines().has("Pinned: {pinned.join(", ")}")
  for name in pinned { expect not page.contains("Tuning {name}") }
  for it in suggested_in(page) { model.expect_pinned(pinned, current, it) }
  found
}

test "each suggestion on the page keeps his pins, and all the other promises too" (seed: u32) {
  with_server(() => { _ = check_drawn_pins(seed) })
}

// A server that suggested nothing while there's a pin would pass the test above.
test "many such sessions do get suggestions around their pins" {
  with_server(() => { expect seeds_helped(check_drawn_pins) > 5 })
}
