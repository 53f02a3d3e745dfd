// Pins, and what they do to a suggestion and to applying one.
import tasks
import server/scenarios { power_loss, send_sigterm, set_disk_fault, start }
import ../fixtures { usual, usual_with, usual_words }
import ../games { Steady }
import ../main { with_server }
import ../tuning
import ./steps {
  after_table, enter, lighter_words, offered, play_first_session, play_steady, progress, row_of,
  send_zeros, start_session, state_limit,
}

with scenarios

// ## Pinning

const all_pinned = "Pinned: soft-sip, hard-sip, soft-puff, hard-puff"

test "pins need no limit or session, are shared, and survive a restart" {
  with_server(() => {
    expect enter("pin") == "Pinned: none"
    expect enter("pin hard-puff") == "Pinned: hard-puff"
    for line in ["pin soft-sip", "pin soft-sip", "unpin hard-sip"] {
      expect enter(line) == "Pinned: soft-sip, hard-puff"
    }

    expect enter("pin", "other") == "Pinned: soft-sip, hard-puff"
    if each(true, false) { power_loss() } else { send_sigterm() }
    start([])
    expect enter("pin", "later") == "Pinned: soft-sip, hard-puff"
    expect enter("unpin soft-sip", "later") == "Pinned: hard-puff"
    expect enter("Unpin Hard-Puff", "later") == "Pinned: none"
  })
}

test "a pin or an unpin that's mistyped or can't be saved changes nothing" {
  with_server(() => {
    advice = "Give one of soft-sip, hard-sip, soft-puff and hard-puff, as in:"
    _ = enter("pin hard-puff")
    _ = enter("pin soft-sip")
    for rest in ["sip", "hard-sip soft-puff", "hard-sip hard-sip", "hard-sip=900/20", "none"] {
      expect enter("pin {rest}") == "{advice} pin soft-sip"
    }

    for rest in ["", "all", "soft-sip hard-puff", "soft-sip,", "soft-sip-"] {
      expect enter("unpin {rest}") == "{advice} unpin soft-sip"
    }

    expect enter("unpin soft-sip") == "Pinned: hard-puff"

    set_disk_fault(:full)
    expect enter(each("pin soft-sip", "unpin hard-puff")).starts_with("The server couldn't use")
    expect enter("pin") == "Pinned: hard-puff"
  })
}

test "the list of commands has pin and unpin" {
  with_server(() => {
    lines = enter("help").lines()
    for usage in ["pin COMMAND", "unpin COMMAND"] { expect lines.any(it => it.starts_with(usage)) }
  })
}

test "of pins that are set at once, none is lost" {
  with_server(() => {
    names = tuning.commands.map(it => it.name())
    _ = simulate(only: [], () => tasks.map(names, name => enter("pin {name}", name)))
    expect enter("pin") == all_pinned
  })
}

test "whatever fails, an acknowledged pin holds, and so do the others" {
  with_server(() => {
    expect enter("pin hard-puff") == "Pinned: hard-puff"
    page = simulate(() => enter("pin soft-sip"))

    power_loss()
    start([])
    both = "Pinned: soft-sip, hard-puff"
    now = enter("pin", "later")
    expect now == both or (page != both and now == "Pinned: hard-puff")
  })
}

// ## Suggestions around pins

fn play_every_command() {
  state_limit(2000, 2000)
  play_steady(1, usual, [
    Steady { count: 12, pressure: -400 },
    Steady { count: 12, pressure: -1000 },
    Steady { count: 12, pressure: 500 },
    Steady { count: 12, pressure: 1300 },
  ])
}

fn pin(name: Str, connection: Str = "player") {
  expect enter("pin {name}", connection).contains(name)
}

const around_soft_puff = "soft-sip=150/30 hard-sip=450/20 soft-puff=400/30 hard-puff=600/20"
const nothing_found = "No lighter settings were found that are within your limit and as accurate."

test "a suggestion leaves a pinned command alone, until he unpins it" {
  with_server(() => {
    play_every_command()
    pin("soft-puff")
    pinned = enter("suggest")
    expect pinned.lines().has("Pinned: soft-puff")
    expect after_table(pinned) == "Accurate: {around_soft_puff}"
    expect row_of(pinned, "Average pressure needed (Pa)") == ["700", "400"]

    expect enter("unpin soft-puff") == "Pinned: none"
    free = enter("suggest")
    expect not free.contains("Pinned")
    expect after_table(free) == "Accurate: {around_soft_puff.replace("400/30", "200/30")}"
    expect row_of(free, "Average pressure needed (Pa)") == ["700", "350"]
  })
}

test "soft commands are tuned under pinned hard ones, and nothing is suggested if all are pinned" {
  with_server(() => {
    play_every_command()
    pin("hard-sip")
    pin("hard-puff")
    expect after_table(enter("suggest"))
      == "Accurate: soft-sip=150/30 hard-sip=900/20 soft-puff=200/30 hard-puff=1200/20"

    pin("soft-puff")
    pin("soft-sip")
    expect enter("suggest").lines()[2..] == [all_pinned, "", nothing_found]
  })
}

test "a pin holds the new numbers once his current settings change" {
  with_server(() => {
    play_every_command()
    pin("soft-puff")
    start_session(2, usual_with("soft-puff=450/40").words())
    expect after_table(enter("suggest"))
      == "Accurate: soft-sip=150/30 hard-sip=450/20 soft-puff=450/40 hard-puff=600/20"
  })
}

test "he isn't told that a pinned command needs more examples" {
  with_server(() => {
    play_first_session()
    pin("soft-sip")
    page = enter("suggest")
    expect page.lines().filter(line => line.starts_with("Tuning")) == [
      "Tuning hard-sip takes at least 10 examples of it.",
      "Tuning hard-puff takes at least 10 examples of it.",
    ]
    expect after_table(page) == "Accurate: {lighter_words}"
  })
}

test "nothing is suggested if his limit would move a pinned command, or take its room" {
  with_server(() => {
    play_first_session()
    (name, lowest_limit) = each(("hard-sip", 900), ("soft-sip", 450))
    pin(name)
    state_limit(lowest_limit, 2000)
    expect after_table(enter("suggest"))
      == "Accurate: soft-sip=300/30 hard-sip={lowest_limit}/20 soft-puff=200/30 hard-puff=1200/20"

    state_limit(lowest_limit - 1, 2000)
    page = enter("suggest")
    expect page.contains("Your current settings ask for more than that.\nPinned: {name}\n")
    expect after_table(page) == nothing_found

    expect enter("unpin {name}") == "Pinned: none"
    expect after_table(enter("suggest")).starts_with("Accurate:")
  })
}

test "pins have no effect on a try, on his own changes or on a change that's under way" {
  with_server(() => {
    play_every_command()
    tried = enter("try soft-puff=300/30")
    pin("soft-puff")
    expect enter("try soft-puff=300/30") == tried
    expect row_of(tried, "soft-puff (Pa/ms)") == ["400/30", "300/30"]
    expect enter("apply soft-puff=300/30").starts_with("New:")

    pin("hard-sip")
    changed = "soft-sip=300/30 hard-sip=900/20 soft-puff=300/30 hard-puff=1200/20"
    expect progress() == "is waiting for your controller." and offered(1) == changed

    start_session(2, changed)
    send_zeros(2, 29_999, 30_000)
    expect offered(2) == usual_words
  })
}

// ## Applying a column

const other_pins = "Your pins have changed since then. Type: suggest"

test "a column can't be applied once another connection has pinned a command" {
  with_server(() => {
    play_every_command()
    _ = enter("suggest")
    pin("soft-puff", "other")
    expect enter("apply accurate") == other_pins and offered(1) == "none"

    _ = enter("suggest")
    expect enter("apply accurate").starts_with("New:") and offered(1) == around_soft_puff
  })
}

test "a column needs just the pins of its page, however he came by them" {
  with_server(() => {
    play_every_command()
    pin("hard-sip")
    pin("soft-puff")
    shown = after_table(enter("suggest"))
    expect enter("unpin hard-sip") == "Pinned: soft-puff"
    expect enter("apply accurate") == other_pins
    pin("soft-sip")
    expect enter("apply accurate") == other_pins

    pin("hard-sip")
    expect enter("unpin soft-sip") == "Pinned: hard-sip, soft-puff"
    expect enter("apply accurate").starts_with("New:") and shown == "Accurate: {offered(1)}"
  })
}

test "an apply that races a pin is either accepted or refused whole" {
  with_server(() => {
    play_first_session()
    _ = enter("suggest")
    (page, _) = simulate(
      only: [],
      () => tasks.all(() => enter("apply accurate"), () => enter("pin soft-puff", "other")),
    )
    expect offered(1) == if page == other_pins { "none" } else { lighter_words }
    expect enter("pin") == "Pinned: soft-puff"
  })
}
