// What several files of scenes do and read. A scene runs the real main on a simulated network, disk
// and clock, inside `with_server` from src/main.tests.
import random
import server/scenarios { udp_connect_to, write_bytes }
import ../fixtures { usual, usual_words }
import ../games { Span, Steady }
import ../model { Game }
import ../tuning { PeriodMs, Settings }

// ## The controller

// Sends a datagram as the controller, and returns the reply, which is empty if there wasn't one.
pub fn send(datagram: Str, socket: Str = "controller") -> Text {
  udp_connect_to(socket, 8091)
  write_bytes(socket, datagram, 5s).bytes().utf8_lossy().trim_end()
}

pub fn start_session(id: Int, words: Str = usual_words, period_ms: PeriodMs = 10) {
  expect send("start {id} {period_ms} {words}") == "ok start {id}"
}

// Sends an `ask` as the controller, and returns the settings, "none", or else the whole reply.
pub fn offered(id: Int) -> Text {
  reply = send("ask {id}")
  reply.strip_prefix("ok ask {id} ") else reply
}

pub fn send_zeros(id: Int, from: Int, to: Int) {
  for first in from..to by 4000 {
    zeros = " 0".repeat(min(4000, to - first))
    expect send("data {id} {first}{zeros}") == "ok data {id} {first}"
  }
}

// Records a whole session from one datagram of samples.
pub fn record(id: Int, words: Str) {
  start_session(id)
  expect send("data {id} 0 {words}") == "ok data {id} 0"
  expect send("end {id} {words.words().list().count(word => word.to_int() is not none)}")
    == "ok end {id}"
}

pub fn send_game(edit rng: random.Rng, id: Int, game: Game) {
  size = game.samples.size
  start_session(id, game.setup.settings.words(), game.setup.period_ms)
  for datagram in games.datagrams(edit rng, id, game, [Span { from: 0, to: size }], 800) {
    expect send(datagram).starts_with("ok data")
  }

  expect send("end {id} {size}") == "ok end {id}"
}

pub fn play_steady(id: Int, settings: Settings, breaths: [Steady]) {
  var rng = random.new(0)
  send_game(edit rng, id, games.steady(settings, breaths))
}

// Twelve soft puffs and twelve prompted hard ones, of which the last three fall short.
pub fn tiring_puffs() -> Text {
  soft = "0 500 500 500 fired:soft-puff "
  hard = "0 prompt:hard-puff 1500 1500 fired:hard-puff 1500 "
  weak = "0 prompt:hard-puff 1000 1000 1000 fired:soft-puff "
  (soft + hard).repeat(9) + (soft + weak).repeat(3) + "0 250 250 250 250 250 0"
}

// ## The player

// Types a line as the player, and returns the page without its closing dot.
pub fn enter(line: Str, connection: Str = "player") -> Text {
  reply = write_bytes(connection, "{line}\n", 10s).bytes().utf8_lossy()
  reply.strip_suffix("\n.\n") else "no whole page: {reply}"
}

pub fn state_limit(sip: Int, puff: Int) {
  expect enter("limit {sip} {puff}").starts_with("Your comfortable limit is")
}

pub fn listed_sessions(connection: Str = "player") -> List<Int> {
  enter("sessions", connection).lines().filter_map(line => (try line.words().first()).to_int())
}

pub fn progress(connection: Str = "player") -> Text {
  enter("status", connection).lines()[0].trim_prefix("The last change ")
}

// ## Reading a page

pub fn row_of(page: Str, title: Str) -> List<Text> {
  cells = page.lines().filter_map(line => line.strip_prefix("{title}  ")).first()
  (cells else panic("no {title} in:\n{page}")).words().map(word => "{word}")
}

// The lines at the end of a `suggest` page, which give each suggestion or say that there's none.
pub fn after_table(page: Str) -> Text { page.split_text("\n\n").last() else "" }

// ## Common beginnings

pub const lighter_words = "soft-sip=300/30 hard-sip=900/20 soft-puff=200/30 hard-puff=1200/20"

pub fn play_first_session() {
  state_limit(2000, 2000)
  play_steady(1, usual, [Steady { count: 12, pressure: 500 }])
}

pub fn apply_lighter() {
  play_first_session()
  expect enter("apply soft-puff=200/30").starts_with("New: {lighter_words}\n")
}

// ## Common answers

pub const usual_limit = "Your comfortable limit is 1200 Pa for sips and 1800 Pa for puffs."
pub const not_on_trial = "No change is on trial, so there's nothing to keep."
pub const nothing_to_revert = "There's no change that can be reverted."
pub const going_back = "Your controller is going back to {usual_words}"
pub const may_be_in_it = " If your controller is still in that session, it will start a new one."
