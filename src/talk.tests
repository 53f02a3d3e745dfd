import system { FakeDisk }
import server/saved_state_disk
import ./fixtures { usual_words }

with Fs, Disk, FileInfo, FileControl = FakeDisk.new()
with saved_state.Store = saved_state_disk.open_in(database, "data")

fn collect(datagram: Str) {
  packet = packets.parse(datagram.words().list()) else panic("a bad datagram")
  database.change(rules.no_caller(), (state, tx) => state.record(packet, tx.now))
}

fn enter(line: Str) {
  var last_advice: Advice? = none
  _ = respond(line.words().list(), edit last_advice)
}

fn record_two_sessions() {
  enter("limit 1200 1800")
  collect("start 6 10 {usual_words.replace("400/30", "500/30")}")
  collect("start 7 10 {usual_words}")
  collect("data 7 0{" 0 500 500 500 fired:soft-puff".repeat(12)}")
  collect("end 7 48")
}

// These tests make a change after a suggestion's basis is read, and before it's finished.

const stale = Refusal { reason: "Your limit or your settings changed meanwhile. Ask again." }

test "a suggestion is withheld if either limit changes meanwhile" {
  record_two_sessions()
  basis = load_basis([])
  enter(each("limit 1199 1800", "limit 1200 1799", "limit 1200 1801"))
  expect suggest(basis) fails stale
  expect suggest(load_basis([])).page.contains("Accurate:")
}

test "a suggestion is withheld if any threshold or hold time changes meanwhile" {
  record_two_sessions()
  basis = load_basis([])
  (was, now) =
    each(("300/30", "301/30"), ("900/20", "900/21"), ("400/30", "400/29"), ("1200/", "1199/"))
  collect("start 8 10 {usual_words.replace(was, now)}")
  expect suggest(basis) fails stale
  expect suggest(load_basis([])).page.contains("Accurate:")
}

test "a suggestion is withheld if a forget brings back other settings meanwhile" {
  record_two_sessions()
  basis = load_basis([])
  enter("forget 7")
  expect suggest(basis) fails stale

  enter("forget 6")
  expect suggest(basis) fails Refusal { reason: "Nothing has been recorded yet." }
}

test "he's told of a new limit first, even if his pins and his sessions have changed too" {
  record_two_sessions()
  basis = load_basis([])
  for line in ["limit 900 900", "pin soft-sip", "forget 6", "forget 7"] { enter(line) }
  expect suggest(basis) fails stale
}

test "a suggestion is still given if the changes leave his limit and settings as they were" {
  record_two_sessions()
  basis = load_basis([])
  page = suggest(basis).page
  enter("limit 900 900")
  enter("limit 1200 1800")
  enter("forget 6")
  collect("start 5 10 {usual_words.replace("400/30", "600/30")}")
  collect("start 8 20 {usual_words}")
  collect("data 8 0 1 2 3")
  expect suggest(basis).page == page and page.contains("Accurate:")
}

test "a suggestion is withheld if his pins change meanwhile" {
  record_two_sessions()
  enter("pin hard-sip")
  basis = load_basis([])
  for line in each("pin soft-puff", "unpin hard-sip", "unpin hard-sip\npin soft-sip").lines() {
    enter(line)
  }

  expect suggest(basis) fails Refusal { reason: "Your pins changed meanwhile. Ask again." }
  expect suggest(load_basis([])) succeeds
}

test "a suggestion is still given if he ends up with the same pins, in any order" {
  record_two_sessions()
  for line in ["pin soft-sip", "pin hard-sip"] { enter(line) }
  basis = load_basis([])
  for line in ["unpin soft-sip", "pin soft-sip", "pin hard-sip"] { enter(line) }
  expect suggest(basis).page.contains("Accurate:")
}
