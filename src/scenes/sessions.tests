// The order of the sessions, and forgetting one. trials.tests has forgetting during a change.
import tasks
import server/scenarios { move_clock, power_loss, send_sigterm, start }
import ../fixtures { usual, usual_with, usual_words }
import ../games { Steady }
import ../main { with_server }
import ../tuning { Settings }
import ./steps {
  after_table, enter, listed_sessions, may_be_in_it, play_steady, record, row_of, send,
  start_session, state_limit,
}

with scenarios

// ## Their order

test "after his controller's clock is reset, the session that began last is still the latest" {
  with_server(() => {
    state_limit(2000, 2000)
    play_steady(1000, usual, [Steady { count: 12, pressure: 500 }])
    play_steady(5, usual_with("soft-puff=120/30"), [Steady { count: 12, pressure: 150 }])

    page = enter("suggest")
    expect row_of(page, "soft-puff (Pa/ms)") == ["120/30", "60/30"]
    expect row_of(page, "Misread") == ["0", "0"]
    expect after_table(page) == "Accurate: {usual_with("soft-puff=60/30").words()}"
    expect listed_sessions() == [1000, 5]
    expect enter("report").starts_with("Session 5:") and enter("strength").starts_with("Session 5:")

    start_session(1000)
    send_sigterm()
    start([])
    expect enter("suggest", "later") == page
    expect enter("forget 5", "later").ends_with("session 1000 now count as your current ones.")
    expect row_of(enter("suggest", "later"), "soft-puff (Pa/ms)")[0] == "400/30"
  })
}

test "sessions that start at once get one order, which a power failure doesn't change" {
  with_server(() => {
    start_session(9)
    _ = simulate(only: [], () => {
      tasks.map_index(3, i => send("start {i} 10 {usual_words}", "socket-{i}"))
    })

    order = listed_sessions()
    expect order[0] == 9 and order[1..].sorted() == [0, 1, 2]
    power_loss()
    start([])
    expect listed_sessions("later") == order
    expect enter("report", "later").starts_with("Session {order[3]}:")
  })
}

type FewId = Int where 0 <= it <= 3
type Happening = start(FewId) | data(FewId) | end(FewId) | forget(FewId) | restart | clock_goes_back
type Happenings = List<Happening> where it.size <= 20

// Each session has settings of its own.
fn settings_of(id: Int) -> Settings { usual_with("soft-puff={400 + id}/30") }

// `begun` is in the order that the sessions began, and `filled` is those with samples.
fn check_order(begun: [Int], filled: Set<Int>, player: Str) {
  expect listed_sessions(player) == begun
  latest = begun.last() else return
  expect enter("report", player).starts_with("Session {latest}:")
  expect enter("strength", player).starts_with("Session {latest} ")

  page = enter("try", player)
  expect row_of(page, "soft-puff (Pa/ms)")[0] == "{settings_of(latest).puff.soft.threshold}/30"
  used = page.lines()[0].cut_text(" from ").1 else ""
  expect used.words().filter_map(word => word.trim_chars(ascii_set(",.")).to_int())
    == begun.reversed().filter(id => filled.has(id))
}

test "whatever happens, every page has the sessions in the order that they began" (
  happenings: Happenings,
) {
  with_server(() => {
    var begun = List<Int>(), filled = Set<Int>(), ended = Set<Int>(), player = "player"
    for i, happening in happenings {
      match happening {
        :start(id) => {
          start_session(id, settings_of(id).words())
          begun.push_unique(id)
        }
        :data(id) => if send("data {id} 0 0") == "ok data {id} 0" { filled.add(id) }
        :end(id) => if send("end {id} 1") == "ok end {id}" { ended.add(id) }
        :forget(id) => {
          answer = enter("forget {id}", player)
          was_latest = begun.last() == id
          expect answer.ends_with(may_be_in_it) == (was_latest and not ended.has(id))
          page = answer.trim_suffix(may_be_in_it)
          begun.retain(it => it != id)
          filled.swap_remove(id)
          ended.swap_remove(id)
          if was_latest and begun.last() is some(earlier) {
            expect page.ends_with("session {earlier} now count as your current ones.")
          } else {
            expect not page.contains("current")
          }
        }
        :restart => {
          power_loss()
          start([])
          player = "player-{i}"
        }
        :clock_goes_back => move_clock(-1h)
      }

      check_order(begun, filled, player)
    }
  })
}

// ## Forgetting

test "a forgotten session stays gone, and its neighbors are kept" {
  with_server(() => {
    for id in 6..=8 { record(id, "0 500 500 500 fired:soft-puff") }
    expect enter("forget") == "Give the number of one session: forget N"
    expect enter("forget 7") == "Forgot session 7."
    expect enter("forget 7").starts_with("There's no such session.")

    power_loss()
    start([])
    for id in [6, 8] {
      expect enter("report {id}", "later").contains("exactly: 1 command.")
    }

    expect enter("forget 8", "later").ends_with("session 6 now count as your current ones.")
    expect send("data 7 0 1") == "no data 7 0 unknown_session"
    record(7, "1 2 3")
  })
}

test "a forget says whose settings now count, and whether the controller may have to start again" {
  with_server(() => {
    for id in 1..=3 { start_session(id) }
    expect enter("forget 2") == "Forgot session 2."
    expect enter("forget 3")
      == "Forgot session 3. The settings of session 1 now count as your current ones.{may_be_in_it}"
    expect enter("forget 1") == "Forgot session 1.{may_be_in_it}"
    expect enter("sessions") == "Session  Started (UTC)  Recorded  State"
    expect enter("report") == "Nothing has been recorded yet."
  })
}

test "samples that arrive while a session is forgotten aren't left behind" {
  with_server(() => {
    start_session(7)
    expect send("data 7 0 1 2") == "ok data 7 0"
    (page, _) =
      simulate(only: [], () => tasks.all(() => enter("forget 7"), () => send("data 7 2 3")))
    expect page == "Forgot session 7.{may_be_in_it}"
    record(7, "4 5 6 7")
  })
}

test "whatever fails, a forget can be repeated, and other sessions are untouched" {
  with_server(() => {
    for id in 6..=8 { record(id, "0 500 500 500 fired:soft-puff") }
    neighbors = [enter("report 6"), enter("report 8")]
    page = simulate(() => enter("forget 7"))

    power_loss()
    start([])
    again = enter("forget 7", "later")
    was_gone = again.starts_with("There's no such session.")
    expect was_gone or (page != "Forgot session 7." and again == "Forgot session 7.")
    expect [enter("report 6", "later"), enter("report 8", "later")] == neighbors
    record(7, "1 2 3")
  })
}
