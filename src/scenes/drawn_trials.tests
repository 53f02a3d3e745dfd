// Drawn runs of datagrams and commands, in which changes are applied, kept and reverted.
import random
import server/scenarios { power_loss, start }
import ../fixtures { usual, usual_with }
import ../games
import ../main { with_server }
import ../packets { Setup }
import ../trial_model
import ../tuning { Limit, PeriodMs, Settings, Threshold }
import ./steps {
  enter, not_on_trial, nothing_to_revert, offered, progress, send, start_session, state_limit,
}

with scenarios

fn draw_settings(edit rng: random.Rng) -> Settings {
  usual_with(games.pick(edit rng, [
    "", "", "soft-puff=200/30", "soft-puff=200/30", "hard-puff=1000/20",
  ]))
}

fn draw_nearby_limit(edit rng: random.Rng) -> Limit {
  Limit {
    sip: games.pick(edit rng, [Threshold(899), 900, 900, 2000, 2000]),
    puff: games.pick(edit rng, [Threshold(1000), 1199, 1200, 1200, 2000]),
  }
}

// ## Against the plain model

fn take_step(edit rng: random.Rng, edit expected: trial_model.Model, player: Str) {
  id = rng.below(6)
  settings = draw_settings(edit rng)
  match rng.below(20) {
    0..=4 => {
      setup = Setup { period_ms: PeriodMs(games.pick(edit rng, [10, 100])), settings }
      reply = send("start {id} {setup.period_ms} {settings.words()}")
      expect reply.starts_with("ok") == expected.start(id, setup)
    }
    5..=9 => {
      at = games.pick(edit rng, [0, 999, 1499, 1998, 1999, 2998, 2999, 9999, 29_999])
      expect send("data {id} {at} 0").starts_with("ok") == expected.sample(id, at)
    }
    10..=12 => expect enter("apply {settings.words()}", player).starts_with("New:")
      == expected.apply(settings)
    13 => expect (enter("keep", player) != not_on_trial) == expected.keep()
    14 => expect (enter("revert", player) != nothing_to_revert) == expected.revert()
    15 => {
      limit = draw_nearby_limit(edit rng)
      page = enter("limit {limit.sip} {limit.puff}", player)
      expect page.contains("acts as a revert") == expected.set_limit(limit)
    }
    else => expect enter("forget {id}", player).starts_with("Forgot") == expected.forget(id)
  }
}

// Returns the states that it met. The steps leave the earlier sessions alone.
fn follow_model(seed: u32, steps: Int = 80, earlier_sessions: Int = 0) -> Set<Text> {
  var rng = random.new(seed), met = Set<Text>(), player = "player"
  var expected = trial_model.Model(Limit { sip: 2000, puff: 2000 })
  state_limit(2000, 2000)
  for id in 100..100 + earlier_sessions {
    start_session(id)
    expect expected.start(id, Setup { period_ms: 10, settings: usual })
  }

  for i in 0..steps {
    take_step(edit rng, edit expected, player)
    if rng.chance(0.02) {
      power_loss()
      start([])
      player = "player-{i}"
    }

    for id in 0..6 {
      expect send("ask {id}").ends_with("ask {id} {expected.answer(id)}")
    }

    line = progress(player)
    expect line.contains(expected.state)
    if expected.state == "on trial" {
      seconds = expected.left_ms().ceil_div(1000)
      expect line.contains("0:0{seconds / 60}:{(seconds % 60).zero_pad(2)}")
    }

    met.add(if expected.is_full() { "full" } else { expected.state })
  }

  met
}

test "whatever happens, a change goes through its states as the plain model says" (seed: u32) {
  with_server(() => { _ = follow_model(seed) })
}

// Otherwise the test above could pass without looking at much.
test "such runs meet every state" {
  var met = Set<Text>()
  for seed in 0..20 { with_server(() => met.add_all(follow_model(u32(seed)))) }
  expect met.size == 7
}

test "a server that's often full does as the plain model says too" {
  set_time_limit(120s)
  with_server(() => {
    met = follow_model(1, steps: 400, earlier_sessions: 9_997)
    for state in ["full", "waiting", "on trial", "going back"] { expect met.has(state) }
  })
}

// ## He's never left with settings that he didn't keep

// A controller that follows README.md, and all that has passed between it and the server, so that
// any of it can come late or twice. DirectController, in state.tests, is for a full server.
data UdpController {
  session: Int = 0,
  settings: Settings = usual,
  played: Int = 0,  // samples, at 100 ms
  sent: List<Text> = [],
  replies: List<Text> = [],
}

fn UdpController.send_saved(edit self, datagram: Str) {
  expect send(datagram).starts_with("ok")
  @sent.push(datagram)
}

fn UdpController.begin(edit self, settings: Settings) {
  @session += 1
  @settings = settings
  @played = 0
  @send_saved("start {@session} 100 {settings.words()}")
}

// Only the last of these samples gets through, and not even that if he has had the session
// forgotten.
fn UdpController.play(edit self, seconds: Int) {
  @played += 10 * seconds
  @sent.push("data {@session} {@played - 1} 0")
  _ = send(@sent[@sent.size - 1])
}

fn UdpController.hear(edit self, reply: Str) {
  words = reply.strip_prefix("ok ask {@session} ") else return
  if tuning.parse_settings(words.words().list()) is some(settings) { @begin(settings) }
}

// What he knows of his last change.
data Applied { before: Settings, after: Settings, is_kept: Bool = false, was_taken: Bool = false }

test "whatever comes late or twice, settings that he didn't keep give way to his old ones" (
  seed: u32,
) {
  with_server(() => {
    var rng = random.new(seed)
    var controller = UdpController {}
    var limit = Limit { sip: 2000, puff: 2000 }
    var last: Applied? = none
    state_limit(2000, 2000)
    controller.begin(usual)
    for _ in 0..100 {
      match rng.below(16) {
        0 => controller.begin(controller.settings)
        1 => controller.play(games.pick(edit rng, [1, 100]))
        2..=4 => _ = send(games.pick(edit rng, controller.sent))
        5 | 6 => _ = enter("forget {1 + rng.below(controller.session)}")
        7 | 8 => {
          words = offered(controller.session)
          if words.ends_with("unknown_session") { controller.begin(controller.settings) }
          if tuning.parse_settings(words.words().list()) is some(settings) {
            change = last else panic("he applied nothing")
            is_within = settings.sip.hard.threshold <= limit.sip
              and settings.puff.hard.threshold <= limit.puff
            expect settings == change.before or (settings == change.after and is_within)
            controller.replies.push("ok ask {controller.session} {words}")
          }
        }
        9 | 10 => if not controller.replies.is_empty() {
          was = controller.settings
          controller.hear(games.pick(edit rng, controller.replies.last_items(3)))
          if edit last is some(change) and controller.settings != was {
            change.was_taken = controller.settings == change.after
          }
        }
        11 | 12 => {
          after = draw_settings(edit rng)
          if enter("apply {after.words()}").starts_with("New:") {
            expect last is not some(Applied { was_taken: true, is_kept: false, .. })
            words = enter("status").lines()[1].words().list()
            last = Applied { before: tuning.parse_settings(words[1..]) else panic("no old"), after }
          }
        }
        13 => if enter("keep") != not_on_trial and edit last is some(change) {
          change.is_kept = true
        }
        14 => _ = enter("revert")
        else => {
          limit = draw_nearby_limit(edit rng)
          state_limit(limit.sip, limit.puff)
        }
      }
    }

    if last is some(change) and change.was_taken and not change.is_kept {
      controller.play(300)
      expect offered(controller.session) == change.before.words()
    }
  })
}
