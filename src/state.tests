import random
import ./fixtures { soft_puff, usual, usual_with }
import ./packets { Event, Mark }
import ./tuning { PeriodMs, Pressure }

pub fn empty() -> State { State {} }

// ## The state against a plain model

// There are few of everything, so that steps often meet.
type Id = Int where 0 <= it <= 2
type Small = Int where 0 <= it <= 7
type Sample = rest | puff | puff_and_undo | puff_and_two_events
type Samples = List<Sample> where 1 <= it.size <= 3
type Batch = Int where 1 <= it <= 3

type Step =
  | start(Id, is_slow: Bool)
  | data(Id, first: Small, Samples)
  | end(Id, length: Small)
  | repeat(Small)
  | forget(Id, max_chunks: Batch)

fn Sample.contents(self) -> (Pressure, List<Event>) {
  match self {
    :rest => (0, [])
    :puff => (500, [])
    :puff_and_undo => (500, [:undo])
    :puff_and_two_events => (500, [:fired(soft_puff), :prompt(soft_puff)])
  }
}

fn chunk_of(samples: [Sample]) -> Chunk {
  var chunk = Chunk { samples: [], marks: [] }
  for at, sample in samples {
    (pressure, events) = sample.contents()
    chunk.samples.push(pressure)
    for event in events { chunk.marks.push(Mark { at, event }) }
  }

  chunk
}

fn setup_of(is_slow: Bool) -> Setup {
  Setup { period_ms: PeriodMs(if is_slow { 20 } else { 10 }), settings: usual }
}

// A session is the datagrams that were accepted for it.
data Kept { setup: Setup, started: Moment, length: Int? = none, parts: List<(Int, Chunk)> = [] }

fn Kept.positions(self) -> List<Int> { @parts.flat_map(((first, chunk)) => covered(first, chunk)) }

fn covered(first: Int, chunk: Chunk) -> List<Int> {
  List.filled_by(chunk.samples.size, i => first + i)
}

// The sessions are in the order that they began.
type Model { sessions: Map<Int, Kept> = Map() }

fn Model.record(edit self, packet: Packet, now: Moment) -> Rejection? {
  match packet {
    :start(id, setup) => {
      if @sessions.get_or_insert(id, Kept { setup, started: now }).setup != setup {
        return :conflict
      }
    }
    :data(id, first, chunk) => {
      edit kept = @sessions.get(id) else return :unknown_session
      if kept.parts.has((first, chunk)) { return none }
      for at in covered(first, chunk) {
        if kept.positions().has(at) or (kept.length is some(end) and at >= end) { return :conflict }
      }

      kept.parts.push((first, chunk))
      kept.parts.sort_by(part => part.0)
    }
    :end(id, length) => {
      edit kept = @sessions.get(id) else return :unknown_session
      if kept.length is some(said) and said != length { return :conflict }
      if kept.positions().any(at => at >= length) { return :conflict }
      kept.length = length
    }
  }

  none
}

// An interrupted forget leaves the start of the session.
fn Model.forget(edit self, id: Int, max_chunks: Int) -> Bool {
  edit kept = @sessions.get(id) else return true
  kept.parts.truncate(max(0, kept.parts.size - max_chunks))
  if kept.parts.is_empty() { @sessions.retain((other, _) => other != id) }
  not @sessions.has(id)
}

// Each sample's position, its pressure and its events.
fn spread(parts: [(Int, Chunk)]) -> List<(Int, Pressure, List<Event>)> {
  parts.flat_map(((first, chunk)) => List.filled_by(chunk.samples.size, i => {
    (first + i, chunk.samples[i], chunk.marks.filter(it => it.at == i).map(it => it.event))
  }))
}

fn expect_same(state: State, model: Model) {
  expect state.latest()?.0 == model.sessions.keys().last()
  expect state.oldest_first().map(row => Int(row.0)) == model.sessions.keys()
  expect state.sessions.size() == model.sessions.size
  for id in 0..=2 {
    held = spread(state.runs(id).map(run => (Int(run.first), run.chunk)))
    expect held == spread(model.sessions.get(id)?.parts else [])
  }

  for id, kept in model.sessions {
    session = state.sessions.get(id) else panic("session {id} is missing")
    expect session.setup == kept.setup and session.started == kept.started
    expect session.length == kept.length and session.received == kept.positions().size
    has_all = kept.length is some(length) and every at in 0..length { kept.positions().has(at) }
    expect session.is_complete() == has_all
  }
}

test "a session holds just what was accepted, and is complete only if nothing is missing" (
  steps: List<Step>,
) {
  var state = State {}, model = Model {}, sent = List<Packet>()
  for i, step in steps {
    packet: Packet = match step {
      :start(id, is_slow) => :start(id, setup_of(is_slow))
      :data(id, first, samples) => :data(id, first, chunk_of(samples))
      :end(id, length) => :end(id, length)
      :repeat(back) => sent.get(sent.size - 1 - back) else continue
      :forget(id, max_chunks) => {
        expect state.forget_part(id, max_chunks) == model.forget(id, max_chunks)
        expect_same(state, model)
        continue
      }
    }

    now = Moment.from_seconds(i)
    var refusal: Rejection? = none
    state.record(packet, now) catch e { refusal = e }
    expect refusal == model.record(packet, now)
    expect_same(state, model)
    sent.push(packet)
  }
}

test "a full store refuses a new session, and drops no old one to make room" {
  var state = State {}
  for id in 0..10_000 { state.record(:start(id, setup_of(false)), Moment.epoch()) }
  expect state.record(:start(10_000, setup_of(false)), Moment.epoch()) fails :full
  expect state.record(:start(0, setup_of(false)), Moment.epoch()) succeeds
  expect state.sessions.size() == 10_000 and state.forget_part(5, 1)
  expect state.record(:start(10_000, setup_of(false)), Moment.epoch()) succeeds
}

test "sessions that were saved with no turn go by their numbers, ahead of all new ones" {
  var state = State {}
  for id in [30, 10, 40, 20] {
    state.sessions.put(id, Session { setup: setup_of(false), started: Moment.from_seconds(-id) })
  }

  expect state.latest()?.0 == 40
  expect state.forget_part(40, 1) and state.latest()?.0 == 30

  for id in [25, 5, 10] { state.record(:start(id, setup_of(false)), Moment.epoch()) }
  expect state.oldest_first().map(row => Int(row.0)) == [10, 20, 30, 25, 5]
}

// ## However many sessions there are

// A controller that follows README.md, and the State that it calls directly. That's fast enough to
// fill a server in every run, and the two can be copied to try a way out after each step. Nothing
// comes late or twice here: UdpController, in scenes/drawn_trials.tests, is for that.
data DirectController {
  state: State = State { limit: Limit { sip: 2000, puff: 2000 } },
  session: SessionId = 0,
  settings: Settings = usual,
  is_acknowledged: Bool = false,
  played: Position = 0,  // samples, at 100 ms
}

fn DirectController.is_saved(edit self, packet: Packet) -> Bool {
  @state.record(packet, Moment.epoch()) catch _ { return false }
  true
}

fn DirectController.begin(edit self, settings: Settings) {
  if not @is_acknowledged { return }
  @session += 1
  @settings = settings
  @is_acknowledged = false
  @played = 0
}

// It sends its `start` until that's acknowledged, and then `ask`.
fn DirectController.exchange(edit self) {
  if not @is_acknowledged {
    @is_acknowledged = @is_saved(:start(@session, Setup { period_ms: 100, settings: @settings }))
  } else if not @state.sessions.has(@session) {
    @begin(@settings)
  } else if @state.offer(@session) is some(settings) {
    @begin(settings)
  }
}

fn DirectController.settle(edit self) {
  for _ in 0..6 { @exchange() }
}

fn DirectController.play(edit self, seconds: Int) {
  @played += 10 * seconds
  _ = @is_saved(:data(@session, @played - 1, chunk_of([:rest])))
}

// It's switched off and on until the server has this many sessions.
fn DirectController.fill(edit self, sessions: Int) {
  for _ in @state.sessions.size()..sessions {
    @begin(@settings)
    @exchange()
  }
}

fn DirectController.take_step(edit self, edit rng: random.Rng) {
  match rng.below(16) {
    0..=4 => @exchange()
    5..=7 => @begin(@settings)
    8 => @play(100 * (1 + rng.below(3)))
    9 | 10 => @state.apply(usual_with("soft-puff={200 + rng.below(3)}/30")) catch _ {}
    11 | 12 => @state.keep() catch _ {}
    13 => _ = @state.revert() catch _ { return }
    else => {
      id = if rng.chance(0.5) { rng.below(@session + 1) } else { max(0, @session - rng.below(3)) }
      _ = @state.forget_part(id, 1000) catch _ { return }
    }
  }
}

// A change is dropped if the controller had neither its old settings nor its new, which can happen
// once he has forgotten the latest session.
fn DirectController.is_back(self) -> Bool {
  change = @state.change else return true
  if change.stage is :dropped {
    @settings != change.new_settings
  } else {
    @settings == change.old_settings
  }
}

// Each of these tries a way out, on a copy.

fn expect_not_stuck(take controller: DirectController) {
  if controller.is_saved(:start(controller.session + 1, setup_of(false))) { return }
  (oldest, _) = controller.state.sessions.all_by(it => it.order).limit(1).to_list()[0]
  expect controller.state.forget_part(oldest, 1000)
}

fn expect_revert_works(take controller: DirectController) {
  controller.settle()
  if controller.is_back() { return }
  restored = controller.state.revert()
  controller.settle()
  expect controller.is_back() and controller.settings == restored
}

fn expect_trial_ends(take controller: DirectController) {
  if controller.state.change?.stage is some(:kept) { return }
  controller.settle()
  controller.play(300)
  controller.settle()
  expect controller.is_back()
}

test "at any number of sessions, he can get his old settings back, and record or forget one" (
  seed: u32,
) {
  set_time_limit(120s)
  var rng = random.new(seed), controller = DirectController {}
  fills_at = rng.below(20)
  for i in 0..100 {
    if i == fills_at { controller.fill(9_997 + rng.below(4)) }
    controller.take_step(edit rng)
    expect_not_stuck(copy controller)
    expect_revert_works(copy controller)
    expect_trial_ends(copy controller)
  }
}

// ## The rules
//
// The server never breaks one, so nothing else would notice if one were weakened.

// Starts from a limit, and two sessions that have ended, each with one chunk.
fn is_allowed(make_edit: fn(edit State)) -> Bool {
  var before = State { limit: Limit { sip: 900, puff: 900 } }
  for id in [0, 1] {
    before.sessions.put(id, Session {
      setup: setup_of(false),
      started: Moment.epoch(),
      received: 1,
      length: 9,
    })

    before.chunks.put((id, 0), chunk_of([:puff]))
  }

  var after = copy before, tx = saved_state.fake_tx("", Moment.epoch())
  make_edit(edit after)
  saved_state.run_rules(before, after, edit tx)
  tx.broken_rule is none
}

test "nothing that's saved can be changed" {
  expect is_allowed(state => state.chunks.put((0, 1), chunk_of([:rest])))
  expect not is_allowed(state => state.chunks.put((0, 0), chunk_of([:rest])))
  expect not is_allowed(state => state.chunks.put((0, 0), chunk_of([:puff_and_undo])))
  expect not is_allowed(state => {
    _ = state.sessions.update(0, it => { it.setup = setup_of(true) })
  })

  expect not is_allowed(state => {
    _ = state.sessions.update(0, it => { it.started += 1s })
  })

  expect not is_allowed(state => {
    _ = state.sessions.update(0, it => { it.turn += 1 })
  })

  expect not is_allowed(state => {
    _ = state.sessions.update(0, it => { it.length = 8 })
  })

  expect not is_allowed(state => {
    _ = state.sessions.update(0, it => { it.length = none })
  })

  expect not is_allowed(state => { state.limit = none })
}

test "only a forget removes anything, and only from its own session" {
  expect is_allowed(state => { _ = state.forget_part(1, 1) })
  expect not is_allowed(state => state.chunks.remove((0, 0)))
  expect not is_allowed(state => state.sessions.remove(0))
  expect not is_allowed(state => {
    _ = state.forget_part(1, 1)
    state.chunks.remove((0, 0))
  })

  expect not is_allowed(state => {
    _ = state.forget_part(1, 1)
    state.sessions.remove(0)
  })
}
