// Draws sessions for tests. Their pressures and pauses are often just at a limit of README.md's.
import random
import ./model { Game }
import ./packets { Chunk, Event, Mark, Position, Setup }
import ./recordings { Run }
import ./tuning { Command, Direction, PeriodMs, Pressure, Settings, Trigger, Triggers }

pub fn pick<T: Copy>(edit rng: random.Rng, choices: [T]) -> T { choices[rng.below(choices.size)] }

fn draw_triggers(edit rng: random.Rng) -> Triggers {
  soft = pick(edit rng, [50, 101, 300, 400, 555])
  hard = soft + pick(edit rng, [1, 250, 600, 800])
  holds = [0, 25, 60, 100, 250]
  Triggers {
    soft: Trigger { threshold: soft, hold_ms: pick(edit rng, holds) },
    hard: Trigger { threshold: hard, hold_ms: pick(edit rng, holds) },
  }
}

pub fn draw_setup(edit rng: random.Rng, period_ms: PeriodMs) -> Setup {
  settings = Settings { sip: draw_triggers(edit rng), puff: draw_triggers(edit rng) }
  Setup { period_ms, settings }
}

// Each move is a breath or an event, and perhaps a pause. The controller follows its rule.
pub fn draw(edit rng: random.Rng, setup: Setup, moves: Size) -> Game {
  var game = Game { setup, samples: [], marks: [] }, direction = Direction.puff
  for _ in 0..moves {
    if rng.chance(0.25) { direction = pick(edit rng, Direction.all) }
    match rng.below(9) {
      0 => signal(edit game, :prompt(pick(edit rng, tuning.commands)))
      1 | 2 => signal(edit game, :undo)
      else => breathe(edit game, edit rng, direction)
    }

    pause_ms = pick(edit rng, [0, 0, 0, 100, 100, 100, 300, 1000, 2000, 3000])
    pause = max(0, pause_ms / setup.period_ms + rng.below(4) - 1)
    game.samples.grow_by(pause, pick(edit rng, [i16(0), 49, -49]))
  }

  with_commands(game)
}

fn with_commands(take game: Game) -> Game {
  for blow in game.blows() {
    (at, force) = blow.fires(game.setup.settings) else continue
    game.marks.push(Mark { at, event: :fired(Command { force, direction: blow.direction }) })
  }

  game.marks.sort_by(mark => mark.at)
  game
}

// A sample has room for three events, and one is left for a command.
fn signal(edit game: Game, event: Event) {
  at = game.samples.size - 1
  if at >= 0 and game.marks.count(it => it.at == at) < 2 { game.marks.push(Mark { at, event }) }
}

fn breathe(edit game: Game, edit rng: random.Rng, direction: Direction) {
  Triggers { soft, hard } = game.setup.settings.triggers(direction)
  level = pick(edit rng, [soft.threshold.ceil_div(2), soft.threshold, hard.threshold])
  strength = max(50, level + pick(edit rng, [-1, 0, 0, 40]))
  hold_ms = if level == hard.threshold { hard.hold_ms } else { soft.hold_ms }
  length = max(1, hold_ms.ceil_div(game.setup.period_ms) + pick(edit rng, [-1, 0, 0, 1, 3]))
  game.samples.grow_by(length, Pressure(if direction is :sip { -strength } else { strength }))
}

// ## Steady breaths

pub data Steady {
  count: Size,
  pressure: Pressure,
  prompt: Command? = none,  // on the sample before each
  is_undone: Bool = false,
  is_noisy: Bool = false,  // whether the sensor makes 25 stray breaths in the rest after each
}

// Each breath lasts 80 ms, with 5 s of rest around it. An undo comes 300 ms after it ends.
pub fn steady(settings: Settings, breaths: [Steady]) -> Game {
  setup = Setup { period_ms: 10, settings }
  var game = Game { setup, samples: List.filled(500, 0), marks: [] }
  for it in breaths {
    for _ in 0..it.count {
      if it.prompt is some(command) { signal(edit game, :prompt(command)) }
      game.samples.grow_by(8, it.pressure)
      if it.is_undone {
        game.marks.push(Mark { at: game.samples.size + 30, event: :undo })
      }

      for nth in 1..=500 {
        is_blip = it.is_noisy and 100 <= nth <= 340 and nth % 10 == 0
        game.samples.push(if is_blip { 55 } else { 0 })
      }
    }
  }

  with_commands(game)
}

// ## Losing samples

// The samples from one position up to another, with their events.
pub data Span { from: Position, to: Position }

// What arrives if just that span does.
pub fn run(game: Game, span: Span) -> Run {
  marks = game.marks.filter(mark => span.from <= mark.at < span.to)
  chunk = Chunk {
    samples: copy game.samples[span.from..span.to],
    marks: marks.map(mark => Mark { ..mark, at: mark.at - span.from }),
  }

  Run { first: span.from, chunk }
}

// What's left after a few gaps, which begin or end near an edge of a breath or near an event. The
// beginning and the end may be lost too.
pub fn draw_arrivals(edit rng: random.Rng, game: Game) -> List<Span> {
  size = game.samples.size
  edges = game.blows().flat_map(it => [it.start, it.end]) + game.marks.map(it => Int(it.at)) + [0]
  var is_lost = List.filled(size, false)
  for _ in 0..rng.below(6) {
    edge = pick(edit rng, edges) + rng.below(3) - 1
    length = pick(edit rng, [1, 1, 2, 10, 1500 / game.setup.period_ms])
    (from, to) = match rng.below(10) {
      0 => (0, edge / 4)
      1 => (edge, size)
      2..=5 => (edge, edge + length)
      else => (edge - length, edge)
    }

    for at in max(from, 0)..min(to, size) { is_lost[at] = true }
  }

  var spans = List<Span>(), from = 0
  for alike in is_lost.chunks_by(it => it) {
    if not alike[0] { spans.push(Span { from, to: from + alike.size }) }
    from += alike.size
  }

  spans
}

// ## Datagrams

// Splits each span at random, into datagrams of up to `max_samples`.
pub fn datagrams(
  edit rng: random.Rng,
  id: Int,
  game: Game,
  spans: [Span],
  max_samples: Int,
) -> List<Text> {
  var all = List<Text>()
  for span in spans {
    var from = span.from
    while from < span.to {
      to = Position(min(span.to, from + 1 + rng.below(max_samples)))
      all.push("data {id} {from} {words(run(game, Span { from, to }).chunk)}")
      from = to
    }
  }

  all
}

fn words(part: Chunk) -> Text {
  var all = part.samples.map(it => "{it}")
  for mark in part.marks {
    all[mark.at].add(match mark.event {
      :undo => " undo"
      :prompt(it) => " prompt:{it.force.name}-{it.direction.name}"
      :fired(it) => " fired:{it.force.name}-{it.direction.name}"
    })
  }

  all.join(" ")
}
