import random
import ./fixtures { usual }
import ./games { Span }
import ./model { Blow, Game }
import ./packets { Chunk, Mark }
import ./tuning { PeriodMs }

// At 100 ms, one sample is long enough for any command: 300 is a failed puff, 500 a soft one and
// 1500 a hard one.
const setup = Setup { period_ms: 100, settings: usual }

fn rest(samples: Int) -> Text { " 0".repeat(samples) }

fn game_of(text: Str) -> Game {
  chunk = packets.parse_chunk(text.words().list()) else panic("a bad chunk")
  Game { setup, samples: chunk.samples, marks: chunk.marks }
}

fn label_whole(game: Game) -> List<Labeled> {
  whole = Run { first: 0, chunk: Chunk { samples: game.samples, marks: game.marks } }
  label(Recording(game.setup, Position(game.samples.size), [whole]))
}

fn labels(text: Str) -> Text {
  label_whole(game_of(text))
    .map(it => match it.label.intent {
      :command(force) => "{it.label.evidence.name} {force.name}"
      :unwanted(force) => "{it.label.evidence.name} not {force.name}"
      :nothing => "{it.label.evidence.name}"
    })
    .join(", ")
}

expect labels("0") == ""
expect labels("500 0 -1500 0 60") == "kept soft, kept hard, stray"

test "a prompt labels the first deliberate breath in its direction" {
  expect labels("0 prompt:hard-puff 199 -500 200 0 500")
    == "stray, kept soft, prompted hard, kept soft"
  expect labels("0 prompt:hard-puff 0 prompt:soft-sip 500 -1500") == "kept soft, prompted soft"
  expect labels("500 500 prompt:hard-puff 0") == "kept soft"
  expect labels("0 prompt:hard-puff {rest(29)} 500") == "prompted hard"
  expect labels("0 prompt:hard-puff {rest(30)} 500") == "kept soft"
}

test "an undo marks the last command as wrong, if it's in time" {
  expect labels("500 0 1500 0 60 0 undo 0 undo") == "kept soft, undone not hard, stray"
  expect labels("500 {rest(21)} undo") == "undone not soft"
  expect labels("500 {rest(22)} undo") == "kept soft"
  expect labels("0 undo 500 undo") == "kept soft"
}

test "the next try after an undo shows what was meant" {
  expect labels("500 0 undo 0 500 0 undo 1500") == "corrected hard, corrected hard, kept hard"
  expect labels("500 0 undo {rest(19)} 1500") == "corrected hard, kept hard"
  expect labels("500 0 undo {rest(20)} 1500") == "undone not soft, kept hard"
  expect labels("500 0 undo -1500") == "undone not soft, kept hard"
  expect labels("500 0 undo 500") == "undone not soft, kept soft"
  expect labels("500 0 undo prompt:hard-puff 1500") == "undone not soft, prompted hard"
}

test "an undo in the middle of a breath counts as coming at its end" {
  expect labels("500 500 undo 500 500 {rest(20)} 1500") == "corrected hard, kept hard"
  expect labels("500 500 undo 500 500 {rest(21)} 1500") == "undone not soft, kept hard"
}

test "a deliberate breath that did nothing takes its meaning from a quick retry" {
  expect labels("300 0 300 0 60 0 500") == "retried soft, retried soft, stray, kept soft"
  expect labels("300 {rest(10)} 500") == "retried soft, kept soft"
  expect labels("300 {rest(11)} 500") == "stray, kept soft"
  expect labels("300 0 500 0 undo") == "undone not soft"
}

test "an undone breath keeps its label when its next try has none" {
  expect labels("500 0 undo 300 0 500 0 undo") == "undone not soft, undone not soft"
  expect labels("300 0 300 0 500 0 undo") == "undone not soft"
}

test "each label counts just the outcomes that he didn't mean as misread" {
  outcomes: List<Force?> = [:soft, :hard, none]
  for (intent, accepted) in [
    (Intent.command(:soft), [true, false, false]),
    (Intent.command(:hard), [false, true, false]),
    (Intent.unwanted(:soft), [false, false, true]),
    (Intent.unwanted(:hard), [false, false, true]),
    (Intent.nothing, [false, false, true]),
  ] {
    expect outcomes.map(it => intent.accepts(it)) == accepted
  }
}

test "the labels are those of README.md's table" (seed: u32, period_ms: PeriodMs) {
  var rng = random.new(seed)
  game = games.draw(edit rng, games.draw_setup(edit rng, period_ms), 120)
  expect label_whole(game).map(it => (it.at_ms, it.label))
    == game.labels().filter_map(((blow, meaning)) => (blow.start * period_ms, try meaning))
}

const moves: List<Text> = [
  "0 100 300",
  "0 100 500",
  "0 100 1500",
  "500",
  "-500",
  "0 undo",
  "0 prompt:hard-puff",
  "0 prompt:soft-sip",
  rest(4),
  rest(9),
  rest(17),
]

test "wherever samples are lost, each label that's left is one that the whole recording has" (
  seed: u32,
  lost: u8,
) {
  var rng = random.new(seed)
  game = game_of(List.filled_by(60, _ => moves[rng.below(moves.size)]).join(" "))
  whole = label_whole(game)
  length = game.samples.size
  gap = 1 + lost % 20
  for gap_start in 1..length - gap {
    arrived = [Span { from: 0, to: gap_start }, Span { from: gap_start + gap, to: length }]
    runs = arrived.map(span => games.run(game, span))
    for labeled in label(Recording(setup, Position(length), runs)) {
      same = whole.first_where(it => it.at_ms == labeled.at_ms)
      expect same?.label == labeled.label and same?.breath.samples == labeled.breath.samples
    }
  }
}

test "only the breaths near a gap go unlabeled" {
  game = game_of("500 {rest(9)} ".repeat(20))
  runs = [Span { from: 0, to: 95 }, Span { from: 96, to: 200 }].map(span => games.run(game, span))
  seconds = label(Recording(setup, 200, runs)).map(it => it.at_ms / 1000)
  expect seconds == [0, 1, 2, 3, 4, 5, 13, 14, 15, 16, 17, 18, 19]
}

test "a faint breath that a gap cuts short may have been the next try" {
  text = "500 {rest(21)} undo {rest(19)} 100 1500"
  expect labels(text) == "corrected hard, kept hard"
  cut_short = games.run(game_of(text), Span { from: 0, to: 42 })
  expect label(Recording(setup, each(none, some(Position(43))), [cut_short])).is_empty()
}

// ## Any gaps, at any period

data Damaged { game: Game, arrived: List<Span>, has_ended: Bool, labeled: List<Labeled> }

// If the session hasn't ended, the game is what it will turn out to be.
fn damaged(seed: u32, period_ms: PeriodMs, has_ended: Bool) -> Damaged {
  var rng = random.new(seed)
  game = games.draw(edit rng, games.draw_setup(edit rng, period_ms), 150)
  arrived = games.draw_arrivals(edit rng, game)
  runs = arrived.map(span => games.run(game, span))
  length: Position? = if has_ended { Position(game.samples.size) } else { none }
  Damaged { game, arrived, has_ended, labeled: label(Recording(game.setup, length, runs)) }
}

test "no loss makes up a breath or a label" (seed: u32, period_ms: PeriodMs, has_ended: Bool) {
  Damaged { game, labeled, .. } = damaged(seed, period_ms, has_ended)
  truth = Map.of(game.labels(), ((blow, meaning)) => (blow.start * period_ms, (blow, meaning)))
  for it in labeled {
    (blow, meaning) = truth.get(it.at_ms) else panic("no breath starts at {it.at_ms} ms")
    expect it.label == meaning and it.breath.direction == blow.direction
    expect it.breath.samples == game.samples[blow.start..blow.end]
  }

  expect every i in 1..labeled.size { labeled[i - 1].at_ms < labeled[i].at_ms }
}

// The rule in NOTES.md. A breath that's under way when a gap ends counts as part of the gap.
fn Damaged.is_near_gap(self, blow: Blow, blows: [Blow]) -> Bool {
  span = @arrived.first_where(it => it.from <= blow.start and blow.end <= it.to) else return true
  gap_end = blows.first_where(it => it.start <= span.from < it.end)?.end else span.from
  is_at_end = @has_ended and span.to == @game.samples.size
  (span.from > 0 and (blow.start - gap_end) * blow.period_ms <= 3000)
    or (not is_at_end and (span.to - blow.end) * blow.period_ms <= 4000)
}

test "a loss costs just the breaths near it, and those that may take their meaning from them" (
  seed: u32,
  period_ms: PeriodMs,
  has_ended: Bool,
) {
  session = damaged(seed, period_ms, has_ended)
  found = Set.of(session.labeled.map(it => it.at_ms))
  blows = session.game.blows()
  var doubt_from: Int? = none  // where the next breath starts that a gap may have touched
  for _, (blow, meaning) in reverse session.game.labels() {
    is_labeled = found.has(blow.start * period_ms)
    needs_next_try = meaning?.evidence is not some(:prompted | :kept)
    if session.is_near_gap(blow, blows) {
      expect not is_labeled
      doubt_from = blow.start
    } else if needs_next_try and doubt_from is some(at) and (at - blow.end) * period_ms <= 4000 {
      if not is_labeled { doubt_from = blow.start }
    } else {
      expect is_labeled == (meaning is not none)
    }
  }
}
