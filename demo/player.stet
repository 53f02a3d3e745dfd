// A made-up player who tires, and his controller, which takes 100 samples a second. This follows
// README.md and shares no code with the server, so it's also a check on the server's replay.
import random

const period_ms = 10
const samples_per_datagram = 100
const soft_hold_ms = 120
const hard_hold_ms = 40

// `strength` is the peak that he aims for when he's fresh.
table Move  | word: Str   | sign: Int | threshold: Int | hold_ms: Int | strength: F64 {
  soft_sip  | "soft-sip"  | -1        | 350            | soft_hold_ms | 560.0
  hard_sip  | "hard-sip"  | -1        | 1100           | hard_hold_ms | 1650.0
  soft_puff | "soft-puff" | 1         | 450            | soft_hold_ms | 720.0
  hard_puff | "hard-puff" | 1         | 1500           | hard_hold_ms | 2200.0
}

type Controller { sign: Int = 0, band: Move? = none, held_ms: Int = 0, has_fired: Bool = false }

fn Controller.sense(edit self, pressure: Int) -> Move? {
  sign = if pressure.abs() < 50 { 0 } else { pressure.sign() }
  if sign != @sign { self = Controller { sign } }

  band = Move.all.last_where(move => pressure * move.sign >= move.threshold)
  @held_ms = period_ms + if band == @band { @held_ms } else { 0 }
  @band = band
  move = try band
  if @has_fired or @held_ms < move.hold_ms { return none }
  @has_fired = true
  move
}

// `samples` has each sample's words: its pressure, and then its events.
type Game { rng: random.Rng, controller: Controller = Controller {}, samples: List<Text> = [] }

fn Game.mark(edit self, event: Str) { @samples[@samples.size - 1].add(" {event}") }

fn Game.sample(edit self, pressure: F64) -> Move? {
  reading = (pressure + 8.0 * @rng.normal()).to_int_clamped(-32_768, 32_767)
  @samples.push("{reading}")
  move = try @controller.sense(reading)
  @mark("fired:{move.word}")
  move
}

fn Game.rest(edit self, ms: Int) {
  for _ in 0..ms / period_ms { _ = @sample(0.0) }
}

// The pressure rises, holds and falls. `rise` is in samples.
fn Game.breathe(edit self, peak: F64, rise: Int) -> Move? {
  length = 2 * rise + @rng.between(12, 22)
  var fired: Move? = none
  for at in 1..length {
    given = @sample(peak * F64(min(rise, min(at, length - at))) / F64(rise))
    fired = fired else given
  }

  fired
}

// He undoes a wrong command, and has up to three tries. `fatigue` goes from 0 to 1.
fn Game.play(edit self, move: Move, fatigue: F64) {
  if @rng.chance(0.2) { @mark("prompt:{move.word}") }
  for attempt in 0..3 {
    @rest(400)
    vigor = (1.0 - 0.25 * fatigue) * (1.0 + 0.1 * F64(attempt) + 0.11 * @rng.normal())
    rise = @rng.between(5, 10) + (5.0 * fatigue).to_int_clamped(0, 5)
    fired = @breathe(F64(move.sign) * move.strength * vigor, rise)
    if fired == move { return }
    if fired is not none {
      @rest(500)
      @mark("undo")
    }
  }
}

// Returns the datagrams of a session with this many samples, in order.
pub fn session(id: Int, sample_count: Size, seed: u64) -> List<Text> {
  var game = Game { rng: random.new(seed) }
  while game.samples.size < sample_count {
    game.rest(game.rng.between(300, 2500))
    if game.rng.chance(0.1) {
      _ = game.breathe(110.0 * game.rng.normal(), 8)  // He shifts the tube in his mouth.
    } else {
      move = Move.all[game.rng.below(Move.all.size)]
      game.play(move, F64(game.samples.size) / F64(sample_count))
    }
  }

  settings = Move.all.map(move => "{move.word}={move.threshold}/{move.hold_ms}").join(" ")
  var datagrams: List<Text> = ["start {id} {period_ms} {settings}"]
  for first in 0..sample_count by samples_per_datagram {
    words = game.samples[first..min(first + samples_per_datagram, sample_count)].join(" ")
    datagrams.push("data {id} {first} {words}")
  }

  datagrams + ["end {id} {sample_count}"]
}
