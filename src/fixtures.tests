// Values that several modules' tests use.
import random
import ./breaths { Breath }
import ./labels { Intent, Label, Labeled }
import ./tuning { Command, Direction, Pins, Pressure, Settings, Trigger, Triggers }

pub const soft_sip = Command { force: :soft, direction: :sip }
pub const hard_sip = Command { force: :hard, direction: :sip }
pub const soft_puff = Command { force: :soft, direction: :puff }
pub const hard_puff = Command { force: :hard, direction: :puff }

pub const no_pins: Pins = Set()

pub const usual_words = "soft-sip=300/30 hard-sip=900/20 soft-puff=400/30 hard-puff=1200/20"

pub const usual = Settings {
  sip: Triggers {
    soft: Trigger { threshold: 300, hold_ms: 30 },
    hard: Trigger { threshold: 900, hold_ms: 20 },
  },
  puff: Triggers {
    soft: Trigger { threshold: 400, hold_ms: 30 },
    hard: Trigger { threshold: 1200, hold_ms: 20 },
  },
}

// The usual settings with changes, such as "soft-puff=200/30".
pub fn usual_with(changes: Str) -> Settings {
  tuning.parse_settings(changes.words().list(), usual) else panic("bad settings")
}

// A breath at 10 ms, from its strengths.
pub fn example(direction: Direction, intent: Intent, strengths: [Int]) -> Labeled {
  samples = strengths.map(it => Pressure(if direction is :sip { -it } else { it }))
  Labeled {
    breath: Breath { start: 0, direction, period_ms: 10, samples },
    at_ms: 0,
    label: Label { intent, evidence: :prompted },
  }
}

// Breaths that waver around the usual thresholds, with labels that are often at odds with them.
pub fn random_examples(seed: Int, count: Size) -> List<Labeled> {
  intents: List<(Intent, Int)> = [
    (:command(:soft), 300),
    (:command(:hard), 900),
    (:unwanted(:soft), 300),
    (:nothing, 50),
  ]
  var rng = random.new(u64.wrap(seed))
  List.filled_by(count, _ => {
    (intent, floor) = intents[rng.below(intents.size)]
    direction = Direction.all[rng.below(2)]
    example(direction, intent, List.filled_by(1 + rng.below(8), _ => floor + 20 * rng.below(30)))
  })
}
