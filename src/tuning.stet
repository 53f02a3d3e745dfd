// The controller's four commands, and the numbers that the player can tune. Pressures are in
// pascals.

// A pressure that's nearer to zero than this isn't a breath, so no threshold may be lower.
pub const rest_band = 50
pub const max_threshold = 30_000
pub const max_hold_ms = 5_000

// A sip is negative, and a puff is positive.
pub type Pressure = i16

// The time from one sample to the next.
pub type PeriodMs = Int where 1 <= it <= 100

pub type Threshold = Int where rest_band <= it <= max_threshold
pub type HoldMs = Int where 0 <= it <= max_hold_ms

pub type Direction = sip | puff
pub type Force = soft | hard
pub data Command { force: Force, direction: Direction }

pub const commands: List<Command> = [
  Command { force: :soft, direction: :sip },
  Command { force: :hard, direction: :sip },
  Command { force: :soft, direction: :puff },
  Command { force: :hard, direction: :puff },
]

// What it takes to give one command.
pub data Trigger { threshold: Threshold, hold_ms: HoldMs }

// The triggers of one direction.
pub data Triggers { soft: Trigger, hard: Trigger } where soft.threshold < hard.threshold

pub data Settings { sip: Triggers, puff: Triggers }

// The most pressure that the player finds comfortable, in each direction.
pub data Limit { sip: Threshold, puff: Threshold }

// The commands that a suggestion has to leave as they are.
pub type Pins = Set<Command>

pub fn Triggers.trigger(self, force: Force) -> Trigger {
  match force {
    :soft => @soft
    :hard => @hard
  }
}

pub fn Settings.triggers(self, direction: Direction) -> Triggers {
  match direction {
    :sip => @sip
    :puff => @puff
  }
}

pub fn Settings.trigger(self, command: Command) -> Trigger {
  @triggers(command.direction).trigger(command.force)
}

// ## As text

pub fn Command.name(self) -> Text { "{@force.name}-{@direction.name}" }

pub fn Settings.words(self) -> Text {
  commands
    .map(command => {
      trigger = @trigger(command)
      "{command.name()}={trigger.threshold}/{trigger.hold_ms}"
    })
    .join(" ")
}

pub fn parse_threshold(word: Str) -> Threshold? { Threshold.of(try word.parse_digits(10)) }

pub fn parse_command(word: Str) -> Command? {
  (force, direction) = word.cut('-')
  Command { force: try Force.from_name(force), direction: try Direction.from_name(try direction) }
}

// Reads a word such as "soft-puff=400/150".
fn parse_trigger(word: Str) -> (Command, Trigger)? {
  (name, numbers) = word.cut('=')
  (threshold, hold) = (try numbers).cut('/')
  hold_ms = try HoldMs.of(try (try hold).parse_digits(10))
  (try parse_command(name), Trigger { threshold: try parse_threshold(threshold), hold_ms })
}

// Reads a word for each command, in any order. A command that's left out keeps its trigger in
// `base`, if there is one.
pub fn parse_settings(words: [Str], base: Settings? = none) -> Settings? {
  var given = Map<Command, Trigger>()
  for word in words {
    (command, trigger) = try parse_trigger(word)
    if given.has(command) { return none }
    given[command] = trigger
  }

  if base is some(settings) {
    for command in commands { _ = given.get_or_insert(command, settings.trigger(command)) }
  }

  Settings { sip: try triggers_in(given, :sip), puff: try triggers_in(given, :puff) }
}

fn triggers_in(given: Map<Command, Trigger>, direction: Direction) -> Triggers? {
  soft = try given.get(Command { force: :soft, direction })
  hard = try given.get(Command { force: :hard, direction })
  if soft.threshold < hard.threshold { Triggers { soft, hard } } else { none }
}
