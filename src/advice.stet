// Chooses settings to suggest, and checks each one against the promises made to the player.
import ./labels { Labeled }
import ./search
import ./tuning { Command, Limit, Pins, Settings }

pub type Goal = accurate | balanced | lightest

pub data Suggestion { goal: Goal, settings: Settings }

pub fn misreads(labeled: [Labeled], settings: Settings) -> Size {
  labeled.count(it => it.is_misread(settings))
}

// The total pressure that the settings demand for the commands that the player meant.
pub fn effort(labeled: [Labeled], settings: Settings) -> Int {
  labeled.sum(it => match it.label.intent {
    :command(force) => Int(settings.triggers(it.breath.direction).trigger(force).threshold)
    :unwanted(_) | :nothing => 0
  })
}

pub fn is_comfortable(settings: Settings, limit: Limit) -> Bool {
  settings.sip.hard.threshold <= limit.sip and settings.puff.hard.threshold <= limit.puff
}

spec fn is_sparing(
  settings: Settings,
  labeled: [Labeled],
  current: Settings,
  limit: Limit,
) -> Bool {
  search.spares_seldom_used(settings.sip, labeled, :sip, current.sip, limit.sip)
    and search.spares_seldom_used(settings.puff, labeled, :puff, current.puff, limit.puff)
}

pub spec fn keeps_pins(settings: Settings, current: Settings, pins: Pins) -> Bool {
  search.keeps_pins(settings.sip, :sip, current.sip, pins)
    and search.keeps_pins(settings.puff, :puff, current.puff, pins)
}

// Returns up to three different suggestions, from the most accurate to the lightest.
pub fn suggest(
  labeled: [Labeled],
  current: Settings,
  limit: Limit,
  pins: Pins,
) -> List<Suggestion> {
  // **Comfort.** No threshold is over the limit for its direction.
  claim every it in result {
    max(it.settings.sip.soft.threshold, it.settings.sip.hard.threshold) <= limit.sip
      and max(it.settings.puff.soft.threshold, it.settings.puff.hard.threshold) <= limit.puff
  }

  // **Accuracy.** No more breaths are misread than now.
  claim every it in result { misreads(labeled, it.settings) <= misreads(labeled, current) }

  // **Effort.** It's less than now.
  claim every it in result { effort(labeled, it.settings) < effort(labeled, current) }

  // **Seldom-used commands** change no more than the limit requires, and a soft one has its room.
  claim every it in result { is_sparing(it.settings, labeled, current, limit) }

  // **Pins.** A pinned command has exactly its current threshold and hold time.
  claim every it in result {
    every command: Command {
      if pins.has(command) { it.settings.trigger(command) == current.trigger(command) }
    }
  }

  // **No crash.** The search can't trip the check below, or any other.
  claim never panics

  proposed = propose(labeled, current, limit, pins)

  // The search counts in its own faster way, and that's proved right. Replaying its few answers in
  // the plain way costs little, and also protects a build that hasn't been proved.
  if not proposed.all(it => keeps_promises(it.settings, labeled, current, limit)) {
    panic("the search proposed settings that break a promise")
  }

  proposed
}

fn keeps_promises(settings: Settings, labeled: [Labeled], current: Settings, limit: Limit) -> Bool {
  is_comfortable(settings, limit)
    and misreads(labeled, settings) <= misreads(labeled, current)
    and effort(labeled, settings) < effort(labeled, current)
}

data Pairing { settings: Settings, misreads: Int, effort: Int }

// Pairs each sip candidate with each puff candidate.
fn pairings_of(labeled: [Labeled], current: Settings, limit: Limit, pins: Pins) -> List<Pairing> {
  claim every it in result {
    is_comfortable(it.settings, limit)
      and is_sparing(it.settings, labeled, current, limit)
      and keeps_pins(it.settings, current, pins)
      and it.misreads == misreads(labeled, it.settings)
      and it.effort == effort(labeled, it.settings)
  }

  puffs = search.frontier(labeled, :puff, current.puff, limit.puff, pins)
  var pairings = List<Pairing>()
  for sip in search.frontier(labeled, :sip, current.sip, limit.sip, pins) {
    for puff in puffs {
      settings = Settings { sip: sip.triggers, puff: puff.triggers }
      proof directions_add_up(labeled, settings)
      pairings.push(Pairing {
        settings,
        misreads: sip.misreads + puff.misreads,
        effort: sip.effort + puff.effort,
      })
    }
  }

  pairings
}

proof fn directions_add_up(labeled: [Labeled], settings: Settings) {
  claim misreads(labeled, settings)
    == search.misreads_of(labeled, :sip, settings.sip)
      + search.misreads_of(labeled, :puff, settings.puff)
  claim effort(labeled, settings)
    == search.effort_of(labeled, :sip, settings.sip)
      + search.effort_of(labeled, :puff, settings.puff)

  claim 0 <= effort(labeled, settings) <= tuning.max_threshold * labeled.size

  if labeled.size > 0 { directions_add_up(labeled[..labeled.size - 1], settings) }
}

fn improvements(labeled: [Labeled], current: Settings, limit: Limit, pins: Pins) -> List<Pairing> {
  claim every it in result { keeps_promises(it.settings, labeled, current, limit) }
  claim every it in result { is_sparing(it.settings, labeled, current, limit) }
  claim every it in result { keeps_pins(it.settings, current, pins) }
  claim every it in result { 0 <= it.misreads <= labeled.size }

  misreads_now = misreads(labeled, current)
  effort_now = effort(labeled, current)
  pairings_of(labeled, current, limit, pins)
    .filter(it => it.misreads <= misreads_now and it.effort < effort_now)
}

fn propose(labeled: [Labeled], current: Settings, limit: Limit, pins: Pins) -> List<Suggestion> {
  claim every it in result { keeps_promises(it.settings, labeled, current, limit) }
  claim every it in result { is_sparing(it.settings, labeled, current, limit) }
  claim every it in result { keeps_pins(it.settings, current, pins) }

  pairings = improvements(labeled, current, limit, pins)
  accurate = pairings.min_by(it => (it.misreads, it.effort)) else return []
  lightest = lightest_within(pairings, Int.max_value())
  balanced = lightest_within(pairings, (accurate.misreads + lightest.misreads) / 2)

  var proposed: List<Suggestion> = [Suggestion { goal: :accurate, settings: accurate.settings }]
  for (goal, pairing) in [(Goal.balanced, balanced), (Goal.lightest, lightest)] {
    if proposed.all(it => it.settings != pairing.settings) {
      proposed.push(Suggestion { goal, settings: pairing.settings })
    }
  }

  proposed
}

fn lightest_within(pairings: [Pairing], max_misreads: Int) -> Pairing {
  pairings.filter(it => it.misreads <= max_misreads).min_by(it => (it.effort, it.misreads))
    else panic("the most accurate pairing is within any bound that's asked for")
}
