// Cuts samples into breaths, and replays a breath under any settings. A position counts samples.
part proofs/breaths

import ./tuning { Command, Direction, Force, PeriodMs, Pressure, Settings, Threshold, Triggers }

// A run of samples that are all outside the rest band, on the same side of it.
pub data Breath { start: Size, direction: Direction, period_ms: PeriodMs, samples: List<Pressure> }

// The command that a breath gives, and the position in that breath of the sample that gives it.
pub data Reading { force: Force, offset: Size }

pub data Firing { at: Int, command: Command }

// ## The controller's rule
//
// This is the rule in README.md, as a device would follow it: a sample at a time, with no notion of
// a whole breath. It calls none of the code that it judges.

pub spec data Device {
  sign: Int,  // of the last sample, or 0 if that was at rest
  band: Force?,
  held_ms: Int,
  is_spent: Bool,  // whether it has fired since the sign last changed
  fired: List<(Int, Command)>,
}

// The device after the first `count` samples.
pub spec fn device(samples: [Pressure], count: Int, period_ms: Int, settings: Settings) -> Device {
  if count <= 0 or count > samples.size {
    return Device { sign: 0, band: none, held_ms: 0, is_spent: false, fired: [] }
  }

  before = device(samples, count - 1, period_ms, settings)
  pressure = Int(samples[count - 1])
  sign = if pressure >= 50 { 1 } else if pressure <= -50 { -1 } else { 0 }
  if sign == 0 {
    return Device { sign, band: none, held_ms: 0, is_spent: false, fired: before.fired }
  }

  triggers = if sign > 0 { settings.puff } else { settings.sip }
  strength = pressure.abs()
  band: Force? = if strength >= triggers.hard.threshold {
    :hard
  } else if strength >= triggers.soft.threshold {
    :soft
  } else {
    none
  }

  held_ms = period_ms + if sign == before.sign and band == before.band { before.held_ms } else { 0 }
  is_spent = sign == before.sign and before.is_spent
  hold_ms = if band == :hard { triggers.hard.hold_ms } else { triggers.soft.hold_ms }
  if band is some(force) and held_ms >= hold_ms and not is_spent {
    command = Command { force, direction: if sign > 0 { :puff } else { :sip } }
    return Device {
      sign,
      band,
      held_ms,
      is_spent: true,
      fired: before.fired + [(count - 1, command)],
    }
  }

  Device { sign, band, held_ms, is_spent, fired: before.fired }
}

// **Exact replay.** Cutting any samples into breaths and replaying those gives the commands that
// the device gives, in the same order and at the same samples.
pub proof fn replay_is_exact(samples: [Pressure], period_ms: PeriodMs, settings: Settings) {
  claim replay(cut(samples, period_ms), settings).map(firing => (firing.at, firing.command))
    == device(samples, samples.size, period_ms, settings).fired
}

// **No command is out of reach.** Under any triggers, a steady breath at just a command's threshold
// gives that command. So a player who can reach the thresholds never needs more than them.
pub proof fn threshold_is_enough(breath: Breath, triggers: Triggers, force: Force) {
  spec trigger = if force is :soft { triggers.soft } else { triggers.hard }

  require every sample in breath.samples { Int(sample).abs() == trigger.threshold }
  require breath.samples.size > 0 and breath.samples.size * breath.period_ms >= trigger.hold_ms

  claim breath.read(triggers)?.force == force

  steady_progress(breath, breath.samples.size, triggers, force)
}

// ## Breaths

pub fn direction_of(pressure: Pressure) -> Direction? {
  if pressure >= tuning.rest_band { return :puff }
  if pressure <= -tuning.rest_band { :sip } else { none }
}

pub spec fn side_at(samples: [Pressure], at: Int) -> Direction? {
  if at < 0 or at >= samples.size { return none }
  if samples[at] >= 50 { :puff } else if samples[at] <= -50 { :sip } else { none }
}

// Whether these samples hold just this breath at `start`, from its true beginning to its true end.
pub spec fn is_whole_at(samples: [Pressure], start: Int, breath: Breath) -> Bool {
  end = start + breath.samples.size
  0 <= start < end <= samples.size
    and breath.samples == samples[start..end]
    and (every at in start..end { side_at(samples, at) == breath.direction })
    and side_at(samples, start - 1) != breath.direction
    and side_at(samples, end) != breath.direction
}

pub fn cut(samples: [Pressure], period_ms: PeriodMs) -> List<Breath> {
  claim every it in result {
    is_whole_at(samples, it.start, it) and it.period_ms == period_ms
  }

  claim every settings: Settings {
    firings_of(result, settings) == device(samples, samples.size, period_ms, settings).fired
  }

  var breaths = List<Breath>(), start = 0
  while start < samples.size {
    // Each turn begins between breaths.
    invariant 0 <= start <= samples.size and is_boundary(samples, start)
    invariant every settings: Settings {
      firings_of(breaths, settings) == device(samples, start, period_ms, settings).fired
    }

    var end = start + 1
    if direction_of(samples[start]) is some(direction) {
      while end < samples.size and direction_of(samples[end]) == direction { end += 1 }

      breath = Breath { start, direction, period_ms, samples: copy samples[start..end] }
      prove every settings: Settings {
        firings_of(breaths + [breath], settings) == device(samples, end, period_ms, settings).fired
      } by {
        device_follows(samples, breath, end - start, settings)
      }

      breaths.push(breath)
    }

    start = end
  }

  breaths
}

// The position just past the breath's last sample.
pub fn Breath.end(self) -> Int { @start + @samples.size }

pub fn Breath.peak(self) -> Int {
  var peak = 0
  for sample in @samples { peak = max(peak, Int(sample).abs()) }
  peak
}

// The hard band is at or above the hard threshold, and the soft band is between the two.
pub fn band_of(pressure: Pressure, soft_threshold: Int, hard_threshold: Int) -> Force? {
  strength = Int(pressure).abs()
  if strength >= hard_threshold { return :hard }
  if strength >= soft_threshold { :soft } else { none }
}

// A breath gives one command at most, when it first stays in a band for that band's hold time.
pub fn Breath.read(self, triggers: Triggers) -> Reading? {
  spec whole = progress(self, @samples.size, triggers)

  claim never panics
  claim result?.force == whole.force
  claim if result is some(reading) { reading.offset == whole.offset }

  var band: Force? = none, held_ms = 0
  for offset, sample in @samples {
    invariant progress(self, offset, triggers).band == band
    invariant progress(self, offset, triggers).held_ms == held_ms
    invariant progress(self, offset, triggers).force is none

    next_band = band_of(sample, triggers.soft.threshold, triggers.hard.threshold)
    held_ms = if next_band == band { held_ms + @period_ms } else { @period_ms }
    band = next_band
    if band is some(force) and held_ms >= triggers.trigger(force).hold_ms {
      proof reading_stays(self, offset + 1, @samples.size, triggers)
      return Reading { force, offset }
    }
  }

  none
}

pub fn replay(breaths: [Breath], settings: Settings) -> List<Firing> {
  claim result.map(firing => (firing.at, firing.command)) == firings_of(breaths, settings)

  var firings = List<Firing>()
  for breath in breaths {
    reading = breath.read(settings.triggers(breath.direction)) else continue
    command = Command { force: reading.force, direction: breath.direction }
    firings.push(Firing { at: breath.start + reading.offset, command })
  }

  firings
}

// ## The same rule, a band at a time
//
// The search times each band by itself, so that one pass serves every pair of hold times.

pub spec data Bands { low: Threshold, high: Threshold }

// The band that a breath is in after `count` samples, and how long it has stayed there.
pub spec fn stay(breath: Breath, count: Int, bands: Bands) -> (Force?, Int) {
  if count <= 0 or count > breath.samples.size { return (none, 0) }

  (band_before, held_ms) = stay(breath, count - 1, bands)
  band = band_of(breath.samples[count - 1], bands.low, bands.high)
  (band, breath.period_ms + if band == band_before { held_ms } else { 0 })
}

// The first of those samples at which a band has been held for `hold_ms`.
pub spec fn first_met(
  breath: Breath,
  count: Int,
  bands: Bands,
  force: Force,
  hold_ms: Int,
) -> Int? {
  claim if result is some(offset) { 0 <= offset < count }

  if count <= 0 or count > breath.samples.size { return none }
  if first_met(breath, count - 1, bands, force, hold_ms) is some(offset) { return offset }

  (band, held_ms) = stay(breath, count, bands)
  if band == force and held_ms >= hold_ms { count - 1 } else { none }
}

// The band that's first to meet its hold time.
pub spec fn winner(breath: Breath, count: Int, bands: Bands, soft_ms: Int, hard_ms: Int) -> Force? {
  hard_at = first_met(breath, count, bands, :hard, hard_ms)
  if first_met(breath, count, bands, :soft, soft_ms) is some(soft_at) {
    if hard_at is some(at) and at <= soft_at { :hard } else { :soft }
  } else {
    if hard_at is none { none } else { :hard }
  }
}

pub proof fn winner_fires(breath: Breath, triggers: Triggers) {
  spec bands = Bands { low: triggers.soft.threshold, high: triggers.hard.threshold }

  claim breath.read(triggers)?.force
    == winner(breath, breath.samples.size, bands, triggers.soft.hold_ms, triggers.hard.hold_ms)

  winner_so_far(breath, breath.samples.size, triggers)
}
