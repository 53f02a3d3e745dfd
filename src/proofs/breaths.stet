// Why replaying whole breaths agrees with a device that sees one sample at a time.
part of breaths

// How far a breath has got. `force` and `offset` are its reading, once it has one.
spec data Progress { band: Force?, held_ms: Int, force: Force?, offset: Int }

// The progress after a breath's first `count` samples.
spec fn progress(breath: Breath, count: Int, triggers: Triggers) -> Progress {
  if count <= 0 or count > breath.samples.size {
    return Progress { band: none, held_ms: 0, force: none, offset: 0 }
  }

  before = progress(breath, count - 1, triggers)
  band = band_of(breath.samples[count - 1], triggers.soft.threshold, triggers.hard.threshold)
  held_ms = breath.period_ms + if band == before.band { before.held_ms } else { 0 }
  if before.force is none and band is some(force) and held_ms >= triggers.trigger(force).hold_ms {
    return Progress { band, held_ms, force, offset: count - 1 }
  }

  Progress { band, held_ms, force: before.force, offset: before.offset }
}

// What a breath's first `count` samples fire, which is one command or none.
spec fn firing_of(breath: Breath, count: Int, settings: Settings) -> [(Int, Command)] {
  so_far = progress(breath, count, settings.triggers(breath.direction))
  force = so_far.force else return []
  [(breath.start + so_far.offset, Command { force, direction: breath.direction })]
}

spec fn firings_of(breaths: [Breath], settings: Settings) -> [(Int, Command)] {
  last = breaths.last() else return []
  firings_of(breaths[..breaths.size - 1], settings) + firing_of(last, last.samples.size, settings)
}

// Whether no breath runs across this position.
spec fn is_boundary(samples: [Pressure], at: Int) -> Bool {
  at <= 0
    or at >= samples.size
    or direction_of(samples[at - 1]) is none
    or direction_of(samples[at - 1]) != direction_of(samples[at])
}

// Later samples don't change a breath's reading.
proof fn reading_stays(breath: Breath, count: Int, later: Int, triggers: Triggers) {
  require 0 <= count <= later <= breath.samples.size
  require progress(breath, count, triggers).force is not none

  claim progress(breath, later, triggers).force == progress(breath, count, triggers).force
  claim progress(breath, later, triggers).offset == progress(breath, count, triggers).offset

  if later > count { reading_stays(breath, count, later - 1, triggers) }
}

// The device forgets everything at a boundary, so from there it's in step with the breath.
proof fn device_follows(samples: [Pressure], breath: Breath, count: Int, settings: Settings) {
  require 1 <= count <= breath.samples.size and breath.start + breath.samples.size <= samples.size
  require breath.samples == samples[breath.start..breath.start + breath.samples.size]
  require is_boundary(samples, breath.start)
  require every at in breath.start..breath.start + count {
    direction_of(samples[at]) == breath.direction
  }

  spec before = device(samples, breath.start, breath.period_ms, settings)
  spec after = device(samples, breath.start + count, breath.period_ms, settings)
  spec so_far = progress(breath, count, settings.triggers(breath.direction))

  claim after.sign == if breath.direction is :puff { 1 } else { -1 }
  claim after.band == so_far.band and after.held_ms == so_far.held_ms
  claim after.is_spent == (so_far.force is not none)
  claim after.fired == before.fired + firing_of(breath, count, settings)

  if count > 1 { device_follows(samples, breath, count - 1, settings) }
}

// A breath that stays at a threshold stays in its band, and can give no other command.
proof fn steady_progress(breath: Breath, count: Int, triggers: Triggers, force: Force) {
  require 1 <= count <= breath.samples.size
  require every sample in breath.samples { Int(sample).abs() == triggers.trigger(force).threshold }

  spec so_far = progress(breath, count, triggers)

  claim so_far.band == force and so_far.held_ms == count * breath.period_ms
  claim if so_far.held_ms >= triggers.trigger(force).hold_ms {
    so_far.force == force
  } else {
    so_far.force is none
  }

  if count > 1 { steady_progress(breath, count - 1, triggers, force) }
}

proof fn winner_so_far(breath: Breath, count: Int, triggers: Triggers) {
  require 0 <= count <= breath.samples.size

  spec bands = Bands { low: triggers.soft.threshold, high: triggers.hard.threshold }
  spec so_far = progress(breath, count, triggers)

  claim (so_far.band, so_far.held_ms) == stay(breath, count, bands)
  claim so_far.force == winner(breath, count, bands, triggers.soft.hold_ms, triggers.hard.hold_ms)

  if count > 0 { winner_so_far(breath, count - 1, triggers) }
}
