// Cuts samples into breaths, and replays a breath under any settings. A position counts samples.
import ./tuning { Command, Direction, Force, PeriodMs, Pressure, Settings, Triggers }

// A run of samples that are all outside the rest band, on the same side of it.
pub data Breath { start: Size, direction: Direction, period_ms: PeriodMs, samples: List<Pressure> }

// The command that a breath gives, and the position in that breath of the sample that gives it.
pub data Reading { force: Force, offset: Size }

pub data Firing { at: Size, command: Command }

pub fn direction_of(pressure: Pressure) -> Direction? {
  if pressure >= tuning.rest_band { return :puff }
  if pressure <= -tuning.rest_band { :sip } else { none }
}

pub fn cut(samples: [Pressure], period_ms: PeriodMs) -> List<Breath> {
  var breaths = List<Breath>(), start = 0
  while start < samples.size {
    var end = start + 1
    if direction_of(samples[start]) is some(direction) {
      while end < samples.size and direction_of(samples[end]) == direction { end += 1 }
      breaths.push(Breath { start, direction, period_ms, samples: copy samples[start..end] })
    }

    start = end
  }

  breaths
}

// The position just past the breath's last sample.
pub fn Breath.end(self) -> Int { @start + @samples.size }

pub fn Breath.peak(self) -> Int {
  var peak = 0
  for sample in @samples { peak = max(peak, Int(sample).abs()) }
  peak
}

// The hard band is at or above the hard threshold, and the soft band is between the two.
pub fn band_of(pressure: Pressure, soft_threshold: Int, hard_threshold: Int) -> Force? {
  strength = Int(pressure).abs()
  if strength >= hard_threshold { return :hard }
  if strength >= soft_threshold { :soft } else { none }
}

// A breath gives one command at most, when it first stays in a band for that band's hold time.
pub fn Breath.read(self, triggers: Triggers) -> Reading? {
  var band: Force? = none, held_ms = 0
  for offset, sample in @samples {
    next_band = band_of(sample, triggers.soft.threshold, triggers.hard.threshold)
    held_ms = if next_band == band { held_ms + @period_ms } else { @period_ms }
    band = next_band
    if band is some(force) and held_ms >= triggers.trigger(force).hold_ms {
      return Reading { force, offset }
    }
  }

  none
}

pub fn replay(breaths: [Breath], settings: Settings) -> List<Firing> {
  var firings = List<Firing>()
  for breath in breaths {
    reading = breath.read(settings.triggers(breath.direction)) else continue
    command = Command { force: reading.force, direction: breath.direction }
    firings.push(Firing { at: breath.start + reading.offset, command })
  }

  firings
}
