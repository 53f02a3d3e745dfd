// Tries a grid of thresholds and hold times for one direction. A sip's triggers can't affect a
// puff, so each direction is searched by itself. advice.stet pairs them up.
part proofs/search

import ./breaths { Bands, Breath }
import ./labels { Labeled }
import ./tuning { Command, Direction, Force, HoldMs, Pins, Threshold, Trigger, Triggers }

// With fewer examples of a command than this, its trigger changes only as the limit requires.
pub const min_examples = 10

pub data Candidate { triggers: Triggers, misreads: Int, effort: Int }

pub spec fn misreads_of(labeled: [Labeled], direction: Direction, triggers: Triggers) -> Int {
  labeled.count(it => {
    it.breath.direction == direction
      and not it.label.intent.accepts(it.breath.read(triggers)?.force)
  })
}

pub spec fn uses_of(labeled: [Labeled], force: Force, direction: Direction) -> Int {
  labeled.count(it => it.is_meant_as(Command { force, direction }))
}

pub spec fn effort_of(labeled: [Labeled], direction: Direction, triggers: Triggers) -> Int {
  uses_of(labeled, :soft, direction) * triggers.soft.threshold
    + uses_of(labeled, :hard, direction) * triggers.hard.threshold
}

// Whether the hard threshold is 1.5 times the soft one, or as many times as it is now.
pub spec fn has_room(soft: Int, hard: Int, current: Triggers) -> Bool {
  2 * hard >= 3 * soft or hard * current.soft.threshold >= soft * current.hard.threshold
}

// README.md's rules for a command with fewer than ten examples.
pub spec fn spares_seldom_used(
  triggers: Triggers,
  labeled: [Labeled],
  direction: Direction,
  current: Triggers,
  limit: Int,
) -> Bool {
  opaque

  soft = Int(triggers.soft.threshold)
  hard = Int(triggers.hard.threshold)
  spares_hard =
    triggers.hard.hold_ms == current.hard.hold_ms and hard == min(current.hard.threshold, limit)
  spares_soft = triggers.soft.hold_ms == current.soft.hold_ms
    and soft <= current.soft.threshold
    and (soft == current.soft.threshold or not has_room(soft + 1, limit, current))
    and (has_room(soft, hard, current) or (soft == 50 and hard == limit))

  (uses_of(labeled, :hard, direction) >= 10 or spares_hard)
    and (uses_of(labeled, :soft, direction) >= 10 or spares_soft)
}

// Whether each pinned command of this direction has its current threshold and hold time.
pub spec fn keeps_pins(
  triggers: Triggers,
  direction: Direction,
  current: Triggers,
  pins: Pins,
) -> Bool {
  (not pins.has(Command { force: :soft, direction }) or triggers.soft == current.soft)
    and (not pins.has(Command { force: :hard, direction }) or triggers.hard == current.hard)
}

// Whether a candidate is within the limit, and its numbers are those of a plain replay.
pub spec fn Candidate.is_true(self, labeled: [Labeled], direction: Direction, limit: Int) -> Bool {
  @triggers.hard.threshold <= limit
    and @misreads == misreads_of(labeled, direction, @triggers)
    and @effort == effort_of(labeled, direction, @triggers)
}

// Returns the candidates that no other beats in both effort and misreads, lightest first. Of those
// that tie, it keeps the one that's nearest to the current triggers.
pub fn frontier(
  labeled: [Labeled],
  direction: Direction,
  current: Triggers,
  limit: Threshold,
  pins: Pins,
) -> List<Candidate> {
  claim every it in result { it.is_true(labeled, direction, limit) }
  claim every it in result {
    spares_seldom_used(it.triggers, labeled, direction, current, limit)
  }

  claim every it in result { keeps_pins(it.triggers, direction, current, pins) }

  var all = candidates(labeled, direction, current, limit, pins), best = List<Candidate>()
  all.sort_by(it => (it.effort, it.misreads, distance(it.triggers, current)))
  for candidate in all {
    if best.last() is some(lighter) and lighter.misreads <= candidate.misreads { continue }
    best.push(candidate)
  }

  best
}

fn distance(a: Triggers, b: Triggers) -> (Int, Int) {
  (
    (a.soft.threshold - b.soft.threshold).abs() + (a.hard.threshold - b.hard.threshold).abs(),
    (a.soft.hold_ms - b.soft.hold_ms).abs() + (a.hard.hold_ms - b.hard.hold_ms).abs(),
  )
}

// The highest soft threshold that has its room under a hard one.
fn highest_soft(hard: Threshold, current: Triggers) -> Int {
  claim every soft: Int { has_room(soft, hard, current) == (soft <= result) }
  claim result < hard

  max(hard * 2 / 3, hard * current.soft.threshold / current.hard.threshold)
}

// The threshold of a seldom-used command, which only the limit can force down.
fn kept_threshold(force: Force, current: Triggers, limit: Threshold) -> Threshold {
  match force {
    :soft => highest_soft(limit, current).clamp(tuning.rest_band, current.soft.threshold)
    :hard => min(current.hard.threshold, limit)
  }
}

// The values to try for one command, in rising order, and how often the player meant it.
data Choices { thresholds: List<Threshold>, holds: List<HoldMs>, uses: Size }

// He breathes to suit the settings that he has, so a replay says little about very different ones.
// Thresholds go from half to 120% of the current one, and hold times from about half to 150%.
fn choices(
  labeled: [Labeled],
  command: Command,
  triggers: Triggers,
  limit: Threshold,
  pins: Pins,
) -> Choices {
  claim every it in result.thresholds { it <= limit }
  claim are_holds(result.holds)
  claim result.uses == labeled.count(it => it.is_meant_as(command))
  claim if result.uses < min_examples and not pins.has(command) {
    (every it in result.holds { it == triggers.trigger(command.force).hold_ms })
      and every it in result.thresholds { it == kept_threshold(command.force, triggers, limit) }
  }

  claim if pins.has(command) {
    (every it in result.holds { it == triggers.trigger(command.force).hold_ms })
      and every it in result.thresholds { it == triggers.trigger(command.force).threshold }
  }

  current = triggers.trigger(command.force)
  uses = labeled.count(it => it.is_meant_as(command))
  if pins.has(command) {
    // Neither the pin nor the limit gives way, so there may be nothing to try.
    thresholds: List<Threshold> = if current.threshold <= limit { [current.threshold] } else { [] }
    return Choices { thresholds, holds: [current.hold_ms], uses }
  }

  if uses < min_examples {
    threshold = kept_threshold(command.force, triggers, limit)
    return Choices { thresholds: [threshold], holds: [current.hold_ms], uses }
  }

  base = min(current.threshold, limit)
  var thresholds = List<Threshold>(), holds = List<HoldMs>()
  for percent in 50..=120 by 5 {
    thresholds.push_unique((base * percent / 100).clamp(tuning.rest_band, limit))
  }

  step_ms = max(current.hold_ms / 4, 1).round_up(10)
  for steps in -2..=2 {
    if HoldMs.of(current.hold_ms + steps * step_ms) is some(it) { holds.push(it) }
  }

  Choices { thresholds, holds, uses }
}

fn candidates(
  labeled: [Labeled],
  direction: Direction,
  current: Triggers,
  limit: Threshold,
  pins: Pins,
) -> List<Candidate> {
  claim every it in result { it.is_true(labeled, direction, limit) }
  claim every it in result {
    spares_seldom_used(it.triggers, labeled, direction, current, limit)
  }

  claim every it in result { keeps_pins(it.triggers, direction, current, pins) }

  soft = choices(labeled, Command { force: :soft, direction }, current, limit, pins)
  hard = choices(labeled, Command { force: :hard, direction }, current, limit, pins)
  var found = List<Candidate>()
  for low in soft.thresholds {
    for high in hard.thresholds {
      if low >= high { continue }

      // A seldom-used soft command keeps its room, unless no thresholds could give it more.
      is_widest = low == tuning.rest_band and high == limit
      if soft.uses < min_examples and not is_widest and low > highest_soft(high, current) {
        continue
      }

      tally = tally_of(labeled, direction, low, high, soft.holds, hard.holds)
      for i, soft_hold in soft.holds {
        for j, hard_hold in hard.holds {
          triggers = Triggers {
            soft: Trigger { threshold: low, hold_ms: soft_hold },
            hard: Trigger { threshold: high, hold_ms: hard_hold },
          }

          proof wrong_is_misread(labeled, direction, triggers)
          prove spares_seldom_used(triggers, labeled, direction, current, limit)
          effort = soft.uses * low + hard.uses * high
          found.push(Candidate { triggers, misreads: tally.misreads(i, j), effort })
        }
      }
    }
  }

  found
}

fn tally_of(
  labeled: [Labeled],
  direction: Direction,
  low: Threshold,
  high: Threshold,
  soft: List<HoldMs>,
  hard: List<HoldMs>,
) -> Tally {
  proved require are_holds(soft) and are_holds(hard)

  claim result.is_ready() and result.soft.holds == soft and result.hard.holds == hard
  claim every i in 0..soft.size, j in 0..hard.size {
    result.total(i, j) == wrong_count(labeled, direction, Bands { low, high }, soft[i], hard[j])
  }

  var tally = Tally(low, high, soft, hard)
  for done, it in labeled {
    invariant every i in 0..soft.size, j in 0..hard.size {
      tally.total(i, j)
        == wrong_count(labeled[..done], direction, Bands { low, high }, soft[i], hard[j])
    }

    if it.breath.direction == direction { tally.add(it) }
  }

  tally
}

// Counts the misreads of every pair of hold times at once, for one pair of thresholds. A single
// pass over a breath finds when each hold time is first met, and the earlier of a pair is what
// fires.
type Tally {
  low: Threshold,
  high: Threshold,
  soft: Timer,
  hard: Timer,
  by_pair: List<Int>,
  under_all: Int = 0,  // misreads of breaths that meet no hold time
}

// `met_at` has a position for each of the hold times that the present breath has met.
type Timer { holds: List<HoldMs>, met_at: List<Int> = [] }

fn Timer.advance(edit self, held_ms: Int, offset: Int) {
  proved require is_rising(@holds) and @met_at.size <= @holds.size

  claim @holds == old @holds and @met_at.size <= @holds.size
  claim every i in 0..@holds.size {
    @met_at.get(i) == ((old @met_at).get(i) else if held_ms >= @holds[i] { offset } else { none })
  }

  while @holds.get(@met_at.size) is some(hold_ms) and held_ms >= hold_ms { @met_at.push(offset) }
}

fn Tally.new(low: Threshold, high: Threshold, soft: List<HoldMs>, hard: List<HoldMs>) -> Tally {
  by_pair = List.filled(soft.size * hard.size, 0)
  Tally { low, high, soft: Timer { holds: soft }, hard: Timer { holds: hard }, by_pair }
}

fn Tally.add(edit self, labeled: Labeled) {
  proved require @is_ready()
  proved require every i in 0..@soft.holds.size, j in 0..@hard.holds.size {
    @total(i, j) < Int.max_value()
  }

  claim @is_ready() and @has_grid_of(old self)
  claim every i in 0..@soft.holds.size, j in 0..@hard.holds.size {
    @total(i, j)
      == (old self).total(i, j)
        + if is_wrong(labeled, @bands(), @soft.holds[i], @hard.holds[j]) { 1 } else { 0 }
  }

  @time(labeled.breath)
  if @soft.met_at.is_empty() and @hard.met_at.is_empty() {
    if not labeled.label.intent.accepts(none) { @under_all += 1 }
    return
  }

  spec before = @by_pair
  spec width = @hard.holds.size
  for i in 0..@soft.holds.size {
    invariant every a in 0..@soft.holds.size, b in 0..width {
      @by_pair[a * width + b]
        == before[a * width + b]
          + if a < i and is_wrong(labeled, @bands(), @soft.holds[a], @hard.holds[b]) {
            1
          } else {
            0
          }
    }

    for j in 0..@hard.holds.size {
      invariant every a in 0..@soft.holds.size, b in 0..width {
        @by_pair[a * width + b]
          == before[a * width + b]
            + if (a < i or (a == i and b < j))
                and is_wrong(labeled, @bands(), @soft.holds[a], @hard.holds[b]) {
                  1
                } else {
                  0
                }
      }

      outcome = earlier(@soft.met_at.get(i), @hard.met_at.get(j))
      if not labeled.label.intent.accepts(outcome) { @by_pair[i * @hard.holds.size + j] += 1 }
    }
  }
}

fn Tally.time(edit self, breath: Breath) {
  proved require @is_ready()

  claim @has_grid_of(old self) and @by_pair == old @by_pair and @under_all == old @under_all
  claim @soft.has_timed(breath, breath.samples.size, @bands(), :soft)
  claim @hard.has_timed(breath, breath.samples.size, @bands(), :hard)

  @soft.met_at.clear()
  @hard.met_at.clear()
  var band: Force? = none, held_ms = 0
  for offset, sample in breath.samples {
    invariant (band, held_ms) == breaths.stay(breath, offset, @bands())
    invariant @soft.has_timed(breath, offset, @bands(), :soft)
    invariant @hard.has_timed(breath, offset, @bands(), :hard)

    next_band = breaths.band_of(sample, @low, @high)
    held_ms = if next_band == band { held_ms + breath.period_ms } else { breath.period_ms }
    band = next_band
    match band {
      some(:soft) => @soft.advance(held_ms, offset)
      some(:hard) => @hard.advance(held_ms, offset)
      none => {}
    }
  }
}

fn earlier(soft_at: Int?, hard_at: Int?) -> Force? {
  match (soft_at, hard_at) {
    (some(soft), some(hard)) => if soft < hard { :soft } else { :hard }
    (some(_), none) => :soft
    (none, some(_)) => :hard
    (none, none) => none
  }
}

fn Tally.misreads(self, soft_index: Int, hard_index: Int) -> Int {
  @under_all + @by_pair[soft_index * @hard.holds.size + hard_index]
}
