// A slow, plain reading of README.md: the controller's rule, and the table of labels. It shares
// types with the server, and none of its functions or constants.
import ./labels { Intent, Label }
import ./packets { Mark, Setup }
import ./tuning { Direction, Force, Pressure, Settings, Triggers }

// A whole session, as the controller saw it. Positions count from its first sample.
pub data Game { setup: Setup, samples: List<Pressure>, marks: List<Mark> }

pub data Blow { start: Int, end: Int, direction: Direction, strengths: List<Int>, period_ms: Int }

pub fn Game.blows(self) -> List<Blow> {
  var found = List<Blow>(), start = 0
  for run in @samples.chunks_by(it => (it >= 50, it <= -50)) {
    strengths = run.map(it => Int(it).abs())
    if strengths[0] >= 50 {
      direction: Direction = if run[0] > 0 { :puff } else { :sip }
      end = start + run.size
      found.push(Blow { start, end, direction, strengths, period_ms: @setup.period_ms })
    }

    start += run.size
  }

  found
}

// The first position that ends a whole hold time in one band, and that band.
pub fn Blow.fires(self, settings: Settings) -> (Int, Force)? {
  triggers = if @direction is :sip { settings.sip } else { settings.puff }
  bands = [
    (Force.soft, triggers.soft, Int(triggers.hard.threshold)),
    (Force.hard, triggers.hard, Int.max_value()),
  ]

  for count in 1..=@strengths.size {
    for (force, trigger, ceiling) in bands {
      needed = max(1, trigger.hold_ms.ceil_div(@period_ms))
      held = @strengths[..count].last_items(needed)
      if held.size == needed and held.all(it => trigger.threshold <= it < ceiling) {
        return (@start + count - 1, force)
      }
    }
  }

  none
}

// ## Labels

// Each breath, with its label if it has one.
pub fn Game.labels(self) -> List<(Blow, Label?)> {
  blows = @blows()
  fired = blows.map(it => it.fires(@setup.settings))
  facts = Facts { game: self, blows, fired }
  List.filled_by(blows.size, i => (blows[i], facts.label(i)))
}

data Facts { game: Game, blows: List<Blow>, fired: List<(Int, Force)?> }

fn Facts.is_within(self, ms: Int, from: Int, to: Int) -> Bool {
  (to - from) * @game.setup.period_ms <= ms
}

fn Facts.is_deliberate(self, blow: Blow) -> Bool {
  settings = @game.setup.settings
  soft = if blow.direction is :sip { settings.sip.soft } else { settings.puff.soft }
  blow.strengths.any(it => 2 * it >= soft.threshold)
}

fn Facts.prompted(self, blow: Blow) -> Force? {
  mark = try @game.marks.last_where(it => it.event is :prompt(_) and it.at <= blow.start)
  :prompt(asked) = mark.event else return none
  answer = try @blows.first_where(it => {
    it.start >= mark.at and it.direction == asked.direction and @is_deliberate(it)
  })

  if answer.start == blow.start and @is_within(3000, mark.at, blow.start) {
    asked.force
  } else {
    none
  }
}

fn Facts.undone_at(self, i: Int) -> Int? {
  undo = try @game.marks.first_where(mark => {
    mark.event is :undo and @fired.find_last_where(it => it is some((at, _)) and at < mark.at) == i
  })

  if @is_within(2000, @blows[i].end, undo.at) { undo.at } else { none }
}

fn Facts.next_try(self, i: Int, ms: Int, from: Int) -> Int? {
  j = try @blows.find_where(it => it.start > @blows[i].start and @is_deliberate(it))
  next = @blows[j]
  is_try = next.direction == @blows[i].direction and @prompted(next) is none
  if is_try and @is_within(ms, from, next.start) { j } else { none }
}

fn Facts.label(self, i: Int) -> Label? {
  blow = @blows[i]
  if @prompted(blow) is some(force) {
    return Label { intent: :command(force), evidence: :prompted }
  }

  if @fired[i] is some((_, fired)) {
    undo = @undone_at(i) else return Label { intent: :command(fired), evidence: :kept }
    other: Intent = :command(if fired is :soft { :hard } else { :soft })
    if @next_try(i, 2000, max(undo, blow.end)) is some(j) and @label(j)?.intent == other {
      return Label { intent: other, evidence: :corrected }
    }

    return Label { intent: :unwanted(fired), evidence: :undone }
  }

  if @is_deliberate(blow) and @next_try(i, 1000, blow.end) is some(j) {
    next = try @label(j)
    if next.evidence is :undone { return none }
    if next.intent is :command(_) { return Label { intent: next.intent, evidence: :retried } }
  }

  Label { intent: :nothing, evidence: :stray }
}

pub fn Game.labeled(self) -> List<(Blow, Label)> {
  @labels().filter_map(((blow, label)) => (blow, try label))
}

pub fn Game.counted(self) -> List<(Blow, Label)> {
  @labeled().filter(((_, label)) => label.evidence is not :stray)
}

// Those in the last third of the play, which runs from the first counted breath to the last.
pub fn Game.late(self) -> List<(Blow, Label)> {
  times = @counted().map(((blow, _)) => blow.start * blow.period_ms)
  from = times.min() else return []
  to = (times.max() else return []) + 1
  @labeled().filter(((blow, _)) => 0 < 3 * (to - blow.start * blow.period_ms) <= to - from)
}

// ## What settings would do to labeled breaths

pub fn is_right(blow: Blow, label: Label, settings: Settings) -> Bool {
  fired = blow.fires(settings)?.1
  match label.evidence {
    :undone | :stray => fired is none
    else => fired is some(force) and label.intent == :command(force)
  }
}

pub data Score { misreads: Int = 0, effort: Int = 0, commands: Int = 0 }

pub fn score(labeled: [(Blow, Label)], settings: Settings) -> Score {
  var total = Score {}
  for (blow, label) in labeled {
    if not is_right(blow, label, settings) { total.misreads += 1 }
    if label.intent is :command(force) {
      triggers = if blow.direction is :sip { settings.sip } else { settings.puff }
      total.effort += if force is :soft { triggers.soft.threshold } else { triggers.hard.threshold }
      total.commands += 1
    }
  }

  total
}

// ## Commands that he has seldom used

pub fn expect_spared(
  labeled: [(Blow, Label)],
  direction: Direction,
  current: Triggers,
  limit: Int,
  suggested: Triggers,
) {
  meant = labeled.filter(((blow, _)) => blow.direction == direction).map(it => it.1.intent)
  if meant.count(it => it == :command(:hard)) < 10 {
    expect suggested.hard.hold_ms == current.hard.hold_ms
    expect suggested.hard.threshold == min(current.hard.threshold, limit)
  }

  if meant.count(it => it == :command(:soft)) < 10 {
    (over, under) = if 2 * current.hard.threshold < 3 * current.soft.threshold {
      (Int(current.hard.threshold), Int(current.soft.threshold))
    } else {
      (3, 2)
    }

    var soft = Int(current.soft.threshold)
    while soft > 50 and soft * over > limit * under { soft -= 1 }
    expect suggested.soft.hold_ms == current.soft.hold_ms and suggested.soft.threshold == soft
    expect suggested.hard.threshold >= min((soft * over).ceil_div(under), limit)
  }
}

// ## Commands that he has pinned

pub fn expect_pinned(names: [Text], current: Settings, suggested: Settings) {
  if names.has("soft-sip") { expect suggested.sip.soft == current.sip.soft }
  if names.has("hard-sip") { expect suggested.sip.hard == current.sip.hard }
  if names.has("soft-puff") { expect suggested.puff.soft == current.puff.soft }
  if names.has("hard-puff") { expect suggested.puff.hard == current.puff.hard }
}
