// The pages that the player reads.
import unicode
import ./labels { Evidence, Labeled }
import ./packets { SessionId }
import ./recordings { Recording }
import ./state { Session }
import ./strength
import ./tuning { Command, Direction, Force, Limit, Settings }

const max_listed_misreads = 10

pub fn limit(stated: Limit) -> Text {
  "Your comfortable limit is {stated.sip} Pa for sips and {stated.puff} Pa for puffs."
}

pub fn sessions(rows: [(SessionId, Session)]) -> Text {
  var cells: List<List<Text>> = [["Session", "Started (UTC)", "Recorded", "State"]]
  for (id, session) in rows {
    started = "{session.started}"[..16].replace("T", " ")
    recorded = clock(session.received * session.setup.period_ms)
    cells.push(["{id}", started, recorded, completeness(session)])
  }

  table_of(cells, [:left, :left, :right])
}

fn completeness(session: Session) -> Text {
  if session.is_complete() { return "complete" }
  length = session.length else return "not ended"
  "{count(length - session.received, "sample")} missing"
}

// ## One session

pub fn session(id: SessionId, row: Session, recording: Recording) -> Text {
  heading = """
    Session {id}: {clock(row.received * row.setup.period_ms)} recorded, {completeness(row)}.
    Played with {row.setup.settings.words()}
    """
  match recording.check() {
    :differs(at_ms) => "{heading}\n{mismatch(id, at_ms)}"
    :matches(commands) => {
      scope = if row.is_complete() { "" } else { ", in the parts that arrived" }
      labeled = labels.label(recording)
      """
        {heading}
        The replay matches the controller exactly{scope}: {count(commands, "command")}.
        {evidence_summary(recording, labeled)}

        {misreads(labeled, row.setup.settings)}
        """
    }
  }
}

pub fn mismatch(id: SessionId, at_ms: Int) -> Text {
  "Session {id} can't be used: its replay differs from the controller at {clock(at_ms)}."
}

fn evidence_summary(recording: Recording, labeled: [Labeled]) -> Text {
  found = recording.stretches.sum(stretch => stretch.breaths.size)
  kinds = Evidence.all.filter_map(evidence => {
    total = labeled.count(it => it.label.evidence == evidence)
    if total > 0 { "{total} {evidence.name}" } else { none }
  })

  details = if kinds.is_empty() { "" } else { ": {kinds.join(", ")}" }
  "{count(found, "breath")}, of which {labeled.size} could be labeled{details}."
}

fn misreads(labeled: [Labeled], settings: Settings) -> Text {
  wrong = labeled.filter(it => it.is_misread(settings))
  if wrong.is_empty() { return "None was misread." }

  var totals = Map<(Text, Text), Int>()
  for it in wrong { totals.increment((meant(it), read_as(it, settings))) }
  var kinds: List<List<Text>> = [["Times", "Meant", "Read as"]]
  for entry in totals.entry_list().sorted_by(entry => -entry.value) {
    kinds.push(["{entry.value}", entry.key.0, entry.key.1])
  }

  var latest: List<List<Text>> = [["Time", "Meant", "Read as", "Peak", "Length", "Evidence"]]
  for it in wrong.last_items(max_listed_misreads) {
    peak = "{it.breath.peak()} Pa"
    length = "{it.breath.samples.size * it.breath.period_ms} ms"
    latest.push([
      clock(it.at_ms),
      meant(it),
      read_as(it, settings),
      peak,
      length,
      it.label.evidence.name,
    ])
  }

  """
    Misread: {wrong.size} ({percent(wrong.size, labeled.size)}%)
    {table_of(kinds, [:right])}

    The latest:
    {table_of(latest, [:left, :left, :left, :right, :right])}
    """
}

fn meant(labeled: Labeled) -> Text {
  direction = labeled.breath.direction
  match labeled.label.intent {
    :command(force) => name_of(force, direction)
    :anything_but(force) => "not {name_of(force, direction)}"
    :nothing => "nothing"
  }
}

fn read_as(labeled: Labeled, settings: Settings) -> Text {
  name_of(labeled.outcome(settings) else return "nothing", labeled.breath.direction)
}

// ## Strength

pub fn strength_over_time(id: SessionId, labeled: [Labeled], settings: Settings) -> Text {
  parts = strength.parts(labeled, settings)
  if parts.is_empty() {
    return "Session {id} has no breaths that were meant as commands."
  }

  var cells = List<List<Text>>()
  cells.push(["From"] + tuning.commands.map(command => command.name()) + ["Misread"])
  for part in parts {
    peaks = part.peaks.map(peak => if peak is some(pascals) { "{pascals}" } else { "-" })
    cells.push([clock(part.from_ms)] + peaks + ["{part.misreads} of {part.breaths}"])
  }

  cells.push(["Threshold"] + tuning.commands.map(it => "{settings.trigger(it).threshold}"))
  """
    Session {id}: your median peak pressure, in pascals.
    {table_of(cells, [:left, :right, :right, :right, :right, :right])}

    From the first third to the last:
    {tuning.commands.map(command => trend_line(labeled, command)).join("\n")}
    """
}

fn trend_line(labeled: [Labeled], command: Command) -> Text {
  trend = strength.trend(labeled, command) else return "{command.name()}: too few breaths to tell"
  change = percent(trend.late - trend.early, trend.early)
  verdict = match change.sign() {
    -1 => "{-change}% weaker"
    0 => "steady"
    else => "{change}% stronger"
  }

  "{command.name()}: {verdict} ({trend.early} to {trend.late} Pa)"
}

// ## Formatting

fn name_of(force: Force, direction: Direction) -> Text { Command { force, direction }.name() }

fn percent(part: Int, whole: Int) -> Int {
  require whole > 0

  part.mul_div(100, whole, :half_even) else panic("a percentage of counts or pressures is small")
}

fn table_of(cells: [List<Text>], alignments: [unicode.Align]) -> Text {
  unicode.format_table(cells, alignments).trim_end()
}

fn count(n: Int, noun: Str) -> Text { n.with_noun(noun, "{noun}s") }

fn clock(ms: Int) -> Text {
  seconds = ms / 1000
  "{seconds / 3600}:{(seconds / 60 % 60).zero_pad(2)}:{(seconds % 60).zero_pad(2)}"
}

expect clock(0) == "0:00:00" and clock(3_725_999) == "1:02:05"
