// The pages that the player reads.
import unicode
import ./advice { Goal, Suggestion }
import ./labels { Evidence, Labeled, Misreads }
import ./packets { SessionId }
import ./recordings { Recording }
import ./state { Session }
import ./search
import ./strength
import ./tradeoffs { History }
import ./trials { Change, Stage }
import ./tuning { Command, Direction, Force, Limit, Pins, Settings }

const max_listed_misreads = 10

pub fn limit(stated: Limit) -> Text {
  "Your comfortable limit is {stated.sip} Pa for sips and {stated.puff} Pa for puffs."
}

pub fn pinned(pins: Pins) -> Text {
  names = tuning.commands.filter(it => pins.has(it)).map(it => it.name())
  "Pinned: {if names.is_empty() { "none" } else { names.join(", ") }}"
}

pub fn sessions(rows: [(SessionId, Session)]) -> Text {
  var cells: List<List<Text>> = [["Session", "Started (UTC)", "Recorded", "State"]]
  for (id, session) in rows {
    started = "{session.started}"[..16].replace("T", " ")
    recorded = clock(session.received * session.setup.period_ms)
    cells.push(["{id}", started, recorded, completeness(session)])
  }

  table_of(cells, [:left, :left, :right])
}

fn completeness(session: Session) -> Text {
  if session.is_complete() { return "complete" }
  length = session.length else return "not ended"
  "{count(length - session.received, "sample")} missing"
}

// `now_current` is the session that has become the latest in this one's place, if any.
pub fn forgot(id: SessionId, now_current: SessionId?, may_be_running: Bool) -> Text {
  var page = "Forgot session {id}."
  if now_current is some(earlier) {
    page.add(" The settings of session {earlier} now count as your current ones.")
  }

  if may_be_running {
    page.add(" If your controller is still in that session, it will start a new one.")
  }

  page
}

// ## One session

pub fn session(id: SessionId, saved: Session, recording: Recording) -> Text {
  heading = """
    Session {id}: {clock(saved.received * saved.setup.period_ms)} recorded, {completeness(saved)}.
    Played with {saved.setup.settings.words()}
    """
  match recording.check() {
    :differs(at_ms) => "{heading}\n{mismatch(id, at_ms)}"
    :matches(commands) => {
      scope = if saved.is_complete() { "" } else { ", in the parts that arrived" }
      labeled = labels.label(recording)
      """
        {heading}
        The replay matches the controller exactly{scope}: {count(commands, "command")}.
        {evidence_summary(recording, labeled)}

        {misreads(labeled, saved.setup.settings)}
        """
    }
  }
}

pub fn mismatch(id: SessionId, at_ms: Int) -> Text {
  "Session {id} can't be used: its replay differs from the controller at {clock(at_ms)}."
}

fn evidence_summary(recording: Recording, labeled: [Labeled]) -> Text {
  found = recording.stretches.sum(stretch => stretch.breaths.size)
  kinds = Evidence.all.filter_map(evidence => {
    total = labeled.count(it => it.label.evidence == evidence)
    if total > 0 { "{total} {evidence.name}" } else { none }
  })

  details = if kinds.is_empty() { "" } else { ": {kinds.join(", ")}" }
  "{count(found, "breath")}, of which {labeled.size} could be labeled{details}."
}

fn misreads(labeled: [Labeled], settings: Settings) -> Text {
  Misreads { wrong, counted } = labels.misreads_as_played(labeled, settings)
  if wrong.is_empty() { return "None was misread." }

  var totals = Map<(Text, Text), Int>()
  for it in wrong { totals.increment((meant(it), read_as(it, settings))) }
  var kinds: List<List<Text>> = [["Times", "Meant", "Read as"]]
  for entry in totals.entry_list().sorted_by(entry => -entry.value) {
    kinds.push(["{entry.value}", entry.key.0, entry.key.1])
  }

  var latest: List<List<Text>> = [["Time", "Meant", "Read as", "Peak", "Length", "Evidence"]]
  for it in wrong.last_items(max_listed_misreads) {
    peak = "{it.breath.peak()} Pa"
    length = "{it.breath.samples.size * it.breath.period_ms} ms"
    latest.push([
      clock(it.at_ms),
      meant(it),
      read_as(it, settings),
      peak,
      length,
      it.label.evidence.name,
    ])
  }

  """
    Misread: {wrong.size} ({percent(wrong.size, counted)}%)
    {table_of(kinds, [:right])}

    The latest:
    {table_of(latest, [:left, :left, :left, :right, :right])}
    """
}

fn meant(labeled: Labeled) -> Text {
  direction = labeled.breath.direction
  match labeled.label.intent {
    :command(force) => name_of(force, direction)
    :unwanted(force) => "not {name_of(force, direction)}"
    :nothing => "nothing"
  }
}

fn read_as(labeled: Labeled, settings: Settings) -> Text {
  name_of(labeled.outcome(settings) else return "nothing", labeled.breath.direction)
}

// ## Strength

pub fn strength_over_time(id: SessionId, labeled: [Labeled], settings: Settings) -> Text {
  parts = strength.parts(labeled, settings)
  if parts.is_empty() {
    return "Session {id} has no breaths that were meant as commands."
  }

  var cells = List<List<Text>>()
  cells.push(["From"] + tuning.commands.map(command => command.name()) + ["Misread"])
  for part in parts {
    peaks = part.peaks.map(number_or_dash)
    cells.push([clock(part.from_ms)] + peaks + ["{part.misreads} of {part.counted}"])
  }

  cells.push(["Threshold"] + tuning.commands.map(it => "{settings.trigger(it).threshold}"))
  """
    Session {id}: your median peak pressure, in pascals.
    {table_of(cells, [:left, :right, :right, :right, :right, :right])}

    From the first third to the last:
    {tuning.commands.map(command => trend_line(labeled, command)).join("\n")}
    """
}

fn trend_line(labeled: [Labeled], command: Command) -> Text {
  trend = strength.trend(labeled, command) else return "{command.name()}: too few breaths to tell"
  change = percent(trend.late - trend.early, trend.early)
  verdict = match change.sign() {
    -1 => "{-change}% weaker"
    0 => "steady"
    else => "{change}% stronger"
  }

  "{command.name()}: {verdict} ({trend.early} to {trend.late} Pa)"
}

// ## Other settings

table title_of(goal: Goal) -> Str {
  :accurate => "Accurate"
  :balanced => "Balanced"
  :lightest => "Lightest"
}

pub fn suggestions(
  history: History,
  current: Settings,
  stated: Limit,
  pins: Pins,
  found: [Suggestion],
) -> Text {
  var lines: List<Text> = [what_was_replayed(history), limit(stated)]
  if not advice.is_comfortable(current, stated) {
    lines.push("Your current settings ask for more than that.")
  }

  if not pins.is_empty() { lines.push(pinned(pins)) }
  for command in tuning.commands {
    if pins.has(command) { continue }
    if history.labeled.count(it => it.is_meant_as(command)) < search.min_examples {
      lines.push("Tuning {command.name()} takes at least {search.min_examples} examples of it.")
    }
  }

  columns = found.map(it => Column { title: title_of(it.goal), settings: it.settings })
  if columns.is_empty() {
    lines.push("\nNo lighter settings were found that are within your limit and as accurate.")
  } else {
    lines.push("\n{comparison(history, current, columns)}\n")
    for column in columns { lines.push("{column.title}: {column.settings.words()}") }
  }

  lines.join("\n")
}

// These settings are the player's own idea, so they're shown even if they're worse.
pub fn tried_changes(history: History, current: Settings, tried: Settings, stated: Limit?) -> Text {
  is_over = stated is some(most) and not advice.is_comfortable(tried, most)
  warning = if is_over { "\nThese settings ask for more than your comfortable limit." } else { "" }
  columns: List<Column> = [Column { title: "Tried", settings: tried }]
  "{what_was_replayed(history)}{warning}\n\n{comparison(history, current, columns)}"
}

fn what_was_replayed(history: History) -> Text {
  ids = history.used.map(id => "{id}").join(", ")
  used = match history.used.size {
    0 => "There's no usable recording."
    1 => "Replayed {count(history.labeled.size, "labeled breath")} from session {ids}."
    else => "Replayed {count(history.labeled.size, "labeled breath")} from sessions {ids}."
  }

  (history.mismatched.map(((id, at_ms)) => mismatch(id, at_ms)) + [used]).join("\n")
}

data Column { title: Text, settings: Settings }

fn comparison(history: History, current: Settings, others: List<Column>) -> Text {
  columns = [Column { title: "Current", settings: current }] + others
  results = columns.map(it => tradeoffs.measure(history, it.settings, current))
  var cells: List<List<Text>> = [row("", columns.map(it => it.title))]
  for command in tuning.commands {
    triggers = columns.map(it => it.settings.trigger(command))
    cells.push(row("{command.name()} (Pa/ms)", triggers.map(it => "{it.threshold}/{it.hold_ms}")))
  }

  cells.append([
    row("Average pressure needed (Pa)", results.map(it => number_or_dash(it.average_pressure))),
    row("Added delay (ms)", results.map(it => number_or_dash(it.added_delay_ms))),
    row("Misread", results.map(it => "{it.misreads}")),
    row("  late in a session", results.map(it => "{it.late_misreads}")),
    row("  fired by accident", results.map(it => "{it.accidental}")),
    row("Misreads fixed", results.map(it => "{it.fixed}")),
    row("New misreads", results.map(it => "{it.broken}")),
  ])
  table_of(cells, [:left, :right, :right, :right, :right])
}

// ## Settings on trial

pub fn applied(settings: Settings) -> Text {
  minutes = trials.trial_ms / 60_000
  """
    New: {settings.words()}
    Your controller gets them the next time that it asks, for a trial of {minutes} minutes.
    Your old settings come back after that. To keep the new ones, during the trial type: keep
    """
}

pub const kept = "The new settings are kept. To go back to your old ones, type: revert"

pub fn full(to_forget: Int) -> Text {
  "The server is full. To apply settings, first forget {count(to_forget, "session")}."
}

pub fn going_back(restored: Settings) -> Text {
  "Your controller is going back to {restored.words()}"
}

pub fn new_limit(stated: Limit, restored: Settings?) -> Text {
  settings = restored else return limit(stated)
  """
    {limit(stated)}
    The settings that you applied are over that, so this acts as a revert.
    {going_back(settings)}
    """
}

// `before` was played with the old settings, and `after` with the new.
pub fn status(change: Change, before: History, after: History) -> Text {
  lines: List<Text> = [
    "The last change {progress(change.stage)}.",
    "Old: {change.old_settings.words()}",
    "New: {change.new_settings.words()}",
  ]
  left_out = (after.mismatched + before.mismatched).map(((id, at_ms)) => mismatch(id, at_ms))

  columns = [real_play(before, change.old_settings), real_play(after, change.new_settings)]
  var cells: List<List<Text>> = [["", "Before", "After"]]
  for i, title in ["Counted breaths", "Misread", "Percent misread"] {
    cells.push([title, columns[0][i], columns[1][i]])
  }

  "{(lines + left_out).join("\n")}\n\n{table_of(cells, [:left, :right, :right])}"
}

fn real_play(history: History, settings: Settings) -> List<Text> {
  Misreads { wrong, counted } = labels.misreads_as_played(history.labeled, settings)
  if counted == 0 { return ["-", "-", "-"] }
  ["{counted}", "{wrong.size}", "{percent(wrong.size, counted)}%"]
}

fn progress(stage: Stage) -> Text {
  match stage {
    :waiting => "is waiting for your controller"
    :on_trial(left_ms) => "is on trial, with {clock(left_ms.round_up(1000))} of play left"
    :going_back => "is going back"
    :kept => "was kept"
    :reverted => "was reverted"
    :dropped => "was dropped, since your controller started a session with other settings"
  }
}

// ## Formatting

fn row(title: Text, cells: List<Text>) -> List<Text> { [title] + cells }

fn number_or_dash(number: Int?) -> Text {
  if number is some(n) { "{n}" } else { "-" }
}

fn name_of(force: Force, direction: Direction) -> Text { Command { force, direction }.name() }

fn percent(part: Int, whole: Int) -> Int {
  require whole > 0

  part.mul_div(100, whole, :half_even) else panic("a percentage of counts or pressures is small")
}

fn table_of(cells: [List<Text>], alignments: [unicode.Align]) -> Text {
  unicode.format_table(cells, alignments).trim_end()
}

fn count(n: Int, noun: Str) -> Text { n.with_noun(noun, "{noun}s") }

fn clock(ms: Int) -> Text {
  seconds = ms / 1000
  "{seconds / 3600}:{(seconds / 60 % 60).zero_pad(2)}:{(seconds % 60).zero_pad(2)}"
}

expect clock(0) == "0:00:00" and clock(3_725_999) == "1:02:05"
