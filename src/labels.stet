// Works out what the player most likely meant by each breath.
import ./breaths { Breath }
import ./packets { Position, Setup }
import ./recordings { Recording, Run, Stretch }
import ./tuning { Command, Force, Pressure, Settings }

const answer_window_ms = 3_000  // from a prompt to the start of its answer
const undo_window_ms = 2_000    // from the end of a breath to its undo
const redo_window_ms = 2_000    // from an undo to the start of the next try
const retry_window_ms = 1_000   // from the end of a breath that did nothing to the next try

// A command is always in the breath's own direction. `unwanted` has the one that he undid, with no
// sign that he wanted the other.
pub type Intent = command(Force) | unwanted(Force) | nothing

// Why a breath has its label.
pub type Evidence = prompted | corrected | undone | retried | kept | stray

pub data Label { intent: Intent, evidence: Evidence }

pub data Labeled { breath: Breath, at_ms: Int, label: Label }

pub fn Intent.accepts(self, outcome: Force?) -> Bool {
  match self {
    :command(force) => outcome == force
    :unwanted(_) | :nothing => outcome is none
  }
}

// The command that these settings would give.
pub fn Labeled.outcome(self, settings: Settings) -> Force? {
  @breath.read(settings.triggers(@breath.direction))?.force
}

pub fn Labeled.is_misread(self, settings: Settings) -> Bool {
  // **Only what he meant is right.** A breath that wasn't meant as a command has to fire nothing.
  claim result == match @outcome(settings) {
    some(force) => @label.intent != :command(force)
    none => @label.intent is :command(_)
  }

  not @label.intent.accepts(@outcome(settings))
}

pub fn Labeled.is_meant_as(self, command: Command) -> Bool {
  @breath.direction == command.direction and @label.intent == :command(command.force)
}

// Misreads are shown as a share of these, so that a noisy sensor can't dilute them.
pub fn Labeled.is_counted(self) -> Bool { @label.evidence is not :stray }

// The misreads of real play, and how many counted breaths they're out of.
pub data Misreads { wrong: List<read Labeled>, counted: Size }

// This is only for the settings that the breaths were played with. Under those a stray breath fired
// nothing, which is what it meant, so leaving it out hides no misread. `label` claims that. Other
// settings may fire it, so count theirs with `advice.misreads`.
pub fn misreads_as_played(labeled: [Labeled], played_with: Settings) -> Misreads {
  var wrong = List<read Labeled>(), counted = 0
  for it in labeled {
    if not it.is_counted() { continue }
    counted += 1
    if it.is_misread(played_with) { wrong.push(it) }
  }

  Misreads { wrong, counted }
}

// Leaves out any breath whose label could depend on something that didn't arrive.
pub fn label(recording: Recording) -> List<Labeled> {
  claim every it in result {
    any stretch in recording.stretches { is_inside(it, stretch, recording.setup.period_ms) }
  }

  // **Every misread is counted,** under the settings that it was played with.
  claim every it in result {
    if it.is_misread(recording.setup.settings) { it.is_counted() }
  }

  recording.stretches.flat_map(stretch => label_stretch(stretch, recording.setup))
}

// **No made-up breath.** Whichever parts of a session arrive, each labeled breath is one that the
// player took, whole, at the time that's given.
pub proof fn no_breath_is_made_up(taken: [Pressure], setup: Setup, length: Position?, runs: [Run]) {
  require length is none or length == taken.size
  require every run in runs {
    run.first + run.chunk.samples.size <= taken.size
      and run.chunk.samples == taken[run.first..run.first + run.chunk.samples.size]
  }

  claim if label(Recording(setup, length, runs)) returns labeled {
    every it in labeled {
      it.at_ms % setup.period_ms == 0
        and breaths.is_whole_at(taken, it.at_ms / setup.period_ms, it.breath)
    }
  }
}

// What happened in and around one breath.
data Clues {
  fired: Force?,
  fired_at: Int?,
  is_deliberate: Bool,
  prompted: Force? = none,
  undone_at: Int? = none,
}

// A breath is `unclear` if all its evidence arrived and settles nothing, and `unknown` if a gap may
// hide some.
type Finding = labeled(Label) | unclear | unknown

// The next deliberate breath, which may be another try at the same thing.
data Next { index: Size, finding: Finding }

// Whether this is one of the stretch's breaths, and no gap touches it.
spec fn is_inside(it: Labeled, stretch: Stretch, period_ms: Int) -> Bool {
  stretch.breaths.has(it.breath)
    and it.at_ms == (stretch.first + it.breath.start) * period_ms
    and (stretch.first == 0 or it.breath.start > stretch.known_from)
    and (stretch.ends_session or it.breath.start + it.breath.samples.size < stretch.length)
}

fn label_stretch(stretch: Stretch, setup: Setup) -> List<Labeled> {
  claim every it in result { is_inside(it, stretch, setup.period_ms) }
  claim every it in result {
    if it.is_misread(setup.settings) { it.is_counted() }
  }

  var clues = stretch.breaths.map(breath => first_clues(breath, setup.settings))
  add_prompts(edit clues, stretch, setup.period_ms)
  add_undos(edit clues, stretch, setup.period_ms)

  // This goes backward, because a failed try takes its meaning from the one that worked.
  var labeled = List<Labeled>(), next: Next? = none
  for index, breath in reverse stretch.breaths {
    finding: Finding = if is_clear_of_gaps(breath, stretch) {
      decide(clues[index], retry_of(breath, clues[index], next, stretch))
    } else {
      :unknown
    }

    // A breath that a gap cut short may have gone on to be deliberate.
    is_cut_short = breath.end() == stretch.length and not stretch.ends_session
    if clues[index].is_deliberate or is_cut_short { next = Next { index, finding } }
    if finding is :labeled(known) {
      at_ms = (stretch.first + breath.start) * setup.period_ms
      labeled.push(Labeled { breath, at_ms, label: known })
    }
  }

  labeled.reverse()
  labeled
}

fn first_clues(breath: Breath, settings: Settings) -> Clues {
  triggers = settings.triggers(breath.direction)
  reading = breath.read(triggers)
  Clues {
    fired: reading?.force,
    fired_at: reading.map(it => breath.start + it.offset),
    is_deliberate: 2 * breath.peak() >= triggers.soft.threshold,
  }
}

// A prompt is answered by the first deliberate breath in its direction, unless another prompt comes
// first.
fn add_prompts(edit clues: [Clues], stretch: Stretch, period_ms: Int) {
  var open: (Int, Command)? = none, marks_seen = 0
  for index, breath in stretch.breaths {
    while stretch.marks.get(marks_seen) is some(mark) and mark.at <= breath.start {
      if mark.event is :prompt(command) { open = (mark.at, command) }
      marks_seen += 1
    }

    (at, asked) = open else continue
    is_in_time = (breath.start - at) * period_ms <= answer_window_ms
    if is_in_time and breath.direction == asked.direction and clues[index].is_deliberate {
      clues[index].prompted = asked.force
      open = none
    }
  }
}

// An undo is about the last command before it. Repeating it adds nothing.
fn add_undos(edit clues: [Clues], stretch: Stretch, period_ms: Int) {
  var last_fired: Int? = none, breaths_seen = 0
  for mark in stretch.marks {
    if mark.event is not :undo { continue }
    while stretch.breaths.get(breaths_seen) is some(breath) and breath.start < mark.at {
      if clues[breaths_seen].fired_at is some(at) {
        if at >= mark.at { break }
        last_fired = breaths_seen
      }

      breaths_seen += 1
    }

    index = last_fired else continue
    is_in_time = (mark.at - stretch.breaths[index].end()) * period_ms <= undo_window_ms
    if is_in_time and clues[index].undone_at is none { clues[index].undone_at = mark.at }
  }
}

// A gap could hide the breath's prompt, its undo or the next try.
fn is_clear_of_gaps(breath: Breath, stretch: Stretch) -> Bool {
  ms_before = (breath.start - stretch.known_from) * breath.period_ms
  ms_after = (stretch.length - breath.end()) * breath.period_ms
  (stretch.first == 0 or ms_before > answer_window_ms)
    and (stretch.ends_session or ms_after > undo_window_ms + redo_window_ms)
}

// What was found about the breath's next try, if it has one.
fn retry_of(breath: Breath, clues: Clues, next: Next?, stretch: Stretch) -> Finding? {
  Next { index, finding } = try next
  later = stretch.breaths[index]
  (since, window_ms) = match clues.undone_at {
    some(at) => (max(at, breath.end()), redo_window_ms)
    none => (breath.end(), retry_window_ms)
  }

  is_in_time = (later.start - since) * breath.period_ms <= window_ms
  if not is_in_time or later.direction != breath.direction { return none }

  // The answer to a new prompt says nothing about what came before it.
  if finding is :labeled(Label { evidence: :prompted, .. }) { none } else { finding }
}

fn decide(clues: Clues, retry: Finding?) -> Finding {
  if clues.prompted is some(force) { return labeled_as(:command(force), :prompted) }

  if clues.fired is some(fired) {
    if clues.undone_at is none { return labeled_as(:command(fired), :kept) }
    return match retry {
      some(:labeled(Label { intent: :command(force), .. })) if force != fired => {
        labeled_as(:command(force), :corrected)
      }
      some(:labeled(_) | :unclear) | none => labeled_as(:unwanted(fired), :undone)
      some(:unknown) => :unknown
    }
  }

  if not clues.is_deliberate { return labeled_as(:nothing, :stray) }
  match retry {
    some(:labeled(next)) => match next.intent {
      :command(force) => labeled_as(:command(force), :retried)
      :unwanted(_) => :unclear
      :nothing => labeled_as(:nothing, :stray)
    }
    some(:unclear) => :unclear
    some(:unknown) => :unknown
    none => labeled_as(:nothing, :stray)
  }
}

fn labeled_as(intent: Intent, evidence: Evidence) -> Finding {
  :labeled(Label { intent, evidence })
}
