// Puts a session's chunks back together, cuts out its breaths, and checks that replaying them gives
// the commands that the controller reported.
import ./breaths { Breath, Firing }
import ./packets { Chunk, Event, Mark, Position, Setup }
import ./tuning { Command, Pressure }

// Samples that arrived with no gap among them.
pub data Run { first: Position, chunk: Chunk }

// A chunk's samples and its events, each with its position in the session.
pub spec fn placed_samples(first: Int, chunk: Chunk) -> [(Int, Pressure)] {
  range_list(0, chunk.samples.size).map(i => (first + i, chunk.samples[i]))
}

pub spec fn placed_events(first: Int, chunk: Chunk) -> [(Int, Event)] {
  chunk.marks.map(mark => (first + mark.at, mark.event))
}

pub spec fn samples_of(runs: [Run]) -> [(Int, Pressure)] {
  runs.flat_map(run => placed_samples(run.first, run.chunk))
}

pub spec fn events_of(runs: [Run]) -> [(Int, Event)] {
  runs.flat_map(run => placed_events(run.first, run.chunk))
}

// Whether no run carries on from the one before it.
pub spec fn are_apart(runs: [Run]) -> Bool {
  every i in 1..runs.size {
    runs[i - 1].first + runs[i - 1].chunk.samples.size != runs[i].first
  }
}

// Adds a chunk that comes after all the runs so far.
pub fn add_chunk(edit runs: List<Run>, first: Position, take chunk: Chunk) {
  claim samples_of(runs) == samples_of(old runs) + placed_samples(first, old chunk)
  claim events_of(runs) == events_of(old runs) + placed_events(first, old chunk)
  claim if are_apart(old runs) { are_apart(runs) }

  if runs.last() is some(last) and last.first + last.chunk.samples.size == first {
    edit whole = runs[runs.size - 1].chunk
    offset = whole.samples.size
    whole.marks.append(chunk.marks.map(mark => Mark { ..mark, at: offset + mark.at }))
    whole.samples.extend(chunk.samples)
  } else {
    runs.push(Run { first, chunk })
  }
}

// A run that has been cut into breaths. Its positions count from the run's first sample.
pub data Stretch {
  first: Position,
  length: Size,
  ends_session: Bool,

  // After a gap, a breath may be under way that has already fired. That one is left out, and this
  // is where it ends.
  known_from: Int,
  breaths: List<Breath>,
  marks: List<Mark>,
}

pub data Recording { setup: Setup, stretches: List<Stretch> }

// `length` is the session's, if it has ended.
pub fn Recording.new(setup: Setup, length: Position?, runs: [Run]) -> Recording {
  Recording { setup, stretches: runs.map(run => stretch_of(run, setup, length)) }
}

fn stretch_of(run: Run, setup: Setup, session_length: Position?) -> Stretch {
  claim every it in result.breaths { breaths.is_whole_at(run.chunk.samples, it.start, it) }
  claim result.known_from >= 0

  var found = breaths.cut(run.chunk.samples, setup.period_ms), known_from = 0
  if run.first > 0 and found.first()?.start == 0 { known_from = found.remove(0).end() }

  length = run.chunk.samples.size
  Stretch {
    first: run.first,
    length,
    ends_session: session_length is some(end) and end == run.first + length,
    known_from,
    breaths: found,
    marks: run.chunk.marks,
  }
}

// The commands that the controller says it gave.
fn Stretch.reported(self) -> List<Firing> {
  claim if @known_from == 0 { result.map(it => (it.at, it.command)) == reports_in(@marks) }

  @marks.filter_map(mark => {
    :fired(command) = mark.event else return none
    if mark.at >= @known_from { Firing { at: mark.at, command } } else { none }
  })
}

pub type Verdict = matches(commands: Size) | differs(at_ms: Int)

// The commands that these events report.
pub spec fn reports_in(marks: [Mark]) -> [(Int, Command)] {
  last = marks.last() else return []
  earlier = reports_in(marks[..marks.size - 1])
  if last.event is :fired(command) { earlier + [(Int(last.at), command)] } else { earlier }
}

// **The verdict.** A recording with no gaps matches if, and only if, the commands that were
// reported are those of the controller's rule, in the same order and at the same samples.
pub proof fn verdict_is_right(setup: Setup, length: Position?, whole: Run) {
  require whole.first == 0

  spec samples = whole.chunk.samples
  spec by_rule = breaths.device(samples, samples.size, setup.period_ms, setup.settings).fired
  spec recording = Recording(setup, length, [whole])

  claim if recording.check() returns verdict {
    match verdict {
      :matches(commands) => reports_in(whole.chunk.marks) == by_rule and commands == by_rule.size
      :differs(_) => reports_in(whole.chunk.marks) != by_rule
    }
  }
}

// Replays the session under the settings that it was played with.
pub fn Recording.check(self) -> Verdict {
  claim (result is :matches(_))
    == every it in @stretches { breaths.replay(it.breaths, @setup.settings) == it.reported() }
  claim if result is :matches(commands) { commands == @stretches.sum(it => it.reported().size) }

  var commands = 0
  for stretch in @stretches {
    replayed = breaths.replay(stretch.breaths, @setup.settings)
    if first_difference(replayed, stretch.reported()) is some(at) {
      return :differs((stretch.first + at) * @setup.period_ms)
    }

    commands += replayed.size
  }

  :matches(commands)
}

fn first_difference(replayed: [Firing], reported: [Firing]) -> Int? {
  claim (result is none) == (replayed == reported)

  for i, firing in replayed {
    other = reported.get(i) else return firing.at
    if firing != other { return min(firing.at, other.at) }
  }

  reported.get(replayed.size)?.at
}
