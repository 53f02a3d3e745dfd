// Puts a session's chunks back together, cuts out its breaths, and checks that replaying them gives
// the commands that the controller reported.
import ./breaths { Breath, Firing }
import ./packets { Chunk, Mark, Position, Setup }

// Samples that arrived with no gap among them.
pub data Run { first: Position, chunk: Chunk }

// Adds a chunk that comes after all the runs so far.
pub fn add_chunk(edit runs: List<Run>, first: Position, take chunk: Chunk) {
  if runs.last() is some(last) and last.first + last.chunk.samples.size == first {
    edit whole = runs[runs.size - 1].chunk
    offset = whole.samples.size
    for mark in chunk.marks { whole.marks.push(Mark { ..mark, at: offset + mark.at }) }
    whole.samples.extend(chunk.samples)
  } else {
    runs.push(Run { first, chunk })
  }
}

// A run that has been cut into breaths. Its positions count from the run's first sample.
pub data Stretch {
  first: Position,
  length: Size,
  ends_session: Bool,

  // After a gap, a breath may be under way that has already fired. That one is left out, and this
  // is where it ends.
  known_from: Int,
  breaths: List<Breath>,
  marks: List<Mark>,
}

pub data Recording { setup: Setup, stretches: List<Stretch> }

// `length` is the session's, if it has ended.
pub fn Recording.new(setup: Setup, length: Position?, runs: [Run]) -> Recording {
  Recording { setup, stretches: runs.map(run => stretch_of(run, setup, length)) }
}

fn stretch_of(run: Run, setup: Setup, session_length: Position?) -> Stretch {
  var found = breaths.cut(run.chunk.samples, setup.period_ms), known_from = 0
  if run.first > 0 and found.first()?.start == 0 { known_from = found.remove(0).end() }

  length = run.chunk.samples.size
  Stretch {
    first: run.first,
    length,
    ends_session: session_length is some(end) and end == run.first + length,
    known_from,
    breaths: found,
    marks: run.chunk.marks,
  }
}

// The commands that the controller says it gave.
fn Stretch.reported(self) -> List<Firing> {
  @marks.filter_map(mark => {
    :fired(command) = mark.event else return none
    if mark.at >= @known_from { Firing { at: mark.at, command } } else { none }
  })
}

pub type Verdict = matches(commands: Size) | differs(at_ms: Int)

// Replays the session under the settings that it was played with.
pub fn Recording.check(self) -> Verdict {
  var commands = 0
  for stretch in @stretches {
    replayed = breaths.replay(stretch.breaths, @setup.settings)
    if first_difference(replayed, stretch.reported()) is some(at) {
      return :differs((stretch.first + at) * @setup.period_ms)
    }

    commands += replayed.size
  }

  :matches(commands)
}

fn first_difference(replayed: [Firing], reported: [Firing]) -> Int? {
  claim (result is none) == (replayed == reported)

  for i, firing in replayed {
    other = reported.get(i) else return firing.at
    if firing != other { return min(firing.at, other.at) }
  }

  reported.get(replayed.size)?.at
}
