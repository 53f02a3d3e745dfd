// Pools the labeled breaths of several sessions, and measures what other settings would do to them.
import ./advice
import ./labels { Labeled }
import ./packets { SessionId }
import ./recordings { Recording }
import ./strength
import ./tuning { Settings }

pub data History {
  used: List<SessionId> = [],
  mismatched: List<(SessionId, Int)> = [],  // each with the time at which its replay differs
  labeled: List<Labeled> = [],
  late: List<Labeled> = [],  // those from the last third of each session's play
}

// If a session's replay isn't what the controller did, its other replays can't be trusted either.
pub fn History.add(edit self, id: SessionId, recording: Recording) {
  claim match recording.check() {
    :differs(at_ms) => @mismatched == old @mismatched + [(id, at_ms)]
      and @used == old @used
      and @labeled == old @labeled
      and @late == old @late
    :matches(_) => @mismatched == old @mismatched
      and @used == old @used + [id]
      and @labeled == old @labeled + labels.label(recording)
  }

  if recording.check() is :differs(at_ms) { return @mismatched.push((id, at_ms)) }

  labeled = labels.label(recording)
  @used.push(id)
  @late.extend(strength.last_third(labeled))
  @labeled.append(labeled)
}

pub data Tradeoffs {
  average_pressure: Int?,  // none if no breath was meant as a command
  misreads: Size,
  late_misreads: Size,
  accidental: Size,  // commands from breaths that meant nothing

  // These compare with the current settings.
  fixed: Size,
  broken: Size,
  added_delay_ms: Int?,  // the average, over the commands that both get right
}

pub fn measure(history: History, settings: Settings, current: Settings) -> Tradeoffs {
  labeled = history.labeled
  delays = labeled.filter_map(it => (try delay_ms(it, settings)) - (try delay_ms(it, current)))
  commands = labeled.count(it => it.label.intent is :command(_))
  Tradeoffs {
    average_pressure: average(advice.effort(labeled, settings), commands),
    misreads: advice.misreads(labeled, settings),
    late_misreads: advice.misreads(history.late, settings),
    accidental: labeled.count(it => it.label.intent is :nothing and it.is_misread(settings)),
    fixed: labeled.count(it => it.is_misread(current) and not it.is_misread(settings)),
    broken: labeled.count(it => it.is_misread(settings) and not it.is_misread(current)),
    added_delay_ms: average(delays.sum(), delays.size),
  }
}

// How far into the breath its command comes, if that's the one that was meant.
fn delay_ms(labeled: Labeled, settings: Settings) -> Int? {
  breath = labeled.breath
  reading = try breath.read(settings.triggers(breath.direction))
  if labeled.label.intent != :command(reading.force) { return none }
  reading.offset * breath.period_ms
}

fn average(total: Int, count: Size) -> Int? {
  if count == 0 { none } else { total.mul_div(1, count, :half_even) }
}
