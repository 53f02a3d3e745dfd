// The pages that the player reads.
import unicode
import ./packets { SessionId }
import ./recordings { Recording }
import ./state { Session }
import ./tuning { Limit }

pub fn limit(stated: Limit) -> Text {
  "Your comfortable limit is {stated.sip} Pa for sips and {stated.puff} Pa for puffs."
}

pub fn sessions(rows: [(SessionId, Session)]) -> Text {
  var cells: List<List<Text>> = [["Session", "Started (UTC)", "Recorded", "State"]]
  for (id, session) in rows {
    started = "{session.started}"[..16].replace("T", " ")
    recorded = clock(session.received * session.setup.period_ms)
    cells.push(["{id}", started, recorded, completeness(session)])
  }

  table_of(cells, [:left, :left, :right])
}

fn completeness(session: Session) -> Text {
  if session.is_complete() { return "complete" }
  length = session.length else return "not ended"
  "{count(length - session.received, "sample")} missing"
}

// ## One session

pub fn session(id: SessionId, row: Session, recording: Recording) -> Text {
  heading = """
    Session {id}: {clock(row.received * row.setup.period_ms)} recorded, {completeness(row)}.
    Played with {row.setup.settings.words()}
    """
  match recording.check() {
    :differs(at_ms) => "{heading}\n{mismatch(id, at_ms)}"
    :matches(commands) => {
      scope = if row.is_complete() { "" } else { ", in the parts that arrived" }
      "{heading}\nThe replay matches the controller exactly{scope}: {count(commands, "command")}."
    }
  }
}

fn mismatch(id: SessionId, at_ms: Int) -> Text {
  "Session {id} can't be used: its replay differs from the controller at {clock(at_ms)}."
}

// ## Formatting

fn table_of(cells: [List<Text>], alignments: [unicode.Align]) -> Text {
  unicode.format_table(cells, alignments).trim_end()
}

fn count(n: Int, noun: Str) -> Text { n.with_noun(noun, "{noun}s") }

fn clock(ms: Int) -> Text {
  seconds = ms / 1000
  "{seconds / 3600}:{(seconds / 60 % 60).zero_pad(2)}:{(seconds % 60).zero_pad(2)}"
}

expect clock(0) == "0:00:00" and clock(3_725_999) == "1:02:05"
