// The datagrams that a controller sends. README.md has their format.
import ./tuning { Command, PeriodMs, Pressure, Settings }

// These limits are generous: a session can last almost 14 hours at 100 samples a second.
pub const max_session_samples = 5_000_000
pub const max_datagram_size = 8_192
const max_events_per_sample = 3

// The controller numbers its sessions, in any order.
pub type SessionId = Int where it >= 0

// A count of samples from the start of a session.
pub type Position = Int where 0 <= it <= max_session_samples

// What stays the same for a whole session.
pub data Setup { period_ms: PeriodMs, settings: Settings }

pub type Event = prompt(Command) | undo | fired(Command)

// An event, and the sample that it came with, counted from the first in the same run of samples.
pub data Mark { at: Position, event: Event }

// Consecutive samples, and all that happened during them. So an event is only ever lost together
// with its sample, which leaves a gap that can be seen.
pub data Chunk { samples: List<Pressure>, marks: List<Mark> }

pub type Packet =
  | start(SessionId, Setup)
  | data(SessionId, first: Position, Chunk)
  | end(SessionId, length: Position)

// The first words of a datagram, which the reply repeats just as they came, even if the numbers are
// out of range or the rest can't be read.
pub fn header_of(datagram: [u8]) -> Text? {
  text = datagram.utf8_lossy()
  match text.words().list() {
    ["start", id, ..] if is_number(id) => "start {id}"
    ["data", id, first, ..] if is_number(id) and is_number(first) => "data {id} {first}"
    ["end", id, ..] if is_number(id) => "end {id}"
    ["ask", id, ..] if is_number(id) => "ask {id}"
    else => none
  }
}

fn is_number(word: Str) -> Bool { word.bytes.all(byte => byte.is_digit()) }

pub fn parse_session_id(word: Str) -> SessionId? { SessionId.of(try word.parse_digits(10)) }

fn parse_position(word: Str) -> Position? { Position.of(try word.parse_digits(10)) }

pub fn parse(words: [Str]) -> Packet? {
  match words {
    ["start", id, ..] => :start(try parse_session_id(id), try parse_setup(words[2..]))
    ["data", id, position, ..] => {
      first = try parse_position(position)
      chunk = try parse_chunk(words[3..])
      if first + chunk.samples.size > max_session_samples { return none }
      :data(try parse_session_id(id), first, chunk)
    }
    ["end", id, length] => :end(try parse_session_id(id), try parse_position(length))
    else => none
  }
}

// An `ask` isn't a Packet, since it has nothing to save.
pub fn parse_ask(words: [Str]) -> SessionId? {
  ["ask", id] = words else return none
  parse_session_id(id)
}

fn parse_setup(words: [Str]) -> Setup? {
  period_ms = try PeriodMs.of(try (try words.first()).parse_digits(10))
  Setup { period_ms, settings: try tuning.parse_settings(words[1..]) }
}

// Reads at least one sample. Each may be followed by its events.
pub fn parse_chunk(words: [Str]) -> Chunk? {
  var samples = List<Pressure>(), marks = List<Mark>(), events_on_sample = 0
  for word in words {
    if word.to_int() is some(number) {
      samples.push(try i16.of(number))
      events_on_sample = 0
    } else {
      events_on_sample += 1
      if events_on_sample > max_events_per_sample { return none }
      marks.push(Mark { at: try Position.of(samples.size - 1), event: try parse_event(word) })
    }
  }

  if samples.is_empty() { none } else { Chunk { samples, marks } }
}

fn parse_event(word: Str) -> Event? {
  match word.cut(':') {
    ("undo", none) => :undo
    ("prompt", some(name)) => :prompt(try tuning.parse_command(name))
    ("fired", some(name)) => :fired(try tuning.parse_command(name))
    else => none
  }
}
