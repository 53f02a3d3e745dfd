// How the player's strength changes during a session. A command's strength is the median peak of
// the breaths that were meant as it, so those that fell short count too.
import ./labels { Labeled, Misreads }
import ./tuning { Command, Settings }

const max_parts = 6
const min_breaths_for_trend = 3

// `peaks` has an item for each of `tuning.commands`.
pub data Part { from_ms: Int, peaks: List<Int?>, counted: Size, misreads: Size }

// A command's strength in the first and the last third of the session.
pub data Trend { early: Int, late: Int }

// In each of these functions, the breaths are those of one session, in order.
pub fn parts(labeled: [Labeled], settings: Settings) -> List<Part> {
  (start_ms, span_ms) = span(labeled) else return []
  part_ms = span_ms.ceil_div(max_parts).round_up(1000)
  List.filled_by(span_ms.ceil_div(part_ms), index => {
    from_ms = start_ms + index * part_ms
    inside = between(labeled, from_ms, from_ms + part_ms)
    Misreads { wrong, counted } = labels.misreads_as_played(inside, settings)
    Part {
      from_ms,
      peaks: tuning.commands.map(command => median(peaks(inside, command))),
      counted,
      misreads: wrong.size,
    }
  })
}

pub fn trend(labeled: [Labeled], command: Command) -> Trend? {
  early = peaks(first_third(labeled), command)
  late = peaks(last_third(labeled), command)
  if min(early.size, late.size) < min_breaths_for_trend { return none }
  Trend { early: try median(early), late: try median(late) }
}

fn first_third(labeled: [Labeled]) -> [Labeled] {
  (start_ms, span_ms) = span(labeled) else return []
  between(labeled, start_ms, start_ms + span_ms / 3)
}

pub fn last_third(labeled: [Labeled]) -> [Labeled] {
  (start_ms, span_ms) = span(labeled) else return []
  between(labeled, start_ms + span_ms - span_ms / 3, start_ms + span_ms)
}

// The start and the length of the play, which has every counted breath. A controller that's left on
// after it doesn't add to it.
fn span(labeled: [Labeled]) -> (Int, Int)? {
  first = try labeled.first_where(it => it.is_counted())
  last = try labeled.last_where(it => it.is_counted())
  (first.at_ms, last.at_ms + 1 - first.at_ms)
}

fn between(labeled: [Labeled], from_ms: Int, to_ms: Int) -> [Labeled] {
  from = labeled.partition_point(it => it.at_ms < from_ms)
  labeled[from..labeled.partition_point(it => it.at_ms < to_ms)]
}

fn peaks(labeled: [Labeled], command: Command) -> List<Int> {
  labeled.filter_map(it => if it.is_meant_as(command) { it.breath.peak() } else { none })
}

fn median(values: [Int]) -> Int? {
  if values.is_empty() { return none }
  sorted = values.sorted()
  (sorted[(sorted.size - 1) / 2] + sorted[sorted.size / 2]) / 2
}

expect median([]) is none and median([9, 1, 4]) == 4 and median([9, 1, 4, 6]) == 5
