import random
import ./fixtures { usual }
import ./games { Span }
import ./model { Game }
import ./state
import ./tuning { Command, Direction, Force, PeriodMs }

// Each part is a datagram's first position and its words.
fn verdict(parts: [(Position, Str)]) -> Verdict {
  var runs = List<Run>()
  for (first, text) in parts {
    add_chunk(edit runs, first, packets.parse_chunk(text.words().list()) else panic("a bad chunk"))
  }

  Recording(Setup { period_ms: 10, settings: usual }, none, runs).check()
}

expect verdict([]) == :matches(0)

test "a breath may be split among datagrams" {
  expect verdict([(0, "0 500"), (2, "500"), (3, "500 fired:soft-puff 0")]) == :matches(1)
}

test "a command that's missing, extra, different or late is noticed" {
  expect verdict([(0, "0 500 500 500 0")]) == :differs(30)
  expect verdict([(0, "0 500 500 500 fired:soft-puff 0 fired:soft-puff")]) == :differs(40)
  expect verdict([(0, "0 500 500 500 fired:hard-puff 0")]) == :differs(30)
  expect verdict([(0, "0 500 500 500 500 fired:soft-puff")]) == :differs(30)
}

test "the two sides of a gap aren't joined into one breath" {
  expect verdict([(0, "0 500 500"), (9, "500 500 0")]) == :matches(0)
}

test "a breath that's under way after a gap isn't judged, but the next one is" {
  expect verdict([(9, "500 fired:soft-puff 500 500 0 500 500 500 fired:soft-puff")]) == :matches(1)
  expect verdict([(9, "500 500 500 -300 -300 -300")]) == :differs(140)
  expect verdict([(0, "500 500 500 0")]) == :differs(20)
}

// ## Drawn sessions

// Sends these parts of a game as datagrams, in any order and some of them twice.
fn deliver(edit rng: random.Rng, game: Game, spans: [Span]) -> List<Run> {
  var sent = games.datagrams(edit rng, 7, game, spans, 1 + rng.below(400))
  sent.append(sent.filter(_ => rng.chance(0.2)))
  rng.shuffle(edit sent)

  var saved = state.empty()
  saved.record(:start(7, game.setup), Moment.epoch())
  for datagram in sent {
    packet = packets.parse(datagram.words().list()) else panic("a bad datagram")
    saved.record(packet, Moment.epoch())
  }

  saved.runs(7)
}

test "however a session is split and sent, each sample and event is put back in its place" (
  seed: u32,
  period_ms: PeriodMs,
) {
  var rng = random.new(seed)
  game = games.draw(edit rng, games.draw_setup(edit rng, period_ms), 40)
  arrived = games.draw_arrivals(edit rng, game)
  runs = deliver(edit rng, game, arrived)
  expect runs == arrived.map(span => games.run(game, span))

  // Nor do the gaps make a sound controller look faulty.
  blows = game.blows()
  judged = blows.count(blow => {
    (at, _) = blow.fires(game.setup.settings) else return false
    arrived.any(span => (span.from == 0 or span.from < blow.start) and at < span.to)
  })

  expect Recording(game.setup, none, runs).check() == :matches(judged)
}

type Fault = unreported | twice | other_force | other_direction | early | late | made_up

test "one wrong report among many right ones is noticed, and its time is given" (
  seed: u32,
  period_ms: PeriodMs,
  fault: Fault,
) {
  var rng = random.new(seed)
  var game = games.draw(edit rng, games.draw_setup(edit rng, period_ms), 40)
  game.samples.push(0)  // This leaves room for a late report.
  reports = game.marks.filter(mark => mark.event is :fired(_) and mark.at > 0)
  right = rng.choice(reports) else return
  :fired(command) = right.event else return

  force: Force = if command.force is :soft { :hard } else { :soft }
  direction: Direction = if command.direction is :sip { :puff } else { :sip }
  wrong: List<Mark> = match fault {
    :unreported => []
    :twice => [right, right]
    :other_force => [Mark { ..right, event: :fired(Command { ..command, force }) }]
    :other_direction => [Mark { ..right, event: :fired(Command { ..command, direction }) }]
    :early => [Mark { ..right, at: right.at - 1 }]
    :late => [Mark { ..right, at: right.at + 1 }]
    :made_up => [right, Mark { ..right, at: game.samples.size - 1 }]
  }

  // Other events that are close by are left out, since a sample can only have three.
  game.marks.retain(mark => mark.event is :fired(_) or (mark.at - right.at).abs() > 1)
  game.marks.retain(mark => mark != right)
  game.marks.append(wrong)
  game.marks.sort_by(mark => mark.at)
  at = match fault {
    :early => right.at - 1
    :made_up => game.samples.size - 1
    else => Int(right.at)
  }

  runs = deliver(edit rng, game, [Span { from: 0, to: game.samples.size }])
  expect Recording(game.setup, Position(game.samples.size), runs).check()
    == :differs(at * period_ms)
}
