import ./fixtures

pub fn empty() -> State { State {} }

type Small = Int where 0 <= it <= 7

type Step =
  | start(id: Bool)
  | data(id: Bool, first: Small, size: Small, value: Bool)
  | end(id: Bool, length: Small)
  | forget_two_chunks(id: Bool)

fn number(flag: Bool) -> Size {
  if flag { 1 } else { 0 }
}

// Each saved sample's value, by its session and position.
fn contents(state: State) -> Map<(Int, Int), Int> {
  var found = Map<(Int, Int), Int>()
  for id in 0..2 {
    for run in state.runs(id) {
      for offset, sample in run.chunk.samples { found[(id, run.first + offset)] = sample }
    }
  }

  found
}

test "a session holds just what was accepted, and is complete only if nothing is missing" (
  steps: List<Step>,
) {
  setup = Setup { period_ms: 10, settings: fixtures.usual }
  var state = State {}, accepted = Map<(Int, Int), Int>()
  for step in steps {
    packet: Packet = match step {
      :start(id) => :start(number(id), setup)
      :end(id, length) => :end(number(id), length)
      :data(id, first, size, value) => {
        samples = List.filled(1 + size % 3, i16(number(value)))
        :data(number(id), first, Chunk { samples, marks: [] })
      }
      :forget_two_chunks(id) => {
        is_gone = state.forget_part(number(id), 2)
        left = contents(state)
        accepted.retain((key, _) => key.0 != number(id) or (not is_gone and left.has(key)))
        continue
      }
    }

    state.record(packet, Moment.epoch()) catch _ { continue }
    if packet is :data(id, first, chunk) {
      for offset, sample in chunk.samples {
        expect accepted.get_or_insert((id, first + offset), sample) == sample
      }
    }
  }

  expect contents(state) == accepted
  for (id, session) in state.sessions.all().to_list() {
    expect session.received == accepted.count((key, _) => key.0 == id)
    has_all = session.length is some(length) and every at in 0..length { accepted.has((id, at)) }
    expect session.is_complete() == has_all
  }
}
