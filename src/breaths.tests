import ./fixtures { hard_puff, hard_sip, soft_puff, soft_sip, usual }

// At 10 ms, the usual settings need three samples for a soft command and two for a hard one.
fn fired(samples: [Pressure]) -> List<(Int, Command)> {
  replay(cut(samples, 10), usual).map(firing => (firing.at, firing.command))
}

test "a breath ends at rest, at a change of direction, or with the samples" {
  breaths = cut([49, 50, 700, -50, -32768, -49, 0, 60], 10)
  expect breaths.map(breath => (Int(breath.start), breath.end(), breath.direction, breath.peak()))
    == [(1, 3, :puff, 700), (3, 5, :sip, 32_768), (7, 8, :puff, 60)]
  expect cut([], 10).is_empty()
}

test "a command needs its threshold for the whole of its hold time" {
  expect fired([400, 400, 400]) == [(2, soft_puff)]
  expect fired([0, -900, -900]) == [(2, hard_sip)]
  expect fired([400, 400, 399, 400, 400]).is_empty()
}

test "a hard puff that rises too slowly is read as a soft one" {
  expect fired([500, 900, 1200, 1500]) == [(3, hard_puff)]
  expect fired([500, 800, 1100, 1500, 1500]) == [(2, soft_puff)]
}

test "time in the hard band doesn't count toward a soft command" {
  expect fired([500, 500, 1200, 500, 500]).is_empty()
}

test "a breath gives one command, until the pressure rests or changes direction" {
  expect fired([1200, 1200, 50, 1200, 1200]) == [(1, hard_puff)]
  expect fired([1200, 1200, 49, 1200, 1200]) == [(1, hard_puff), (4, hard_puff)]
  expect fired([1200, 1200, -300, -300, -300]) == [(1, hard_puff), (4, soft_sip)]
}
