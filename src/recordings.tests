import ./fixtures { usual }

// Each part is a datagram's first position and its words.
fn verdict(parts: [(Position, Str)]) -> Verdict {
  var runs = List<Run>()
  for (first, text) in parts {
    add_chunk(edit runs, first, packets.parse_chunk(text.words().list()) else panic("a bad chunk"))
  }

  Recording(Setup { period_ms: 10, settings: usual }, none, runs).check()
}

expect verdict([]) == :matches(0)

test "a breath may be split among datagrams" {
  expect verdict([(0, "0 500"), (2, "500"), (3, "500 fired:soft-puff 0")]) == :matches(1)
}

test "a command that's missing, extra, different or late is noticed" {
  expect verdict([(0, "0 500 500 500 0")]) == :differs(30)
  expect verdict([(0, "0 500 500 500 fired:soft-puff 0 fired:soft-puff")]) == :differs(40)
  expect verdict([(0, "0 500 500 500 fired:hard-puff 0")]) == :differs(30)
  expect verdict([(0, "0 500 500 500 500 fired:soft-puff")]) == :differs(30)
}

test "the two sides of a gap aren't joined into one breath" {
  expect verdict([(0, "0 500 500"), (9, "500 500 0")]) == :matches(0)
}

test "a breath that's under way after a gap isn't judged, but the next one is" {
  expect verdict([(9, "500 fired:soft-puff 500 500 0 500 500 500 fired:soft-puff")]) == :matches(1)
  expect verdict([(9, "500 500 500 -300 -300 -300")]) == :differs(140)
  expect verdict([(0, "500 500 500 0")]) == :differs(20)
}
