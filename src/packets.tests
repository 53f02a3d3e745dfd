import ./fixtures { hard_sip, soft_puff, usual, usual_words }

fn read(text: Str) -> Packet? { parse(text.words().list()) }

expect read("start 7 10 {usual_words}") == :start(7, Setup { period_ms: 10, settings: usual })
expect read("end 7 5000000\n") == :end(7, 5_000_000)
expect read("data 7 4999999 -32768") is not none

test "an event belongs to the sample before it" {
  chunk = Chunk {
    samples: [0, -12, 450],
    marks: [
      Mark { at: 0, event: :prompt(hard_sip) },
      Mark { at: 2, event: :fired(soft_puff) },
      Mark { at: 2, event: :undo },
    ],
  }

  expect read("data 7 40 0 prompt:hard-sip -12 450 fired:soft-puff undo") == :data(7, 40, chunk)
}

test "a datagram with any fault is refused whole" {
  text = each(
    "start 7",
    "start 7 0 {usual_words}",
    "start 7 101 {usual_words}",
    "start 7 10 soft-sip=300/30",
    "start -7 10 {usual_words}",
    "data 7 0",
    "data 7 0 undo 5",
    "data 7 0 5 32768",
    "data 7 0 5 fired:puff",
    "data 7 0 5 undo undo undo undo",
    "data 7 4999999 1 2",
    "data 99999999999999999999 0 1",
    "end 7",
    "end 7 5000001",
    "end 7 5 5",
    "ok end 7",
  )
  expect read(text) is none
}

test "any words can be read without a panic" (verb: Bool, words: List<Text>) {
  _ = read("{if verb { "start" } else { "data" }} 7 10 {words.join(" ")}")
}
