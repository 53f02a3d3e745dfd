import ./fixtures { example, usual, usual_with }

test "each gain and each cost of lighter settings is counted" {
  weak = example(:puff, :command(:hard), [1000; 8])
  history = History {
    labeled: [
      weak,
      weak,
      weak,
      example(:puff, :command(:soft), [1000; 8]),
      example(:puff, :command(:soft), [500; 8]),
      example(:puff, :command(:hard), [1500; 8]),
      example(:puff, :nothing, [300; 8]),
    ],
    late: [weak],
  }

  lighter = usual_with("soft-puff=300/70 hard-puff=900/20")
  expect measure(history, lighter, usual) == Tradeoffs {
    average_pressure: 700,
    misreads: 2,
    late_misreads: 0,
    accidental: 1,
    fixed: 3,
    broken: 2,
    added_delay_ms: 20,
  }

  expect measure(history, usual, usual).late_misreads == 1
  expect measure(History {}, lighter, usual).average_pressure is none
}
