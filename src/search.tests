import ./fixtures { example, hard_puff, no_pins, random_examples, soft_puff, usual }
import ./tuning { Settings }

test "each candidate's count is what a plain replay gives" {
  labeled = random_examples(each(0..3), 240)
  puffs = labeled.filter(it => it.breath.direction is :puff)
  found = candidates(labeled, :puff, usual.puff, each(450, 2000), no_pins)
  expect found.size > 1000
  for candidate in found {
    settings = Settings { ..usual, puff: candidate.triggers }
    expect candidate.misreads == puffs.count(it => it.is_misread(settings))
  }
}

test "the frontier matches or beats every candidate, and has nothing that's beaten" {
  labeled = random_examples(each(0..3), 240)
  best = frontier(labeled, :sip, usual.sip, 1000, no_pins)
  for other in candidates(labeled, :sip, usual.sip, 1000, no_pins) {
    expect best.any(it => it.effort <= other.effort and it.misreads <= other.misreads)
  }

  for i in 1..best.size {
    expect best[i - 1].effort < best[i].effort and best[i - 1].misreads > best[i].misreads
  }
}

fn soft_puffs(count: Size) -> List<Labeled> {
  List.filled(count, example(:puff, :command(:soft), [500; 8]))
}

test "a command with few examples keeps its trigger, as far as the limit allows" {
  current = usual.puff
  for (limit, soft) in [(600, 400), (599, 399), (400, 266), (77, 51), (76, 50), (74, 50)] {
    expect choices(soft_puffs(9), soft_puff, current, limit, no_pins)
      == Choices { thresholds: [soft], holds: [30], uses: 9 }
  }

  narrow = Triggers { ..current, hard: Trigger { ..current.hard, threshold: 500 } }
  expect choices([], soft_puff, narrow, 500, no_pins).thresholds == [400]
  expect choices([], soft_puff, narrow, 451, no_pins).thresholds == [360]
  expect choices([], hard_puff, current, 1201, no_pins).thresholds == [1200]
  expect choices([], hard_puff, current, 1199, no_pins).thresholds == [1199]

  wide = choices(soft_puffs(10), soft_puff, current, 2000, no_pins)
  expect wide.thresholds == List.filled_by(15, i => Threshold(200 + 20 * i))
  expect wide.holds == [10, 20, 30, 40, 50]
}

test "only a seldom-used soft command holds the hard threshold back" {
  current = Triggers { ..usual.puff, hard: Trigger { threshold: 1000, hold_ms: 20 } }
  (soft_count, lowest_hard) = each((9, 600), (10, 500))
  labeled = soft_puffs(soft_count) + List.filled(10, example(:puff, :command(:hard), [1500; 8]))
  over_soft = candidates(labeled, :puff, current, 2000, no_pins)
    .filter(it => it.triggers.soft == current.soft)
  expect over_soft.map(it => it.triggers.hard.threshold).min() == lowest_hard
}

test "nothing is changed for no gain" {
  expect frontier(soft_puffs(10), :puff, usual.puff, 1000, no_pins).map(it => it.triggers) == [
    Triggers {
      soft: Trigger { threshold: 200, hold_ms: 30 },
      hard: Trigger { threshold: 1000, hold_ms: 20 },
    },
  ]
}

// A direction with no candidate would cost him the advice for the other direction too.
test "any limit with room for two thresholds leaves something to try" (drawn: Triggers) {
  lowest = Triggers { ..drawn, soft: Trigger { ..drawn.soft, threshold: 50 } }
  examples = List.filled(each(0, 10), example(:puff, :command(:soft), [500]))
    + List.filled(each(0, 10), example(:puff, :command(:hard), [1500]))
  for current in [drawn, lowest] {
    for near in [Int(current.soft.threshold), current.hard.threshold, 52, 75] {
      for limit in max(near - 1, 51)..=min(near + 1, 30_000) {
        expect not frontier(examples, :puff, current, limit, no_pins).is_empty()
      }
    }
  }
}

test "the lowest limit leaves no room for two thresholds" {
  expect frontier(soft_puffs(10), :puff, usual.puff, 50, no_pins).is_empty()
}

test "a pinned command has only its own trigger to try, and none if that's over the limit" {
  count = each(9, 10)
  pins = Set.of([soft_puff])
  expect choices(soft_puffs(count), soft_puff, usual.puff, each(400, 2000), pins)
    == Choices { thresholds: [400], holds: [30], uses: count }
  expect choices(soft_puffs(count), soft_puff, usual.puff, 399, pins).thresholds.is_empty()
}

test "a pinned soft command that's seldom used gives up its room only at the floor" {
  pins = Set.of([soft_puff])
  for (soft, count, limit, hard) in [
    (400, 9, 600, [600]),
    (400, 9, 599, []),
    (400, 10, 599, [599]),
    (400, 10, 401, [401]),
    (400, 10, 400, []),
    (51, 9, 60, []),
    (50, 9, 60, [60]),
  ] {
    current = Triggers { ..usual.puff, soft: Trigger { threshold: soft, hold_ms: 30 } }
    found = candidates(soft_puffs(count), :puff, current, limit, pins)
    expect found.map(it => Int(it.triggers.hard.threshold)) == hard
  }
}

test "any pins leave something to try, while his current triggers are within the limit" (
  current: Triggers,
  pins: Pins,
) {
  examples =
    soft_puffs(each(0, 10)) + List.filled(each(0, 10), example(:puff, :command(:hard), [1500]))
  for limit in [current.hard.threshold, 30_000] {
    expect not frontier(examples, :puff, current, limit, pins).is_empty()
  }
}
