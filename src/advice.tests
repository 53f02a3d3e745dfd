import ./fixtures { example, no_pins, random_examples, usual, usual_with }
import ./labels { Intent }

const roomy = Limit { sip: 3000, puff: 3000 }

// `count` puffs that each hold one strength for 80 ms.
fn puffs(count: Size, intent: Intent, strength: Int) -> List<Labeled> {
  List.filled(count, example(:puff, intent, [strength; 8]))
}

fn puff_thresholds(labeled: [Labeled], limit: Limit) -> List<(Goal, Int, Int)> {
  suggest(labeled, usual, limit, no_pins).map(it => {
    (it.goal, Int(it.settings.puff.soft.threshold), Int(it.settings.puff.hard.threshold))
  })
}

test "effort counts each meant command's threshold, whatever was fired" {
  labeled = puffs(2, :command(:hard), 500)
    + puffs(3, :nothing, 500)
    + [example(:sip, :command(:soft), [60])]
  expect effort(labeled, usual) == 2 * 1200 + 300
  expect misreads(labeled, usual) == 6
}

test "a tired player is offered a range from the most accurate to the lightest" {
  labeled = puffs(20, :command(:hard), 1500)
    + puffs(4, :command(:hard), 1000)
    + puffs(20, :command(:soft), 500)
    + puffs(2, :command(:soft), 850)
    + puffs(2, :command(:soft), 700)
    + puffs(9, :nothing, 250)
  expect misreads(labeled, usual) == 4
  expect puff_thresholds(labeled, roomy)
    == [(:accurate, 260, 900), (:balanced, 260, 720), (:lightest, 260, 600)]
}

test "when the limit would cost accuracy, nothing is suggested" {
  labeled = puffs(20, :command(:hard), 1500) + puffs(20, :command(:soft), 1000)
  expect puff_thresholds(labeled, Limit { ..roomy, puff: 1001 }) == [(:accurate, 200, 1001)]
  expect puff_thresholds(labeled, Limit { ..roomy, puff: 1000 }).is_empty()
}

test "a sip limit that's just his soft threshold doesn't cost him the advice on puffs" {
  labeled = puffs(20, :command(:soft), 500)
  limit = Limit { ..roomy, sip: each(299, 300, 301) }
  expect puff_thresholds(labeled, limit) == [(:accurate, 200, 1200)]
}

test "nothing is suggested from too few breaths, or if nothing lighter is as accurate" {
  expect suggest(puffs(each(0, 9), :command(:soft), 500), usual, roomy, no_pins).is_empty()
  expect suggest(puffs(20, :command(:soft), 400) + puffs(1, :nothing, 399), usual, roomy, no_pins)
    .is_empty()
}

test "the check rejects settings that break any one promise" {
  labeled = puffs(20, :command(:soft), 500) + puffs(1, :nothing, 300)
  for (word, limit, is_kept) in [
    ("soft-puff=301/30", Limit { sip: 900, puff: 1200 }, true),
    ("soft-puff=301/30", Limit { sip: 899, puff: 1200 }, false),
    ("soft-puff=301/30", Limit { sip: 900, puff: 1199 }, false),
    ("soft-puff=300/30", roomy, false),
    ("soft-puff=400/20", roomy, false),
  ] {
    expect keeps_promises(usual_with(word), labeled, usual, limit) == is_kept
  }
}

test "the search passes the check, whatever the settings and the limit" (
  seed: Int,
  current: Settings,
  limit: Limit,
) {
  labeled = random_examples(seed, 90)
  expect suggest(labeled, current, limit, no_pins).size <= 3
  expect suggest(labeled, usual, limit, no_pins).size <= 3
}
