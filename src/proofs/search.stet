// Why a tally, which tries every pair of hold times at once, counts what a plain replay would.
part of search

spec fn is_rising(holds: [HoldMs]) -> Bool {
  every i in 0..holds.size {
    every j in 0..i { holds[j] <= holds[i] }
  }
}

spec fn are_holds(holds: [HoldMs]) -> Bool { is_rising(holds) and 1 <= holds.size <= 5 }

// Whether the timer is right about a breath's first `count` samples.
spec fn Timer.has_timed(self, breath: Breath, count: Int, bands: Bands, force: Force) -> Bool {
  @met_at.size <= @holds.size and every i in 0..@holds.size {
    @met_at.get(i) == breaths.first_met(breath, count, bands, force, @holds[i])
  }
}

spec fn Tally.is_ready(self) -> Bool {
  are_holds(@soft.holds)
    and are_holds(@hard.holds)
    and @under_all >= 0
    and (every count in @by_pair { count >= 0 })
    and @by_pair.size == @soft.holds.size * @hard.holds.size
}

spec fn Tally.bands(self) -> Bands { Bands { low: @low, high: @high } }

spec fn Tally.has_grid_of(self, other: Tally) -> Bool {
  @bands() == other.bands() and @soft.holds == other.soft.holds and @hard.holds == other.hard.holds
}

// The misreads so far, under the soft hold time at `i` and the hard one at `j`.
spec fn Tally.total(self, i: Int, j: Int) -> Int {
  @under_all + (@by_pair.get(i * @hard.holds.size + j) else 0)
}

spec fn is_wrong(it: Labeled, bands: Bands, soft_ms: Int, hard_ms: Int) -> Bool {
  not it.label.intent.accepts(
    breaths.winner(it.breath, it.breath.samples.size, bands, soft_ms, hard_ms)
  )
}

spec fn wrong_count(
  labeled: [Labeled],
  direction: Direction,
  bands: Bands,
  soft_ms: Int,
  hard_ms: Int,
) -> Int {
  labeled.count(it => it.breath.direction == direction and is_wrong(it, bands, soft_ms, hard_ms))
}

proof fn wrong_is_misread(labeled: [Labeled], direction: Direction, triggers: Triggers) {
  spec bands = Bands { low: triggers.soft.threshold, high: triggers.hard.threshold }

  claim wrong_count(labeled, direction, bands, triggers.soft.hold_ms, triggers.hard.hold_ms)
    == misreads_of(labeled, direction, triggers)

  if labeled.last() is some(last) {
    wrong_is_misread(labeled[..labeled.size - 1], direction, triggers)
    breaths.winner_fires(last.breath, triggers)
  }
}
