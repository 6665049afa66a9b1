// One side's requests, and the checks of a batch and a figure, for a judge and a panel alike.

part of canary

// A side's outcomes so far, and its latest figure for open requests.
type Tally { totals: Counts = Counts {}, open: Int = 0 }
  claim is_countable(@totals, @open)

Tally is Equal

spec fn is_countable(counts: Counts, open: Int) -> Bool {
  counts.successes >= 0
    and counts.failures >= 0
    and open >= 0
    and counts.successes + counts.failures + open <= Int.max_value()
}

fn Counts.has_negative(self) -> Bool { @successes < 0 or @failures < 0 }

// Returns how many more outcomes can be counted.
fn Tally.room(self) -> Int { Int.max_value() - @totals.successes - @totals.failures }

// Returns none if the batch doesn't fit. Room is kept for the open requests, since each will be an
// outcome.
fn Tally.plus(self, batch: Counts) -> Tally? {
  proved require not batch.has_negative()

  if batch.successes > @room() - @open - batch.failures { return none }
  totals = Counts {
    successes: @totals.successes + batch.successes,
    failures: @totals.failures + batch.failures,
  }

  Tally { ..self, totals }
}

fn Tally.with_open(self, open: Int) -> Tally fails OpenError {
  if open < 0 { fail :negative_figure }
  if open > @room() { fail :too_many_requests }
  Tally { ..self, open }
}
