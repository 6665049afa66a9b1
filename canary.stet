// Compares a candidate's failure rate with a baseline's, and says whether to promote, roll back or
// wait. It may be asked after every outcome, and the chance of a false verdict stays bounded.

pub module

must not panic

import ./stats/sequence

part errors, tally, evidence
part panel, panel/settings, panel/reports, panel/drops, panel/findings, panel/limits

pub type Side = candidate | baseline

// Outcomes that were seen on one side. A single failure is `Counts { failures: 1 }`.
pub data Counts { successes: Int = 0, failures: Int = 0 }

// The numbers from `low` to `high`, with both ends included.
pub type Range = sequence.Range

// Ranges for the two true failure rates, and for the candidate's less the baseline's. The chance
// that any of them ever misses its true value is at most the judge's error probability.
pub data Evidence { candidate: Range, baseline: Range, difference: Range }

pub type Verdict = promote | roll_back | wait

// The settings can't be changed, since choosing them to suit the outcomes would void the bound.
pub type Judge {
  pub readonly tolerance: F64,
  pub readonly error_probability: F64,
  pub readonly candidate: Counts,
  pub readonly baseline: Counts,
  pub readonly candidate_open: Int = 0,
  pub readonly baseline_open: Int = 0,
}
  claim -1.0 < @tolerance < 1.0 and 0.0 < @error_probability < 1.0
  claim is_countable(@candidate, @candidate_open) and is_countable(@baseline, @baseline_open)

// The tolerance is the increase in failure rate that's acceptable: 0.01 lets 2% rise to 3%. A
// negative one asks for an improvement. The error probability bounds the chance that this judge
// ever gives a false verdict.
pub fn Judge.new(tolerance: F64, error_probability: F64) -> Judge fails SettingError {
  claim succeeds == (-1.0 < tolerance < 1.0 and 0.0 < error_probability < 1.0)
  claim if succeeds {
    result.tolerance == tolerance
      and result.error_probability == error_probability
      and result.candidate == Counts {}
      and result.baseline == Counts {}
      and result.candidate_open == 0
      and result.baseline_open == 0
  }

  // No difference is beyond 1, so a tolerance of 5 that was meant as 5% would promote anything.
  if not (-1.0 < tolerance < 1.0) { fail :bad_tolerance }
  if not (0.0 < error_probability < 1.0) { fail :bad_error_probability }
  Judge { tolerance, error_probability, candidate: Counts {}, baseline: Counts {} }
}

// Returns all that has been recorded for one side.
pub fn Judge.totals(self, side: Side) -> Counts {
  claim result == if side == :candidate { @candidate } else { @baseline }

  match side {
    :candidate => @candidate
    :baseline => @baseline
  }
}

// Adds outcomes that haven't been recorded before, so don't pass it a running total. It leaves the
// number of open requests as it was.
pub fn Judge.record(edit self, side: Side, batch: Counts) fails CountError {
  spec before = (old self).totals(side)
  spec successes = before.successes + batch.successes
  spec failures = before.failures + batch.failures
  spec requests = successes + failures + (old self).open_requests(side)

  claim fails == (batch.successes < 0 or batch.failures < 0 or requests > Int.max_value())
  claim if fails { identical(self, old self) }
  claim if succeeds {
    @totals(side).successes == successes and @totals(side).failures == failures
  }

  claim every other: Side { other == side or @totals(other) == (old self).totals(other) }
  claim identical(self, Judge { ..old self, candidate: @candidate, baseline: @baseline })

  if batch.has_negative() { fail :negative_count }
  match side {
    :candidate => @candidate = @tally(side).plus(batch)?.totals else fail :too_many_outcomes
    :baseline => @baseline = @tally(side).plus(batch)?.totals else fail :too_many_outcomes
  }
}

// Returns the number of open requests that was last given for one side, or 0 if none has been.
pub fn Judge.open_requests(self, side: Side) -> Int {
  claim result == if side == :candidate { @candidate_open } else { @baseline_open }

  match side {
    :candidate => @candidate_open
    :baseline => @baseline_open
  }
}

// Says how many of one side's requests have started and not yet ended, in place of the last figure.
// Give the outcomes and the figure from the same moment, in either order, and then ask.
pub fn Judge.set_open_requests(edit self, side: Side, open: Int) fails OpenError {
  spec seen = (old self).totals(side)

  claim fails == (open < 0 or seen.successes + seen.failures + open > Int.max_value())
  claim if fails { identical(self, old self) }
  claim if succeeds { @open_requests(side) == open }
  claim every other: Side {
    other == side or @open_requests(other) == (old self).open_requests(other)
  }

  claim identical(self, Judge {
    ..old self,
    candidate_open: @candidate_open,
    baseline_open: @baseline_open,
  })

  tally = @tally(side).with_open(open)
  match side {
    :candidate => @candidate_open = tally.open
    :baseline => @baseline_open = tally.open
  }
}

// A judge can't store its sides as tallies, since users read their totals and figures as its
// fields.
fn Judge.tally(self, side: Side) -> Tally {
  Tally { totals: @totals(side), open: @open_requests(side) }
}

// Returns what the outcomes so far say about the true rates, however the open requests end.
pub fn Judge.evidence(self) -> Evidence {
  claim 0.0 <= result.candidate.low <= result.candidate.high <= 1.0
  claim 0.0 <= result.baseline.low <= result.baseline.high <= 1.0
  claim -1.0 <= result.difference.low <= result.difference.high <= 1.0
  claim result.candidate == range_at_half(@error_probability, @candidate, @candidate_open)
  claim result.baseline == range_at_half(@error_probability, @baseline, @baseline_open)
  claim just_spans(result.difference, result.candidate, result.baseline)

  evidence_from(@tally(:candidate), @tally(:baseline), log_threshold_at(@error_probability))
}

// The range that misses a side's true rate with at most half of this probability.
spec fn range_at_half(probability: F64, seen: Counts, open: Int) -> Range {
  require is_countable(seen, open)

  sequence.plausible_rates_while_open(
    seen.successes,
    seen.failures,
    open,
    2.0.ln() - probability.ln(),
  )
}

// Returns the verdict on the outcomes so far. Act on the first that isn't `wait`: the judge doesn't
// remember its verdicts, so more outcomes may take one back.
pub fn Judge.verdict(self) -> Verdict {
  claim (result == :promote) == (@evidence().difference.high < @tolerance)
  claim (result == :roll_back) == (@evidence().difference.low > @tolerance)

  // The comparisons are strict, since either verdict is false of a difference at the tolerance.
  difference = @evidence().difference
  if difference.high < @tolerance { return :promote }
  if difference.low > @tolerance { return :roll_back }
  :wait
}
