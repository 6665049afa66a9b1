// Helpers that several files of tests share.

import canary { Counts, Entry, Judge, Range, Side }
import random

// A side's successes, failures and open requests.
pub type Requests = (Int, Int, Int)

pub fn judge_with(
  candidate: Requests,
  baseline: Requests,
  tolerance: F64 = 0.01,
  probability: F64 = 0.05,
) -> Judge {
  var judge = Judge(tolerance, probability)
  for (side, (successes, failures, open)) in [
    (Side.candidate, candidate),
    (Side.baseline, baseline),
  ] {
    judge.record(side, Counts { successes, failures })
    judge.set_open_requests(side, open)
  }

  judge
}

pub fn entry(metric: Str, side: Side, successes: Int, failures: Int, open: Int) -> Entry {
  Entry { metric, side, batch: Counts { successes, failures }, open }
}

pub fn report_on(metric: Str, candidate: Requests, baseline: Requests) -> List<Entry> {
  [
    entry(metric, :candidate, candidate.0, candidate.1, candidate.2),
    entry(metric, :baseline, baseline.0, baseline.1, baseline.2),
  ]
}

pub fn rounded(range: Range) -> Text { "{range.low.to_fixed(6)} to {range.high.to_fixed(6)}" }

// Returns a side as it is once its open requests have ended, so many of them as failures.
pub fn ended(side: Requests, late_failures: Int) -> Requests {
  (successes, failures, open) = side
  (successes + open - late_failures, failures + late_failures, 0)
}

// Counts of every length are equally likely.
pub fn random_count(edit rng: random.Rng) -> Int { rng.below(1 << rng.below(62)) }

pub fn random_side(edit rng: random.Rng, chance_of_none_open: F64 = 0.0) -> Requests {
  (successes, failures) = (random_count(edit rng), random_count(edit rng))
  (successes, failures, if rng.chance(chance_of_none_open) { 0 } else { random_count(edit rng) })
}

// An ending that's nearly all one way is the likeliest to escape a range.
pub fn random_ending(edit rng: random.Rng, side: Requests) -> Requests {
  (_, _, open) = side
  few = min(random_count(edit rng), open)
  ended(side, if rng.chance(0.5) { few } else { open - few })
}
