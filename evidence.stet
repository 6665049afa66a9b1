// Turns two sides' requests and an error probability into ranges, for a judge and a panel alike.

part of canary

// A verdict can be false only if one of the two ranges has missed, so each gets half of the error
// probability. This is ln(2 / probability), in a form that can't overflow.
fn log_threshold_at(probability: F64) -> F64 { 2.0.ln() - probability.ln() }

// Returns a judge's threshold at an equal share of the probability. A standing can be false only if
// a range has missed, and their chances add up to the whole even if metrics count the same
// requests.
fn shared_log_threshold(probability: F64, metric_count: Int) -> F64 {
  share = probability / F64(metric_count)

  // A share that's under the smallest normal float may have lost digits. Multiplying it back finds
  // those that haven't, such as an only metric's, and they get a judge's threshold to the last bit.
  if share >= F64.smallest_normal() or share * F64(metric_count) == probability {
    return log_threshold_at(share)
  }

  // This share is so tiny that it lost digits, and may have been rounded well up, or down to 0.
  log_threshold_at(probability) + F64(metric_count).ln()
}

fn evidence_from(candidate_tally: Tally, baseline_tally: Tally, log_threshold: F64) -> Evidence {
  candidate = candidate_tally.plausible_rates(log_threshold)
  baseline = baseline_tally.plausible_rates(log_threshold)
  Evidence { candidate, baseline, difference: difference_between(candidate, baseline) }
}

spec fn is_in_order(evidence: Evidence) -> Bool {
  0.0 <= evidence.candidate.low <= evidence.candidate.high <= 1.0
    and 0.0 <= evidence.baseline.low <= evidence.baseline.high <= 1.0
    and -1.0 <= evidence.difference.low <= evidence.difference.high <= 1.0
}

fn Tally.plausible_rates(self, log_threshold: F64) -> Range {
  sequence.plausible_rates_while_open(@totals.successes, @totals.failures, @open, log_threshold)
}

// Returns a range that holds any rate in the first range less any in the second. A subtraction may
// round inward, so each end is moved out a little.
fn difference_between(candidate: Range, baseline: Range) -> Range {
  proved require 0.0 <= candidate.low <= candidate.high <= 1.0
  proved require 0.0 <= baseline.low <= baseline.high <= 1.0

  claim -1.0 <= result.low <= result.high <= 1.0
  claim just_spans(result, candidate, baseline)

  Range {
    low: max(just_below(candidate.low - baseline.high), -1.0),
    high: min(just_above(candidate.high - baseline.low), 1.0),
  }
}

// A float that's strictly beyond a rounded difference is beyond the exact one too.
spec fn just_spans(difference: Range, candidate: Range, baseline: Range) -> Bool {
  low = candidate.low - baseline.high
  high = candidate.high - baseline.low
  (difference.low < low or difference.low == -1.0)
    and (difference.high > high or difference.high == 1.0)
    and difference.low >= low - 1e-15
    and difference.high <= high + 1e-15
}

fn just_below(number: F64) -> F64 {
  proved require -1.0 <= number <= 1.0

  claim number - 1e-15 <= result < number

  number - nudge(number)
}

fn just_above(number: F64) -> F64 {
  proved require -1.0 <= number <= 1.0

  claim number < result <= number + 1e-15

  number + nudge(number)
}

// This is enough to reach another float, even from 0. `nextafter` would do the job, but the prover
// can't follow it. The next float is at most 2^-52 of a normal number away, which is 2.22e-16, and
// 2.3e-16 rounds that up. The 1e-50 is for 0 and numbers so near it that the product vanishes. Any
// tiny amount would move those, but the prover can't show it for one as small as 1e-100.
fn nudge(number: F64) -> F64 { number.abs() * 2.3e-16 + 1e-50 }
