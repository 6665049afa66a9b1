// A confidence sequence for one failure rate: the rates that the evidence hasn't ruled out.

import ./mixture { Mixture }

// The numbers from low to high, with both ends included.
pub data Range { low: F64, high: F64 }

pub fn Range.has(self, number: F64) -> Bool { @low <= number <= @high }

// Rounding has to widen a range and never narrow it, so there's a margin for each kind of error.
// The logarithms may put the evidence off by about 1e-12. Rounding the counts and their products
// has the effect of moving the rate, by up to about 2e-15 of itself.
const evidence_margin = 1e-10
const rate_margin = 1e-14

// One more failure moves an end by about 1 / failures of itself. From this many on, that's no more
// than `rate_margin`, so rounding might move the end the other way.
const blurred_from = 100_000_000_000_000

// This many leave an end within 2^-64 of where it belongs, and on the wide side.
const bisections = 64

// The claims limit how far out an end may be, with three numbers that follow from those above. Each
// is a distance between rates, and is rounded up to leave the prover some room.
// - 3e-15 is how far past a rate that stays in `find_end` may stop. The bisections leave 2^-64, and
//   rounding their midpoints is allowed 2e-15 more.
// - 1.2e-14 is how far `with_rate_margin` may move an end. That's `rate_margin` of a rate that's at
//   most 1, and the rounding of the product.
// - 2e-14 covers both together, which come to 1.5e-14.
// `evidence_margin` is in none of them, since the claims add it to the threshold instead.

// Returns the rates whose log evidence is under the threshold. The chance that the true rate is
// ever outside this range, at any count, is at most exp(-log_threshold).
pub fn plausible_rates(successes: Int, failures: Int, log_threshold: F64) -> Range {
  require successes >= 0, failures >= 0

  // This is written out, so that the claims don't share a slip in `observed_rate`.
  spec share_failed = F64(failures) / (F64(successes) + F64(failures))

  claim 0.0 <= result.low <= result.high <= 1.0
  claim if successes > 0 or failures > 0 { result.low <= share_failed <= result.high }
  claim if failures == 0 { result.low == 0.0 }
  claim if successes == 0 { result.high == 1.0 }

  // It holds that rate however it's rounded.
  claim if 0 < successes + failures <= Int.max_value() {
    result.low <= F64(failures) / F64(successes + failures) <= result.high
  }

  // On the way from the observed rate to an end is a rate that's ruled out with room to spare.
  claim result.low == 0.0 or any rate: F64 {
    is_well_out(successes, failures, log_threshold, rate) and result.low <= rate <= share_failed
  }

  claim result.high == 1.0 or any rate: F64 {
    is_well_out(successes, failures, log_threshold, rate) and share_failed <= rate <= result.high
  }

  // Each end is next to a rate that has to stay in, so ruling out nothing won't do.
  claim any rate: F64 {
    (rate == share_failed or is_left_in(successes, failures, log_threshold, rate))
      and result.low >= rate - 2e-14
  }

  claim any rate: F64 {
    (rate == share_failed or is_left_in(successes, failures, log_threshold, rate))
      and result.high <= rate + 2e-14
  }

  if successes == 0 and failures == 0 { return Range { low: 0.0, high: 1.0 } }

  mixture = Mixture(successes, failures)
  observed = observed_rate(successes, failures)
  low = find_end(mixture, log_threshold + evidence_margin, observed, 0.0)
  high = find_end(mixture, log_threshold + evidence_margin, observed, 1.0)
  range = with_rate_margin(low, high)
  prove if successes + failures <= Int.max_value() {
    range.low <= F64(failures) / F64(successes + failures) <= range.high
  } by {
    the_margin_covers_the_share(successes, failures, low, high)
  }

  prove every rate: F64 {
    if 0.0 <= rate <= 1.0 and (low - rate).abs() <= 3e-15 { range.low >= rate - 2e-14 }
  }

  prove every rate: F64 {
    if 0.0 <= rate <= 1.0 and (high - rate).abs() <= 3e-15 { range.high <= rate + 2e-14 }
  }

  range
}

// Returns the rates that are plausible however the open requests end. The requests that have ended
// may be mostly the quick kind, but all that have started are a fair sample. With their number
// fixed, each further failure moves both ends up, so the two extremes cover every other ending.
pub fn plausible_rates_while_open(
  successes: Int,
  failures: Int,
  open: Int,
  log_threshold: F64,
) -> Range {
  require successes >= 0, failures >= 0, 0 <= open <= Int.max_value() - successes - failures

  spec started = successes + failures + open
  spec lowest = plausible_rates(successes + open, failures, log_threshold).low
  spec highest = plausible_rates(successes, failures + open, log_threshold).high

  claim 0.0 <= result.low <= result.high <= 1.0
  claim if failures == 0 { result.low == 0.0 }
  claim if successes == 0 { result.high == 1.0 }
  claim if started > 0 {
    result.low <= F64(failures) / F64(started)
      and F64(failures + open) / F64(started) <= result.high
  }

  claim lowest - 1.2e-14 <= result.low <= lowest and highest <= result.high <= highest + 1.2e-14

  // README.md promises exact ends below 10^14 failures. That's written out, since a claim that
  // named `blurred_from` would still hold if the constant were lowered by mistake.
  claim if open == 0 or failures < 100_000_000_000_000 { result.low == lowest }
  claim if open == 0 or failures + open < 100_000_000_000_000 { result.high == highest }

  at_best = plausible_rates(successes + open, failures, log_threshold)
  if open == 0 { return at_best }
  at_worst = plausible_rates(successes, failures + open, log_threshold)
  proof more_failures_are_a_larger_share(failures, failures + open, started)

  // Without this, some other ending could be rounded to just outside, and take a verdict back.
  wider = with_rate_margin(at_best.low, at_worst.high)
  Range {
    low: if failures < blurred_from { at_best.low } else { wider.low },
    high: if failures + open < blurred_from { at_worst.high } else { wider.high },
  }
}

fn observed_rate(successes: Int, failures: Int) -> F64 {
  require successes >= 0, failures >= 0, successes > 0 or failures > 0

  claim 0.0 <= result <= 1.0
  claim if failures == 0 { result == 0.0 }
  claim if successes == 0 { result == 1.0 }

  F64(failures) / (F64(successes) + F64(failures))
}

fn with_rate_margin(low: F64, high: F64) -> Range {
  proved require 0.0 <= low <= high <= 1.0

  claim 0.0 <= result.low <= low and high <= result.high <= 1.0
  claim result.low <= low * (1.0 - 1e-14) and result.high >= min(high * (1.0 + 1e-14), 1.0)
  claim result.low >= low - 1.2e-14 and result.high <= high + 1.2e-14

  Range { low: low * (1.0 - rate_margin), high: min(high * (1.0 + rate_margin), 1.0) }
}

// The margin is written out, so that the claims don't shrink with `evidence_margin`.
spec fn is_well_out(successes: Int, failures: Int, log_threshold: F64, rate: F64) -> Bool {
  require 0 <= successes <= Int.max_value(), 0 <= failures <= Int.max_value()

  (successes > 0 or failures > 0)
    and Mixture(successes, failures).log_evidence_against(rate) >= log_threshold + 1e-10
}

// Outside 0 to 1 the evidence may be NaN, which would pass for a rate that isn't ruled out.
spec fn is_left_in(successes: Int, failures: Int, log_threshold: F64, rate: F64) -> Bool {
  require 0 <= successes <= Int.max_value(), 0 <= failures <= Int.max_value()

  0.0 <= rate <= 1.0 and not is_well_out(successes, failures, log_threshold, rate)
}

// Looks from the observed rate toward an edge, 0 or 1, for the nearest rate that's ruled out, and
// returns the edge if there's none. The evidence only grows that way, so all beyond are out too.
fn find_end(mixture: Mixture, log_threshold: F64, observed: F64, edge: F64) -> F64 {
  require 0.0 <= observed <= 1.0, edge == 0.0 or edge == 1.0

  claim edge <= result <= observed or observed <= result <= edge
  claim result == edge or mixture.log_evidence_against(result) >= log_threshold

  // It goes no further than it has to.
  claim any rate: F64 {
    0.0 <= rate <= 1.0
      and (rate == observed or not (mixture.log_evidence_against(rate) >= log_threshold))
      and (result - rate).abs() <= 3e-15
  }

  prove halved(bisections) <= 1e-19 by { unfold halved(bisections) 65 }
  var inside = observed, outside = edge
  for step in 0..bisections {
    invariant inside == observed or not (mixture.log_evidence_against(inside) >= log_threshold)
    invariant (outside - inside).abs() <= halved(step) + 2e-15
    invariant edge <= outside <= inside <= observed or observed <= inside <= outside <= edge

    middle = (inside + outside) / 2.0
    proof bisecting_halves_the_gap(inside, outside, halved(step))
    if not (inside < middle < outside or outside < middle < inside) { break }
    if mixture.log_evidence_against(middle) >= log_threshold {
      outside = middle
    } else {
      inside = middle
    }
  }

  outside
}

spec fn halved(times: Int) -> F64 {
  claim 0.0 <= result <= 1.0

  if times <= 0 { 1.0 } else { halved(times - 1) / 2.0 }
}

// The 2e-15 allows for rounding.
proof fn bisecting_halves_the_gap(a: F64, b: F64, gap: F64) {
  require 0.0 <= a <= 1.0, 0.0 <= b <= 1.0, 0.0 <= gap <= 1.0, (b - a).abs() <= gap + 2e-15

  spec middle = (a + b) / 2.0

  claim (middle - a).abs() <= gap / 2.0 + 2e-15 and (b - middle).abs() <= gap / 2.0 + 2e-15
  claim a < middle < b or b < middle < a or (b - a).abs() <= 3e-15
}

proof fn the_margin_covers_the_share(successes: Int, failures: Int, low: F64, high: F64) {
  require successes >= 0, failures >= 0, 0 < successes + failures <= Int.max_value()
  require 0.0 <= low <= F64(failures) / (F64(successes) + F64(failures)) <= high <= 1.0

  spec observed = F64(failures) / (F64(successes) + F64(failures))
  spec share = F64(failures) / F64(successes + failures)

  claim low * (1.0 - 1e-14) <= share <= min(high * (1.0 + 1e-14), 1.0)

  prove share <= 1.0
  prove observed * (1.0 - 1e-14) <= share
  prove share <= observed * (1.0 + 1e-14)
  prove low * (1.0 - 1e-14) <= observed * (1.0 - 1e-14)
  prove observed * (1.0 + 1e-14) <= high * (1.0 + 1e-14)
}

pub proof fn more_failures_are_a_larger_share(fewer: Int, more: Int, total: Int) {
  require 0 <= fewer <= more <= total <= Int.max_value(), total > 0

  claim F64(fewer) / F64(total) <= F64(more) / F64(total)
}
