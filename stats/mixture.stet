// Weighs the evidence against a supposed failure rate, by a beta-binomial mixture.
//
// After f failures and s successes, the evidence against the rate p is the likelihood ratio
//
//     M(p) = B(f + 1/2, s + 1/2) / B(1/2, 1/2) / (p^f (1 - p)^s)
//
// whose top is the chance of those outcomes, averaged over Jeffreys' prior. That prior leans toward
// 0 and 1, which suits rare failures. At the true rate, M starts at 1 and is a supermartingale, so
// by Ville's inequality the chance that it ever reaches 1/a is at most a.
//
// Taking ln M straight from that formula subtracts terms as large as the counts to get an answer
// near 10, and by 10^15 outcomes no digit is left. So those terms are canceled on paper, as in
// Loader's "Fast and accurate computation of binomial probabilities" (2000):
//
//     ln M(p) = deviance(f, np) + deviance(s, n(1 - p)) - regret(f, s), where n = f + s

import math { pi, tau }

// From this count on, four terms of Stirling's series are accurate to 1e-14. Below it, the terms
// that cancel are small enough to subtract.
const stirling_from = 16.0

pub type Mixture { successes: F64, failures: F64, regret: F64 }

pub fn Mixture.new(successes: Int, failures: Int) -> Mixture {
  require successes >= 0, failures >= 0, successes > 0 or failures > 0

  Mixture {
    successes: F64(successes),
    failures: F64(failures),
    regret: regret(F64(successes), F64(failures)),
  }
}

// Returns ln M(rate), for a rate from 0 to 1. It's convex, and lowest at the observed rate.
pub fn Mixture.log_evidence_against(self, rate: F64) -> F64 {
  total = @successes + @failures
  deviance(@failures, total * rate) + deviance(@successes, total * (1.0 - rate)) - @regret
}

// Returns seen * ln(seen / expected) + expected - seen, which is how badly a count fits.
fn deviance(seen: F64, expected: F64) -> F64 {
  if seen == 0.0 { return expected }

  // log1p keeps the digits of a ratio near 1, but would lose those of one near 0.
  excess = expected - seen
  log_ratio = if expected < seen / 2.0 { (expected / seen).ln() } else { (excess / seen).log1p() }
  excess - seen * log_ratio
}

// Returns the log of how much likelier the outcomes are at their observed rate than in the mixture.
fn regret(successes: F64, failures: F64) -> F64 {
  total = successes + failures
  remainders = factorial_remainder(total) - half_remainder(successes) - half_remainder(failures)
  (pi * total / 2.0).ln() / 2.0 + remainders
}

// Returns ln n! less Stirling's approximation, n ln n - n + ln(2 pi n) / 2, for n of 1 or more.
fn factorial_remainder(n: F64) -> F64 {
  if n < stirling_from {
    return (n + 1.0).ln_gamma() - (n * n.ln() - n + (tau * n).ln() / 2.0)
  }

  x = 1.0 / (n * n)
  (1.0 / 12.0 - x * (1.0 / 360.0 - x * (1.0 / 1260.0 - x / 1680.0))) / n
}

// Returns ln Gamma(n + 1/2) less Stirling's approximation, n ln n - n + ln(2 pi) / 2.
fn half_remainder(n: F64) -> F64 {
  if n == 0.0 { return 0.5.ln() / 2.0 }
  if n < stirling_from {
    return (n + 0.5).ln_gamma() - (n * n.ln() - n + tau.ln() / 2.0)
  }

  x = 1.0 / (n * n)
  -(1.0 / 24.0 - x * (7.0 / 2880.0 - x * (31.0 / 40_320.0 - x * 127.0 / 215_040.0))) / n
}
