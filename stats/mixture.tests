type SmallCount = Int where 0 <= it <= 300
type Permille = Int where 1 <= it <= 999

// The plain version bets on one outcome at a time. After f failures in n outcomes, Jeffreys' prior
// gives the next a chance of (f + 1/2) / (n + 1) to fail.
fn plain_log_evidence(successes: Int, failures: Int, rate: F64) -> F64 {
  var sum = 0.0
  for f in 0..failures { sum += ((F64(f) + 0.5) / F64(f + 1) / rate).ln() }
  for s in 0..successes {
    sum += ((F64(s) + 0.5) / F64(failures + s + 1) / (1.0 - rate)).ln()
  }

  sum
}

fn evidence(successes: Int, failures: Int, rate: F64) -> F64 {
  Mixture(successes, failures).log_evidence_against(rate).exp()
}

test "one failure is evidence of 50 to 1 against a rate of 1%" {
  expect evidence(0, 1, 0.01).is_near(50.0, 1e-12)
}

test "an outcome that a rate forbids is infinite evidence against it" {
  expect evidence(9, 1, 0.0) == F64.infinity()
  expect evidence(1, 9, 1.0) == F64.infinity()
  expect evidence(1, 0, 0.0).is_near(0.5, 1e-14)
  expect evidence(0, 1, 1.0).is_near(0.5, 1e-14)
}

test "it agrees with the plain version on both sides of the switch to Stirling's series" {
  for successes in 0..40 {
    for failures in 0..40 {
      if successes + failures == 0 { continue }
      found = Mixture(successes, failures).log_evidence_against(0.3)
      expect found.is_near(plain_log_evidence(successes, failures, 0.3), 1e-13)
    }
  }
}

test "it agrees with the plain version" (s: SmallCount, f: SmallCount, permille: Permille) {
  if s + f == 0 { return }
  rate = F64(permille) / 1000.0
  expect Mixture(s, f).log_evidence_against(rate).is_near(plain_log_evidence(s, f, rate), 1e-10)
}

// This is the martingale property, on which the bound on false verdicts rests.
test "at the true rate, the next outcome leaves the evidence unchanged on average" {
  total = each(10, 1000, 1_000_000, 1_000_000_000_000, 1_000_000_000_000_000)
  one_in = each(2, 10, 1000)
  rate = 1.0 / F64(one_in)
  failures = total / one_in + (total / one_in).isqrt()
  successes = total - failures

  after_failure = evidence(successes, failures + 1, rate)
  after_success = evidence(successes + 1, failures, rate)
  average = rate * after_failure + (1.0 - rate) * after_success
  expect (average / evidence(successes, failures, rate)).is_near(1.0, 1e-7)
}
