// Tests of what the judge says while some requests have started and not yet ended.

import canary { Counts, Judge, Range, Side, Verdict }
import random
import ./helpers { Requests, ended, judge_with, random_ending, random_side, rounded }

test "a user can read a judge's settings, totals and figures from its fields" {
  judge = judge_with((90, 3, 40), (7, 1, 5))
  expect judge.tolerance == 0.01 and judge.error_probability == 0.05
  expect judge.candidate == Counts { successes: 90, failures: 3 } and judge.candidate_open == 40
  expect judge.baseline == Counts { successes: 7, failures: 1 } and judge.baseline_open == 5
}

test "a release isn't promoted while its timeouts are still open" {
  var judge = judge_with((960, 0, 40), (980, 0, 20))
  expect judge.verdict() == :wait
  expect rounded(judge.evidence().candidate) == "0.000000 to 0.068402"
  expect rounded(judge.evidence().baseline) == "0.000000 to 0.041925"
  expect rounded(judge.evidence().difference) == "-0.041925 to 0.068402"
  expect judge.totals(:candidate) == Counts { successes: 960, failures: 0 }

  for side in Side.all { judge.set_open_requests(side, 0) }
  expect judge.verdict() == :promote
}

test "requests count as open until a new figure is given" {
  var judge = judge_with((28_800, 0, 1200), (29_400, 0, 600))
  expect judge.verdict() == :wait

  judge.record(:candidate, Counts { failures: 1200 })
  judge.record(:baseline, Counts { failures: 600 })
  expect judge.open_requests(:candidate) == 1200 and judge.open_requests(:baseline) == 600
  expect judge.verdict() == :wait
  expect rounded(judge.evidence().difference) == "-0.010130 to 0.067101"

  for side in Side.all { judge.set_open_requests(side, 0) }
  expect judge.verdict() == :roll_back
  expect rounded(judge.evidence().difference) == "0.011728 to 0.028256"
}

test "many open requests delay a verdict, and a few don't" {
  var judge = judge_with((49_000, 1000, 500), (49_000, 1000, 30))
  expect judge.verdict() == :wait
  expect rounded(judge.evidence().candidate) == "0.017241 to 0.033083"

  judge.set_open_requests(:candidate, 30)
  expect judge.open_requests(:candidate) == 30
  expect judge.verdict() == :promote
  expect rounded(judge.evidence().candidate) == "0.017404 to 0.023449"
  expect rounded(judge.evidence().baseline) == "0.017404 to 0.023449"
}

test "the baseline's open requests hold back a roll back" {
  judge = judge_with((9600, 400, 0), (9600, 0, 400))
  expect judge.verdict() == :wait
  expect rounded(judge.evidence().difference) == "-0.016188 to 0.048616"
  expect judge_with((9600, 400, 0), (9600, 0, 0)).verdict() == :roll_back
}

test "a side whose requests are all open may have any rate" {
  judge = judge_with((0, 0, 1000), (0, 0, 5))
  expect judge.verdict() == :wait
  expect judge.evidence().candidate == Range { low: 0.0, high: 1.0 }
  expect judge.evidence().baseline == Range { low: 0.0, high: 1.0 }
}

test "the largest figure leaves every rate plausible" {
  judge = judge_with((10, 0, Int.max_value() - 10), (0, 0, 0))
  expect judge.evidence().candidate == Range { low: 0.0, high: 1.0 }
}

// A side starts 1,000 requests a second. A success is known at once, and a failure after 30
// seconds.
fn after_seconds(seconds: Int, timeouts: Int) -> Requests {
  (successes, failures) = ((1000 - timeouts) * seconds, timeouts * max(seconds - 30, 0))
  (successes, failures, 1000 * seconds - successes - failures)
}

// Returns the first verdict and its second, against a baseline with 20 timeouts in each 1,000.
fn verdict_and_second(timeouts: Int) -> (Verdict, Int)? {
  for second in 1..=1000 {
    verdict = judge_with(after_seconds(second, timeouts), after_seconds(second, 20)).verdict()
    if verdict != :wait { return (verdict, second) }
  }

  none
}

test "a release whose failures are timeouts gets the right verdict" {
  expect verdict_and_second(40) == (:roll_back, 181)
  expect verdict_and_second(20) == (:promote, 95)
}

// Each pair has the candidate and the baseline. The verdicts that are easiest to take back are
// those at the tolerances just outside the range for the difference.
fn expect_verdicts_to_stand(
  now: (Requests, Requests),
  later: (Requests, Requests),
  probability: F64,
) {
  range = judge_with(now.0, now.1, 0.0, probability).evidence().difference
  closest = [
    (range.high.nextafter(2.0), Verdict.promote),
    (range.low.nextafter(-2.0), Verdict.roll_back),
  ]
  for (tolerance, verdict) in closest {
    if tolerance.abs() >= 1.0 { continue }  // A judge refuses these.
    expect judge_with(now.0, now.1, tolerance, probability).verdict() == verdict
    expect judge_with(later.0, later.1, tolerance, probability).verdict() == verdict
  }
}

test "a verdict on a few requests stands, whichever way each open one ends" {
  side = (each(0, 1, 2, 15, 300), each(0, 1, 2, 15, 300), each(1..=4))
  other = (900, 100, 3)
  probability = each(1e-9, 0.05, 0.999)
  for late_failures in 0..=side.2 {
    for other_late_failures in 0..=other.2 {
      (first, second) = (ended(side, late_failures), ended(other, other_late_failures))
      expect_verdicts_to_stand((side, other), (first, second), probability)
      expect_verdicts_to_stand((other, side), (second, first), probability)
    }
  }
}

test "any verdict stands once the open requests have ended" (seed: Int) {
  var rng = random.new(seed)
  for _ in 0..30 {
    probability = 0.999.ldexp(-rng.below(if rng.chance(0.5) { 20 } else { 1074 }))
    now = (random_side(edit rng), random_side(edit rng))
    later = (random_ending(edit rng, now.0), random_ending(edit rng, now.1))
    expect_verdicts_to_stand(now, later, probability)
  }
}

// The other side's range is so narrow that it hides none of this one's rounding.
fn expect_no_rounding_to_show(side: Requests, late_failures: Int) {
  known = (2.pow(62), 0, 0)
  expect_verdicts_to_stand((side, known), (ended(side, late_failures), known), 0.05)
  expect_verdicts_to_stand((known, side), (known, ended(side, late_failures)), 0.05)
}

// With one more failure, the first of these has its low end rounded down. With one fewer, the
// second has its high end rounded up.
test "a verdict stands when one outcome moves an end less than rounding does" {
  (successes, failures) = each((17, 18), (28, 9))
  expect_no_rounding_to_show((successes * 10.pow(15), failures * 10.pow(15), 2), 1)
}

test "a verdict stands with a few requests open among very many" (seed: Int) {
  var rng = random.new(seed)
  for _ in 0..50 {
    bits = 45 + rng.below(17)
    open = 1 + rng.below(1 << max(bits - 52, 1))
    expect_no_rounding_to_show(
      (rng.below(1 << bits), rng.below(1 << bits), open),
      rng.below(open + 1),
    )
  }
}
