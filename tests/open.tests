// Tests of what the judge says while some requests have started and not yet ended.

import canary { Counts, Judge, Range, Side, Verdict }

// A side's successes, failures and open requests.
type Requests = (Int, Int, Int)

fn judge_with(candidate: Requests, baseline: Requests) -> Judge {
  var judge = Judge(0.01, 0.05)
  for (side, (successes, failures, open)) in [
    (Side.candidate, candidate),
    (Side.baseline, baseline),
  ] {
    judge.record(side, Counts { successes, failures })
    judge.set_open_requests(side, open)
  }

  judge
}

fn rounded(range: Range) -> Text { "{range.low.to_fixed(6)} to {range.high.to_fixed(6)}" }

test "a release isn't promoted while its timeouts are still open" {
  var judge = judge_with((960, 0, 40), (980, 0, 20))
  expect judge.verdict() == :wait
  expect rounded(judge.evidence().candidate) == "0.000000 to 0.068402"
  expect rounded(judge.evidence().baseline) == "0.000000 to 0.041925"
  expect rounded(judge.evidence().difference) == "-0.041925 to 0.068402"
  expect judge.totals(:candidate) == Counts { successes: 960, failures: 0 }

  for side in Side.all { judge.set_open_requests(side, 0) }
  expect judge.verdict() == :promote
}

test "requests count as open until a new figure is given" {
  var judge = judge_with((28_800, 0, 1200), (29_400, 0, 600))
  expect judge.verdict() == :wait

  judge.record(:candidate, Counts { failures: 1200 })
  judge.record(:baseline, Counts { failures: 600 })
  expect judge.open_requests(:candidate) == 1200 and judge.open_requests(:baseline) == 600
  expect judge.verdict() == :wait
  expect rounded(judge.evidence().difference) == "-0.010130 to 0.067101"

  for side in Side.all { judge.set_open_requests(side, 0) }
  expect judge.verdict() == :roll_back
  expect rounded(judge.evidence().difference) == "0.011728 to 0.028256"
}

test "many open requests delay a verdict, and a few don't" {
  var judge = judge_with((49_000, 1000, 500), (49_000, 1000, 30))
  expect judge.verdict() == :wait
  expect rounded(judge.evidence().candidate) == "0.017241 to 0.033083"

  judge.set_open_requests(:candidate, 30)
  expect judge.open_requests(:candidate) == 30
  expect judge.verdict() == :promote
  expect rounded(judge.evidence().candidate) == "0.017404 to 0.023449"
  expect rounded(judge.evidence().baseline) == "0.017404 to 0.023449"
}

test "the baseline's open requests hold back a roll back" {
  judge = judge_with((9600, 400, 0), (9600, 0, 400))
  expect judge.verdict() == :wait
  expect rounded(judge.evidence().difference) == "-0.016188 to 0.048616"
  expect judge_with((9600, 400, 0), (9600, 0, 0)).verdict() == :roll_back
}

test "a side whose requests are all open may have any rate" {
  judge = judge_with((0, 0, 1000), (0, 0, 5))
  expect judge.verdict() == :wait
  expect judge.evidence().candidate == Range { low: 0.0, high: 1.0 }
  expect judge.evidence().baseline == Range { low: 0.0, high: 1.0 }
}

test "the largest figure leaves every rate plausible" {
  judge = judge_with((10, 0, Int.max_value() - 10), (0, 0, 0))
  expect judge.evidence().candidate == Range { low: 0.0, high: 1.0 }
}

// A side starts 1,000 requests a second. A success is known at once, and a failure after 30
// seconds.
fn after_seconds(seconds: Int, timeouts: Int) -> Requests {
  (successes, failures) = ((1000 - timeouts) * seconds, timeouts * max(seconds - 30, 0))
  (successes, failures, 1000 * seconds - successes - failures)
}

// Returns the first verdict and its second, against a baseline with 20 timeouts in each 1,000.
fn first_verdict(timeouts: Int) -> (Verdict, Int)? {
  for second in 1..=1000 {
    verdict = judge_with(after_seconds(second, timeouts), after_seconds(second, 20)).verdict()
    if verdict != :wait { return (verdict, second) }
  }

  none
}

test "a release whose failures are timeouts gets the right verdict" {
  expect first_verdict(40) == (:roll_back, 181)
  expect first_verdict(20) == (:promote, 95)
}
