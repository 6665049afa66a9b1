// README.md's ramp, in which the rates drift. The candidate is always two points worse.

import canary { Counts, Judge, Verdict }

// Returns the first verdict, and how many minutes after the ramp it comes.
fn verdict_after_ramp(baseline_before_ramp: Counts) -> (Verdict, Int)? {
  var judge = Judge(0.01, 0.05)
  judge.record(:candidate, Counts { successes: 279, failures: 21 })
  judge.record(:baseline, baseline_before_ramp)
  for minutes in 0..60 {
    if judge.verdict() != :wait { return (judge.verdict(), minutes) }
    judge.record(:candidate, Counts { successes: 485, failures: 15 })
    judge.record(:baseline, Counts { successes: 495, failures: 5 })
  }

  none
}

test "a ramp promotes a bad release against a baseline that gets the rest of the traffic" {
  expect verdict_after_ramp(Counts { successes: 28_215, failures: 1485 }) == (:promote, 4)
}

test "the same release is rolled back against a baseline of its own size" {
  expect verdict_after_ramp(Counts { successes: 285, failures: 15 }) == (:roll_back, 27)
}
