import ./tests/helpers { Requests, judge_with }

test "a tolerance is between -1 and 1" {
  expect Judge(each(-0.99, 0.0, 0.01, 0.99), 0.05) succeeds
  expect Judge(each(-1.0, 1.0, 5.0, F64.infinity(), F64.nan()), 0.05) fails :bad_tolerance
}

test "an error probability is between 0 and 1" {
  expect Judge(0.01, each(5e-324, 0.05, 0.999)) succeeds
  expect Judge(0.01, each(-0.05, 0.0, 1.0, 95.0, F64.nan())) fails :bad_error_probability
}

test "a bad tolerance is refused ahead of a bad error probability" {
  expect Judge(1.0, 0.0) fails :bad_tolerance
}

test "outcomes add up on their own side" {
  var judge = Judge(0.01, 0.05)
  judge.record(:candidate, Counts { successes: 90, failures: 3 })
  judge.record(:baseline, Counts { successes: 7 })
  judge.record(:candidate, Counts { failures: 1 })
  judge.record(:baseline, Counts {})
  expect judge.totals(:candidate) == Counts { successes: 90, failures: 4 }
  expect judge.totals(:baseline) == Counts { successes: 7, failures: 0 }
}

test "a negative count is refused, even if the total would stay positive" {
  side = each(Side.all)
  var judge = Judge(0.01, 0.05)
  judge.record(side, Counts { successes: 5, failures: 5 })
  batch = each(Counts { successes: 9, failures: -1 }, Counts { successes: -1, failures: 9 })
  expect judge.record(side, batch) fails :negative_count
  expect judge.totals(side) == Counts { successes: 5, failures: 5 }
}

test "a side takes as many outcomes as an Int can count, and no more" {
  side = each(Side.all)
  most = Int.max_value()
  var judge = Judge(0.01, 0.05)
  judge.record(side, Counts { successes: most - 1 })
  expect judge.record(side, Counts { successes: 1, failures: 1 }) fails :too_many_outcomes
  expect judge.record(side, Counts { successes: most, failures: most }) fails :too_many_outcomes
  judge.record(side, Counts { failures: 1 })
  expect judge.totals(side) == Counts { successes: most - 1, failures: 1 }
}

test "a side's figure for open requests starts at 0, and a new one replaces the last" {
  (side, other) = each((Side.candidate, Side.baseline), (Side.baseline, Side.candidate))
  var judge = Judge(0.01, 0.05)
  expect judge.open_requests(side) == 0
  judge.set_open_requests(side, 500)
  judge.set_open_requests(side, 30)
  expect judge.open_requests(side) == 30 and judge.open_requests(other) == 0
}

test "outcomes don't alter the figure, and open requests aren't in the totals" {
  side = each(Side.all)
  var judge = Judge(0.01, 0.05)
  judge.set_open_requests(side, 40)
  judge.record(side, Counts { successes: 960, failures: 7 })
  expect judge.open_requests(side) == 40
  expect judge.totals(side) == Counts { successes: 960, failures: 7 }
}

test "a side's outcomes and open requests have to fit in an Int together" {
  side = each(Side.all)
  most = Int.max_value()
  var judge = Judge(0.01, 0.05)
  judge.record(side, Counts { successes: 10 })
  judge.set_open_requests(side, most - 10)

  before = copy judge
  expect judge.set_open_requests(side, each(-1, Int.min_value())) fails :negative_figure
  expect judge.set_open_requests(side, each(most - 9, most)) fails :too_many_requests
  one = each(Counts { successes: 1 }, Counts { failures: 1 })
  expect judge.record(side, one) fails :too_many_outcomes
  expect judge == before and judge.open_requests(side) == most - 10
}

fn out_of(total: Int, failures: Int) -> Requests { (total - failures, failures, 0) }

// The baseline fails 2% of the time, and up to 3% is tolerated.
fn verdict_on(total: Int, failures: Int) -> Verdict {
  judge_with(out_of(total, failures), out_of(total, total / 50)).verdict()
}

test verdict_on {
  0, 0                              => :wait
  100, 2                            => :wait
  100, 50                           => :roll_back
  100_000, 0                        => :promote
  100_000, 2000                     => :promote
  100_000, 2900                     => :wait
  100_000, 3100                     => :wait
  100_000, 4000                     => :roll_back
  1_000_000_000_000, 29_990_000_000 => :promote
  1_000_000_000_000, 30_000_000_000 => :wait
  1_000_000_000_000, 30_010_000_000 => :roll_back
}

// After one success the evidence against p is 1 / (2 (1 - p)), which is 40 at 0.9875.
test "each side gets half of the error probability" {
  evidence = judge_with((1, 0, 0), (0, 1, 0)).evidence()
  expect evidence.candidate.low == 0.0 and evidence.candidate.high.is_near(0.9875, 1e-10)
  expect evidence.baseline.low.is_near(0.0125, 1e-10) and evidence.baseline.high == 1.0
  expect evidence.difference.low == -1.0 and evidence.difference.high.is_near(0.975, 1e-10)
}

test "a range has both of its ends, and nothing beyond them" {
  range = Range { low: -0.25, high: 0.5 }
  expect [-0.25, 0.0, 0.5].all(number => range.has(number))
  expect not range.has(each((-0.25).nextafter(-1.0), 0.5.nextafter(1.0), F64.nan()))
}

test "a range that just touches the tolerance means wait" {
  (candidate, baseline) = (out_of(1000, 30), out_of(1000, 20))
  range = judge_with(candidate, baseline, tolerance: 0.0).evidence().difference
  expect judge_with(candidate, baseline, each(range.low, range.high)).verdict() == :wait
  expect judge_with(candidate, baseline, range.high.nextafter(1.0)).verdict() == :promote
  expect judge_with(candidate, baseline, range.low.nextafter(-1.0)).verdict() == :roll_back
}

test "a negative tolerance asks for an improvement" {
  baseline = out_of(100_000, 5000)
  expect judge_with(baseline, baseline, tolerance: -0.01).verdict() == :roll_back
  expect judge_with(out_of(100_000, 2000), baseline, tolerance: -0.01).verdict() == :promote
}

test "a side with no outcomes may have any rate" {
  expect judge_with((0, 0, 0), out_of(100_000, 2000)).verdict() == :wait
  expect judge_with(out_of(100_000, 50_000), (0, 0, 0)).verdict() == :wait
  expect judge_with(out_of(100_000, 500), (0, 0, 0)).verdict() == :promote
  expect judge_with((0, 0, 0), out_of(100_000, 100_000)).verdict() == :promote
}

test "a baseline that always fails lets any candidate be promoted" {
  candidate = each((0, 0, 0), out_of(800, 800))
  expect judge_with(candidate, out_of(800, 800)).verdict() == :promote
}

test "more outcomes can take a verdict back, and then reverse it" {
  var judge = judge_with(out_of(100, 50), out_of(100, 2))
  expect judge.verdict() == :roll_back
  judge.record(:candidate, Counts { successes: 1000 })
  expect judge.verdict() == :wait
  judge.record(:candidate, Counts { successes: 100_000 })
  expect judge.verdict() == :promote
}

test "the largest counts get the right verdict at any error probability" {
  probability = each(5e-324, 0.05, 1.0.nextafter(0.0))
  most = Int.max_value()
  (good, bad) = (out_of(most, most / 100), out_of(most, most / 100 + most / 1_000_000))
  expect judge_with(good, bad, 0.0, probability).verdict() == :promote
  expect judge_with(bad, good, 0.0, probability).verdict() == :roll_back
  expect judge_with(good, good, 0.0, probability).verdict() == :wait
}

type Outcome { side: Side, has_failed: Bool }

test "outcomes give the same evidence singly as in a batch" (outcomes: List<Outcome>) {
  var singly = Judge(0.1, 0.5), batched = Judge(0.1, 0.5)
  for outcome in outcomes {
    one = if outcome.has_failed { Counts { failures: 1 } } else { Counts { successes: 1 } }
    singly.record(outcome.side, one)
    _ = singly.verdict()
  }

  for side in Side.all {
    seen = outcomes.filter(outcome => outcome.side == side)
    failures = seen.count(outcome => outcome.has_failed)
    batched.record(side, Counts { successes: seen.size - failures, failures })
  }

  expect singly.evidence() == batched.evidence()
  expect singly.verdict() == batched.verdict()
}
