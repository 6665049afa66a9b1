test "a tolerance is between -1 and 1" {
  expect Judge(each(-0.99, 0.0, 0.01, 0.99), 0.05) succeeds
  expect Judge(each(-1.0, 1.0, 5.0, F64.infinity(), F64.nan()), 0.05) fails :bad_tolerance
}

test "an error probability is between 0 and 1" {
  expect Judge(0.01, each(5e-324, 0.05, 0.999)) succeeds
  expect Judge(0.01, each(-0.05, 0.0, 1.0, 95.0, F64.nan())) fails :bad_error_probability
}

test "outcomes add up on their own side" {
  var judge = Judge(0.01, 0.05)
  judge.record(:candidate, Counts { successes: 90, failures: 3 })
  judge.record(:baseline, Counts { successes: 7 })
  judge.record(:candidate, Counts { failures: 1 })
  judge.record(:baseline, Counts {})
  expect judge.totals(:candidate) == Counts { successes: 90, failures: 4 }
  expect judge.totals(:baseline) == Counts { successes: 7, failures: 0 }
}

test "a negative count is refused, even if the total would stay positive" {
  side = each(Side.all)
  var judge = Judge(0.01, 0.05)
  judge.record(side, Counts { successes: 5, failures: 5 })
  batch = each(Counts { successes: 9, failures: -1 }, Counts { successes: -1, failures: 9 })
  expect judge.record(side, batch) fails :negative_count
  expect judge.totals(side) == Counts { successes: 5, failures: 5 }
}

test "a side takes as many outcomes as an Int can count, and no more" {
  side = each(Side.all)
  most = Int.max_value()
  var judge = Judge(0.01, 0.05)
  judge.record(side, Counts { successes: most - 1 })
  expect judge.record(side, Counts { successes: 1, failures: 1 }) fails :too_many_outcomes
  expect judge.record(side, Counts { successes: most, failures: most }) fails :too_many_outcomes
  judge.record(side, Counts { failures: 1 })
  expect judge.totals(side) == Counts { successes: most - 1, failures: 1 }
}

test "a refusal says what's allowed" {
  expect "{SettingError.bad_tolerance}".contains("above -1 and below 1")
  expect "{SettingError.bad_error_probability}".contains("above 0 and below 1")
  expect "{CountError.negative_count}".contains("negative")
  expect "{CountError.too_many_outcomes}".contains("9223372036854775807")
}
