// Compares the ranges that a user is given with the exact ones, at any counts and any probability.

import canary { Counts, Evidence, Judge, Side }
import math
import random
import ../stats/exact { ExactRange, expect_just_around }
import ./helpers { Requests, judge_with }

// These run from the smallest that a judge accepts to the largest.
const probabilities = [5e-324, 1e-310, 1e-100, 1e-18, 1e-9, 1e-4, 0.01, 0.05, 0.5, 1.0 - 1e-16]

const totals: List<Requests> = [
  (0, 0, 0),
  (1, 0, 0),
  (0, 2000, 0),
  (16, 1, 0),
  (98_000, 2000, 0),
  (1_000_000, 1, 0),
  (2.pow(62), 2.pow(62) - 1, 0),
  (Int.max_value(), 0, 0),
]

// Counts of every length are equally likely, up to one bit longer than `random_count` draws. Half
// of the probabilities are everyday ones, and the rest are spread over every exponent.
fn random_judge(edit rng: random.Rng) -> Judge {
  halvings = rng.below(if rng.chance(0.5) { 20 } else { 1074 })
  probability = (0.5 + 0.49 * rng.float()).ldexp(-halvings)
  var judge = Judge(1.98 * rng.float() - 0.99, probability)
  for side in Side.all {
    successes = rng.below(1 << rng.below(63))
    failures = rng.below(1 << rng.below(63))
    judge.record(side, Counts { successes, failures })
  }

  judge
}

fn expect_right_ranges(judge: Judge) {
  evidence = judge.evidence()
  sides = [(judge.candidate, evidence.candidate), (judge.baseline, evidence.baseline)]
  for (seen, range) in sides {
    model = ExactRange.of_side(seen.successes, seen.failures, judge.error_probability)
    model.expect_just_inside(range.low, range.high)
  }

  // Those two cover their exact ranges, so the difference does too if it spans them. These sums are
  // exact, since a plain subtraction would share the judge's rounding.
  Evidence { candidate, baseline, difference } = evidence
  expect 0.0 <= math.exact_sum([candidate.low, -baseline.high, -difference.low]) <= 1e-15
  expect 0.0 <= math.exact_sum([difference.high, -candidate.high, baseline.low]) <= 1e-15
}

test "the ranges are right for the chosen error probability, however small or large" {
  expect_right_ranges(judge_with(each(totals), each(totals), probability: each(probabilities)))
}

test "the ranges are right for any judge" (seed: Int) {
  var rng = random.new(seed)
  for _ in 0..10 { expect_right_ranges(random_judge(edit rng)) }
}

test "the ranges are right for any judge with open requests" (seed: Int) {
  var rng = random.new(seed)
  for _ in 0..10 {
    var judge = random_judge(edit rng)
    for side in Side.all {
      room = Int.max_value() - judge.totals(side).successes - judge.totals(side).failures
      judge.set_open_requests(side, min(rng.below(1 << rng.below(63)), room))
    }

    evidence = judge.evidence()
    for (side, range) in [
      (Side.candidate, evidence.candidate),
      (Side.baseline, evidence.baseline),
    ] {
      Counts { successes, failures } = judge.totals(side)
      open = judge.open_requests(side)
      all_succeed = ExactRange.of_side(successes + open, failures, judge.error_probability)
      all_fail = ExactRange.of_side(successes, failures + open, judge.error_probability)
      expect_just_around(all_succeed, all_fail, range.low, range.high)
    }
  }
}

// Each row has an error probability, each side's successes and failures, and the two ends of the
// exact range for the difference, rounded outward. They were printed by reference/ranges.py.
// Rounding to the nearest float would leave the first two 5e-17 too narrow.
const references: List<(F64, (Int, Int), (Int, Int), F64, F64)> = [
  (0.05, (999999, 1), (0, 0), -0.9999999999929476, 1.453888190100624e-05),
  (0.05, (0, 0), (999999, 1), -1.453888190100624e-05, 0.9999999999929476),
  (0.05, (1000000, 1), (0, 0), -0.9999999999929476, 1.4538867899159221e-05),
  (0.05, (19620, 381), (49000, 1000), -0.007565431266921219, 0.005993016760289993),
  (0.5, (1000000000000000000, 20), (0, 5), -1.0, -0.5725430122308955),
  (1e-09, (1000000000000000, 3), (1000000, 0), -2.8896115863614404e-05, 5.038886835244235e-14),
  (5e-324, (1000000000, 1000000000), (100000, 1000), 0.47237949234098825, 0.49829502024500644),
]

test "the range for the difference covers the exact one, and is barely wider" {
  (probability, first, second, low, high) = each(references)
  judge = judge_with((first.0, first.1, 0), (second.0, second.1, 0), probability: probability)
  range = judge.evidence().difference
  expect range.low <= low and high <= range.high

  slack = 1e-10 * (high - low)
  expect range.low.is_near(low, slack) and range.high.is_near(high, slack)
}
