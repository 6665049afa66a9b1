// Compares the ranges that a user is given with the exact ones, at any counts and any probability.

import canary { Counts, Judge, Side }
import random
import /stats/exact { ExactRange }

// These run from the smallest that a judge accepts to the largest.
const probabilities = [5e-324, 1e-310, 1e-100, 1e-18, 1e-9, 1e-4, 0.01, 0.05, 0.5, 1.0 - 1e-16]

const totals = [
  Counts {},
  Counts { successes: 1 },
  Counts { failures: 2000 },
  Counts { successes: 16, failures: 1 },
  Counts { successes: 98_000, failures: 2000 },
  Counts { successes: 1_000_000, failures: 1 },
  Counts { successes: 2.pow(62), failures: 2.pow(62) - 1 },
  Counts { successes: Int.max_value() },
]

fn judge_with(probability: F64, candidate: Counts, baseline: Counts) -> Judge {
  var judge = Judge(0.01, probability)
  judge.record(:candidate, candidate)
  judge.record(:baseline, baseline)
  judge
}

// Counts of every length are equally likely. Half of the probabilities are everyday ones, and the
// rest are spread over every exponent.
fn random_judge(edit rng: random.Rng) -> Judge {
  halvings = rng.below(if rng.chance(0.5) { 20 } else { 1074 })
  probability = (0.5 + 0.49 * rng.float()).ldexp(-halvings)
  var judge = Judge(1.98 * rng.float() - 0.99, probability)
  for side in Side.all {
    successes = rng.below(1 << rng.below(63))
    failures = rng.below(1 << rng.below(63))
    judge.record(side, Counts { successes, failures })
  }

  judge
}

fn expect_right_ranges(judge: Judge) {
  evidence = judge.evidence()
  sides = [(judge.candidate, evidence.candidate), (judge.baseline, evidence.baseline)]
  for (seen, range) in sides {
    model = ExactRange.of_side(seen.successes, seen.failures, judge.error_probability)
    model.expect_just_inside(range.low, range.high)
  }
}

test "the ranges are right for the chosen error probability, however small or large" {
  expect_right_ranges(judge_with(each(probabilities), each(totals), each(totals)))
}

test "the ranges are right for any judge" (seed: Int) {
  var rng = random.new(seed)
  for _ in 0..10 { expect_right_ranges(random_judge(edit rng)) }
}
