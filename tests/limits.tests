// Tests of a panel's evidence and standings, at any counts and at the limits that are closest to
// them.

import canary { Evidence, Finding, Judge, Metric, Panel, Standing }
import random
import ../stats/exact { ExactRange, compare_with_limit, expect_just_around }
import ./helpers {
  Requests, ended, judge_with, random_count, random_ending, random_side, report_on,
}

// A report on one metric, for a panel that has so many in all.
data Trial { candidate: Requests, baseline: Requests, probability: F64, metric_count: Int }

const watched = Metric { name: "watched", tolerance: 0.0 }

// A third of the probabilities are everyday ones, and a third are so tiny that dividing loses
// digits.
fn random_trial(edit rng: random.Rng) -> Trial {
  halvings = [rng.below(20), rng.below(1075), 1074 - rng.below(60)]
  Trial {
    candidate: random_side(edit rng, chance_of_none_open: 0.3),
    baseline: random_side(edit rng, chance_of_none_open: 0.3),
    probability: (0.51 + 0.48 * rng.float()).ldexp(-halvings[rng.below(3)]),
    metric_count: 1 + rng.below(7),
  }
}

// A third of the ratios are everyday ones, a third are next to 1, and the rest have any exponent.
fn random_ratio(edit rng: random.Rng) -> F64 {
  match rng.below(3) {
    0 => 0.1 + 3.0 * rng.float()
    1 => 1.0.nextafter(F64(rng.below(3)))
    else => (1.0 + 0.99 * rng.float()).ldexp(rng.below(2098) - 1074)
  }
}

fn Trial.finding(self, metric: Metric) -> Finding {
  var metrics: List<Metric> = [metric]
  for index in 1..@metric_count {
    metrics.push(Metric { name: "other {index}", tolerance: 0.5 })
  }

  var panel = Panel(metrics, @probability)
  panel.report(report_on(metric.name, @candidate, @baseline))
  panel.findings()[0]
}

fn Trial.judge(self, tolerance: F64) -> Judge {
  judge_with(@candidate, @baseline, tolerance, @probability / F64(@metric_count))
}

fn Trial.ended_at_random(self, edit rng: random.Rng) -> Trial {
  Trial {
    ..self,
    candidate: random_ending(edit rng, @candidate),
    baseline: random_ending(edit rng, @baseline),
  }
}

fn Trial.expect_right_ranges(self, evidence: Evidence) {
  for (side, range) in [(@candidate, evidence.candidate), (@baseline, evidence.baseline)] {
    (successes, failures, open) = side
    all_succeed = ExactRange.of_side(successes + open, failures, @probability, @metric_count)
    all_fail = ExactRange.of_side(successes, failures + open, @probability, @metric_count)
    expect_just_around(all_succeed, all_fail, range.low, range.high)
  }
}

test "a metric's ranges are right for its share of the probability, however tiny" (seed: Int) {
  var rng = random.new(seed)
  for _ in 0..10 {
    trial = random_trial(edit rng)
    trial.expect_right_ranges(trial.finding(watched).evidence)
  }
}

test "a resumed metric's ranges are right, however many others had been dropped" (seed: Int) {
  var rng = random.new(seed)
  for _ in 0..10 {
    trial = Trial { ..random_trial(edit rng), metric_count: 1 + random_count(edit rng) }
    var panel = Panel.resume([watched], trial.probability, trial.metric_count)
    panel.report(report_on(watched.name, trial.candidate, trial.baseline))
    trial.expect_right_ranges(panel.findings()[0].evidence)
  }
}

// Returns the number and the two floats on each side of it.
fn neighbors(number: F64) -> List<F64> {
  (below, above) = (number.nextafter(-2.0), number.nextafter(2.0))
  [below.nextafter(-2.0), below, number, above, above.nextafter(2.0)]
}

test "a metric with just a tolerance agrees to the last bit with a judge at its share" (seed: Int) {
  var rng = random.new(seed)
  for _ in 0..20 {
    var trial = random_trial(edit rng)

    // No judge can be given a share of it.
    if trial.probability < 1e-306 { trial.metric_count = 1 }
    difference = trial.judge(0.0).evidence().difference
    for tolerance in neighbors(difference.low) + neighbors(difference.high) {
      if tolerance.abs() >= 1.0 { continue }  // Both refuse these.
      (finding, judge) = (trial.finding(Metric { ..watched, tolerance }), trial.judge(tolerance))
      expect finding.evidence == judge.evidence() and finding.verdict == judge.verdict()
    }
  }
}

// Returns metrics whose comparison is only just met, broken or undecided, and a few that are clear.
fn closest_comparisons(evidence: Evidence, ratio: F64) -> List<Metric> {
  Evidence { candidate, baseline, .. } = evidence
  var tolerances: List<F64> = [-0.999, 0.0, 0.999]
  for edge in [candidate.high - ratio * baseline.low, candidate.low - ratio * baseline.high] {
    tolerances += neighbors(edge) + [edge - 3e-15, edge + 3e-15]
  }

  tolerances.retain(tolerance => tolerance.abs() < 1.0)
  tolerances.map(tolerance => Metric { ..watched, tolerance, ratio })
}

// This is the rule in exact arithmetic, for a candidate's range that's wider by the slack.
fn exact_comparison(metric: Metric, evidence: Evidence, slack: F64) -> Standing {
  Evidence { candidate, baseline, .. } = evidence
  Metric { ratio, tolerance, .. } = metric
  if compare_with_limit(candidate.high + slack, ratio, baseline.low, tolerance) < 0 { return :met }
  if compare_with_limit(candidate.low - slack, ratio, baseline.high, tolerance) > 0 {
    return :broken
  }

  :undecided
}

test "rounding never decides a comparison, and leaves only a very close one undecided" (seed: Int) {
  var rng = random.new(seed)
  for _ in 0..20 {
    trial = random_trial(edit rng)
    evidence = trial.finding(watched).evidence
    for metric in closest_comparisons(evidence, random_ratio(edit rng)) {
      standing = trial.finding(metric).comparison
      slack = if standing == :undecided { 1e-15 } else { 0.0 }
      expect standing == exact_comparison(metric, evidence, slack)
    }
  }
}

test "a decided comparison stands once the open requests have ended" (seed: Int) {
  var rng = random.new(seed)
  for _ in 0..20 {
    now = random_trial(edit rng)
    later = now.ended_at_random(edit rng)
    for metric in closest_comparisons(now.finding(watched).evidence, random_ratio(edit rng)) {
      standing = now.finding(metric).comparison
      if standing != :undecided { expect later.finding(metric).comparison == standing }
    }
  }
}

test "a ceiling is decided just beyond the range, and stands once the requests end" (seed: Int) {
  var rng = random.new(seed)
  for _ in 0..50 {
    now = random_trial(edit rng)
    later = now.ended_at_random(edit rng)
    range = now.finding(watched).evidence.candidate
    closest = [
      (range.low.nextafter(0.0), Standing.broken),
      (range.low, Standing.undecided),
      (range.high, Standing.undecided),
      (range.high.nextafter(1.0), Standing.met),
    ]
    for (ceiling, standing) in closest {
      if not (0.0 < ceiling < 1.0) { continue }  // A panel refuses these.
      metric = Metric { ..watched, ceiling }
      expect now.finding(metric).ceiling == standing
      if standing != :undecided { expect later.finding(metric).ceiling == standing }
    }
  }
}
