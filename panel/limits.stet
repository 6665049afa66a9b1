// Says where a metric's evidence stands against its limits, without letting rounding decide one.

part of canary

pub type Standing = met | broken | undecided

fn Metric.finding(self, evidence: Evidence) -> Finding {
  proved require @fault() is none, is_in_order(evidence)

  claim identical(result.evidence, evidence) and is_finding_on(self, result)

  comparison = @comparison(evidence)
  ceiling = @ceiling.map(limit => standing_of(evidence.candidate, limit, limit))
  verdict: Verdict = match (comparison, ceiling) {
    (:broken, _) | (_, some(:broken)) => :roll_back
    (:met, some(:met) | none) => :promote
    else => :wait
  }

  Finding { name: @name, verdict, evidence, comparison, ceiling }
}

// The standings and the verdict are what the metric's limits make of the finding's evidence.
spec fn is_finding_on(metric: Metric, finding: Finding) -> Bool {
  finding.name == metric.name
    and is_comparison_on(metric, finding.evidence, finding.comparison)
    and is_ceiling_on(metric, finding.evidence.candidate, finding.ceiling)
    and (finding.verdict == :promote) == meets_every_limit(finding)
    and (finding.verdict == :roll_back) == breaks_a_limit(finding)
}

spec fn is_ceiling_on(metric: Metric, candidate: Range, standing: Standing?) -> Bool {
  ceiling = metric.ceiling else return standing is none
  standing is some(found)
    and (found == :met) == (candidate.high < ceiling)
    and (found == :broken) == (candidate.low > ceiling)
}

spec fn meets_every_limit(finding: Finding) -> Bool {
  finding.comparison == :met and (finding.ceiling is none or finding.ceiling == :met)
}

spec fn breaks_a_limit(finding: Finding) -> Bool {
  finding.comparison == :broken or finding.ceiling == :broken
}

fn Metric.comparison(self, evidence: Evidence) -> Standing {
  proved require @fault() is none, is_in_order(evidence)

  claim is_comparison_on(self, evidence, result)

  // A judge leaves a little more room for rounding, and this has to agree with it to the last bit.
  if @ratio == 1.0 {
    return standing_of(evidence.difference, @tolerance, @tolerance)
  }

  // With the tolerance on the candidate's side, each side is rounded just once. That can make two
  // numbers equal, but can't put them out of order, as rounding a product and then a sum could.
  Evidence { candidate, baseline, .. } = evidence
  excess = Range { low: candidate.low - @tolerance, high: candidate.high - @tolerance }
  proof shifting_keeps_the_order(candidate.low, candidate.high, @tolerance)
  proof scaling_keeps_the_order(baseline.low, baseline.high, @ratio)
  standing_of(excess, @ratio * baseline.low, @ratio * baseline.high)
}

spec fn is_comparison_on(metric: Metric, evidence: Evidence, standing: Standing) -> Bool {
  Evidence { candidate, baseline, difference } = evidence
  Metric { ratio, tolerance, .. } = metric
  if ratio == 1.0 {
    (standing == :met) == (difference.high < tolerance)
      and (standing == :broken) == (difference.low > tolerance)
  } else {
    (standing == :met) == (candidate.high - tolerance < ratio * baseline.low)
      and (standing == :broken) == (candidate.low - tolerance > ratio * baseline.high)
  }
}

internal proof fn shifting_keeps_the_order(low: F64, high: F64, tolerance: F64) {
  require 0.0 <= low <= high <= 1.0, -1.0 < tolerance < 1.0

  claim low - tolerance <= high - tolerance
}

internal proof fn scaling_keeps_the_order(low: F64, high: F64, ratio: F64) {
  require 0.0 <= low <= high <= 1.0, 0.0 < ratio <= F64.max_value()

  claim ratio * low <= ratio * high
}

// Says where a range stands against a limit that's somewhere from `lowest` to `highest`.
fn standing_of(range: Range, lowest: F64, highest: F64) -> Standing {
  if range.high < lowest { return :met }
  if range.low > highest { return :broken }
  :undecided
}
