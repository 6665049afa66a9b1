// A panel's answers: a finding on each metric's evidence, and a verdict on the whole release.

part of canary

// What a panel makes of one metric. `ceiling` is none if the metric has no ceiling.
pub data Finding {
  name: Text,
  verdict: Verdict,
  evidence: Evidence,
  comparison: Standing,
  ceiling: Standing?,
}

// Returns the verdict on the whole release. As with a judge, act on the first that isn't `wait`.
pub fn Panel.verdict(self) -> Verdict {
  claim (result == :promote) == every finding in @findings() { meets_every_limit(finding) }
  claim (result == :roll_back) == any finding in @findings() { breaks_a_limit(finding) }

  findings = @findings()
  if findings.any(finding => finding.verdict == :roll_back) { return :roll_back }
  if findings.all(finding => finding.verdict == :promote) { return :promote }
  :wait
}

// Explains the verdict, with a finding for each metric in the order of the settings.
pub fn Panel.findings(self) -> List<Finding> {
  claim result.size == @metrics.size
  claim every at, metric in @metrics { is_evidence_on(self, metric.name, result[at].evidence) }
  claim every at, metric in @metrics { is_finding_on(metric, result[at]) }

  @metrics.map(metric => metric.finding(@evidence_on(metric)))
}

fn Panel.evidence_on(self, metric: Metric) -> Evidence {
  proved require @tallies.has((metric.name, :candidate)), @tallies.has((metric.name, :baseline))

  claim is_evidence_on(self, metric.name, result) and is_in_order(result)

  log_threshold = shared_log_threshold(@error_probability, @starting_count)
  candidate = @tallies[(metric.name, :candidate)]
  baseline = @tallies[(metric.name, :baseline)]
  evidence_from(candidate, baseline, log_threshold)
}

spec fn is_evidence_on(panel: Panel, name: Text, evidence: Evidence) -> Bool {
  is_range_of(panel, name, :candidate, evidence.candidate)
    and is_range_of(panel, name, :baseline, evidence.baseline)
    and just_spans(evidence.difference, evidence.candidate, evidence.baseline)
    and evidence.difference == difference_between(evidence.candidate, evidence.baseline)
}

spec fn is_range_of(panel: Panel, name: Text, side: Side, range: Range) -> Bool {
  Tally { totals, open } = panel.tallies.get((name, side)) else return false
  log_threshold = shared_log_threshold(panel.error_probability, panel.starting_count)
  0.0 <= range.low <= range.high <= 1.0
    and identical(
      range,
      sequence.plausible_rates_while_open(totals.successes, totals.failures, open, log_threshold),
    )
}
