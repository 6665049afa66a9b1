// Judges a release on several metrics, each with its own limits, under one error probability.

part of canary

// The candidate's rate has to be under `ratio` times the baseline's plus `tolerance`, and under the
// ceiling if there is one.
pub data Metric { name: Text, tolerance: F64, ratio: F64 = 1.0, ceiling: F64? = none }

// One line of a report. The batch holds new outcomes, and `open` replaces the last figure for open
// requests. It has no default, since a figure that was cleared by mistake would void the bound.
pub data Entry { metric: Text, side: Side, batch: Counts, open: Int }

pub type Standing = met | broken | undecided

// What a panel makes of one metric. `ceiling` is none if the metric has no ceiling.
pub data Finding {
  name: Text,
  verdict: Verdict,
  evidence: Evidence,
  comparison: Standing,
  ceiling: Standing?,
}

type Tallies = Map<(Text, Side), Tally>

// As with a judge, the settings can't be changed, except that a metric can be dropped.
pub type Panel {
  pub readonly metrics: List<Metric>,
  pub readonly error_probability: F64,

  // How many metrics the probability was shared among, including any that have since been dropped.
  pub readonly starting_count: Int,
  tallies: Tallies,
}
  claim are_valid_settings(@metrics, @error_probability)
  claim @starting_count >= @metrics.size
  claim every metric in @metrics {
    @tallies.has((metric.name, :candidate)) and @tallies.has((metric.name, :baseline))
  }
  claim every key, _ in @tallies {
    any metric in @metrics { metric.name == key.0 }
  }

pub Panel is Equal

spec fn are_valid_settings(metrics: [Metric], error_probability: F64) -> Bool {
  metrics.size > 0
    and 0.0 < error_probability < 1.0
    and every at in 0..metrics.size { metric_fault(metrics, at) is none }
}

spec fn metric_fault(metrics: [Metric], at: Int) -> PanelFault? {
  require 0 <= at < metrics.size

  metric = metrics[at]
  if any earlier in 0..at { metrics[earlier].name == metric.name } { return :repeated_name }
  if metric.name == "" { return :empty_name }
  if not (-1.0 < metric.tolerance < 1.0) { return :bad_tolerance }
  if not (metric.ratio.is_finite() and metric.ratio > 0.0) { return :bad_ratio }
  if metric.ceiling is some(ceiling) and not (0.0 < ceiling < 1.0) { return :bad_ceiling }
  none
}

// The error probability bounds the chance that this panel ever gives a false verdict or standing,
// on any of its metrics.
pub fn Panel.new(take metrics: List<Metric>, error_probability: F64) -> Panel fails PanelError {
  claim succeeds == are_valid_settings(old metrics, error_probability)
  claim if succeeds {
    identical(result.metrics, old metrics)
      and result.error_probability == error_probability
      and result.starting_count == (old metrics).size
  }

  claim if succeeds {
    every _, tally in result.tallies { tally.totals == Counts {} and tally.open == 0 }
  }

  // A refusal names the first metric at fault, and none if they're all good.
  claim if fails error {
    if error.metric is some(name) {
      any at, metric in old metrics {
        metric.name == name
          and metric_fault(old metrics, at) == error.reason
          and every earlier in 0..at { metric_fault(old metrics, earlier) is none }
      }
    } else {
      error.reason == (if (old metrics).size == 0 { :no_metrics } else { :bad_error_probability })
        and every at in 0..(old metrics).size { metric_fault(old metrics, at) is none }
    }
  }

  if metrics.is_empty() { fail PanelError { reason: :no_metrics } }

  var tallies = Tallies()
  for at, metric in metrics {
    invariant every earlier in 0..at { metric_fault(metrics, earlier) is none }
    invariant every earlier in 0..at {
      tallies.has((metrics[earlier].name, :candidate))
        and tallies.has((metrics[earlier].name, :baseline))
    }

    invariant every key, _ in tallies {
      any earlier in 0..at { metrics[earlier].name == key.0 }
    }

    if tallies.has((metric.name, :candidate)) {
      fail PanelError { reason: :repeated_name, metric: metric.name }
    }

    if metric.fault() is some(reason) { fail PanelError { reason, metric: metric.name } }
    tallies[(metric.name, :candidate)] = Tally {}
    tallies[(metric.name, :baseline)] = Tally {}
  }

  if not (0.0 < error_probability < 1.0) { fail PanelError { reason: :bad_error_probability } }
  starting_count = metrics.size
  Panel { metrics, error_probability, starting_count, tallies }
}

// Makes a panel from another's saved fields, ready for a report of its totals and figures. After a
// drop, `Panel.new` won't do, since it would give the dropped metric's share to the others.
pub fn Panel.resume(
  take metrics: List<Metric>,
  error_probability: F64,
  starting_count: Int,
) -> Panel fails PanelError | StartingCountError {
  claim succeeds
    == (are_valid_settings(old metrics, error_probability) and starting_count >= (old metrics).size)

  claim if succeeds {
    identical(result.metrics, old metrics)
      and result.error_probability == error_probability
      and result.starting_count == starting_count
      and every _, tally in result.tallies { tally.totals == Counts {} and tally.open == 0 }
  }

  panel = Panel(metrics, error_probability)
  if starting_count < panel.metrics.size { fail StartingCountError {} }
  Panel { ..panel, starting_count }
}

// Returns all that has been reported for one side of a metric, or none if there's no such metric.
pub fn Panel.totals(self, metric: Text, side: Side) -> Counts? {
  @tallies.get((metric, side))?.totals
}

// Returns the latest figure for one side of a metric, or none if there's no such metric.
pub fn Panel.open_requests(self, metric: Text, side: Side) -> Int? {
  @tallies.get((metric, side))?.open
}

// Takes in entries from one moment: all of them, or none if it fails. A side that's left out keeps
// its totals and its figure.
pub fn Panel.report(edit self, entries: [Entry]) fails ReportError {
  claim succeeds == every at in 0..entries.size { entry_fault(old self, entries, at) is none }
  claim if fails error {
    any at, entry in entries {
      entry.metric == error.metric
        and entry_fault(old self, entries, at) == error.reason
        and every earlier in 0..at { entry_fault(old self, entries, earlier) is none }
    }
  }

  claim if fails { identical(self, old self) }
  claim if succeeds {
    every entry in entries { is_entered(entry, old @tallies, @tallies) }
  }

  claim every key: (Text, Side) {
    (any entry in entries { (entry.metric, entry.side) == key })
      or @tallies.get(key) == (old @tallies).get(key)
  }

  claim identical(self, Panel { ..old self, tallies: @tallies })

  var updates = Tallies()
  for at, entry in entries {
    invariant every earlier in 0..at { entry_fault(self, entries, earlier) is none }
    invariant every earlier in 0..at { is_entered(entries[earlier], @tallies, updates) }
    invariant every given, _ in updates {
      @tallies.has(given)
        and any earlier in 0..at { (entries[earlier].metric, entries[earlier].side) == given }
    }

    key = (entry.metric, entry.side)
    tally = @tallies.get(key) else fail entry.refusal(:unknown_metric)
    if updates.has(key) { fail entry.refusal(:repeated_entry) }
    updates[key] = tally.after(entry)
  }

  for key, tally in updates {
    invariant every other: (Text, Side) {
      @tallies.get(other)
        == if updates.has(other) and not _rest.has(other) {
          updates.get(other)
        } else {
          (old @tallies).get(other)
        }
    }

    @tallies[key] = tally
  }
}

spec fn entry_fault(panel: Panel, entries: [Entry], at: Int) -> ReportFault? {
  require 0 <= at < entries.size

  Entry { metric, side, batch, open } = entries[at]
  seen = panel.totals(metric, side) else return :unknown_metric
  if any earlier in 0..at {
    entries[earlier].metric == metric and entries[earlier].side == side
  } {
    return :repeated_entry
  }

  if batch.successes < 0 or batch.failures < 0 { return :negative_count }
  if open < 0 { return :negative_figure }
  requests = seen.successes + seen.failures + batch.successes + batch.failures + open
  if requests > Int.max_value() { return :too_many_requests }
  none
}

// The entry's batch was added once to its own side, and its figure replaced the last.
spec fn is_entered(entry: Entry, before: Tallies, after: Tallies) -> Bool {
  before.get((entry.metric, entry.side)) is some(was)
    and after.get((entry.metric, entry.side)) is some(now)
    and now.totals.successes == was.totals.successes + entry.batch.successes
    and now.totals.failures == was.totals.failures + entry.batch.failures
    and now.open == entry.open
}

// Stops judging the release on one metric, for good, and forgets what was reported for it. Its
// share of the probability goes unused. If the others got it, someone who looked first could keep
// whichever metric had been luckiest, and judge that one as if it had been the only one.
pub fn Panel.drop(edit self, name: Text) fails DropError {
  spec before = old @metrics
  spec is_known = any metric in before { metric.name == name }

  claim succeeds == (is_known and before.size > 1)
  claim if fails error {
    error.metric == name and error.reason == if is_known { :only_metric } else { :unknown_metric }
  }

  claim if fails { identical(self, old self) }
  claim if succeeds {
    any gone, metric in before {
      metric.name == name and identical(@metrics, before[..gone] + before[gone + 1..])
    }
  }

  claim if succeeds {
    every metric in @metrics { metric.name != name }
  }

  claim every key: (Text, Side) {
    @tallies.get(key) == if succeeds and key.0 == name { none } else { (old @tallies).get(key) }
  }

  claim identical(self, Panel { ..old self, metrics: @metrics, tallies: @tallies })

  at = @metrics.find_where(metric => metric.name == name)
    else fail DropError { reason: :unknown_metric, metric: name }
  if @metrics.size == 1 { fail DropError { reason: :only_metric, metric: name } }

  @metrics.remove(at)
  @tallies.swap_remove((name, :candidate))
  @tallies.swap_remove((name, :baseline))
}

// Explains the verdict, with a finding for each metric in the order of the settings.
pub fn Panel.findings(self) -> List<Finding> {
  claim result.size == @metrics.size
  claim every at, metric in @metrics { is_evidence_on(self, metric.name, result[at].evidence) }
  claim every at, metric in @metrics { is_finding_on(metric, result[at]) }

  @metrics.map(metric => metric.finding(@evidence_on(metric)))
}

spec fn is_evidence_on(panel: Panel, name: Text, evidence: Evidence) -> Bool {
  is_range_of(panel, name, :candidate, evidence.candidate)
    and is_range_of(panel, name, :baseline, evidence.baseline)
    and just_spans(evidence.difference, evidence.candidate, evidence.baseline)
    and evidence.difference == difference_between(evidence.candidate, evidence.baseline)
}

spec fn is_range_of(panel: Panel, name: Text, side: Side, range: Range) -> Bool {
  Tally { totals, open } = panel.tallies.get((name, side)) else return false
  log_threshold = shared_log_threshold(panel.error_probability, panel.starting_count)
  0.0 <= range.low <= range.high <= 1.0
    and identical(
      range,
      sequence.plausible_rates_while_open(totals.successes, totals.failures, open, log_threshold),
    )
}

// The standings and the verdict are what the metric's limits make of the finding's evidence.
spec fn is_finding_on(metric: Metric, finding: Finding) -> Bool {
  finding.name == metric.name
    and is_comparison_on(metric, finding.evidence, finding.comparison)
    and is_ceiling_on(metric, finding.evidence.candidate, finding.ceiling)
    and (finding.verdict == :promote) == meets_every_limit(finding)
    and (finding.verdict == :roll_back) == breaks_a_limit(finding)
}

spec fn is_comparison_on(metric: Metric, evidence: Evidence, standing: Standing) -> Bool {
  Evidence { candidate, baseline, difference } = evidence
  Metric { ratio, tolerance, .. } = metric
  if ratio == 1.0 {
    (standing == :met) == (difference.high < tolerance)
      and (standing == :broken) == (difference.low > tolerance)
  } else {
    (standing == :met) == (candidate.high - tolerance < ratio * baseline.low)
      and (standing == :broken) == (candidate.low - tolerance > ratio * baseline.high)
  }
}

spec fn is_ceiling_on(metric: Metric, candidate: Range, standing: Standing?) -> Bool {
  ceiling = metric.ceiling else return standing is none
  standing is some(found)
    and (found == :met) == (candidate.high < ceiling)
    and (found == :broken) == (candidate.low > ceiling)
}

spec fn meets_every_limit(finding: Finding) -> Bool {
  finding.comparison == :met and (finding.ceiling is none or finding.ceiling == :met)
}

spec fn breaks_a_limit(finding: Finding) -> Bool {
  finding.comparison == :broken or finding.ceiling == :broken
}

// Returns the verdict on the whole release. As with a judge, act on the first that isn't `wait`.
pub fn Panel.verdict(self) -> Verdict {
  claim (result == :promote) == every finding in @findings() { meets_every_limit(finding) }
  claim (result == :roll_back) == any finding in @findings() { breaks_a_limit(finding) }

  findings = @findings()
  if findings.any(finding => finding.verdict == :roll_back) { return :roll_back }
  if findings.all(finding => finding.verdict == :promote) { return :promote }
  :wait
}

fn Panel.evidence_on(self, metric: Metric) -> Evidence {
  proved require @tallies.has((metric.name, :candidate)), @tallies.has((metric.name, :baseline))

  claim is_evidence_on(self, metric.name, result) and is_in_order(result)

  log_threshold = shared_log_threshold(@error_probability, @starting_count)
  candidate = @tallies[(metric.name, :candidate)]
  baseline = @tallies[(metric.name, :baseline)]
  evidence_from(candidate, baseline, log_threshold)
}

fn Metric.finding(self, evidence: Evidence) -> Finding {
  proved require @fault() is none, is_in_order(evidence)

  claim identical(result.evidence, evidence) and is_finding_on(self, result)

  comparison = @comparison(evidence)
  ceiling = @ceiling.map(limit => standing_of(evidence.candidate, limit, limit))
  verdict: Verdict = match (comparison, ceiling) {
    (:broken, _) | (_, some(:broken)) => :roll_back
    (:met, some(:met) | none) => :promote
    else => :wait
  }

  Finding { name: @name, verdict, evidence, comparison, ceiling }
}

fn Metric.comparison(self, evidence: Evidence) -> Standing {
  proved require @fault() is none, is_in_order(evidence)

  claim is_comparison_on(self, evidence, result)

  // A judge leaves a little more room for rounding, and this has to agree with it to the last bit.
  if @ratio == 1.0 {
    return standing_of(evidence.difference, @tolerance, @tolerance)
  }

  // With the tolerance on the candidate's side, each side is rounded just once. That can make two
  // numbers equal, but can't put them out of order, as rounding a product and then a sum could.
  Evidence { candidate, baseline, .. } = evidence
  excess = Range { low: candidate.low - @tolerance, high: candidate.high - @tolerance }
  proof shifting_keeps_the_order(candidate.low, candidate.high, @tolerance)
  proof scaling_keeps_the_order(baseline.low, baseline.high, @ratio)
  standing_of(excess, @ratio * baseline.low, @ratio * baseline.high)
}

internal proof fn shifting_keeps_the_order(low: F64, high: F64, tolerance: F64) {
  require 0.0 <= low <= high <= 1.0, -1.0 < tolerance < 1.0

  claim low - tolerance <= high - tolerance
}

internal proof fn scaling_keeps_the_order(low: F64, high: F64, ratio: F64) {
  require 0.0 <= low <= high <= 1.0, 0.0 < ratio <= F64.max_value()

  claim ratio * low <= ratio * high
}

// Says where a range stands against a limit that's somewhere from `lowest` to `highest`.
fn standing_of(range: Range, lowest: F64, highest: F64) -> Standing {
  if range.high < lowest { return :met }
  if range.low > highest { return :broken }
  :undecided
}

fn Metric.fault(self) -> PanelFault? {
  if @name.is_empty() { return :empty_name }
  if not (-1.0 < @tolerance < 1.0) { return :bad_tolerance }
  if not (0.0 < @ratio <= F64.max_value()) { return :bad_ratio }
  if @ceiling is some(ceiling) and not (0.0 < ceiling < 1.0) { return :bad_ceiling }
  none
}

// The figure is replaced before the batch is added, since the batch may hold requests that the old
// figure counted.
fn Tally.after(self, entry: Entry) -> Tally fails ReportError {
  if entry.batch.has_negative() { fail entry.refusal(:negative_count) }
  tally = @with_open(entry.open) catch error {
    match error {
      :negative_figure => fail entry.refusal(:negative_figure)
      :too_many_requests => fail entry.refusal(:too_many_requests)
    }
  }

  tally.plus(entry.batch) else fail entry.refusal(:too_many_requests)
}

fn Entry.refusal(self, reason: ReportFault) -> ReportError {
  ReportError { reason, metric: @metric }
}
