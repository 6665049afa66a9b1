// Compares a panel with what a user would do by hand: keep the accepted entries, and ask a judge
// about each metric.

import canary {
  Counts, DropError, Entry, Evidence, Finding, Judge, Metric, Panel, ReportError, Side, Standing,
  Verdict,
}
import random

const metrics: List<Metric> = [
  Metric { name: "errors", tolerance: 0.01, ceiling: 0.05 },
  Metric { name: "slow", tolerance: 0.02, ratio: 0.5, ceiling: 0.2 },
  Metric { name: "crashes", tolerance: 0.0001, ratio: 2.0 },
]

fn refusal_by_hand(listed: [Metric], report: [Entry]) -> ReportError? {
  for at, Entry { metric, side, batch, open } in report {
    if not listed.any(known => known.name == metric) {
      return ReportError { reason: :unknown_metric, metric }
    }

    if report[..at].any(earlier => earlier.metric == metric and earlier.side == side) {
      return ReportError { reason: :repeated_entry, metric }
    }

    if min(batch.successes, batch.failures) < 0 {
      return ReportError { reason: :negative_count, metric }
    }

    if open < 0 { return ReportError { reason: :negative_figure, metric } }
  }

  none
}

fn standing_by_hand(is_below: Bool, is_above: Bool) -> Standing {
  if is_below { :met } else if is_above { :broken } else { :undecided }
}

fn verdict_by_hand(findings: [Finding]) -> Verdict {
  limits = findings.map(found => found.comparison) + findings.filter_map(found => found.ceiling)
  if limits.has(:broken) { :roll_back } else if limits.has(:undecided) { :wait } else { :promote }
}

fn finding_by_hand(metric: Metric, accepted: [Entry]) -> Finding {
  var judge = Judge(metric.tolerance, 0.05 / 3.0)
  for entry in accepted.filter(entry => entry.metric == metric.name) {
    judge.record(entry.side, entry.batch)
    judge.set_open_requests(entry.side, entry.open)
  }

  evidence = judge.evidence()
  Evidence { candidate, baseline, .. } = evidence
  comparison = standing_by_hand(
    candidate.high < metric.ratio * baseline.low + metric.tolerance,
    candidate.low > metric.ratio * baseline.high + metric.tolerance,
  )
  ceiling = metric.ceiling.map(top => standing_by_hand(candidate.high < top, candidate.low > top))
  finding = Finding { name: metric.name, verdict: :wait, evidence, comparison, ceiling }
  Finding { ..finding, verdict: verdict_by_hand([finding]) }
}

// Most entries are good, and the rates are such that each verdict comes up often.
fn random_entry(edit rng: random.Rng) -> Entry {
  side = Side.all[rng.below(2)]
  most_failures = if side == :baseline or rng.chance(0.2) { 1500 } else { 150 }
  var entry = Entry {
    metric: metrics[rng.below(3)].name,
    side,
    batch: Counts { successes: 10_000, failures: rng.below(most_failures) },
    open: rng.below(100),
  }

  match rng.below(30) {
    0 => entry.metric = "Errors"
    1 => entry.batch.successes = -1
    2 => entry.batch.failures = -1
    3 => entry.open = -1
    else => {}
  }

  entry
}

fn shuffled<T: Copy + Owned>(edit rng: random.Rng, take items: List<T>) -> List<T> {
  rng.shuffle(edit items)
  items
}

fn report_to_both(
  edit rng: random.Rng,
  edit panel: Panel,
  listed: [Metric],
  edit accepted: List<Entry>,
) {
  report = List.filled_by(rng.below(5), _ => random_entry(edit rng))
  if refusal_by_hand(listed, report) is some(refusal) {
    expect panel.report(report) fails ReportError { .. }
    panel.report(report) catch error { expect error == refusal }
  } else {
    panel.report(shuffled(edit rng, report))
    accepted += report
  }
}

fn expect_agreement(panel: Panel, listed: [Metric], accepted: [Entry]) {
  findings = listed.map(metric => finding_by_hand(metric, accepted))
  expect panel.findings() == findings
  expect panel.verdict() == verdict_by_hand(findings)
}

test "a panel agrees with judges, in whatever order it's given metrics and entries" (seed: Int) {
  var rng = random.new(seed), accepted = List<Entry>()
  listed = shuffled(edit rng, metrics)
  var panel = Panel(listed, 0.05)
  for _ in 0..30 {
    report_to_both(edit rng, edit panel, listed, edit accepted)
    expect_agreement(panel, listed, accepted)
  }
}

fn drop_refusal_by_hand(listed: [Metric], name: Text) -> DropError? {
  names = listed.map(metric => metric.name)
  if names == [name] { return DropError { reason: :only_metric, metric: name } }
  if names.has(name) { none } else { DropError { reason: :unknown_metric, metric: name } }
}

// By hand, a drop is to stop asking one judge. The others keep their third of the probability.
test "a panel agrees with the judges that are left, whenever metrics are dropped" (seed: Int) {
  var rng = random.new(seed), accepted = List<Entry>()
  var listed = shuffled(edit rng, metrics)
  var panel = Panel(listed, 0.05)
  for _ in 0..40 {
    if rng.chance(0.15) {
      name: Text = ["errors", "slow", "crashes", "Errors"][rng.below(4)]
      if drop_refusal_by_hand(listed, name) is some(refusal) {
        expect panel.drop(name) fails DropError { .. }
        panel.drop(name) catch error { expect error == refusal }
      } else {
        panel.drop(name)
        listed.retain(metric => metric.name != name)
      }
    } else {
      report_to_both(edit rng, edit panel, listed, edit accepted)
    }

    expect panel.metrics == listed
    expect_agreement(panel, listed, accepted)
  }
}
