// Laws about several calls of a judge or a panel. They call it as a user would. Each helper follows
// the last law that uses it, and the one that both halves use is at the end.

import ./canary { Counts, Entry, Judge, Metric, Panel, Range, Side, Verdict }
import ./stats/sequence

// ---- A judge: batches, figures and resuming ----

// Two batches leave a judge just as their sum does, so by repeating this, any number do.
pub fn splitting_a_batch_changes_nothing(judge: Judge, side: Side, a: Counts, b: Counts) -> Bool {
  claim never panics
  claim succeeds == has_room(judge, side, a, b)
  claim if succeeds { result }

  var split = copy judge, whole = copy judge
  split.record(side, a)
  split.record(side, b)

  sum = Counts { successes: a.successes + b.successes, failures: a.failures + b.failures }
  whole.record(side, sum) catch _ { return false }
  split == whole and split.evidence() == whole.evidence()
}

pub fn order_changes_nothing(judge: Judge, a: (Side, Counts), b: (Side, Counts)) -> Bool {
  claim never panics
  claim succeeds
    == if a.0 == b.0 {
      has_room(judge, a.0, a.1, b.1)
    } else {
      has_room(judge, a.0, a.1, Counts {}) and has_room(judge, b.0, b.1, Counts {})
    }

  claim if succeeds { result }

  var forward = copy judge, backward = copy judge
  forward.record(a.0, a.1)
  forward.record(b.0, b.1)
  backward.record(b.0, b.1) catch _ { return false }
  backward.record(a.0, a.1) catch _ { return false }
  forward == backward and forward.evidence() == backward.evidence()
}

// A batch that fits beside both the old figure and the new gives the same judge in either order.
pub fn a_figure_may_come_first_or_last(judge: Judge, side: Side, batch: Counts, open: Int) -> Bool {
  spec seen = judge.totals(side)
  spec ended = seen.successes + seen.failures + batch.successes + batch.failures

  claim never panics
  claim succeeds
    == (has_room(judge, side, batch, Counts {}) and 0 <= open <= Int.max_value() - ended)

  claim if succeeds { result }

  var last = copy judge, first = copy judge
  last.record(side, batch)
  last.set_open_requests(side, open)
  first.set_open_requests(side, open) catch _ { return false }
  first.record(side, batch) catch _ { return false }
  first == last and first.evidence() == last.evidence()
}

spec fn has_room(judge: Judge, side: Side, a: Counts, b: Counts) -> Bool {
  seen = judge.totals(side)
  a.successes >= 0
    and a.failures >= 0
    and b.successes >= 0
    and b.failures >= 0
    and seen.successes + seen.failures + a.successes + a.failures + b.successes + b.failures
      <= Int.max_value() - judge.open_requests(side)
}

// The settings, the totals and the latest figures are all that a user has to save.
pub fn a_judge_can_be_resumed(judge: Judge) -> Bool {
  claim never panics
  claim succeeds and result

  var resumed = Judge(judge.tolerance, judge.error_probability)
  resumed.record(:candidate, judge.totals(:candidate))
  resumed.record(:baseline, judge.totals(:baseline))
  resumed.set_open_requests(:candidate, judge.open_requests(:candidate))
  resumed.set_open_requests(:baseline, judge.open_requests(:baseline))
  resumed == judge and resumed.evidence() == judge.evidence()
}

// ---- A judge: ranges and verdicts ----

// Whichever way the open requests end, a side's range already holds the share of all its requests
// that will then have failed. So the outcomes that happen to arrive first can't rule that out.
pub proof fn a_range_allows_for_every_ending(judge: Judge, side: Side, late_failures: Int) {
  spec seen = judge.totals(side)
  spec started = seen.successes + seen.failures + judge.open_requests(side)
  spec range = if side == :candidate {
    judge.evidence().candidate
  } else {
    judge.evidence().baseline
  }

  require started > 0, 0 <= late_failures <= judge.open_requests(side)

  claim range.low <= F64(seen.failures + late_failures) / F64(started) <= range.high

  (fewest, most) = (seen.failures, seen.failures + judge.open_requests(side))
  prove range.low <= F64(fewest) / F64(started) and F64(most) / F64(started) <= range.high
  sequence.more_failures_are_a_larger_share(fewest, fewest + late_failures, started)
  sequence.more_failures_are_a_larger_share(fewest + late_failures, most, started)
}

// Neither side is held to another standard than the other, and neither the tolerance nor the other
// side's requests can move a rate's range.
pub proof fn both_sides_are_weighed_alike(a: Judge, b: Judge) {
  require identical(a.error_probability, b.error_probability), a.candidate == b.baseline
  require a.candidate_open == b.baseline_open

  claim a.evidence().candidate == b.evidence().baseline
}

// The difference's range can miss, or a verdict be false, only if a true rate is outside its range.
pub proof fn no_false_verdict_within_the_ranges(judge: Judge, candidate: F64, baseline: F64) {
  require judge.evidence().candidate.low <= candidate <= judge.evidence().candidate.high
  require judge.evidence().baseline.low <= baseline <= judge.evidence().baseline.high

  claim judge.evidence().difference.low <= candidate - baseline <= judge.evidence().difference.high
  claim if candidate - baseline >= judge.tolerance { judge.verdict() != :promote }
  claim if candidate - baseline <= judge.tolerance { judge.verdict() != :roll_back }

  evidence = judge.evidence()
  rounding_keeps_the_order(evidence.candidate, evidence.baseline, candidate, baseline)
}

pub proof fn no_verdict_before_any_outcome(judge: Judge) {
  require judge.candidate == Counts {}, judge.baseline == Counts {}

  claim judge.verdict() == :wait

  // Without these, the proof takes a long search.
  prove judge.evidence().candidate.low == 0.0 and judge.evidence().candidate.high == 1.0
  prove judge.evidence().baseline.low == 0.0 and judge.evidence().baseline.high == 1.0
}

// Someone who tolerates some increase, or none, never loses a candidate that hasn't failed.
pub proof fn no_roll_back_without_a_failure(judge: Judge) {
  require judge.tolerance >= 0.0, judge.candidate.failures == 0

  claim judge.verdict() != :roll_back
}

// Someone who tolerates no increase is never given a candidate that hasn't succeeded.
pub proof fn no_promotion_without_a_success(judge: Judge) {
  require judge.tolerance <= 0.0, judge.candidate.successes == 0

  claim judge.verdict() != :promote
}

// ---- A panel: agreement with a judge ----

// A tinier share may have lost digits, so no judge can be given it. Those are left to the tests.
pub proof fn a_metric_has_a_judges_evidence_at_its_share(panel: Panel, at: Int, judge: Judge) {
  require 0 <= at < panel.metrics.size, has_same_requests(panel, panel.metrics[at].name, judge)
  require judge.error_probability == panel.error_probability / F64(panel.starting_count)
  require judge.error_probability >= 2.3e-308

  claim panel.findings()[at].evidence == judge.evidence()
}

pub proof fn a_panel_of_one_tolerance_is_a_judge(panel: Panel, judge: Judge) {
  spec metric = panel.metrics[0]

  require panel.starting_count == 1, metric.ratio == 1.0, metric.ceiling is none
  require metric.tolerance == judge.tolerance, panel.error_probability == judge.error_probability
  require has_same_requests(panel, metric.name, judge)

  claim panel.findings()[0].evidence == judge.evidence()
  claim panel.verdict() == judge.verdict()

  one_share_is_the_whole(panel.error_probability, panel.starting_count)
}

spec fn has_same_requests(panel: Panel, name: Text, judge: Judge) -> Bool {
  panel.totals(name, :candidate) == judge.candidate
    and panel.totals(name, :baseline) == judge.baseline
    and panel.open_requests(name, :candidate) == judge.candidate_open
    and panel.open_requests(name, :baseline) == judge.baseline_open
}

proof fn one_share_is_the_whole(probability: F64, count: Int) {
  require 0.0 < probability < 1.0, count == 1

  claim probability / F64(count) == probability and probability * F64(count) == probability
}

// ---- A panel: standings and verdicts ----

// A standing can be false only if one of the metric's true rates is outside its range.
pub proof fn no_false_standing_within_the_ranges(
  panel: Panel,
  at: Int,
  candidate: F64,
  baseline: F64,
) {
  require 0 <= at < panel.metrics.size

  spec metric = panel.metrics[at]
  spec finding = panel.findings()[at]

  require finding.evidence.candidate.low <= candidate <= finding.evidence.candidate.high
  require finding.evidence.baseline.low <= baseline <= finding.evidence.baseline.high

  claim if finding.ceiling == :met { metric.ceiling is some(ceiling) and candidate < ceiling }
  claim if finding.ceiling == :broken { metric.ceiling is some(ceiling) and candidate > ceiling }
  claim if finding.comparison == :met { is_surely_under(metric, candidate, baseline) }
  claim if finding.comparison == :broken { is_surely_over(metric, candidate, baseline) }

  (first, second) = (finding.evidence.candidate, finding.evidence.baseline)
  rounding_keeps_the_order(first, second, candidate, baseline)

  // A comparison that's met at the candidate's high end is met at any lower rate.
  canary.shifting_keeps_the_order(candidate, first.high, metric.tolerance)
  canary.scaling_keeps_the_order(second.low, baseline, metric.ratio)

  // One that's broken at the baseline's high end is broken at any lower rate.
  canary.scaling_keeps_the_order(baseline, second.high, metric.ratio)
  canary.shifting_keeps_the_order(first.low, candidate, metric.tolerance)
}

// Neither side of these is rounded twice, so each is true only if it's true of the exact numbers.
spec fn is_surely_under(metric: Metric, candidate: F64, baseline: F64) -> Bool {
  if metric.ratio == 1.0 { return candidate - baseline < metric.tolerance }
  candidate - metric.tolerance < metric.ratio * baseline
}

spec fn is_surely_over(metric: Metric, candidate: F64, baseline: F64) -> Bool {
  if metric.ratio == 1.0 { return candidate - baseline > metric.tolerance }
  candidate - metric.tolerance > metric.ratio * baseline
}

// Whatever the baseline does, as in an outage, a ceiling holds back a candidate that hasn't
// succeeded.
pub proof fn no_promotion_past_a_ceiling_without_a_success(panel: Panel, at: Int) {
  require 0 <= at < panel.metrics.size, panel.metrics[at].ceiling is not none
  require panel.totals(panel.metrics[at].name, :candidate)?.successes == 0

  claim panel.verdict() != :promote
}

pub proof fn a_flawless_baseline_needs_a_positive_tolerance(panel: Panel, at: Int) {
  require 0 <= at < panel.metrics.size, panel.metrics[at].tolerance <= 0.0
  require panel.totals(panel.metrics[at].name, :baseline)?.failures == 0

  claim panel.verdict() != :promote

  prove panel.findings()[at].evidence.baseline.low == 0.0
}

// ---- A panel: order, drops and resuming ----

// Any order of a report's entries can be reached by swapping two at a time.
pub fn the_order_of_entries_changes_nothing(
  panel: Panel,
  entries: [Entry],
  i: Int,
  j: Int,
) -> Bool {
  require 0 <= i < entries.size, 0 <= j < entries.size

  claim never panics
  claim if succeeds { result }

  var first = copy panel, second = copy panel, swapped = copy entries
  swapped.swap(i, j)
  first.report(entries)
  second.report(swapped) catch _ { return false }
  panel.metrics.all(metric => Side.all.all(side => {
    first.totals(metric.name, side) == second.totals(metric.name, side)
      and first.open_requests(metric.name, side) == second.open_requests(metric.name, side)
  }))
}

pub proof fn a_finding_ignores_its_place(a: Panel, b: Panel, i: Int, j: Int) {
  require identical(a.error_probability, b.error_probability)
  require a.starting_count == b.starting_count, 0 <= i < a.metrics.size, 0 <= j < b.metrics.size
  require identical(a.metrics[i], b.metrics[j]), has_same_reports_on(a, b, a.metrics[i].name)

  claim a.findings()[i] == b.findings()[j]

  prove identical(a.findings()[i].evidence.candidate, b.findings()[j].evidence.candidate)
  prove identical(a.findings()[i].evidence.baseline, b.findings()[j].evidence.baseline)
  prove a.findings()[i].evidence == b.findings()[j].evidence
}

pub proof fn the_order_of_metrics_changes_nothing(a: Panel, b: Panel) {
  require identical(a.error_probability, b.error_probability), has_same_reports(a, b)
  require a.starting_count == b.starting_count, has_metrics_of(a, b), has_metrics_of(b, a)

  claim a.verdict() == b.verdict()

  prove every i in 0..a.metrics.size {
    every j in 0..b.metrics.size {
      if identical(a.metrics[i], b.metrics[j]) {
        a.findings()[i].verdict == b.findings()[j].verdict
      }
    }
  } by {
    a_finding_ignores_its_place(a, b, i, j)
  }
}

spec fn has_metrics_of(a: Panel, b: Panel) -> Bool {
  every j in 0..b.metrics.size {
    any i in 0..a.metrics.size { identical(a.metrics[i], b.metrics[j]) }
  }
}

spec fn has_same_reports(a: Panel, b: Panel) -> Bool {
  every name: Text { has_same_reports_on(a, b, name) }
}

// A drop loses nothing of another metric's, and gives it no standing that it didn't have. So no
// choice of what to drop, however well informed, can bring about a false one.
pub fn a_drop_leaves_the_other_metrics_alone(panel: Panel, gone: Int) -> Panel {
  require 0 <= gone < panel.metrics.size, panel.metrics.size > 1

  spec name = panel.metrics[gone].name

  claim never panics
  claim succeeds and every side: Side {
    result.totals(name, side) is none and result.open_requests(name, side) is none
  }

  claim succeeds
    and every other: Text { other == name or has_same_reports_on(result, panel, other) }
  claim succeeds and result.metrics.size == panel.metrics.size - 1
  claim succeeds and every at in 0..result.metrics.size {
    result.findings()[at] == panel.findings()[if at < gone { at } else { at + 1 }]
  }

  var after = copy panel
  after.drop(panel.metrics[gone].name)
  prove every at in 0..after.metrics.size {
    after.findings()[at] == panel.findings()[if at < gone { at } else { at + 1 }]
  } by {
    a_finding_ignores_its_place(after, panel, at, if at < gone { at } else { at + 1 })
  }

  after
}

spec fn has_same_reports_on(a: Panel, b: Panel, name: Text) -> Bool {
  every side: Side {
    a.totals(name, side) == b.totals(name, side)
      and a.open_requests(name, side) == b.open_requests(name, side)
  }
}

// Whatever the dropped metric's standings were, the verdict is what the others' come to.
pub fn a_dropped_metric_has_no_say(panel: Panel, gone: Int) -> Verdict {
  require 0 <= gone < panel.metrics.size, panel.metrics.size > 1

  claim never panics
  claim succeeds
    and (result == :promote) == every at in 0..panel.metrics.size {
      at == gone or panel.findings()[at].verdict == :promote
    }

  claim succeeds
    and (result == :roll_back) == any at in 0..panel.metrics.size {
      at != gone and panel.findings()[at].verdict == :roll_back
    }

  after = a_drop_leaves_the_other_metrics_alone(panel, gone)
  prove every at in 0..panel.metrics.size {
    at == gone or panel.findings()[at] == after.findings()[if at < gone { at } else { at - 1 }]
  }

  after.verdict()
}

// However a panel came by its totals and figures, and whatever it has dropped, one report of them
// to a resumed panel gives the same answers.
pub fn a_panel_can_be_resumed(panel: Panel, reading: [Entry]) -> Bool {
  proved require is_reading_of(panel, reading)

  claim never panics
  claim succeeds and result

  var resumed = Panel.resume(panel.metrics, panel.error_probability, panel.starting_count)
  prove every entry in reading {
    any metric in panel.metrics { metric.name == entry.metric }
  }

  prove every entry in reading { resumed.totals(entry.metric, entry.side) == Counts {} }
  prove every entry in reading {
    entry.batch.successes >= 0
      and entry.batch.failures >= 0
      and entry.open >= 0
      and entry.batch.successes + entry.batch.failures + entry.open <= Int.max_value()
  }

  resumed.report(reading)
  prove every at in 0..panel.metrics.size { resumed.findings()[at] == panel.findings()[at] } by {
    a_finding_ignores_its_place(resumed, panel, at, at)
  }

  resumed.findings() == panel.findings() and resumed.verdict() == panel.verdict()
}

// It has one entry for each side of each metric, in any order, with that side's totals and figure.
spec fn is_reading_of(panel: Panel, reading: [Entry]) -> Bool {
  (every at, entry in reading {
    panel.totals(entry.metric, entry.side) == entry.batch
      and panel.open_requests(entry.metric, entry.side) == entry.open
      and every earlier in 0..at { not is_for(reading[earlier], entry.metric, entry.side) }
  })
    and every metric in panel.metrics {
      (any entry in reading { is_for(entry, metric.name, :candidate) })
        and any entry in reading { is_for(entry, metric.name, :baseline) }
    }
}

spec fn is_for(entry: Entry, name: Text, side: Side) -> Bool {
  entry.metric == name and entry.side == side
}

// ---- For a judge and a panel ----

proof fn rounding_keeps_the_order(first: Range, second: Range, a: F64, b: F64) {
  require 0.0 <= first.low <= a <= first.high <= 1.0, 0.0 <= second.low <= b <= second.high <= 1.0

  claim first.low - second.high <= a - b <= first.high - second.low
  claim -1.0 <= a - b <= 1.0
}
