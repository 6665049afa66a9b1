// Worked examples of a panel's settings, reports and verdicts.

import canary {
  Counts, Entry, Metric, Panel, PanelError, PanelFault, ReportError, ReportFault, Side,
}

const errors = Metric { name: "errors", tolerance: 0.01, ceiling: 0.05 }
const slow = Metric { name: "slow", tolerance: 0.02 }
const crashes = Metric { name: "crashes", tolerance: 0.0001, ratio: 2.0 }

fn usual_panel(probability: F64 = 0.05) -> Panel { Panel([errors, slow, crashes], probability) }

test "a panel's settings read back" {
  probability = each(5e-324, 0.05, 0.999)
  panel = usual_panel(probability)
  expect panel.metrics == [errors, slow, crashes] and panel.error_probability == probability
  expect slow.ratio == 1.0 and slow.ceiling is none
}

test "a panel needs a metric, and an error probability between 0 and 1" {
  expect Panel([], 0.05) fails PanelError { reason: :no_metrics, metric: none }
  expect usual_panel(each(-0.05, 0.0, 1.0, F64.nan())) fails PanelError {
    reason: :bad_error_probability,
    metric: none,
  }
}

test "each metric needs a name of its own, compared exactly" {
  expect Panel([errors, Metric { ..slow, name: "" }], 0.05) fails PanelError {
    reason: :empty_name,
    metric: some(""),
  }

  expect Panel([slow, errors, Metric { ..crashes, name: "slow" }], 0.05) fails PanelError {
    reason: :repeated_name,
    metric: some("slow"),
  }

  expect Panel([slow, Metric { ..slow, name: each("Slow", "slow ", " ") }], 0.05) succeeds
}

test "a metric's tolerance is between -1 and 1" {
  expect Panel([Metric { ..slow, tolerance: each(-0.99, 0.0, 0.99) }], 0.05) succeeds
  expect Panel(
    [errors, Metric { ..slow, tolerance: each(-1.0, 1.0, F64.nan()) }],
    0.05,
  ) fails PanelError { reason: :bad_tolerance, metric: some("slow") }
}

test "a ratio is finite and above 0" {
  expect Panel([Metric { ..slow, ratio: each(5e-324, 0.5, F64.max_value()) }], 0.05) succeeds
  expect Panel(
    [errors, Metric { ..slow, ratio: each(-2.0, 0.0, F64.infinity(), F64.nan()) }],
    0.05,
  ) fails PanelError { reason: :bad_ratio, metric: some("slow") }
}

test "a ceiling is between 0 and 1" {
  expect Panel([Metric { ..slow, ceiling: each(5e-324, 0.999) }], 0.05) succeeds
  expect Panel(
    [errors, Metric { ..slow, ceiling: each(-0.5, 0.0, 1.0, F64.nan()) }],
    0.05,
  ) fails PanelError { reason: :bad_ceiling, metric: some("slow") }
}

test "refused settings name the first metric at fault" {
  (bad_slow, bad_crashes) = (Metric { ..slow, ratio: 0.0 }, Metric { ..crashes, tolerance: 1.0 })
  probability = each(0.05, 1.0)
  expect Panel([errors, bad_slow, errors, bad_crashes], probability) fails PanelError {
    reason: :bad_ratio,
    metric: some("slow"),
  }

  expect Panel([errors, errors, bad_slow], probability) fails PanelError {
    reason: :repeated_name,
    metric: some("errors"),
  }
}

test "refused settings say what's allowed, and where" {
  (reason, words) = each(
    (PanelFault.empty_name, "empty"),
    (PanelFault.repeated_name, "same name"),
    (PanelFault.bad_tolerance, "tolerance must be above -1 and below 1"),
    (PanelFault.bad_ratio, "ratio must be finite and above 0"),
    (PanelFault.bad_ceiling, "ceiling must be above 0 and below 1"),
  )
  error = PanelError { reason, metric: "slow" }
  expect "{error}".starts_with(`metric "slow": `) and "{error}".contains(words)
  expect "{PanelError { reason: :no_metrics }}" == "a panel needs at least one metric"
  expect "{PanelError { reason: :bad_error_probability }}".starts_with("the error probability")
}

fn entry(metric: Str, side: Side, successes: Int, failures: Int, open: Int) -> Entry {
  Entry { metric, side, batch: Counts { successes, failures }, open }
}

test "a report adds its batches and replaces its figures, and leaves the rest alone" {
  var panel = usual_panel()
  panel.report([entry("slow", :candidate, 90, 3, 40), entry("slow", :baseline, 7, 0, 5)])
  panel.report([entry("errors", :baseline, 1, 2, 3), entry("slow", :candidate, 0, 1, 12)])
  (name, side, successes, failures, open) = each(
    ("slow", Side.candidate, 90, 4, 12),
    ("slow", Side.baseline, 7, 0, 5),
    ("errors", Side.baseline, 1, 2, 3),
    ("errors", Side.candidate, 0, 0, 0),
  )
  expect panel.totals(name, side) == Counts { successes, failures }
  expect panel.open_requests(name, side) == open
}

test "an unknown metric has no totals and no figure" {
  expect usual_panel().totals("Errors", :candidate) is none
  expect usual_panel().open_requests("", :baseline) is none
}

test "an empty report is accepted" {
  var panel = usual_panel()
  panel.report([])
  expect panel == usual_panel()
}

fn refusal_of(edit panel: Panel, report: [Entry]) -> ReportError? {
  panel.report(report) catch error { return error }
  none
}

test "a report with a bad entry is refused whole, and names the first metric at fault" {
  most = Int.max_value()
  (bad, reason) = each(
    (entry("Errors", :baseline, 1, 0, 0), ReportFault.unknown_metric),
    (entry("errors", :candidate, 0, 0, 0), ReportFault.repeated_entry),
    (entry("slow", :candidate, 0, 0, -1), ReportFault.negative_figure),
    (entry("slow", :candidate, 9, -1, 0), ReportFault.negative_count),
    (entry("slow", :baseline, Int.min_value(), 9, 0), ReportFault.negative_count),
    (entry("slow", :baseline, most, 1, 0), ReportFault.too_many_requests),
    (entry("slow", :baseline, most, most, most), ReportFault.too_many_requests),
  )
  report = [
    entry("errors", :candidate, 5, 1, 2),
    bad,
    entry(each("errors", "crashes"), :baseline, -1, 0, 0),
  ]
  var panel = usual_panel()
  expect refusal_of(edit panel, report[..each(2, 3)]) == ReportError { reason, metric: bad.metric }
  expect panel == usual_panel()
}

test "the new totals and the new figure have to fit in an Int together" {
  most = Int.max_value()
  var panel = usual_panel()
  panel.report([entry("errors", :candidate, 10, 0, most - 10)])

  before = copy panel
  (successes, failures, open) = each((1, 0, most - 10), (0, 1, most - 10), (0, 0, most - 9))
  expect panel.report([entry("errors", :candidate, successes, failures, open)]) fails ReportError {
    reason: :too_many_requests,
    metric: "errors",
  }

  expect panel == before

  panel.report([entry("errors", :candidate, 1, 0, most - 11)])
  expect panel.totals("errors", :candidate) == Counts { successes: 11 }
  expect panel.open_requests("errors", :candidate) == most - 11
}

test "a refused report says what's wrong, and where" {
  (reason, words) = each(
    (ReportFault.unknown_metric, "no metric of that name"),
    (ReportFault.repeated_entry, "twice"),
    (ReportFault.negative_count, "outcomes can't be negative"),
    (ReportFault.negative_figure, "open requests can't be negative"),
    (ReportFault.too_many_requests, "9223372036854775807"),
  )
  error = ReportError { reason, metric: "slow" }
  expect "{error}".starts_with(`metric "slow": `) and "{error}".contains(words)
}
