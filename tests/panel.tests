// Worked examples of a panel's settings, reports, verdicts and drops, and of resuming one.

import canary {
  Counts, DropError, DropFault, Entry, Judge, Metric, Panel, PanelError, ReportError, ReportFault,
  Side, Standing, StartingCountError, Verdict,
}
import ./helpers { Requests, entry, report_on, rounded }

const errors = Metric { name: "errors", tolerance: 0.01, ceiling: 0.05 }
const slow = Metric { name: "slow", tolerance: 0.02 }
const crashes = Metric { name: "crashes", tolerance: 0.0001, ratio: 2.0 }

fn usual_panel(probability: F64 = 0.05) -> Panel { Panel([errors, slow, crashes], probability) }

// Errors and slow responses have passed, and crashes has had no outcome.
fn stalled_panel() -> Panel {
  var panel = usual_panel()
  panel.report(on_both_sides("errors", 49_000, 1000) + on_both_sides("slow", 47_500, 2500))
  panel
}

// Crashes has broken its limit, and the other two have had no outcome.
fn crashing_panel() -> Panel {
  var panel = usual_panel()
  panel.report([
    entry("crashes", :candidate, 19_900, 100, 0),
    entry("crashes", :baseline, 199_980, 20, 0),
  ])
  panel
}

fn panel_of_one(metric: Metric, candidate: Requests, baseline: Requests) -> Panel {
  var panel = Panel([metric], 0.05)
  panel.report(report_on(metric.name, candidate, baseline))
  panel
}

fn resumed(panel: Panel) -> Panel {
  var next = Panel.resume(panel.metrics, panel.error_probability, panel.starting_count)
  next.report(panel.metrics.flat_map(metric => Side.all.map(side => Entry {
    metric: metric.name,
    side,
    batch: panel.totals(metric.name, side) else panic("it's the panel's metric"),
    open: panel.open_requests(metric.name, side) else panic("it's the panel's metric"),
  })))

  next
}

fn on_both_sides(metric: Str, successes: Int, failures: Int) -> List<Entry> {
  Side.all.map(side => entry(metric, side, successes, failures, 0))
}

fn expect_both_ranges(panel: Panel, index: Int, wanted: Str) {
  evidence = panel.findings()[index].evidence
  expect rounded(evidence.candidate) == wanted and rounded(evidence.baseline) == wanted
}

fn standings(panel: Panel) -> List<(Text, Verdict, Standing, Standing?)> {
  panel.findings().map(found => (found.name, found.verdict, found.comparison, found.ceiling))
}

fn refusal_of(edit panel: Panel, report: [Entry]) -> ReportError? {
  panel.report(report) catch error { return error }
  none
}

fn refusal_to_drop(edit panel: Panel, name: Text) -> DropError? {
  panel.drop(name) catch error { return error }
  none
}

// ---- Settings ----

test "a panel's settings read back" {
  probability = each(5e-324, 0.05, 0.999)
  panel = usual_panel(probability)
  expect panel.metrics == [errors, slow, crashes] and panel.error_probability == probability
  expect slow.ratio == 1.0 and slow.ceiling is none
}

test "a panel needs a metric, and an error probability between 0 and 1" {
  expect Panel([], each(0.05, 0.0)) fails PanelError { reason: :no_metrics, metric: none }
  expect usual_panel(each(-0.05, 0.0, 1.0, F64.nan())) fails PanelError {
    reason: :bad_error_probability,
    metric: none,
  }
}

test "each metric needs a name of its own, compared exactly" {
  expect Panel([errors, Metric { ..slow, name: "" }], 0.05) fails PanelError {
    reason: :empty_name,
    metric: some(""),
  }

  expect Panel([slow, errors, Metric { ..crashes, name: "slow" }], 0.05) fails PanelError {
    reason: :repeated_name,
    metric: some("slow"),
  }

  expect Panel([slow, Metric { ..slow, name: each("Slow", "slow ", " ") }], 0.05) succeeds
}

test "a metric's tolerance is between -1 and 1" {
  expect Panel([Metric { ..slow, tolerance: each(-0.99, 0.0, 0.99) }], 0.05) succeeds
  expect Panel(
    [errors, Metric { ..slow, tolerance: each(-1.0, 1.0, F64.nan()) }],
    0.05,
  ) fails PanelError { reason: :bad_tolerance, metric: some("slow") }
}

test "a ratio is finite and above 0" {
  expect Panel([Metric { ..slow, ratio: each(5e-324, 0.5, F64.max_value()) }], 0.05) succeeds
  expect Panel(
    [errors, Metric { ..slow, ratio: each(-2.0, 0.0, F64.infinity(), F64.nan()) }],
    0.05,
  ) fails PanelError { reason: :bad_ratio, metric: some("slow") }
}

test "a ceiling is between 0 and 1" {
  expect Panel([Metric { ..slow, ceiling: each(5e-324, 0.999) }], 0.05) succeeds
  expect Panel(
    [errors, Metric { ..slow, ceiling: each(-0.5, 0.0, 1.0, F64.nan()) }],
    0.05,
  ) fails PanelError { reason: :bad_ceiling, metric: some("slow") }
}

test "refused settings name the first metric at fault" {
  (bad_slow, bad_crashes) = (Metric { ..slow, ratio: 0.0 }, Metric { ..crashes, tolerance: 1.0 })
  probability = each(0.05, 1.0)
  expect Panel([errors, bad_slow, errors, bad_crashes], probability) fails PanelError {
    reason: :bad_ratio,
    metric: some("slow"),
  }

  expect Panel([errors, errors, bad_slow], probability) fails PanelError {
    reason: :repeated_name,
    metric: some("errors"),
  }
}

test "a metric with several faults is refused for its name, then its tolerance, then its ratio" {
  bad = Metric { name: "a", tolerance: 1.0, ratio: 0.0, ceiling: 1.0 }
  expect Panel([Metric { ..bad, name: "" }], 0.05) fails PanelError { reason: :empty_name, .. }
  expect Panel([bad], 0.05) fails PanelError { reason: :bad_tolerance, .. }
  expect Panel([Metric { ..bad, tolerance: 0.01 }], 0.05) fails PanelError {
    reason: :bad_ratio,
    ..,
  }

  good = Metric { name: "a", tolerance: 0.01 }
  expect Panel([good, bad], 0.05) fails PanelError { reason: :repeated_name, .. }
}

// ---- Reports ----

test "a report adds its batches and replaces its figures, and leaves the rest alone" {
  var panel = usual_panel()
  panel.report([entry("slow", :candidate, 90, 3, 40), entry("slow", :baseline, 7, 0, 5)])
  panel.report([entry("errors", :baseline, 1, 2, 3), entry("slow", :candidate, 0, 1, 12)])
  (name, side, successes, failures, open) = each(
    ("slow", Side.candidate, 90, 4, 12),
    ("slow", Side.baseline, 7, 0, 5),
    ("errors", Side.baseline, 1, 2, 3),
    ("errors", Side.candidate, 0, 0, 0),
  )
  expect panel.totals(name, side) == Counts { successes, failures }
  expect panel.open_requests(name, side) == open
}

test "an unknown metric has no totals and no figure" {
  expect usual_panel().totals("Errors", :candidate) is none
  expect usual_panel().open_requests("", :baseline) is none
}

test "an empty report is accepted" {
  var panel = usual_panel()
  panel.report([])
  expect panel == usual_panel()
}

test "a report with a bad entry is refused whole, and names the first metric at fault" {
  most = Int.max_value()
  (bad, reason) = each(
    (entry("Errors", :baseline, 1, 0, 0), ReportFault.unknown_metric),
    (entry("errors", :candidate, 0, 0, 0), ReportFault.repeated_entry),
    (entry("slow", :candidate, 0, 0, -1), ReportFault.negative_figure),
    (entry("slow", :candidate, 9, -1, 0), ReportFault.negative_count),
    (entry("slow", :baseline, Int.min_value(), 9, 0), ReportFault.negative_count),
    (entry("slow", :baseline, most, 1, 0), ReportFault.too_many_requests),
    (entry("slow", :baseline, most, most, most), ReportFault.too_many_requests),
  )
  report = [
    entry("errors", :candidate, 5, 1, 2),
    bad,
    entry(each("errors", "crashes"), :baseline, -1, 0, 0),
  ]
  var panel = usual_panel()
  expect refusal_of(edit panel, report[..each(2, 3)]) == ReportError { reason, metric: bad.metric }
  expect panel == usual_panel()
}

test "an entry with several faults is refused for its metric, then its counts, then its figure" {
  bad = entry("errors", :candidate, -1, 0, -1)
  var panel = Panel([errors], 0.05)
  expect refusal_of(edit panel, [Entry { ..bad, metric: "slow" }])?.reason == :unknown_metric
  expect refusal_of(edit panel, [bad])?.reason == :negative_count

  good = entry("errors", :candidate, 1, 0, 0)
  expect refusal_of(edit panel, [good, bad])?.reason == :repeated_entry

  too_many = entry("errors", :candidate, Int.max_value(), 1, -1)
  expect refusal_of(edit panel, [too_many])?.reason == :negative_figure
}

test "the new totals and the new figure have to fit in an Int together" {
  most = Int.max_value()
  var panel = usual_panel()
  panel.report([entry("errors", :candidate, 10, 0, most - 10)])

  before = copy panel
  (successes, failures, open) = each((1, 0, most - 10), (0, 1, most - 10), (0, 0, most - 9))
  expect panel.report([entry("errors", :candidate, successes, failures, open)]) fails ReportError {
    reason: :too_many_requests,
    metric: "errors",
  }

  expect panel == before

  panel.report([entry("errors", :candidate, 1, 0, most - 11)])
  expect panel.totals("errors", :candidate) == Counts { successes: 11 }
  expect panel.open_requests("errors", :candidate) == most - 11
}

// ---- Verdicts and findings ----

test "a release is promoted only once every metric is" {
  var panel = stalled_panel()
  expect panel.findings().map(found => found.verdict) == [:promote, :promote, :wait]
  expect_both_ranges(panel, 0, "0.017273 to 0.022993")
  expect_both_ranges(panel, 1, "0.045674 to 0.054576")
  expect panel.verdict() == :wait

  panel.report(on_both_sides("crashes", 49_950, 50))
  expect panel.verdict() == :wait
  expect_both_ranges(panel, 2, "0.000485 to 0.001791")

  panel.report(on_both_sides("crashes", 149_850, 150))
  expect panel.verdict() == :promote
  expect_both_ranges(panel, 2, "0.000703 to 0.001371")
}

test "one broken limit rolls a release back while the others are undecided" {
  panel = crashing_panel()
  expect panel.verdict() == :roll_back
  expect standings(panel) == [
    ("errors", :wait, :undecided, some(:undecided)),
    ("slow", :wait, :undecided, none),
    ("crashes", :roll_back, :broken, none),
  ]
  expect rounded(panel.findings()[2].evidence.candidate) == "0.003090 to 0.007566"
  expect rounded(panel.findings()[2].evidence.baseline) == "0.000028 to 0.000245"
}

test "a broken comparison rolls a release back even though its ceiling is met" {
  panel = panel_of_one(errors, (97_000, 3000, 0), (99_000, 1000, 0))
  expect rounded(panel.findings()[0].evidence.candidate) == "0.027688 to 0.032433"
  expect standings(panel) == [("errors", :roll_back, :broken, some(:met))]
  expect panel.verdict() == :roll_back
}

test "a ceiling keeps an outage from promoting a candidate" {
  var panel = Panel([errors], 0.05)
  panel.report([entry("errors", :baseline, 0, 800, 0)])
  expect panel.verdict() == :wait
  expect standings(panel) == [("errors", :wait, :met, some(:undecided))]

  panel.report([entry("errors", :candidate, 70, 30, 0)])
  expect panel.verdict() == :roll_back
  expect standings(panel) == [("errors", :roll_back, :met, some(:broken))]
  expect rounded(panel.findings()[0].evidence.candidate) == "0.158815 to 0.473113"
}

test "a ratio can promote an untried candidate, unless there's a ceiling" {
  tenfold = Metric { name: "errors", tolerance: 0.0, ratio: 10.0 }
  expect panel_of_one(tenfold, (0, 0, 0), (8800, 1200, 0)).verdict() == :promote

  capped = panel_of_one(Metric { ..tenfold, ceiling: 0.5 }, (0, 0, 0), (8800, 1200, 0))
  expect standings(capped) == [("errors", :wait, :met, some(:undecided))]
  expect capped.verdict() == :wait
}

test "a ratio under 1 asks for an improvement" {
  halved = Metric { name: "errors", tolerance: 0.0, ratio: 0.5 }
  expect panel_of_one(halved, (99_000, 1000, 0), (96_000, 4000, 0)).verdict() == :promote
  expect panel_of_one(halved, (98_000, 2000, 0), (96_000, 4000, 0)).verdict() == :wait
  expect panel_of_one(halved, (97_000, 3000, 0), (96_000, 4000, 0)).verdict() == :roll_back
}

test "a ratio needs a positive tolerance to pass against a baseline that has never failed" {
  (tolerance, verdict) = each((0.0001, Verdict.promote), (0.0, Verdict.wait))
  var panel = Panel([Metric { ..crashes, tolerance }], 0.05)
  panel.report(on_both_sides("crashes", 200_000, 0))
  expect panel.verdict() == verdict
}

test "a limit that no rate could meet is broken before any outcome" {
  expect Panel([Metric { ..slow, ratio: 0.5, tolerance: -0.6 }], 0.05).verdict() == :roll_back
}

test "a metric needs more outcomes among others than it does alone" {
  var judge = Judge(0.01, 0.05), alone = Panel([Metric { ..errors, ceiling: none }], 0.05)
  for side in Side.all {
    judge.record(side, Counts { successes: 14_210, failures: 290 })
  }

  alone.report(on_both_sides("errors", 14_210, 290))
  expect alone.verdict() == :promote and judge.verdict() == :promote
  expect alone.findings()[0].evidence == judge.evidence()
  expect rounded(judge.evidence().difference) == "-0.009715 to 0.009715"

  var panel = usual_panel()
  panel.report(on_both_sides("errors", 14_210, 290))
  expect standings(panel)[0] == ("errors", :wait, :undecided, some(:met))
  expect rounded(panel.findings()[0].evidence.difference) == "-0.010311 to 0.010311"
}

test "the smallest error probability can still be shared" {
  var panel = usual_panel(5e-324)
  panel.report(on_both_sides("errors", 49_000, 1000))
  expect panel.verdict() == :wait
  expect_both_ranges(panel, 0, "0.004335 to 0.054447")
}

test "the largest counts decide limits that are a millionth away, at any error probability" {
  most = Int.max_value()
  (gap, verdict, standing) =
    each((1e-6, Verdict.promote, Standing.met), (-1e-6, Verdict.roll_back, Standing.broken))
  metrics = List.filled_by(each(1, 1000), index => Metric {
    name: "{index}",
    tolerance: gap,
    ratio: 2.0,
    ceiling: 0.02 + gap,
  })

  var panel = Panel(metrics, each(5e-324, 0.05, 1.0.nextafter(0.0)))
  panel.report(
    metrics.map(metric => entry(metric.name, :candidate, most - most / 50 - 9, most / 50, 9))
  )
  panel.report(
    metrics.map(metric => entry(metric.name, :baseline, most - most / 100, most / 100, 0))
  )
  expect panel.verdict() == verdict
  expect panel.findings().all(found => found.comparison == standing and found.ceiling == standing)
}

// ---- Drops ----

test "dropping a metric that has no outcomes lets the others promote the release" {
  var panel = stalled_panel()
  expect panel.verdict() == :wait

  panel.drop("crashes")
  expect panel.verdict() == :promote
  expect panel.metrics == [errors, slow] and panel.error_probability == 0.05
  expect standings(panel)
    == [("errors", :promote, :met, some(:met)), ("slow", :promote, :met, none)]

  side = each(Side.all)
  expect panel.totals("errors", side) == Counts { successes: 49_000, failures: 1000 }
  expect panel.totals("slow", side) == Counts { successes: 47_500, failures: 2500 }
}

test "a dropped metric's name is unknown, and the others still take reports" {
  var panel = stalled_panel()
  panel.drop("crashes")
  side = each(Side.all)
  expect panel.totals("crashes", side) is none and panel.open_requests("crashes", side) is none

  before = copy panel
  failing = entry("errors", :candidate, 0, 2000, 0)
  expect panel.report([failing, entry("crashes", side, 1, 0, 0)]) fails ReportError {
    reason: :unknown_metric,
    metric: "crashes",
  }

  expect panel == before and panel.verdict() == :promote

  panel.report([failing])
  expect panel.verdict() == :roll_back
  expect standings(panel)[0] == ("errors", :roll_back, :broken, some(:broken))
}

test "a broken limit rolls a release back until its own metric is dropped" {
  var panel = crashing_panel()
  expect panel.verdict() == :roll_back

  panel.drop("slow")
  expect panel.verdict() == :roll_back
  expect panel.findings().map(found => found.name) == ["errors", "crashes"]

  panel.drop("crashes")
  expect panel.verdict() == :wait
  expect standings(panel) == [("errors", :wait, :undecided, some(:undecided))]
}

test "the only metric left can't be dropped, and nor can one that isn't there" {
  var panel = crashing_panel()
  panel.drop("slow")
  panel.drop("crashes")

  before = copy panel
  (name, reason) = each(
    ("errors", DropFault.only_metric),
    ("crashes", DropFault.unknown_metric),
    ("Errors", DropFault.unknown_metric),
    ("", DropFault.unknown_metric),
  )
  expect refusal_to_drop(edit panel, name) == DropError { reason, metric: name }
  expect panel == before
}

test "a drop leaves the other metrics' open requests open" {
  var panel = stalled_panel()
  panel.report([entry("slow", :candidate, 0, 0, 5000), entry("crashes", :candidate, 0, 0, 700)])
  panel.drop("crashes")
  expect panel.verdict() == :wait
  expect standings(panel)[1] == ("slow", :wait, :undecided, none)
  expect panel.open_requests("slow", :candidate) == 5000

  panel.report([entry("slow", :candidate, 4750, 250, 0)])
  expect panel.verdict() == :promote
}

test "two metrics can be dropped in either order" {
  var panel = usual_panel()
  panel.report(on_both_sides("slow", 47_500, 2500))
  var other = copy panel

  panel.drop("errors")
  expect panel.verdict() == :wait
  expect standings(panel) == [("slow", :promote, :met, none), ("crashes", :wait, :undecided, none)]
  panel.drop("crashes")
  expect panel.verdict() == :promote

  other.drop("crashes")
  other.drop("errors")
  expect other.findings() == panel.findings() and other == panel
}

// These outcomes would promote a panel that had started with errors alone.
test "a dropped metric's share of the probability doesn't go to the others" {
  var panel = usual_panel()
  panel.report(on_both_sides("errors", 14_210, 290))
  before = panel.findings()[0]
  panel.drop("slow")
  panel.drop("crashes")
  expect panel.findings() == [before] and panel.verdict() == :wait
  expect panel.starting_count == 3
}

// ---- Resuming ----

test "resuming checks the settings, and then that the starting count covers the metrics" {
  expect Panel.resume([errors, slow], 0.05, each(2, 3, Int.max_value())) succeeds

  too_few = each(Int.min_value(), 0, 1)
  expect Panel.resume([errors, slow], 0.05, too_few) fails StartingCountError {}
  expect Panel.resume([slow, slow], 0.05, too_few) fails PanelError {
    reason: :repeated_name,
    metric: some("slow"),
  }
}

test "a panel that has had no drop can still be resumed as a new one" {
  panel = usual_panel()
  expect resumed(panel) == Panel(panel.metrics, panel.error_probability)
}

test "one metric's open requests hold up a release, and a resumed panel agrees" {
  var panel = stalled_panel()
  panel.report(on_both_sides("crashes", 199_800, 200))

  panel.report([entry("crashes", :candidate, 0, 0, 100)])
  expect panel.verdict() == :wait
  expect rounded(panel.findings()[2].evidence.candidate) == "0.000702 to 0.001945"

  panel.report([entry("errors", :candidate, 1, 0, 0)])
  expect panel.verdict() == :wait and panel.open_requests("crashes", :candidate) == 100
  expect resumed(panel).findings() == panel.findings()

  panel.report([entry("crashes", :candidate, 100, 0, 0)])
  expect panel.verdict() == :promote
  expect resumed(panel).findings() == panel.findings()
}

test "a panel that's resumed after a drop is the same panel, and can drop again" {
  var panel = usual_panel(each(5e-324, 0.05))
  panel.report(on_both_sides("errors", 14_210, 290) + [entry("slow", :baseline, 7, 1, 30)])
  for name in ["crashes", "slow"] {
    var next = resumed(panel)
    next.drop(name)
    panel.drop(name)
    expect next == panel and resumed(panel) == panel
    expect resumed(panel).findings() == panel.findings()
  }
}

test "a resumed metric's share follows the starting count, however large" {
  (starting_count, range, verdict) = each(
    (1, "0.017414 to 0.022824", Verdict.promote),
    (Int.max_value(), "0.014217 to 0.027137", Verdict.wait),
  )
  var panel = Panel.resume([Metric { name: "errors", tolerance: 0.01 }], 0.05, starting_count)
  panel.report(on_both_sides("errors", 49_000, 1000))
  expect_both_ranges(panel, 0, range)
  expect panel.verdict() == verdict
  expect panel.drop("errors") fails DropError { reason: :only_metric, metric: "errors" }
}
