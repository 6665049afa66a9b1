// Worked examples of a panel's settings, reports and verdicts.

import canary { Metric, Panel, PanelError, PanelFault }

const errors = Metric { name: "errors", tolerance: 0.01, ceiling: 0.05 }
const slow = Metric { name: "slow", tolerance: 0.02 }
const crashes = Metric { name: "crashes", tolerance: 0.0001, ratio: 2.0 }

fn usual_panel(probability: F64 = 0.05) -> Panel { Panel([errors, slow, crashes], probability) }

test "a panel's settings read back" {
  probability = each(5e-324, 0.05, 0.999)
  panel = usual_panel(probability)
  expect panel.metrics == [errors, slow, crashes] and panel.error_probability == probability
  expect slow.ratio == 1.0 and slow.ceiling is none
}

test "a panel needs a metric, and an error probability between 0 and 1" {
  expect Panel([], 0.05) fails PanelError { reason: :no_metrics, metric: none }
  expect usual_panel(each(-0.05, 0.0, 1.0, F64.nan())) fails PanelError {
    reason: :bad_error_probability,
    metric: none,
  }
}

test "each metric needs a name of its own, compared exactly" {
  expect Panel([errors, Metric { ..slow, name: "" }], 0.05) fails PanelError {
    reason: :empty_name,
    metric: some(""),
  }

  expect Panel([slow, errors, Metric { ..crashes, name: "slow" }], 0.05) fails PanelError {
    reason: :repeated_name,
    metric: some("slow"),
  }

  expect Panel([slow, Metric { ..slow, name: each("Slow", "slow ", " ") }], 0.05) succeeds
}

test "a metric's tolerance is between -1 and 1" {
  expect Panel([Metric { ..slow, tolerance: each(-0.99, 0.0, 0.99) }], 0.05) succeeds
  expect Panel(
    [errors, Metric { ..slow, tolerance: each(-1.0, 1.0, F64.nan()) }],
    0.05,
  ) fails PanelError { reason: :bad_tolerance, metric: some("slow") }
}

test "a ratio is finite and above 0" {
  expect Panel([Metric { ..slow, ratio: each(5e-324, 0.5, F64.max_value()) }], 0.05) succeeds
  expect Panel(
    [errors, Metric { ..slow, ratio: each(-2.0, 0.0, F64.infinity(), F64.nan()) }],
    0.05,
  ) fails PanelError { reason: :bad_ratio, metric: some("slow") }
}

test "a ceiling is between 0 and 1" {
  expect Panel([Metric { ..slow, ceiling: each(5e-324, 0.999) }], 0.05) succeeds
  expect Panel(
    [errors, Metric { ..slow, ceiling: each(-0.5, 0.0, 1.0, F64.nan()) }],
    0.05,
  ) fails PanelError { reason: :bad_ceiling, metric: some("slow") }
}

test "refused settings name the first metric at fault" {
  (bad_slow, bad_crashes) = (Metric { ..slow, ratio: 0.0 }, Metric { ..crashes, tolerance: 1.0 })
  probability = each(0.05, 1.0)
  expect Panel([errors, bad_slow, errors, bad_crashes], probability) fails PanelError {
    reason: :bad_ratio,
    metric: some("slow"),
  }

  expect Panel([errors, errors, bad_slow], probability) fails PanelError {
    reason: :repeated_name,
    metric: some("errors"),
  }
}

test "refused settings say what's allowed, and where" {
  (reason, words) = each(
    (PanelFault.empty_name, "empty"),
    (PanelFault.repeated_name, "same name"),
    (PanelFault.bad_tolerance, "tolerance must be above -1 and below 1"),
    (PanelFault.bad_ratio, "ratio must be finite and above 0"),
    (PanelFault.bad_ceiling, "ceiling must be above 0 and below 1"),
  )
  error = PanelError { reason, metric: "slow" }
  expect "{error}".starts_with(`metric "slow": `) and "{error}".contains(words)
  expect "{PanelError { reason: :no_metrics }}" == "a panel needs at least one metric"
  expect "{PanelError { reason: :bad_error_probability }}".starts_with("the error probability")
}
