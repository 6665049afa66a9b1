// A panel's settings, and how a panel is started or resumed from them.

part of canary

// The candidate's rate has to be under `ratio` times the baseline's plus `tolerance`, and under the
// ceiling if there is one.
pub data Metric { name: Text, tolerance: F64, ratio: F64 = 1.0, ceiling: F64? = none }

// The error probability bounds the chance that this panel ever gives a false verdict or standing,
// on any of its metrics.
pub fn Panel.new(take metrics: List<Metric>, error_probability: F64) -> Panel fails PanelError {
  claim succeeds == are_valid_settings(old metrics, error_probability)
  claim if succeeds {
    identical(result.metrics, old metrics)
      and result.error_probability == error_probability
      and result.starting_count == (old metrics).size
  }

  claim if succeeds {
    every _, tally in result.tallies { tally.totals == Counts {} and tally.open == 0 }
  }

  // A refusal names the first metric at fault, and none if they're all good.
  claim if fails error {
    if error.metric is some(name) {
      any at, metric in old metrics {
        metric.name == name
          and specified_metric_fault(old metrics, at) == error.reason
          and every earlier in 0..at { specified_metric_fault(old metrics, earlier) is none }
      }
    } else {
      error.reason == (if (old metrics).size == 0 { :no_metrics } else { :bad_error_probability })
        and every at in 0..(old metrics).size { specified_metric_fault(old metrics, at) is none }
    }
  }

  if metrics.is_empty() { fail PanelError { reason: :no_metrics } }

  var tallies = Tallies()
  for at, metric in metrics {
    invariant every earlier in 0..at { specified_metric_fault(metrics, earlier) is none }
    invariant every earlier in 0..at {
      tallies.has((metrics[earlier].name, :candidate))
        and tallies.has((metrics[earlier].name, :baseline))
    }

    invariant every key, _ in tallies {
      any earlier in 0..at { metrics[earlier].name == key.0 }
    }

    if tallies.has((metric.name, :candidate)) {
      fail PanelError { reason: :repeated_name, metric: metric.name }
    }

    if metric.fault() is some(reason) { fail PanelError { reason, metric: metric.name } }
    tallies[(metric.name, :candidate)] = Tally {}
    tallies[(metric.name, :baseline)] = Tally {}
  }

  if not (0.0 < error_probability < 1.0) { fail PanelError { reason: :bad_error_probability } }
  starting_count = metrics.size
  Panel { metrics, error_probability, starting_count, tallies }
}

fn Metric.fault(self) -> PanelFault? {
  if @name.is_empty() { return :empty_name }
  if not (-1.0 < @tolerance < 1.0) { return :bad_tolerance }
  if not (0.0 < @ratio <= F64.max_value()) { return :bad_ratio }
  if @ceiling is some(ceiling) and not (0.0 < ceiling < 1.0) { return :bad_ceiling }
  none
}

spec fn are_valid_settings(metrics: [Metric], error_probability: F64) -> Bool {
  metrics.size > 0
    and 0.0 < error_probability < 1.0
    and every at in 0..metrics.size { specified_metric_fault(metrics, at) is none }
}

// `Panel.new`'s claims check `Metric.fault` and the search for a repeated name against this. It
// shares no code with them, so that one slip can't change both.
spec fn specified_metric_fault(metrics: [Metric], at: Int) -> PanelFault? {
  require 0 <= at < metrics.size

  metric = metrics[at]
  if any earlier in 0..at { metrics[earlier].name == metric.name } { return :repeated_name }
  if metric.name == "" { return :empty_name }
  if not (-1.0 < metric.tolerance < 1.0) { return :bad_tolerance }
  if not (metric.ratio.is_finite() and metric.ratio > 0.0) { return :bad_ratio }
  if metric.ceiling is some(ceiling) and not (0.0 < ceiling < 1.0) { return :bad_ceiling }
  none
}

// Makes a panel from another's saved fields, ready for a report of its totals and figures. After a
// drop, `Panel.new` won't do, since it would give the dropped metric's share to the others.
pub fn Panel.resume(
  take metrics: List<Metric>,
  error_probability: F64,
  starting_count: Int,
) -> Panel fails PanelError | StartingCountError {
  claim succeeds
    == (are_valid_settings(old metrics, error_probability) and starting_count >= (old metrics).size)

  claim if succeeds {
    identical(result.metrics, old metrics)
      and result.error_probability == error_probability
      and result.starting_count == starting_count
      and every _, tally in result.tallies { tally.totals == Counts {} and tally.open == 0 }
  }

  panel = Panel(metrics, error_probability)
  if starting_count < panel.metrics.size { fail StartingCountError {} }
  Panel { ..panel, starting_count }
}
