// Judges a release on several metrics, each with its own limits, under one error probability.

part of canary

// The candidate's rate has to be under `ratio` times the baseline's plus `tolerance`, and under the
// ceiling if there is one.
pub data Metric { name: Text, tolerance: F64, ratio: F64 = 1.0, ceiling: F64? = none }

// Says why a panel's settings were refused, and names the first metric at fault, if any is.
pub data PanelError { reason: PanelFault, metric: Text? = none }

pub type PanelFault =
  | no_metrics
  | bad_error_probability
  | empty_name
  | repeated_name
  | bad_tolerance
  | bad_ratio
  | bad_ceiling

PanelError is Shown {
  fn text(self) -> Text {
    why: Text = match @reason {
      :no_metrics => "a panel needs at least one metric"
      :bad_error_probability => "{SettingError.bad_error_probability}"
      :empty_name => "the name can't be empty"
      :repeated_name => "an earlier metric has the same name"
      :bad_tolerance => "{SettingError.bad_tolerance}"
      :bad_ratio => "the ratio must be finite and above 0, such as 2 for twice the baseline's rate"
      :bad_ceiling => "the ceiling must be above 0 and below 1, such as 0.05 for 5%"
    }

    if @metric is some(name) { "metric \"{name}\": {why}" } else { why }
  }
}

// As with a judge, the settings can't be changed.
pub type Panel { pub readonly metrics: List<Metric>, pub readonly error_probability: F64 }

// The error probability bounds the chance that this panel ever gives a false verdict or standing,
// on any of its metrics.
pub fn Panel.new(take metrics: List<Metric>, error_probability: F64) -> Panel fails PanelError {
  if metrics.is_empty() { fail PanelError { reason: :no_metrics } }

  var names = Set<Text>()
  for metric in metrics {
    if not names.add(metric.name) {
      fail PanelError { reason: :repeated_name, metric: metric.name }
    }

    if metric.fault() is some(reason) { fail PanelError { reason, metric: metric.name } }
  }

  if not (0.0 < error_probability < 1.0) { fail PanelError { reason: :bad_error_probability } }
  Panel { metrics, error_probability }
}

fn Metric.fault(self) -> PanelFault? {
  if @name.is_empty() { return :empty_name }
  if not (-1.0 < @tolerance < 1.0) { return :bad_tolerance }
  if not (0.0 < @ratio <= F64.max_value()) { return :bad_ratio }
  if @ceiling is some(ceiling) and not (0.0 < ceiling < 1.0) { return :bad_ceiling }
  none
}
