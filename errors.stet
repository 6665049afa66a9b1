// The refusals that a user can get, and their messages. Give a new refusal a type of its own, since
// a new case would break the programs that match on one of these.

part of canary

// `Judge.new` fails with this when a setting is out of range.
pub type SettingError = bad_tolerance | bad_error_probability

SettingError is Shown {
  fn text(self) -> Text {
    match self {
      :bad_tolerance => "the tolerance must be above -1 and below 1, such as 0.01 for one point"
      :bad_error_probability => "the error probability must be above 0 and below 1, such as 0.05"
    }
  }
}

// `Judge.record` fails with this when a batch has a negative count, or would give its side more
// outcomes and open requests than an Int can count.
pub type CountError = negative_count | too_many_outcomes

CountError is Shown {
  fn text(self) -> Text {
    match self {
      :negative_count => "a count of outcomes can't be negative"
      :too_many_outcomes => "one side can't have more than {Int.max_value()} outcomes"
    }
  }
}

// `Judge.set_open_requests` fails with this when a figure is negative, or would give its side more
// outcomes and open requests than an Int can count.
pub type OpenError = negative_figure | too_many_requests

OpenError is Shown {
  fn text(self) -> Text {
    match self {
      :negative_figure => "the number of open requests can't be negative"
      :too_many_requests =>
        "one side can't have more than {Int.max_value()} requests, ended or open"
    }
  }
}

// Says why a panel's settings were refused, and names the first metric at fault, if any is.
pub data PanelError { reason: PanelFault, metric: Text? = none }

pub type PanelFault =
  | no_metrics
  | bad_error_probability
  | empty_name
  | repeated_name
  | bad_tolerance
  | bad_ratio
  | bad_ceiling

PanelError is Shown {
  fn text(self) -> Text {
    why: Text = match @reason {
      :no_metrics => "a panel needs at least one metric"
      :bad_error_probability => "{SettingError.bad_error_probability}"
      :empty_name => "the name can't be empty"
      :repeated_name => "an earlier metric has the same name"
      :bad_tolerance => "{SettingError.bad_tolerance}"
      :bad_ratio => "the ratio must be finite and above 0, such as 2 for twice the baseline's rate"
      :bad_ceiling => "the ceiling must be above 0 and below 1, such as 0.05 for 5%"
    }

    if @metric is some(name) { about_metric(name, why) } else { why }
  }
}

// `Panel.resume` fails with this when the settings are good, but the starting count is less than
// the number of metrics.
pub data StartingCountError {}

StartingCountError is Shown {
  fn text(self) -> Text {
    "the starting count can't be less than the number of metrics"
  }
}

// Says why a report was refused, and names the metric of the first entry at fault.
pub data ReportError { reason: ReportFault, metric: Text }

pub type ReportFault =
  | unknown_metric
  | repeated_entry
  | negative_count
  | negative_figure
  | too_many_requests

ReportError is Shown {
  fn text(self) -> Text {
    why: Text = match @reason {
      :unknown_metric => unknown_metric_message
      :repeated_entry => "a report can't give the same side twice"
      :negative_count => "{CountError.negative_count}"
      :negative_figure => "{OpenError.negative_figure}"
      :too_many_requests => "{OpenError.too_many_requests}"
    }

    about_metric(@metric, why)
  }
}

// Says why a drop was refused, and gives the name that was asked for.
pub data DropError { reason: DropFault, metric: Text }

pub type DropFault = unknown_metric | only_metric

DropError is Shown {
  fn text(self) -> Text {
    why: Text = match @reason {
      :unknown_metric => unknown_metric_message
      :only_metric => "a panel's only remaining metric can't be dropped"
    }

    about_metric(@metric, why)
  }
}

const unknown_metric_message = "the panel has no metric of that name"

fn about_metric(name: Str, why: Str) -> Text { "metric \"{name}\": {why}" }
