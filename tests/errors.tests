// The exact words of every refusal.

import canary {
  CountError, DropError, DropFault, OpenError, PanelError, PanelFault, ReportError, ReportFault,
  SettingError, StartingCountError,
}

const bad_tolerance = "the tolerance must be above -1 and below 1, such as 0.01 for one point"
const bad_error_probability = "the error probability must be above 0 and below 1, such as 0.05"
const negative_count = "a count of outcomes can't be negative"
const negative_figure = "the number of open requests can't be negative"

const too_many_requests =
  "one side can't have more than 9223372036854775807 requests, ended or open"

test "a refusal says what's allowed" {
  expect "{SettingError.bad_tolerance}" == bad_tolerance
  expect "{SettingError.bad_error_probability}" == bad_error_probability
  expect "{CountError.negative_count}" == negative_count
  expect "{CountError.too_many_outcomes}"
    == "one side can't have more than 9223372036854775807 outcomes"
  expect "{OpenError.negative_figure}" == negative_figure
  expect "{OpenError.too_many_requests}" == too_many_requests
}

test "refused settings say what's allowed, and where" {
  (reason, why) = each(
    (PanelFault.empty_name, "the name can't be empty"),
    (PanelFault.repeated_name, "an earlier metric has the same name"),
    (PanelFault.bad_tolerance, bad_tolerance),
    (
      PanelFault.bad_ratio,
      "the ratio must be finite and above 0, such as 2 for twice the baseline's rate",
    ),
    (PanelFault.bad_ceiling, "the ceiling must be above 0 and below 1, such as 0.05 for 5%"),
  )
  error = PanelError { reason, metric: "slow" }
  expect "{error}" == `metric "slow": ` + why
  expect "{PanelError { reason: :no_metrics }}" == "a panel needs at least one metric"
  expect "{PanelError { reason: :bad_error_probability }}" == bad_error_probability
  expect "{StartingCountError {}}" == "the starting count can't be less than the number of metrics"
}

test "a refused report says what's wrong, and where" {
  (reason, why) = each(
    (ReportFault.unknown_metric, "the panel has no metric of that name"),
    (ReportFault.repeated_entry, "a report can't give the same side twice"),
    (ReportFault.negative_count, negative_count),
    (ReportFault.negative_figure, negative_figure),
    (ReportFault.too_many_requests, too_many_requests),
  )
  error = ReportError { reason, metric: "slow" }
  expect "{error}" == `metric "slow": ` + why
}

test "a refused drop says what's wrong, and gives the name" {
  (reason, why) = each(
    (DropFault.unknown_metric, "the panel has no metric of that name"),
    (DropFault.only_metric, "a panel's only remaining metric can't be dropped"),
  )
  error = DropError { reason, metric: "slow" }
  expect "{error}" == `metric "slow": ` + why
}
