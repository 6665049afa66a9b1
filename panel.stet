// Judges a release on several metrics, each with its own limits, under one error probability. This
// file has what a panel holds, and each job that it does has a file in panel/.

part of canary

type Tallies = Map<(Text, Side), Tally>

// As with a judge, the settings can't be changed, except that a metric can be dropped.
pub type Panel {
  pub readonly metrics: List<Metric>,
  pub readonly error_probability: F64,

  // How many metrics the probability was shared among, including any that have since been dropped.
  pub readonly starting_count: Int,
  tallies: Tallies,
}
  claim are_valid_settings(@metrics, @error_probability)
  claim @starting_count >= @metrics.size
  claim every metric in @metrics {
    @tallies.has((metric.name, :candidate)) and @tallies.has((metric.name, :baseline))
  }
  claim every key, _ in @tallies {
    any metric in @metrics { metric.name == key.0 }
  }

pub Panel is Equal

// Returns all that has been reported for one side of a metric, or none if there's no such metric.
pub fn Panel.totals(self, metric: Text, side: Side) -> Counts? {
  @tallies.get((metric, side))?.totals
}

// Returns the latest figure for one side of a metric, or none if there's no such metric.
pub fn Panel.open_requests(self, metric: Text, side: Side) -> Int? {
  @tallies.get((metric, side))?.open
}
