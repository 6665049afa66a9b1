// Takes a metric out of a panel.

part of canary

// Stops judging the release on one metric, for good, and forgets what was reported for it. Its
// share of the probability goes unused. If the others got it, someone who looked first could keep
// whichever metric had been luckiest, and judge that one as if it had been the only one.
pub fn Panel.drop(edit self, name: Text) fails DropError {
  spec before = old @metrics
  spec is_known = any metric in before { metric.name == name }

  claim succeeds == (is_known and before.size > 1)
  claim if fails error {
    error.metric == name and error.reason == if is_known { :only_metric } else { :unknown_metric }
  }

  claim if fails { identical(self, old self) }
  claim if succeeds {
    any gone, metric in before {
      metric.name == name and identical(@metrics, before[..gone] + before[gone + 1..])
    }
  }

  claim if succeeds {
    every metric in @metrics { metric.name != name }
  }

  claim every key: (Text, Side) {
    @tallies.get(key) == if succeeds and key.0 == name { none } else { (old @tallies).get(key) }
  }

  claim identical(self, Panel { ..old self, metrics: @metrics, tallies: @tallies })

  at = @metrics.find_where(metric => metric.name == name)
    else fail DropError { reason: :unknown_metric, metric: name }
  if @metrics.size == 1 { fail DropError { reason: :only_metric, metric: name } }

  @metrics.remove(at)
  @tallies.swap_remove((name, :candidate))
  @tallies.swap_remove((name, :baseline))
}
