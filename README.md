# canary
This Stet package tells you whether a new release fails too often to replace the old one. You give
it the successes and failures of both, the *candidate* and the *baseline*, and it answers promote,
roll back or wait. You may ask after every outcome. So long as outcomes are independent and the
true failure rates hold steady, the chance that it *ever* gives a false verdict stays within the
probability that you chose. This page calls that promise *the bound*.

A `Judge` compares one failure rate, and a [`Panel`](#several-metrics-a-panel) compares several.

## Judging a release
Add the package to your program with `stet add PATH_TO_THIS_FOLDER acme/canary`, under any scope you
like, unless your program [says `must not panic`](#in-a-program-that-must-not-panic). Then put this
in src/main.stet, and run it with `stet run`.

```stet
import acme/canary { Counts, Judge }

fn main() {
  // Tolerate a failure rate that's one point higher, and a 5% chance of a false verdict.
  var judge = Judge(tolerance: 0.01, error_probability: 0.05)

  // Each batch holds new outcomes, and not running totals.
  judge.record(:baseline, Counts { successes: 49_000, failures: 1000 })
  judge.record(:candidate, Counts { successes: 19_620, failures: 380 })
  judge.record(:candidate, Counts { failures: 1 })

  // These requests had started and not yet ended at that same moment. Give new figures each time.
  judge.set_open_requests(:baseline, 30)
  judge.set_open_requests(:candidate, 12)

  match judge.verdict() {
    :promote => Console.print("Promote it.")  // This is what it prints.
    :roll_back => Console.print("Roll it back.")
    :wait => Console.print("Keep watching.")
  }
}
```

The judge keeps a range of plausible values for each side's true rate, and one for their difference.
It says promote when the whole range for the difference is below your tolerance, and roll back when
it's all above. The tolerance is absolute, so 0.01 lets 2% rise to 3%, and a negative one asks for
an improvement. To see a whole rollout, run `stet run examples/rollout.stet` in this folder.

| Call | What it does |
|-|-|
| `Judge(tolerance, error_probability)` | It starts a comparison, and fails unless the tolerance is strictly between -1 and 1, and the probability strictly between 0 and 1. |
| `record(side, batch)` | It adds outcomes to `:candidate` or `:baseline`, and leaves the figure for open requests alone. |
| `set_open_requests(side, open)` | It says how many of a side's requests have started and not yet ended. This *figure* starts at 0, and a new one replaces the last. |
| `verdict()` | It returns `:promote`, `:roll_back` or `:wait`, in about 7 microseconds, or twice that while requests are open. |
| `evidence()` | It returns the ranges `candidate`, `baseline` and `difference` (the candidate's rate less the baseline's). Each has `low`, `high` and `has(number)`. |
| `totals(side)`, `open_requests(side)` | They return the outcomes so far, and the latest figure. To resume after a restart, give those to a new judge with the same settings. |

A batch or a figure is refused if it has a negative number, or if its side would have more than
2^63 - 1 outcomes and open requests together.

## Using it well
This advice is for a judge, and for each metric of a panel.
- **The bound needs independent outcomes and steady rates.** Retries of one request, bursts of
  failures and rates that drift through the day all break it. Drift does most harm when you
  [ramp up](#ramping-up) the candidate's traffic.
- **Report your open requests.** The judge can't know of any that it isn't told about. If failures
  are timeouts, the successes arrive first, and a bad release can be promoted before its first
  failure is in. So give each side's outcomes and figure from the same moment, in either order, and
  then ask. The bound then holds however late outcomes arrive, and a promote or a roll back is the
  one that you'd get once just those requests had ended, whichever way.
- **Or hold outcomes back.** Wait until all of a period's requests have ended, and record its
  successes and failures in one batch, with the periods in order. Then the figures can stay at 0.
- **Many open requests delay a verdict,** since each may yet end either way. Say that both sides
  start 1,000 requests a second, and 2% time out after 30 seconds. Promotion takes 95 seconds.
- **It's for one judge, with settings that were chosen beforehand.** Each fresh start on new
  outcomes is another chance to be wrong. A fresh judge of [running totals](#running-totals) isn't.
- **Act on the first verdict.** The answer depends on the totals and the latest figures alone, so
  more requests can turn it back to `:wait`, or even reverse it.
- **Promote means within the tolerance, and not healthy.** If the baseline fails every time,
  as in an outage, even a candidate that's untried or always fails can be promoted. A panel's
  ceiling prevents that.
- **Set a deadline.** A difference near the tolerance may mean waiting forever. Even two sides that
  both fail 2% of the time need about 14,000 outcomes each, at the settings above.

### Ramping up
**In every period, judge against a baseline with the same share of traffic as the candidate, chosen
before any outcome is known.** If the candidate gets 1% of the requests, pick another 1% for the
baseline as you route them, and record nothing of the other 98%.

Otherwise an ordinary ramp can promote a bad release. Say that there are 1,000 requests a minute,
and the candidate is always two points worse. At the settings above, it should be rolled back.

| Period | Candidate's requests a minute | Candidate fails | Baseline fails |
|-|-|-|-|
| The first half hour | 10 | 7% | 5% |
| After that | 500 | 3% | 1% |

If the baseline gets all the rest, its totals come mostly from the bad half hour, and the
candidate's from the good time after it, so the candidate looks the better one. It was promoted in
200 of 200 simulated rollouts. With a baseline of the candidate's size in each minute, all 200 were
rolled back.

**The bound is still promised only for steady rates.** Equal shares make each period count alike on
both sides, but totals can't show drift, and the judge can't allow for it.

## Several metrics: a panel
A panel judges a release on several metrics. Each has its own limits, and each limit has a
*standing*, which is `:met`, `:broken` or `:undecided`. One error probability bounds the chance that
any verdict or standing is ever false, even if the metrics count the same requests.

```stet
import acme/canary { Counts, Entry, Metric, Panel }

fn main() {
  metrics = [
    Metric { name: "errors", tolerance: 0.01, ceiling: 0.05 },  // One point more, and under 5%.
    Metric { name: "slow", tolerance: 0.02 },
    Metric { name: "crashes", tolerance: 0.0001, ratio: 2.0 },  // Twice as often, plus 0.0001.
  ]
  var panel = Panel(metrics, error_probability: 0.05)

  // A report is from one moment. Each entry has new outcomes, and a new figure for open requests.
  candidate = Counts { successes: 19_900, failures: 100 }
  baseline = Counts { successes: 199_980, failures: 20 }
  panel.report([
    Entry { metric: "crashes", side: :candidate, batch: candidate, open: 12 },
    Entry { metric: "crashes", side: :baseline, batch: baseline, open: 30 },
  ])

  Console.print("{panel.verdict()}")  // This prints roll_back.
  for finding in panel.findings() {
    Console.print("{finding.name}: {finding.comparison}")  // Only that of crashes is broken.
  }
}
```

### Setting a metric's limits
Every metric has a comparison with the baseline, and may have a ceiling too. A limit that's neither
met nor broken is undecided. Rounding may leave a very close one undecided, and never decides one.
- **The comparison** is met if the candidate's whole range is below ratio × the baseline's low end +
  tolerance, and broken if it's wholly above ratio × the baseline's high end + tolerance. The ratio
  is 1 unless you give one.
- **A ceiling** is met if the candidate's whole range is below it, and broken if it's wholly above.

**A ratio can promote a candidate that's untried, or that always fails.** If ratio × the baseline's
rate is above 1, no rate could break the limit, so it counts as met. At a ratio of 10 and a
tolerance of 0, a baseline with 8,800 successes and 1,200 failures promotes a candidate that has had
no outcome. Give the metric a ceiling to prevent that.

**A ratio needs a positive tolerance to pass against a baseline that has never failed.** That
baseline's range starts at 0, and any ratio times 0 is 0. So at a tolerance of 0, even a flawless
candidate waits for as long as the baseline is flawless too.

A limit that no rate could meet, such as a ratio of 0.5 with a tolerance of -0.6, is accepted too.
It can roll a release back before any outcome.

### A panel's calls
| Call | What it does |
|-|-|
| `Panel(metrics, error_probability)` | It starts a panel, whose `starting_count` is the number of metrics, and gives each an equal share of the probability. It checks the probability and the tolerances as a judge does. It also fails if there's no metric, a name is empty or repeated, a ratio isn't finite and above 0, or a ceiling isn't strictly between 0 and 1. Names are compared exactly. |
| `report(entries)` | It adds each entry's batch, and replaces its side's figure. What's left out stays as it was. The whole report is refused for an unknown name, the same metric and side twice, a negative number, or new totals and a new figure that together pass 2^63 - 1. |
| `drop(name)` | It [drops a metric](#dropping-a-metric) for good, and fails with the reason `:unknown_metric`, or `:only_metric` if it's the only one left. |
| `verdict()` | It returns `:roll_back` if any limit is broken, `:promote` if all are met, and otherwise `:wait`. Each metric takes about as long as a judge does. |
| `findings()` | It lists each metric's `name`, `verdict` and `evidence` in your order, with the standings of its `comparison` and its `ceiling`, which is none if the metric has none. |
| `totals(metric, side)`, `open_requests(metric, side)` | They return what has been reported, or none for an unknown name. |
| `Panel.resume(metrics, error_probability, starting_count)` | It makes an empty panel from the three saved fields of those names, to which you report the saved totals and figures. It checks the settings as `Panel` does, and fails with `StartingCountError` if the count is less than the number of metrics. |

Settings are refused with a `PanelError`, a report with a `ReportError` and a drop with a
`DropError`. Each has a `reason`, and gives the first `metric` at fault, if there is one.

### Dropping a metric
If a metric turns out to be of no use, drop it, at any moment. The release is then judged on the
others, which keep their order, limits, totals and figures. The dropped name is like any other
unknown one, so leave it out of later reports, or they'll be refused whole.

```stet
import acme/canary { Counts, Entry, Metric, Panel }

fn main() {
  errors = Metric { name: "errors", tolerance: 0.01 }
  crashes = Metric { name: "crashes", tolerance: 0.0001, ratio: 2.0 }
  var panel = Panel([errors, crashes], error_probability: 0.05)

  batch = Counts { successes: 49_000, failures: 1000 }
  panel.report([
    Entry { metric: "errors", side: :candidate, batch, open: 0 },
    Entry { metric: "errors", side: :baseline, batch, open: 0 },
  ])
  Console.print("{panel.verdict()}")  // This prints wait, since the crash reporter is off.

  panel.drop("crashes")
  Console.print("{panel.verdict()}")  // This prints promote.
}
```

- **The other metrics' evidence doesn't change.** The dropped metric's share of the probability goes
  unused, which is why the bound holds even if you choose what to drop after looking.
- **After a drop, resume with `Panel.resume` and the saved `starting_count`.** A new `Panel` of the
  remaining metrics would share the whole probability among them, and the bound would be lost.
- **A verdict says nothing of a dropped metric.** Dropping one whose limit is broken can turn a roll
  back into a promotion.

## Running totals
Many monitors give totals so far. **Don't pass those as batches to the same judge or panel.** Early
outcomes would be counted again and again, which can promote a bad release. Give each reading to a
fresh judge with the same settings, or to a panel that's resumed with its starting count.

**This isn't another chance to be wrong.** The answers depend only on the settings, the totals and
the latest figures, so you get exactly the evidence and verdict that the same outcomes give in
batches, under the same bound.

**Every reading must count from the same start of the rollout, with no reset.** A sliding window, or
a counter that restarts with its process, is a fresh start on new outcomes, and loses the bound.
Nothing checks for that.

### With a judge
```stet
import acme/canary { Counts, Judge }

fn main() {
  // To keep this short, both sides read the same.
  readings = [
    Counts { successes: 4900, failures: 100 },
    Counts { successes: 9800, failures: 200 },
    Counts { successes: 9800, failures: 200 },
    Counts { successes: 14_700, failures: 300 },
  ]
  for totals in readings {
    var judge = Judge(tolerance: 0.01, error_probability: 0.05)
    judge.record(:candidate, totals)
    judge.record(:baseline, totals)

    // A fresh judge knows of no open requests, so give it this reading's figures too.
    judge.set_open_requests(:candidate, 0)
    judge.set_open_requests(:baseline, 0)
    Console.print("{judge.verdict()}")  // This prints wait three times, and then promote.
  }
}
```

### With a panel
A resumed panel starts empty, so report both sides of every metric that's left, even if their totals
haven't changed.

```stet
import acme/canary { Counts, Entry, Metric, Panel }

fn main() {
  // The rollout started with three metrics, and the other two have been dropped.
  errors = Metric { name: "errors", tolerance: 0.01, ceiling: 0.05 }
  readings = [
    Counts { successes: 13_720, failures: 280 },
    Counts { successes: 15_680, failures: 320 },
  ]
  for totals in readings {
    var panel = Panel.resume([errors], error_probability: 0.05, starting_count: 3)
    panel.report([
      Entry { metric: "errors", side: :candidate, batch: totals, open: 0 },
      Entry { metric: "errors", side: :baseline, batch: totals, open: 0 },
    ])
    Console.print("{panel.verdict()}")  // This prints wait, and then promote.
  }
}
```

## In a program that must not panic
It's proved that no call panics, but the proof rests on the package's claims, and Stet doesn't use
an ordinary package's claims for your `must not panic`. So `stet release` says that calls "may
panic". Add a published release, and trust it. Neither is enough alone.

1. If you have no release, run `stet publish RELEASES canary 1` in this folder, where RELEASES is
   the full path of a folder to write it to.
2. Put the line `source acme RELEASES` in your program's package.stet, and run
   `stet add acme/canary 1`.
3. Run `stet prove deps`, to confirm the proofs before you trust them.
4. In package.stet, write `trusted` at the end of the line that starts with `package acme/canary`.

**Trusting gives away two things.** The package gets all of your program's rights, with no grants,
so it could use any file, host or program that yours can. And your releases assume its claims,
including that it never panics, on its author's word. This version needs no access, but Stet
wouldn't stop a later one that took some. So take `trusted` off to add each new version, and repeat
steps 3 and 4.

If you'd rather not trust it, copy canary.stet, errors.stet, evidence.stet, panel.stet, proved.stet,
tally.stet, panel/ and stats/ into a folder canary/ of your program. Put `folder canary restricted`
in package.stet, and write `import canary`. It then gets no rights, and your own release proves its
claims. That takes longer, and you have to update the copy by hand.

## What's proved, and what's only tested
**The bound on false verdicts and standings is only tested.** It's proved that they can't be false
while the true rates are inside their ranges, but not how seldom a range misses. That rests on the
tests, and on the mathematics: each range is a confidence sequence from a beta-binomial mixture,
which by Ville's inequality ever misses with at most its share of the error probability.

### Proved for every input
To confirm these, run `stet prove deps` in a program that has added the package. It takes a minute
or two. The first list holds for both a judge and a panel.
- No call panics, and each rate's range lies within 0 to 1, with its ends in order and never NaN.
- A call is refused exactly when this page says, and then changes nothing. An accepted batch is
  added once to its own side, and a figure replaces just its own side's.
- Verdicts and standings follow from the ranges by the rules above, as they're worked out in floats.
- The range for the difference covers every pair of rates in the two sides' ranges, despite
  rounding, and is at most about 1e-15 wider at each end.
- A side's range depends only on its own totals and figure, and its share of the probability. With
  no request open, each end reaches 0, 1 or a rate that the computed evidence rules out. Apart from
  margins for rounding, it's just wide enough for the observed rate and those that aren't ruled out.
- While requests are open, a side's range starts where it would if they all succeeded, and ends
  where it would if they all failed. That's exact while failures and open requests together are
  under 10^14, and otherwise it's at most 1.2e-14 wider at each end.
- Resuming from the saved settings, totals and figures gives the same answers.

These are proved of a judge.
- Two accepted batches give the same evidence in either order, and on one side, the same as their
  sum does. A batch and a figure may come in either order, if the batch fits beside both figures.
- A side's range holds the share of its requests that will have failed, however the open ones end.
- It says wait before any outcome. It doesn't roll back a candidate that has never failed, unless
  the tolerance is negative, or promote one that has never succeeded, unless it's positive.

These are proved of a panel.
- A metric's evidence is exactly a judge's at its share of the probability, if that's at least
  2.3e-308. A panel that starts with one metric, with ratio 1 and no ceiling, gives exactly a
  judge's evidence and verdict.
- The order of the metrics changes no finding or verdict, and the order of a report's entries
  changes neither what's recorded nor whether it's accepted. A refusal from `Panel`, `report` or
  `drop` gives the right reason and the first metric at fault.
- A drop removes just that metric. The others keep their order, limits, totals, figures and
  findings, and the verdict is what those findings come to.
- A release isn't promoted while a metric has a ceiling and a candidate that has never succeeded, or
  has no positive tolerance and a baseline that has never failed.

### Only tested
- **The bound holds.** The tests add up the chance of an error over every possible run of 40 to 200
  outcomes, including with late outcomes, and with metrics that are dropped after looking. They also
  simulate rollouts that steer the traffic, and metrics that count the same requests.
- **A rate's range covers the exact one, and is barely wider.** The tests compare it with a model in
  big integers, at up to 2^63 - 1 outcomes and at probabilities down to 5e-324. They check a panel's
  closest comparisons in exact arithmetic too.
- **A verdict or a standing still holds once the open requests have ended.** The tests try the
  closest limits, with drawn endings at small and huge counts.
- **A clear difference gets its verdict in the end.** The tests try a judge as close as 1e-7 to its
  tolerance, and a panel as close as 1e-6 to its limits.
- **The advice on this page works.** The tests run each example, try the ramp at exactly its rates,
  and compare drawn running totals with their batches.

Nothing checks that your outcomes are independent, that you report every open request, or that the
rates hold steady.

## Changing the package
[MAINTAINING.md](MAINTAINING.md) has what only a maintainer needs, including what to run before
publishing a change.
