# canary
A sequential canary judge. Give it the successes and failures of a candidate and a baseline as they
arrive, with how many requests are still open, and it says whether to promote, roll back or wait.
You may ask after every outcome, and the chance that it *ever* gives a false verdict stays within
the probability that you chose. To judge a release on several metrics at once, use a
[panel](#several-metrics-a-panel).

Add it to your program with `stet add PATH_TO_THIS_FOLDER acme/canary`, under any scope you like.
A program that says `must not panic` has to [add it another way](#in-a-program-that-must-not-panic).

```stet
import acme/canary { Counts, Judge }

fn main() {
  // Tolerate a failure rate that's one point higher, and a 5% chance of a false verdict.
  var judge = Judge(tolerance: 0.01, error_probability: 0.05)

  // Each batch holds new outcomes, and not running totals.
  judge.record(:baseline, Counts { successes: 49_000, failures: 1000 })
  judge.record(:candidate, Counts { successes: 19_620, failures: 380 })
  judge.record(:candidate, Counts { failures: 1 })

  // These requests had started and not yet ended at that same moment. Give new figures each time.
  judge.set_open_requests(:baseline, 30)
  judge.set_open_requests(:candidate, 12)

  match judge.verdict() {
    :promote => Console.print("Promote it.")  // This is what it prints.
    :roll_back => Console.print("Roll it back.")
    :wait => Console.print("Keep watching.")
  }
}
```

For a whole rollout with a deadline, try the demo: `stet run examples/rollout.stet`.

| Call | What it does |
|-|-|
| `Judge(tolerance, error_probability)` | Starts a comparison. It fails unless the tolerance is strictly between -1 and 1, and the probability strictly between 0 and 1. The tolerance is absolute, so 0.01 lets 2% rise to 3%, and a negative one asks for an improvement. |
| `record(side, batch)` | Adds outcomes to `:candidate` or `:baseline`. It fails if a count is negative, or if the side would have more than 2^63 - 1 outcomes and open requests together. It leaves the figure for open requests alone. |
| `set_open_requests(side, open)` | Says how many of a side's requests have started and not yet ended. The figure starts at 0, and a new one replaces the last. It fails if the figure is negative, or if the side would have more than 2^63 - 1 outcomes and open requests together. |
| `open_requests(side)` | Returns the latest figure. |
| `verdict()` | Returns `:promote` if the range for the difference is wholly below the tolerance, `:roll_back` if it's wholly above, and otherwise `:wait`. It takes about 7 microseconds, or twice that while requests are open. |
| `evidence()` | Returns the ranges `candidate`, `baseline` and `difference` (the candidate's rate less the baseline's). Each has `low`, `high` and `has(number)`. |
| `totals(side)` | Returns what has been recorded, which doesn't include open requests. To resume after a restart, give the saved totals and figures to a new judge with the same settings. |

## Using it well
- **The bound needs independent outcomes and steady rates.** Retries of one request, bursts of
  failures and rates that drift through the day all break it. Drift does most harm when you
  [ramp up](#ramping-up) the candidate's traffic.
- **Report your open requests.** The judge can't know of any that it isn't told about. If failures
  are timeouts, the successes arrive first, and a bad release can be promoted before its first
  failure is in. So give each side's outcomes and figure from the same moment, in either order, and
  then ask. The bound then holds however late outcomes arrive, and a promote or a roll back is the
  one that you'd get once just those requests had ended, whichever way.
- **Or hold outcomes back.** Wait until all of a period's requests have ended, and record its
  successes and failures in one batch, with the periods in order. Then the figures can stay at 0.
- **Many open requests delay a verdict,** since each may yet end either way. Say that both sides
  start 1,000 requests a second, and 2% time out after 30 seconds. Promotion takes 95 seconds.
- **It's for one judge, with settings that were chosen beforehand.** Each fresh start on new
  outcomes is another chance to be wrong. A fresh judge of [running totals](#running-totals) isn't.
- **Act on the first verdict.** The answer depends on the totals and the latest figures alone, so
  more requests can turn it back to `:wait`, or even reverse it.
- **Promote means within the tolerance, and not healthy.** If the baseline fails every time,
  as in an outage, even a candidate that's untried or always fails can be promoted. A panel's
  ceiling prevents that.
- **Set a deadline.** A difference near the tolerance may mean waiting forever. Even two sides that
  both fail 2% of the time need about 14,000 outcomes each, at the settings above.

### Ramping up
**In every period, judge against a baseline with the same share of traffic as the candidate, chosen
before any outcome is known.** If the candidate gets 1% of the requests, pick another 1% for the
baseline as you route them, and record nothing of the other 98%.

Otherwise an ordinary ramp can promote a bad release. Say that there are 1,000 requests a minute,
and the candidate is always two points worse. At the settings above, it should be rolled back.

| Period | Candidate's requests a minute | Candidate fails | Baseline fails |
|-|-|-|-|
| The first half hour | 10 | 7% | 5% |
| After that | 500 | 3% | 1% |

If the baseline gets all the rest, its totals come mostly from the bad half hour, and the
candidate's from the good time after it, so the candidate looks the better one. It was promoted in
200 of 200 simulated rollouts. With a baseline of the candidate's size in each minute, all 200 were
rolled back.

**The bound is still promised only for steady rates.** Equal shares make each period count alike on
both sides, but totals can't show drift, and the judge can't allow for it.

## Several metrics: a panel
A panel judges a whole release. Each metric has its own limits, and one error probability bounds the
chance that any verdict or standing is ever false, even if the metrics count the same requests. The
advice above applies to each metric.

```stet
import acme/canary { Counts, Entry, Metric, Panel }

fn main() {
  metrics = [
    Metric { name: "errors", tolerance: 0.01, ceiling: 0.05 },  // One point more, and under 5%.
    Metric { name: "slow", tolerance: 0.02 },
    Metric { name: "crashes", tolerance: 0.0001, ratio: 2.0 },  // Twice as often, plus 0.0001.
  ]
  var panel = Panel(metrics, error_probability: 0.05)

  // A report is from one moment. Each entry has new outcomes, and a new figure for open requests.
  candidate = Counts { successes: 19_900, failures: 100 }
  baseline = Counts { successes: 199_980, failures: 20 }
  panel.report([
    Entry { metric: "crashes", side: :candidate, batch: candidate, open: 12 },
    Entry { metric: "crashes", side: :baseline, batch: baseline, open: 30 },
  ])

  Console.print("{panel.verdict()}")  // This prints roll_back.
  for finding in panel.findings() {
    Console.print("{finding.name}: {finding.comparison}")  // Only that of crashes is broken.
  }
}
```

| Call | What it does |
|-|-|
| `Panel(metrics, error_probability)` | Starts a panel. The probability and the tolerances are accepted as a judge's are. It fails if there's no metric, a name is empty or repeated, a ratio isn't finite and above 0, or a ceiling isn't strictly between 0 and 1. Names are compared exactly. Its `PanelError` has a `reason`, and the first `metric` at fault, if any. |
| `report(entries)` | Adds each entry's batch, and replaces its side's figure. What's left out keeps its totals and figure. The whole report is refused for an unknown name, the same metric and side twice, a negative number, or new totals and a new figure that together pass 2^63 - 1. Its `ReportError` has a `reason`, and the `metric` of the first entry at fault. |
| `drop(name)` | [Drops a metric](#dropping-a-metric) for good. It fails, and changes nothing, if the panel has no metric of exactly that name, or if it's the only one left. Its `DropError` has the `reason`, `:unknown_metric` or `:only_metric`, and the name that you gave as `metric`. |
| `verdict()` | Returns `:roll_back` if any limit is broken, `:promote` if all are met, and otherwise `:wait`. Each metric takes about as long as a judge does. |
| `findings()` | Lists each metric's `name`, `verdict` and `evidence` in your order, with the standings of its `comparison` and its `ceiling`. A standing is `:met`, `:broken` or `:undecided`, and `ceiling` is none if the metric has none. |
| `totals(metric, side)`, `open_requests(metric, side)` | Return what has been reported, or none for an unknown name. |
| `Panel.resume(metrics, error_probability, starting_count)` | Makes a panel from the three saved fields of those names. Then report the saved totals and figures to it. It checks the settings as `Panel` does, and fails with `StartingCountError` if the count is less than the number of metrics. |

If a panel starts with k metrics, each one's evidence is what a judge would give at one kth of the
probability. That k is its `starting_count`.
- **The comparison** is met if the candidate's whole range is below ratio × the baseline's low end +
  tolerance, and broken if it's wholly above ratio × the baseline's high end + tolerance. The ratio
  is 1 unless you give one.
- **A ceiling** is met if the candidate's whole range is below it, and broken if it's wholly above.
- Otherwise a limit is undecided. Rounding may leave a very close one undecided, and never decides
  one.

**A ratio needs a positive tolerance to pass against a baseline that has never failed.** That
baseline's range starts at 0, and any ratio times 0 is 0. So at a tolerance of 0, even a flawless
candidate waits for as long as the baseline is flawless too.

### Dropping a metric
If a metric turns out to be of no use, drop it, at any moment. The release is then judged on the
others, which keep their order, limits, totals and figures. The dropped name is like any other
unknown one, so leave it out of later reports, or they'll be refused whole.

```stet
import acme/canary { Counts, Entry, Metric, Panel }

fn main() {
  errors = Metric { name: "errors", tolerance: 0.01 }
  crashes = Metric { name: "crashes", tolerance: 0.0001, ratio: 2.0 }
  var panel = Panel([errors, crashes], error_probability: 0.05)

  batch = Counts { successes: 49_000, failures: 1000 }
  panel.report([
    Entry { metric: "errors", side: :candidate, batch, open: 0 },
    Entry { metric: "errors", side: :baseline, batch, open: 0 },
  ])
  Console.print("{panel.verdict()}")  // This prints wait, since the crash reporter is off.

  panel.drop("crashes")
  Console.print("{panel.verdict()}")  // This prints promote.
}
```

- **The other metrics' evidence doesn't change.** The dropped metric's share of the probability goes
  unused, which is why the bound holds even if you choose what to drop after looking.
- **After a drop, resume with `Panel.resume` and the saved `starting_count`.** A new `Panel` of the
  remaining metrics would share the whole probability among them, and the bound would be lost.
- **A verdict says nothing of a dropped metric.** Dropping one whose limit is broken can turn a roll
  back into a promotion.

## Running totals
Many monitors give totals so far. **Don't pass those as batches to the same judge or panel.** Early
outcomes would be counted again and again, which can promote a bad release. Give each reading to a
fresh judge with the same settings, or to a panel that's resumed with its starting count.

**This isn't another chance to be wrong.** The answers depend only on the settings, the totals and
the latest figures, so you get exactly the evidence and verdict that the same outcomes give in
batches, under the same bound.

**Every reading must count from the same start of the rollout, with no reset.** A sliding window, or
a counter that restarts with its process, is a fresh start on new outcomes, and loses the bound.
Nothing checks for that.

### With a judge
```stet
import acme/canary { Counts, Judge }

fn main() {
  // To keep this short, both sides read the same.
  readings = [
    Counts { successes: 4900, failures: 100 },
    Counts { successes: 9800, failures: 200 },
    Counts { successes: 9800, failures: 200 },
    Counts { successes: 14_700, failures: 300 },
  ]
  for totals in readings {
    var judge = Judge(tolerance: 0.01, error_probability: 0.05)
    judge.record(:candidate, totals)
    judge.record(:baseline, totals)

    // A fresh judge knows of no open requests, so give it this reading's figures too.
    judge.set_open_requests(:candidate, 0)
    judge.set_open_requests(:baseline, 0)
    Console.print("{judge.verdict()}")  // This prints wait three times, and then promote.
  }
}
```

### With a panel
A resumed panel starts empty, so report both sides of every metric that's left, even if their totals
haven't changed.

```stet
import acme/canary { Counts, Entry, Metric, Panel }

fn main() {
  // The rollout started with three metrics, and the other two have been dropped.
  errors = Metric { name: "errors", tolerance: 0.01, ceiling: 0.05 }
  readings = [
    Counts { successes: 13_720, failures: 280 },
    Counts { successes: 15_680, failures: 320 },
  ]
  for totals in readings {
    var panel = Panel.resume([errors], error_probability: 0.05, starting_count: 3)
    panel.report([
      Entry { metric: "errors", side: :candidate, batch: totals, open: 0 },
      Entry { metric: "errors", side: :baseline, batch: totals, open: 0 },
    ])
    Console.print("{panel.verdict()}")  // This prints wait, and then promote.
  }
}
```

## In a program that must not panic
It's proved that no call panics, but the proof rests on the package's claims, and Stet doesn't use
an ordinary package's claims for your `must not panic`. So `stet release` says that calls "may
panic". Add a published release, and trust it. Neither is enough alone.

1. If you have no release, run `stet publish RELEASES canary 1` in this folder, where RELEASES is
   the full path of a folder to write it to.
2. Put the line `source acme RELEASES` in your program's package.stet, and run
   `stet add acme/canary 1`.
3. Run `stet prove deps`, to confirm the proofs before you trust them.
4. In package.stet, write `trusted` at the end of the line that starts with `package acme/canary`.

**Trusting gives away two things.** The package gets all of your program's rights, with no grants,
so it could use any file, host or program that yours can. And your releases assume its claims,
including that it never panics, on its author's word. This version needs no access, but Stet
wouldn't stop a later one that took some. So take `trusted` off to add each new version, and repeat
steps 3 and 4.

If you'd rather not trust it, copy canary.stet, errors.stet, evidence.stet, panel.stet, proved.stet,
tally.stet, panel/ and stats/ into a folder canary/ of your program. Put `folder canary restricted`
in package.stet, and write `import canary`. It then gets no rights, and your own release proves its
claims. That takes longer, and you have to update the copy by hand.

## How it works
Each rate has a confidence sequence, made from a beta-binomial mixture with Jeffreys' prior. A rate
is ruled out while the mixture explains the outcomes at least `2 / error_probability` times better
than it does. By Ville's inequality, each side's true rate is ever ruled out with at most half of
the error probability. The range for the difference spans every pair of rates that's left. All
three ranges are widened a little, so that rounding can't make one too narrow.
stats/mixture.stet says how the arithmetic stays accurate at huge counts.

While requests are open, a side's range starts where it would if they had all succeeded, and ends
where it would if they had all failed. So it covers the range for all the requests that have
started, whichever way they end, and that one misses no more often than before. An end that counts
10^14 failures or more is moved out by a further 1e-14 of itself, so that rounding can't spoil this.

## What's proved, and what's tested
**The bound on false verdicts and standings is only tested.** It's proved that they can't be false
while the true rates are inside their ranges, but not how seldom a range misses, since the proofs
stop at the logarithms. It's also only tested that a rate's range covers the one that exact
arithmetic would give, that a verdict stands once the open requests have ended, and that a verdict
ever comes. For a judge and a panel alike, these rest on the argument above and the tests below.

To confirm the proofs yourself, run `stet prove deps` in a program that has added the package. It
takes a minute or two. slow/ship.sh tests that, along with publishing and each way of adding the
package. It's too slow for `stet test --scripts`, so run it before you publish.

Proved of a judge, for every input:
- The verdict is promote exactly when the range for the difference is below the tolerance, and roll
  back exactly when it's above. Before any outcome, it's wait, however many requests are open.
- While both true rates are inside their ranges, the range for the difference can't miss, even by a
  rounding, and a verdict can't be false. Each of its ends is within about 1e-15 of where those two
  ranges put it.
- Both sides' ranges are made the same way, and each depends only on the error probability and that
  side's own totals and figure. A judge that's resumed from the settings, totals and figures gives
  the same evidence.
- A side's range starts where it would if its open requests were successes, and ends where it would
  if they were failures. That's exact with none open, or while failures and open requests together
  are under 10^14. Otherwise it's at most 1.2e-14 wider at each end.
- A side's range holds its observed failure rate: the share of its requests that will have failed
  once the open ones end, whichever way they do.
- With none open, each end of a rate's range reaches 0, 1 or a rate that the computed evidence rules
  out. Apart from the margins for rounding, the range is no wider than it needs to be to hold the
  observed rate and those that aren't ruled out.
- A candidate that has never failed isn't rolled back, unless the tolerance is negative. One that
  has never succeeded isn't promoted, unless the tolerance is positive.
- A batch adds exactly its counts to its own side, and a figure replaces just its own side's.
  Batches, figures and settings are refused only as the table says, and a refusal changes nothing.
- Two accepted batches give the same judge and the same evidence in either order, and on one side,
  the same as their sum does. A side's batch and figure may come in either order too, if the batch
  fits beside both the old figure and the new.
- No call panics. Each rate's range lies within 0 to 1, with its ends in order and never NaN.

Tested of a judge:
- The mixture is compared with a plain version.
- Both rates' ranges are compared with an exact model in big integers, at up to 2^63 - 1 outcomes,
  and at error probabilities from 5e-324 to just under 1. Each has to cover the exact range, and be
  barely wider. On a grid of small and huge counts, half of each margin for rounding has to be left.
  Ranges with open requests are compared with the model too.
- That model, a rate's range and the range for the difference are each compared with answers that
  reference/ranges.py worked out in 80 digits.
- The chance that either side's range ever misses is added up over every possible run of 200
  outcomes, at several rates and probabilities. So is that of a false verdict in 150, when the other
  side's rate is well known.
- Over every run of 40 outcomes, keeping none, one, half or all of the successes and of the failures
  open adds nothing to the chance that a range misses.
- A verdict at the closest tolerance that gets one stands after the open requests end. That's tried
  for every ending of a few requests, and for drawn endings at small and huge counts.
- A difference that's 0.1, 0.001 or 1e-7 from the tolerance gets its verdict within the number of
  outcomes that theory allows, if the observed rates are the true ones.
- In simulated trials that peek and steer the traffic, clear differences get the right verdict, and
  one that's at the tolerance seldom gets any.
- The ramp above is tried at exactly its rates. It's promoted 4 minutes after the ramp, or with a
  baseline of the candidate's size, rolled back after 27.

Proved of a panel, for every input:
- Settings and reports are refused exactly as the table says, with the reason and the first metric
  at fault. A refused report changes nothing. An accepted one adds each batch once, replaces those
  sides' figures, and leaves the rest alone. No call panics.
- A drop is refused exactly as the table says, with the reason and the name, and then changes
  nothing. An accepted one removes just that metric, with its totals and figures. The others keep
  their order, limits, totals, figures and findings, and the verdict is what those findings come to.
- A resumed panel has the settings and the starting count that it was given, and no outcomes or open
  requests. It's refused only for bad settings or too small a count. It accepts one report of all
  the first panel's totals and figures, and then gives the same findings and verdict.
- A release, like each metric, is promoted exactly when every limit is met, and rolled back exactly
  when any is broken. The order of the metrics affects neither the verdict nor a metric's finding,
  and the order of the entries affects neither the totals and figures nor whether they're accepted.
- Each standing follows from its metric's evidence by the rules above, as they're worked out in
  floats. While a metric's true rates are inside its ranges, its standings can't be false.
- A metric's evidence depends only on its own totals and figures, the probability and the starting
  count. It's exactly a judge's at the probability divided by that count, if that share is at least
  2.3e-308.
- A panel that starts with one metric, with ratio 1 and no ceiling, gives exactly a judge's evidence
  and verdict.
- A release isn't promoted while a metric has a ceiling and a candidate that has never succeeded, or
  has no positive tolerance and a baseline that has never failed.

**Two of a judge's rules don't carry over to a metric with a ratio.** Even at a tolerance of 0, a
candidate that's untried or always fails can be promoted, if ratio × the baseline's rate is above 1.
A ceiling prevents that. And a limit that no rate could meet can roll a release back before any
outcome.

Tested of a panel:
- Its ranges are compared with the exact model, at any counts and at probabilities down to 5e-324.
- At the closest tolerances, and ratios of every size, comparisons are checked in exact arithmetic.
  The closest comparisons and ceilings stand after drawn endings of the open requests.
- For a candidate that's right at a metric's limits, the chance of a false standing is added up over
  every run of 100 outcomes, and is within its share, even if the other metrics are dropped after
  looking. Eight metrics that count the same requests are simulated.
- Drawn reports and drops give the findings and verdicts of judges that are combined by hand.
  Drawn running totals give the answers that their batches do, as they do for a judge. Deciding
  close limits at the largest counts is tried on examples.

Only the settings, the names, each batch's counts and each figure are checked at run time. Nothing
checks that outcomes are independent, that every open request is reported, or that the rates hold
steady.
