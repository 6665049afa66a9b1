# canary
A sequential canary judge. Give it the successes and failures of a candidate and a baseline as they
arrive, with how many requests are still open, and it says whether to promote, roll back or wait.
You may ask after every outcome, and the chance that it *ever* gives a false verdict stays within
the probability that you chose.

Add it to your program with `stet add PATH_TO_THIS_FOLDER acme/canary`, under any scope you like.

```stet
import acme/canary { Counts, Judge }

fn main() {
  // Tolerate a failure rate that's one point higher, and a 5% chance of a false verdict.
  var judge = Judge(tolerance: 0.01, error_probability: 0.05)

  // Each batch holds new outcomes, and not running totals.
  judge.record(:baseline, Counts { successes: 49_000, failures: 1000 })
  judge.record(:candidate, Counts { successes: 19_620, failures: 380 })
  judge.record(:candidate, Counts { failures: 1 })

  // These requests had started and not yet ended at that same moment. Give new figures each time.
  judge.set_open_requests(:baseline, 30)
  judge.set_open_requests(:candidate, 12)

  match judge.verdict() {
    :promote => Console.print("Promote it.")  // This is what it prints.
    :roll_back => Console.print("Roll it back.")
    :wait => Console.print("Keep watching.")
  }
}
```

For a whole rollout with a deadline, try the demo: `stet run examples/rollout.stet`.

| Call | What it does |
|-|-|
| `Judge(tolerance, error_probability)` | Starts a comparison. It fails unless the tolerance is strictly between -1 and 1, and the probability strictly between 0 and 1. The tolerance is absolute, so 0.01 lets 2% rise to 3%, and a negative one asks for an improvement. |
| `record(side, batch)` | Adds outcomes to `:candidate` or `:baseline`. It fails if a count is negative, or if the side would have more than 2^63 - 1 outcomes and open requests together. It leaves the figure for open requests alone. |
| `set_open_requests(side, open)` | Says how many of a side's requests have started and not yet ended. The figure starts at 0, and a new one replaces the last. It fails if the figure is negative, or if the side would have more than 2^63 - 1 outcomes and open requests together. |
| `open_requests(side)` | Returns the latest figure. |
| `verdict()` | Returns `:promote` if the range for the difference is wholly below the tolerance, `:roll_back` if it's wholly above, and otherwise `:wait`. It takes about 7 microseconds, or twice that while requests are open. |
| `evidence()` | Returns the ranges `candidate`, `baseline` and `difference` (the candidate's rate less the baseline's). Each has `low`, `high` and `has(number)`. |
| `totals(side)` | Returns what has been recorded, which doesn't include open requests. To resume after a restart, give the saved totals and figures to a new judge with the same settings. |

## Using it well
- **The bound needs independent outcomes and steady rates.** Retries of one request, bursts of
  failures and rates that drift through the day all break it.
- **Report your open requests.** The judge can't know of any that it isn't told about. If failures
  are timeouts, the successes arrive first, and a bad release can be promoted before its first
  failure is in. So give each side's outcomes and figure from the same moment, in either order, and
  then ask. The bound then holds however late outcomes arrive, and a promote or a roll back is the
  one that you'd get once just those requests had ended, whichever way.
- **Or hold outcomes back.** Wait until all of a period's requests have ended, and record its
  successes and failures in one batch, with the periods in order. Then the figures can stay at 0.
- **Many open requests delay a verdict,** since each may yet end either way. Say that both sides
  start 1,000 requests a second, and 2% time out after 30 seconds. Promotion takes 95 seconds.
- **It's for one judge, with settings that were chosen beforehand.** Each fresh start on new
  outcomes is another chance to be wrong.
- **Act on the first verdict.** The answer depends on the totals and the latest figures alone, so
  more requests can turn it back to `:wait`, or even reverse it.
- **Promote means within the tolerance, and not healthy.** If the baseline fails every time,
  as in an outage, even a candidate that's untried or always fails can be promoted.
- **Set a deadline.** A difference near the tolerance may mean waiting forever. Even two sides that
  both fail 2% of the time need about 14,000 outcomes each, at the settings above.

## How it works
Each rate has a confidence sequence, made from a beta-binomial mixture with Jeffreys' prior. A rate
is ruled out while the mixture explains the outcomes at least `2 / error_probability` times better
than it does. By Ville's inequality, each side's true rate is ever ruled out with at most half of
the error probability. The range for the difference spans every pair of rates that's left. All
three ranges are widened a little, so that rounding can't make one too narrow.
stats/mixture.stet says how the arithmetic stays accurate at huge counts.

While requests are open, a side's range starts where it would if they had all succeeded, and ends
where it would if they had all failed. So it covers the range for all the requests that have
started, whichever way they end, and that one misses no more often than before. An end that counts
10^14 failures or more is moved out by a further 1e-14 of itself, so that rounding can't spoil this.

## What's proved, and what's tested
Proved, for every input:
- The verdict is promote exactly when the range for the difference is below the tolerance, and roll
  back exactly when it's above. Before any outcome, it's wait, however many requests are open.
- While both true rates are inside their ranges, the range for the difference can't miss, even by a
  rounding, and a verdict can't be false. Each of its ends is within about 1e-15 of where those two
  ranges put it.
- Both rates' ranges are made the same way, from that side's own totals and figure, and the
  threshold `2 / error_probability`. Nothing else affects them, and a judge that's resumed from the
  settings, totals and figures gives the same evidence.
- A side's range starts where it would if its open requests were successes, and ends where it would
  if they were failures. That's exact with none open, or while failures and open requests together
  are under 10^14. Otherwise it's at most 1.2e-14 wider at each end.
- Whichever way the open requests end, a side's range already holds the share of its requests that
  will then have failed.
- A candidate that has never failed isn't rolled back, unless the tolerance is negative. One that
  has never succeeded isn't promoted, unless the tolerance is positive.
- A batch adds exactly its counts to its own side, and a figure replaces just its own side's.
  Batches, figures and settings are refused only as the table says, and a refusal changes nothing.
- Two accepted batches give the same judge and the same evidence in either order, and on one side,
  the same as their sum does. A side's batch and figure may come in either order too, if the batch
  fits beside both the old figure and the new.
- No call panics. Each rate's range lies within 0 to 1, with its ends in order and never NaN.

Proved of the evidence as it's computed with no requests open, whether or not that's accurate:
- A rate's range holds the observed rate. On each side it runs to 0 or 1, or at least as far as a
  rate that's ruled out with a margin.
- Neither end lies more than 2e-14 beyond the observed rate, or beyond one that isn't ruled out with
  that margin.

The proofs stop at the logarithms. So **the bound on false verdicts isn't proved**, and nor is it
that a rate's range covers the exact one, that a verdict stands once the open requests have ended,
or that a verdict ever comes. Those rest on the argument above, and on these tests:
- The mixture is compared with a plain version.
- Both rates' ranges are compared with an exact model in big integers, at up to 2^63 - 1 outcomes,
  and at error probabilities from 5e-324 to just under 1. Each has to cover the exact range, and be
  barely wider. On a grid of small and huge counts, half of each margin for rounding has to be left.
  Ranges with open requests are compared with the model too.
- That model, a rate's range and the range for the difference are each compared with answers that
  reference/ranges.py worked out in 80 digits.
- The chance that either side's range ever misses is added up over every possible run of 200
  outcomes, at several rates and probabilities. So is that of a false verdict in 150, when the other
  side's rate is well known.
- Over every run of 40 outcomes, keeping none, one, half or all of the successes and of the failures
  open adds nothing to the chance that a range misses.
- A verdict at the closest tolerance that gets one stands after the open requests end. That's tried
  for every ending of a few requests, and for drawn endings at small and huge counts.
- A difference that's 0.1, 0.001 or 1e-7 from the tolerance gets its verdict within the number of
  outcomes that theory allows, if the observed rates are the true ones.
- In simulated trials that peek and steer the traffic, clear differences get the right verdict, and
  one that's at the tolerance seldom gets any.

Only the settings, each batch's counts and each figure are checked at run time. Nothing checks that
outcomes are independent, that every open request is reported, or that the rates hold steady.
