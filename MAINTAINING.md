# Maintaining the package
NOTES.md has the rules that a change must keep, and README.md says which are proved.

## What to run
- Before a change lands, run `stet prove --thorough` and `stet test --thorough --scripts`. The
  scripts run README.md's examples, which they find by its headings, and prove the claims from just
  the files that a user gets.
- Before you publish, run `sh slow/ship.sh`. It tries publishing, `stet prove deps` and each way of
  adding the package. It takes a few minutes, so `stet test` doesn't run it.
- If you add or move a source file, bring the list for a restricted copy up to date, both in
  README.md and in slow/ship.sh.

## Where things are
| Path | What it has |
|-|-|
| canary.stet | The judge, and the list of the module's other parts |
| tally.stet, evidence.stet, errors.stet | What a judge and a panel share: a side's requests, the ranges and the refusals |
| panel.stet, panel/ | The panel, with a file for each of its jobs |
| stats/ | One rate's confidence sequence, its tests, and an exact model in big integers |
| proved.stet | Laws about several calls |
| canary.tests, tests/ | The other tests, whose shared helpers are in tests/helpers.tests |
| reference/ranges.py | The script that worked out the tests' reference ranges, in 80 digits |

Keep the spec functions and slow models apart from the code that they check, however alike they
look, or one slip would change both. That includes `range_at_half`, `specified_metric_fault`,
`specified_entry_fault`, the numbers that claims write out, stats/exact.tests and the `_by_hand`
functions.

## How it works
Each rate has a confidence sequence, made from a beta-binomial mixture with Jeffreys' prior. A rate
is ruled out while the mixture explains the outcomes at least `2 / error_probability` times better
than it does. By Ville's inequality, each side's true rate is ever ruled out with at most half of
the error probability. The range for the difference spans every pair of rates that's left. All
three ranges are widened a little, so that rounding can't make one too narrow.
stats/mixture.stet says how the arithmetic stays accurate at huge counts.

While requests are open, a side's range starts where it would if they had all succeeded, and ends
where it would if they had all failed. So it covers the range for all the requests that have
started, whichever way they end, and that one misses no more often than before. An end that counts
10^14 failures or more is moved out by a further 1e-14 of itself, so that rounding can't spoil this.
