# Reviews

## 2027-01-06, at 982918a: no bug found
I added the package to a separate program, and checked its answers against a model of my own, in 70
digits and exact fractions.
- **Ranges:** 30,000 judges, with up to 2^63 - 1 requests a side and probabilities from 5e-324 to
  just under 1. Every range covered the exact one, and was barely wider.
- **Open requests:** 400,000 endings, many of them near 10^14 failures or 2^63 - 1 requests. No
  ending's range reached outside the one that was given while the requests were open.
- **Panels:** 1,500 runs of reports, refusals, drops and resumes, with extreme limits and starting
  counts, and names that differ only by case, a space, a NUL or an accent's encoding. All agreed
  with the model. NaN and infinite settings were refused, and a caller's code that changes a
  setting or a total doesn't compile.
- **Time:** 100,000 metrics, each with a report of its own, and then a verdict took 3 seconds.
- **README.md:** its three examples, the demo, the 95 seconds and the 14,000 outcomes are right.

### For the owner to decide
These follow from the spec, and README.md or NOTES.md warns of most of them, but each could hurt a
user. Counts are successes and failures. The probability is 0.05, and the tolerance 0.01 unless
another is given.
1. **With a ratio and no ceiling, a candidate can be promoted untried, short of any outage.** At
   ratio 10 and tolerance 0, a baseline of 8,800 and 1,200 gives promote before the candidate has an
   outcome. At ratio 2 and tolerance 0, a baseline of 400 and 600 promotes a candidate of 0 and
   1,000. The limit is then above 100%, so it's truly met. A judge does the same against a baseline
   of 0 and 1,000, and that's the only case that README.md warned of. Should a limit that no rate
   could break count as met?
2. **Resuming with `Panel(…)` after a drop silently loses the bound.** Start with three metrics,
   report 13,720 and 280 on both sides of errors (ceiling 0.05), and drop the other two. It's wait,
   and still wait after `Panel.resume`. A new `Panel` with the same metric and totals says promote.
   Should there be one saved value that holds the whole panel?
3. **A judge takes open requests to be 0 until it's told.** A candidate of 2,000 and 0 against 49,000
   and 1,000 gives promote. With its 200 open requests reported it's wait, and once they time out
   it's roll back. A panel's entry has to give the figure. Should a judge's batch too?
4. **Bursts of failures break the bound by a lot.** With both sides at 2%, outcomes that came in
   identical runs of 20 brought a false roll back in 125 of 500 rollouts of 20,000 outcomes a side.
   Independent outcomes brought none. The spec assumes independence, and nothing checks it.
5. **A verdict isn't remembered.** 49,000 and 1,000 on both sides is promote, and 2,000 more of the
   candidate's failures make it roll back. Dropping a broken metric also undoes a roll back, as the
   ticket asks.
6. **Limits that can't be met are accepted.** Ratio 0.5 with tolerance -0.6 is roll back before any
   outcome. Ratio 2 with tolerance 0 still waits after 10^15 successes and no failure on each side.
