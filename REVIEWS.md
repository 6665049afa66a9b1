# Reviews

## 2027-01-06, at 982918a: no bug found
I added the package to a separate program, and checked its answers against a model of my own, in 70
digits and exact fractions.
- **Ranges:** 30,000 judges, with up to 2^63 - 1 requests a side and probabilities from 5e-324 to
  just under 1. Every range covered the exact one, and was barely wider.
- **Open requests:** 400,000 endings, many of them near 10^14 failures or 2^63 - 1 requests. No
  ending's range reached outside the one that was given while the requests were open.
- **Panels:** 1,500 runs of reports, refusals, drops and resumes, with extreme limits and starting
  counts, and names that differ only by case, a space, a NUL or an accent's encoding. All agreed
  with the model. NaN and infinite settings were refused, and a caller's code that changes a
  setting or a total doesn't compile.
- **Time:** 100,000 metrics, each with a report of its own, and then a verdict took 3 seconds.
- **README.md:** its three examples, the demo, the 95 seconds and the 14,000 outcomes are right.

### For the owner to decide
These follow from the spec, and README.md or NOTES.md warns of most of them, but each could hurt a
user. Counts are successes and failures. The probability is 0.05, and the tolerance 0.01 unless
another is given.
1. **With a ratio and no ceiling, a candidate can be promoted untried, short of any outage.** At
   ratio 10 and tolerance 0, a baseline of 8,800 and 1,200 gives promote before the candidate has an
   outcome. At ratio 2 and tolerance 0, a baseline of 400 and 600 promotes a candidate of 0 and
   1,000. The limit is then above 100%, so it's truly met. A judge does the same against a baseline
   of 0 and 1,000, and that's the only case that README.md warned of. Should a limit that no rate
   could break count as met?
2. **Resuming with `Panel(…)` after a drop silently loses the bound.** Start with three metrics,
   report 13,720 and 280 on both sides of errors (ceiling 0.05), and drop the other two. It's wait,
   and still wait after `Panel.resume`. A new `Panel` with the same metric and totals says promote.
   Should there be one saved value that holds the whole panel?
3. **A judge takes open requests to be 0 until it's told.** A candidate of 2,000 and 0 against 49,000
   and 1,000 gives promote. With its 200 open requests reported it's wait, and once they time out
   it's roll back. A panel's entry has to give the figure. Should a judge's batch too?
4. **Bursts of failures break the bound by a lot.** With both sides at 2%, outcomes that came in
   identical runs of 20 brought a false roll back in 125 of 500 rollouts of 20,000 outcomes a side.
   Independent outcomes brought none. The spec assumes independence, and nothing checks it.
5. **A verdict isn't remembered.** 49,000 and 1,000 on both sides is promote, and 2,000 more of the
   candidate's failures make it roll back. Dropping a broken metric also undoes a roll back, as the
   ticket asks.
6. **Limits that can't be met are accepted.** Ratio 0.5 with tolerance -0.6 is roll back before any
   outcome. Ratio 2 with tolerance 0 still waits after 10^15 successes and no failure on each side.

## 2027-01-06, at 18cede3: no wrong answer, but the package can't be published
The last review checked the arithmetic, so I looked at shipping the package, and at living with it.
- **Shipping:** `stet release`, `stet publish` and `stet add`, and then `stet prove deps` and a
  release of the program that added it. See the bug, and point 3.
- **Other targets:** 6,000 ranges, through a wrapper built for Python, JavaScript and Wasm. The
  three agreed to the last bit, and no range was too narrow by a check in 70 digits.
- **Long runs:** I added up the chance that a range ever misses over every run of 500,000 outcomes,
  at rates from 0.00001 to 0.999 and probabilities of 0.9, 0.05 and 0.000001. It came to at most 88%
  of that side's share.
- **Restarts:** 5,000 panels, with drops, tiny settings and names that hold quotes or newlines, were
  saved as JSON and resumed. All came back equal. No save that was cut short loaded.
- **Sharing:** eight tasks reported to one panel while each tried to drop the same metric. One drop
  succeeded, each accepted report counted once, and an earlier copy of the panel didn't change.
- **Time:** dropping 30,000 metrics one by one took 1.5 seconds. A verdict took at most about 10
  microseconds, even at the extreme counts and probabilities.

### Bug, since fixed: publishing fails, and a user can't confirm the proofs
- **Input:** in a fresh clone, run `stet publish SOME_FOLDER canary 1`. Or add the package to a new
  program as README.md says, and run `stet prove deps`, as `stet add` then suggests.
- **Right answer:** both pass. SPEC.md asks for a package that other programs import, and README.md
  tells their authors that its rules are proved.
- **What happened:** both fail, each time, with "claims can't all be proved here" and
  "proved.stet:318: not proved yet". Publishing writes nothing. `stet prove`, with or without
  `--thorough`, and `stet release` pass in the clone, so the gate doesn't show it. Adding the
  package by its folder still works, and no verdict is affected.

### For the owner to decide
The last review's six points stand. README.md warns of the first two here, but not of how much they
matter. The probability is 0.05 and the tolerance 0.01.
1. **Ramping up a canary while the rates drift can promote a bad release almost every time.** Of
   1,000 requests a minute, the candidate gets 10 for half an hour, and then 500. The baseline fails
   5% of the time in that half hour and then 1%, and the candidate is always 2 points worse. It was
   promoted in 998 of 1,000 rollouts. With an even split throughout, or a steady 1%, all 1,000 were
   rolled back. With the drift reversed, a candidate that's no worse was always rolled back. The
   spec assumes steady rates, but a ramp is the usual way to run a canary. Should README.md say to
   give the baseline the same share of traffic as the candidate?
2. **Running totals are taken for new outcomes, without warning.** Many monitors give only totals,
   and no call takes them. With 100 outcomes a side each minute for four hours, a candidate at 3.2%
   against 2% was falsely promoted in 119 of 1,000 rollouts when totals were passed as batches, and
   in none with true batches. Should there be a call that takes totals?
3. **A program that says `must not panic` can't be released with this package.** One that just makes
   a judge, records a batch and asks for the verdict is refused, because `record` and `verdict` "may
   panic". So is a panel's `report` or `verdict`. README.md says that no call panics, and I saw none
   do so. The judge's program passes `stet prove` if it's moved into this package's examples/, and
   is released if it says `must only panic explicitly`, so this may be a limit of Stet's. It's
   separate from the bug above. Should such programs be supported?
