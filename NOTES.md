# Notes

## Open questions about the spec
None.

## Rules that must always hold
1. However often I ask, the chance that I'm ever given a false verdict is at most the probability
   that I chose, provided that outcomes are independent and both true rates hold steady. If I
   report my open requests, that's so however late failures or successes arrive.
2. I'm told to promote exactly when the whole range for the difference is below my tolerance, and
   to roll back exactly when it's all above. Otherwise I'm told to wait.
3. The same outcomes give me the same evidence, singly or in batches, and in any order. It
   depends only on the settings, the totals and the latest figures for open requests.
4. Each outcome that I record is counted once, on its own side. A batch or a figure that's refused
   changes nothing.
5. Huge counts and tiny probabilities never give me a crash, a NaN or a range that's too narrow,
   whether it's for a rate or for the difference.
6. If the difference is clearly on one side of my tolerance, I get a verdict in the end, provided
   that open requests become a small enough share of the whole.
7. A verdict that I'm given while requests are open is the one that I'd get once just those requests
   had ended and been recorded, whichever way each of them ends.
8. If I report no open requests, I get the answers that my totals alone give.
9. However often I ask, the chance that a panel ever gives any false verdict or standing is at most
   my one probability, on rule 1's conditions for each metric. That's so even when metrics count
   the same requests, and whatever I drop after looking. Met is false unless the candidate's true
   rate is strictly under the limit, and broken unless it's strictly over. Rounding never decides a
   limit.
10. A release is promoted exactly when every limit is met, and rolled back exactly when any is
    broken, in whatever order I list metrics or entries.
11. Rules 3 to 8 hold for a panel too, with each limit in place of the tolerance. A report that's
    refused changes nothing, even if some of its entries were good.
12. A panel that starts with one metric, with ratio 1 and no ceiling, gives exactly a judge's
    evidence and verdict.
13. Once a metric is dropped, its limits never hold up or roll back the release.
14. A drop loses nothing that I reported for another metric, and a refused drop changes nothing.
15. What I can read back from a panel is enough to resume it with the same answers, even after a
    drop.
16. I can confirm all that's called proved from just what I get when I add the package.
17. Judging running totals as README.md shows gives exactly the evidence and verdict that the same
    outcomes give in batches.

## Other rules
- A true difference that equals the tolerance makes either verdict false, and rule 1 covers that.
- The first metric at fault is the first in the list that I passed, whether of metrics or of
  entries. A repeat is at fault where it comes the second time.
- If a metric and the error probability are both bad, the refusal names the metric.
- A limit that no rate could break, such as twice a baseline's rate of 60%, counts as met.
- A limit that no rate could meet, such as a ratio of 0.5 with a tolerance of -0.6, is accepted. It
  can be broken before any outcome.
- Dropping a name that the panel doesn't have is refused as unknown, even if one metric is left.
- When I resume, bad settings are refused ahead of a starting count that's too small.
