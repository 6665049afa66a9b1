# Notes

## Open questions about the spec
None.

## Rules that must always hold
These hold for a judge and a panel alike. A judge's one limit is its tolerance.
1. However often I ask, the chance that I'm ever given a false verdict or standing is at most the
   one probability that I chose, provided that each metric's outcomes are independent and its true
   rates hold steady. That's so when metrics count the same requests, and whatever I drop after
   looking. If I report my open requests, it's so however late failures or successes arrive. Met is
   false unless the candidate's true rate is strictly under the limit, and broken unless it's
   strictly over, so right at a judge's tolerance either verdict is false. Rounding never decides a
   limit.
2. I'm told to promote exactly when every limit is met, to roll back exactly when any is broken, and
   otherwise to wait, in whatever order I list metrics or entries. A judge's limit is met exactly
   when the whole range for the difference is below it, and broken exactly when it's all above.
3. My answers depend only on the settings, the totals and the latest figures for open requests,
   which are 0 until I give some. So the same outcomes give me exactly the same answers singly or in
   batches, in any order, or as running totals that are judged as README.md shows. And what I can
   read back is enough to resume with the same answers, even after a drop.
4. Each outcome that I give is counted once, on its own side of its own metric.
5. A batch, a figure, a report or a drop that's refused changes nothing, even if some of the
   report's entries were good.
6. Huge counts and tiny probabilities never give me a crash, a NaN or a range that's too narrow,
   whether it's for a rate or for the difference.
7. If the true rates are clearly on one side of a limit, it's decided in the end, provided that open
   requests become a small enough share of the whole.
8. A limit that's decided while requests are open is decided the same way once just those requests
   have ended and been recorded, whichever way each of them ends. So a verdict stands too.
9. I can confirm all that's called proved from just what I get when I add the package.

These are a panel's alone.

10. A panel that starts with one metric, with ratio 1 and no ceiling, gives exactly a judge's
    evidence and verdict.
11. Once a metric is dropped, its limits never hold up or roll back the release, and nothing that I
    reported for another metric is lost.

## Other rules
- The first metric at fault is the first in the list that I passed, whether of metrics or of
  entries. A repeat is at fault where it comes the second time.
- Settings with several faults are refused for the first of these: no metrics, a metric's name, its
  tolerance (or a judge's), its ratio, its ceiling, the error probability and the starting count.
- An entry with several faults is refused for the first of these: an unknown metric, a repeat, a
  negative count, a negative figure and too many requests.
- Dropping a name that the panel doesn't have is refused as unknown, even if one metric is left.
