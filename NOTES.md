# Notes

## Open questions about the spec
- **Whose job is it when failures arrive later than successes?** The spec has counts supplied "as
  they arrive". If failures are timeouts, a bad candidate is then promoted before its first failure
  is in. Here that counts as a rate that isn't steady, and it's the caller's job to hold outcomes
  back, as README.md says. To help, the judge would have to be told how many requests are open.

## Rules that must always hold
1. However often I ask, the chance that I'm ever given a false verdict is at most the probability
   that I chose, provided that outcomes are independent and both true rates hold steady.
2. I'm told to promote exactly when the whole range for the difference is below my tolerance, and
   to roll back exactly when it's all above. Otherwise I'm told to wait.
3. The same outcomes give me the same evidence, singly or in batches, and in any order.
4. Each outcome that I record is counted once, on its own side. A batch that's refused changes
   nothing.
5. Huge counts and tiny probabilities never give me a crash, a NaN or a range that's too narrow,
   whether it's for a rate or for the difference.
6. If the difference is clearly on one side of my tolerance, I get a verdict in the end.

## Other rules
- A true difference that equals the tolerance makes either verdict false, and rule 1 covers that.
