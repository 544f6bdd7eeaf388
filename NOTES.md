# Notes

## Rules that must always hold
1. The largest gap between the two curves is an exact fraction, and tied values are stepped over together.
2. Swapping the samples changes no probability, and doesn't change the verdict.
3. A percentile is reported as moved only when its whole band lies on one side of zero, and never when no difference was found.
4. A probability that's called exact is the share of all interleavings that are at least as extreme as mine.
5. If my values are independent, wrong answers are no more common than my significance level allows. Requests in a row seldom are independent, and then neither of these is promised:
   - If nothing changed, that's how rare a false alarm is, however many percentiles I look at, and this comes before sensitivity. It's guaranteed where the probabilities are exact. Where one is approximate it's measured, and README.md gives the worst. Beside a large tie, `anderson_darling` alone may report as little as four fifths of a true share from 0.000001 to 0.1, and no less. `compare` has no such allowance.
   - The chance that any budget's range misses its true excess is at most my level, however many budgets I give, whatever the sources and sizes. So a wrong pass or a wrong fail is at least that rare.
6. Input that has no answer is refused, and no value is silently dropped.
7. A budget's range holds its measured excess. The budget is over exactly when that whole range is above zero, and within exactly when it's all at or below zero. A release fails if any budget is over, and passes only if all are within.
8. Reordering the budgets changes no budget's result. Where every percentage is zero, swapping the samples and reversing each direction changes no range and no outcome.
9. Every timed-out request is counted, and it makes no difference whether it's recorded as the timeout, a larger number or infinity. One that's recorded under the timeout, by however little, counts as having finished. If nothing timed out, every figure and outcome is the same as without a timeout.
10. The report blames timeouts, and the result marks too many of them, exactly when knowing how long those requests needed could have settled the budget: it's unclear, and some times for them, each at or above the timeout, would have made it over or within. That can be so even if they didn't widen its range, where that's endless anyway.

## Other rules
- 0.0 and -0.0 are tied.
- Statistics that differ only by rounding count as equally extreme: by 1e-12 of Anderson-Darling's, or by 1e-9 for the weighted gap.
- A probability below about 1e-308 may come out as 0, and a shift, an allowance or an excess too large for a float is infinite.
- In a pool of up to 5,000 values, where at most 100 lie outside one tie, Anderson-Darling reports a true share under 0.000001 as 0.001 or less.
- No sample bounds its source's true percentile at 0 or 100. So the band is endless there, however far apart the samples are, and a budget there is unclear. The exception is a fall of 100%, which is within wherever the percentile after is known not to be negative.
- Using exactly the allowance goes by the numbers as they're written. From 0.3 to 0.4 with an amount of 0.1, or from 3000 to 3123 with 4.1%, the excess is 0, though floats would leave a little over. There's no tolerance beyond that.
- A budget's range allows for a source having negative values though its sample has none.
- Of several faults, the first is named. A timeout is checked first, then the level, the sample before, the sample after, and the budgets in order. In one budget, it's the percentile, the amount, the percentage, a fall of over 100%, and then a negative value before or after.
