# Notes

## Open questions
None.

## Rules that must always hold
1. The largest gap between the two curves is an exact fraction, and tied values are stepped over together.
2. Swapping the samples changes no probability, and doesn't change the verdict.
3. A percentile is reported as moved only when its whole band lies on one side of zero.
4. A probability that's called exact is the share of all interleavings that are at least as extreme as mine.
5. If my values are independent and nothing changed, I get a false alarm no more often than my significance level allows, however many percentiles I look at. That's guaranteed where the probabilities are exact. Where one is approximate it's measured, and README.md gives the worst. Beside a large tie, `anderson_darling` alone may report as little as four fifths of a true share from 0.000001 to 0.1, and no less. `compare` has no such allowance.
6. I'm never told both that a percentile moved and that no difference was found.
7. Input that has no answer is refused, and no value is silently dropped.
8. If my values are independent, the chance that any budget's range misses its true excess is at most my level, however many budgets I give, whatever the sources and sizes. So a wrong pass or a wrong fail is at least that rare. Requests in a row seldom are independent, and then neither this nor rule 5 is promised.
9. A budget is over exactly when its whole range is above zero, and within exactly when it's all at or below zero. The range holds the measured excess.
10. A release fails if any budget is over, and passes only if all are within.
11. Reordering the budgets changes no budget's result. Where every percentage is zero, swapping the samples and reversing each direction changes no range and no outcome.
12. Every timed-out request is counted, and it makes no difference whether it's recorded as the timeout, a larger number or infinity. One that's recorded under the timeout, by however little, counts as having finished.
13. If nothing timed out, every figure and outcome is the same as without a timeout.
14. The report blames timeouts exactly when knowing how long those requests needed could have settled the budget: it's unclear, and some times for them, each at or above the timeout, would have made it over or within. The result marks too many timeouts exactly then.

## Other rules
- The least of the three probabilities gives the verdict, after allowing for there being three. Rule 5 comes before sensitivity.
- The band is built on the weighted gap, since the one from the largest gap is blind in the tails.
- Anderson-Darling steps over tied values together, without midranks.
- In a pool of up to 5,000 values, where at most 100 lie outside one tie, Anderson-Darling reports a true share under 0.000001 as 0.001 or less.
- When one sample doesn't vary, a 90% band may hold only 89% of the time. That's accepted, and the band isn't widened for it.
- 0.0 and -0.0 are tied.
- Statistics that differ only by rounding count as equally extreme: by 1e-12 of Anderson-Darling's, or by 1e-9 for the weighted gap.
- A probability equal to the significance level counts as significant.
- A percentile is the least of the sample's own values that has that percentage at or below it. Nothing is interpolated.
- The band is for the shift between the sources' true percentiles. So it's endless at 0 and 100, and at any percentile that the samples are too small to locate, however far apart they are.
- Swapping the samples negates each shift, but needn't mirror the band, so it can change which percentiles moved.
- A probability below about 1e-308 may come out as 0, and a shift, an allowance or an excess too large for a float is infinite.
- The budgets share the level equally among the distinct percentiles that they name, so another budget at the same percentile widens no range.
- Using exactly the allowance goes by the numbers as they're written. From 0.3 to 0.4 with an amount of 0.1, or from 3000 to 3123 with 4.1%, the excess is 0, though floats would leave a little over. There's no tolerance beyond that.
- A budget's range allows for a source having negative values though its sample has none.
- A budget at 0 or 100 is unclear, since no sample bounds its source. The exception is a fall of 100%, which is within wherever the percentile after is known not to be negative.
- A refused budget is named by its index, from 0. A timeout is checked first, then the level, then the samples, then the budgets in order.
- With many percentiles, a budget's range may be wider than the band. It isn't cut back to it.
- A timed-out request stays in its sample. It counts as taking the timeout in a percentile, a shift, an allowance and an excess, and as taking at least that in a range.
- Timeouts have widened a range if it's wider than it would be had those requests taken just the timeout. They can be to blame without that, where the range is endless anyway.
