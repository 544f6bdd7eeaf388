# Reviews

## 2027-01-08, at df5c4cb: no bug found
Tried through a separate caller, against models written for this review:
- The ticket's seven cases and README.md's three examples. A caller can't build or edit a bad `Timeout`.
- 700 small pools, most with ties, against every deal. The gap and all four probabilities matched exactly.
- 12,000 drawn release checks, most with a timeout, against exact decimal arithmetic and the same requests left to finish. They had ties, single values, percentiles 0 and 100, and levels from 5e-324 to 0.999. Only rounding and overflow differed, with values such as 5e-324 and 1e308 or in a range's last digits. No timeout made an outcome up.
- 32 pairings of smooth, tied, capped or constant sources and sizes, 500 times each, at a level of 0.1. At worst the band missed 9.4% of the time, and a release check's ranges 3.6%.
- Anderson-Darling on 665 pools of up to a million values, against 300,000 drawn deals each. For shares from 0.002 up, its approximation was from 0.94 to 1.41 times the drawn share.
- 2,450 calls of `compare`, with 1 to a million values a side. None panicked, and the slowest took 3.7 s. A million a side with a timeout took 0.25 s for ten budgets, and 13 s for a thousand.

### For the owner to decide
Each follows the rules as they're written, but could hurt a user. The level is 0.05.
1. **A clock that reads just under the timeout can let a slow release pass.** Before is 1 to 980 and 20 values of 1999.9, and after is 1 to 600 and 400 of 1999.9. With a timeout of 2000 and a budget of 10% at 99.5, it's a pass, with "0 before and 0 after". With a timeout of 1999 it's undecided. Should README.md advise a timeout a little under the load test's own?
2. **Timeouts beyond every budget's percentile don't stop a pass.** Before is 1 to 1000, and after is 1 to 910 and 90 infinities. With a timeout of 2000 and budgets of 20% at 50 and 85, it's a pass, though timeouts went from none to 9%. The counts show it, but a build that reads only the verdict ships it. Do you want a limit on timeouts themselves?
3. **A percentile that timed out in both samples is undecided, however many more time out.** Item 1 with infinities for 1999.9 goes from 2% timed out to 40%, and isn't a fail. A build that stops only on `:fail` ships it. This goes with the open question in NOTES.md, whose choice is the safer one: at face value it would pass.
4. **`kolmogorov_smirnov` alone is blind to rare events in large samples.** With 20,000 zeros and ones a side, 20 ones before and 50 after, its approximate probability is 1, and the true one is 0.00044. `compare` does find the difference.
5. **The weighted gap's approximation can be about half the truth.** For 1 to 30,000 against the one value 40,001, it's 0.000039, and the true one is 0.000067. `compare`'s combined probability stayed above the true one.

## 2027-01-08, at 790525c: no bug found
This looked where the review above didn't, through a separate caller and new models:
- Exact probabilities in 555 pools of up to 4,100 values, against counts in whole numbers, down to 1e-300. Kolmogorov-Smirnov and the weighted gap matched to 12 digits, and so did Anderson-Darling in the 265 that my model could count. It was exact for all of 200 tied pools of 40.
- The combined probability for 2,381 deals of 400 larger pools with two to four distinct values. All matched to 8 digits.
- Anderson-Darling's far tail, from 0.001 to 0.000001, on 36 pools whose smaller sample had 3 to 35 values, against 100 million drawn deals each. It was never under 0.91 times the drawn share, which is within the noise there.
- The band's chance of a miss when one sample doesn't vary, calculated for 2,148 pairings of sizes and levels from 0.2 to 0.0001. The worst was 1.08 times the level, which is README.md's 89%. In 128 simulated settings, as lopsided as 2 against 21,000, it never missed more often than the level.
- 4,000 release checks, each with one argument changed at a time: the amount, the percentage, the level, the timeout, another budget, slower values, their order and their unit. Every range or outcome moved the way that it should, or stayed put.
- Reports with -0.0, tiny and huge figures, falls of 100% and samples that all timed out. README.md's demo, and its numbers of values for the 99th percentile.
- Up to 20 million values a side, with `points()`: at most 5 s and 800 MB. In 256 calls at levels from 5e-324 to just under 1, none panicked. The slowest took 57 s, for 5,000 against 15,000 values at 5e-324, which isn't a level that anyone would use.

### For the owner to decide
The five items above still stand. This one also follows the rules as they're written.

6. **A load test's response times are seldom independent, and then wrong answers are far more common than the level.** Slow requests come in runs, since they wait in the same queue. I simulated one server that's busy 80% of the time, with exponential arrivals and work, and took 2,000 requests in a row for each sample. The level was 0.05, the budgets were 10% at 50 and 95, and each figure is from 1,000 trials:

   | | Requests in a row | Independent draws of the same times |
   |-|-|-|
   | Nothing changed, and `compare` says `:different` | 96.5% | 2.9% |
   | Nothing changed, and the release fails | 30.2% | 0% |
   | Every time is 20% longer, and the release passes | 11.2% | 0% |

   README.md asks for "independent measurements" once, under `compare`. Its section on releases speaks of load tests, and promises the level "for any sources and sizes". Should that section say that the promise needs independent values, and how to get them from a load test?
