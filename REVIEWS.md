# Reviews

## 2027-01-08, at df5c4cb: no bug found
Tried through a separate caller, against models written for this review:
- The ticket's seven cases and README.md's three examples. A caller can't build or edit a bad `Timeout`.
- 700 small pools, most with ties, against every deal. The gap and all four probabilities matched exactly.
- 12,000 drawn release checks, most with a timeout, against exact decimal arithmetic and the same requests left to finish. They had ties, single values, percentiles 0 and 100, and levels from 5e-324 to 0.999. Only rounding and overflow differed, with values such as 5e-324 and 1e308 or in a range's last digits. No timeout made an outcome up.
- 32 pairings of smooth, tied, capped or constant sources and sizes, 500 times each, at a level of 0.1. At worst the band missed 9.4% of the time, and a release check's ranges 3.6%.
- Anderson-Darling on 665 pools of up to a million values, against 300,000 drawn deals each. For shares from 0.002 up, its approximation was from 0.94 to 1.41 times the drawn share.
- 2,450 calls of `compare`, with 1 to a million values a side. None panicked, and the slowest took 3.7 s. A million a side with a timeout took 0.25 s for ten budgets, and 13 s for a thousand.

### For the owner to decide
Each follows the rules as they're written, but could hurt a user. The level is 0.05.
1. **A clock that reads just under the timeout can let a slow release pass.** Before is 1 to 980 and 20 values of 1999.9, and after is 1 to 600 and 400 of 1999.9. With a timeout of 2000 and a budget of 10% at 99.5, it's a pass, with "0 before and 0 after". With a timeout of 1999 it's undecided. Should README.md advise a timeout a little under the load test's own?
2. **Timeouts beyond every budget's percentile don't stop a pass.** Before is 1 to 1000, and after is 1 to 910 and 90 infinities. With a timeout of 2000 and budgets of 20% at 50 and 85, it's a pass, though timeouts went from none to 9%. The counts show it, but a build that reads only the verdict ships it. Do you want a limit on timeouts themselves?
3. **A percentile that timed out in both samples is undecided, however many more time out.** Item 1 with infinities for 1999.9 goes from 2% timed out to 40%, and isn't a fail. A build that stops only on `:fail` ships it. This goes with the open question in NOTES.md, whose choice is the safer one: at face value it would pass.
4. **`kolmogorov_smirnov` alone is blind to rare events in large samples.** With 20,000 zeros and ones a side, 20 ones before and 50 after, its approximate probability is 1, and the true one is 0.00044. `compare` does find the difference.
5. **The weighted gap's approximation can be about half the truth.** For 1 to 30,000 against the one value 40,001, it's 0.000039, and the true one is 0.000067. `compare`'s combined probability stayed above the true one.
