# Reviews

## 2027-01-07, at c340afa
**No bug was found.**

### For the owner to decide
1. **With heavy ties, a "95%" interval can nearly always miss the true shift.** README.md says only that the confidence is approximate. A million plants in each group were drawn from bell curves with means of 250.4 g and 200 g and a standard deviation of 20 g, and rounded to whole grams. `interval(1960)` held the true 50.4 in 3 of 20 harvests, and typically printed "50 to 50". In milligrams it held it in 19 of 20. That's the ticket's rule, correctly applied, but a report would claim a certainty that isn't there. Should README.md warn that the unit has to be much finer than the interval's width?
2. **The confidence also assumes that both groups are spread alike,** which README.md doesn't say. With 50 treated plants (standard deviation 60 g) and 1,000 untreated ones (20 g), in milligrams, the 95% interval held the true shift in 83% of 2,000 harvests. Small trials with equal spreads did well, at 95% to 99%. Should README.md name that assumption?
3. **Is up to two seconds on one core "about a second"?** With readings of every scale up to 2^63, an interval of a million one-and-one blocks took 1.1 to 1.5 s on one core. The slowest layout found was 7,751 blocks of 129 and 129, followed by a million empty blocks. Its interval took 1.0 to 1.2 s on four cores, and 1.8 to 2.0 s on one. Without the empty blocks it took 0.2 s on four. A million pairs weighed in grams took under 0.3 s on one core.

### What was tried
All of it ran in built programs that import the package, on a machine with AVX-512. AVX2 wasn't tried.
- **Answers and refusals.** About 31,000 generated tables and trials, with some 900,000 queries, on one, three and four cores, matched an independent model in every value and message. It lists and sorts small tables, counts large ones, and finds k by an exact square root. They had many ties, the ends of an Int's range, sizes around each change of method, empty blocks, misplaced readings, extreme ranks, values and z, and the z on each side of "too few readings".
- **The largest inputs.** A million readings in each group were spread in 32 ways, and divided into blocks in 17. Every answer was right, and the slowest query on two groups took 64 ms on four cores. A trial with more than 2^64 differences gave the answers that it was built to have.
- **Callers.** Sixteen at once, one in a canceled task, and one after a query had been stopped midway all got the same answers. Memory grew by at most 512 KB over 300 repeats. Changing the readings between their check and a query doesn't compile.
- **An importer's proofs.** slow/importer.sh passes. Under `must only panic explicitly`, which README.md recommends, a release refuses the caller's own `interval.upper - interval.lower` as an unproved overflow, though it can't overflow. `checked_sub` passes.
