# Reviews
The owner has settled all five of the questions below. No answer changed. README.md now gives each limit and what to do about it, and NOTES.md says what "about a second" covers.

## 2027-01-07, at c340afa
**No bug was found.**

### For the owner to decide
1. **With heavy ties, a "95%" interval can nearly always miss the true shift.** README.md says only that the confidence is approximate. A million plants in each group were drawn from bell curves with means of 250.4 g and 200 g and a standard deviation of 20 g, and rounded to whole grams. `interval(1960)` held the true 50.4 in 3 of 20 harvests, and typically printed "50 to 50". In milligrams it held it in 19 of 20. That's the ticket's rule, correctly applied, but a report would claim a certainty that isn't there. Should README.md warn that the unit has to be much finer than the interval's width?
2. **The confidence also assumes that both groups are spread alike,** which README.md doesn't say. With 50 treated plants (standard deviation 60 g) and 1,000 untreated ones (20 g), in milligrams, the 95% interval held the true shift in 83% of 2,000 harvests. Small trials with equal spreads did well, at 95% to 99%. Should README.md name that assumption?
3. **Is up to two seconds on one core "about a second"?** With readings of every scale up to 2^63, an interval of a million one-and-one blocks took 1.1 to 1.5 s on one core. The slowest layout found was 7,751 blocks of 129 and 129, followed by a million empty blocks. Its interval took 1.0 to 1.2 s on four cores, and 1.8 to 2.0 s on one. Without the empty blocks it took 0.2 s on four. A million pairs weighed in grams took under 0.3 s on one core.

### What was tried
All of it ran in built programs that import the package, on a machine with AVX-512. AVX2 wasn't tried.
- **Answers and refusals.** About 31,000 generated tables and trials, with some 900,000 queries, on one, three and four cores, matched an independent model in every value and message. It lists and sorts small tables, counts large ones, and finds k by an exact square root. They had many ties, the ends of an Int's range, sizes around each change of method, empty blocks, misplaced readings, extreme ranks, values and z, and the z on each side of "too few readings".
- **The largest inputs.** A million readings in each group were spread in 32 ways, and divided into blocks in 17. Every answer was right, and the slowest query on two groups took 64 ms on four cores. A trial with more than 2^64 differences gave the answers that it was built to have.
- **Callers.** Sixteen at once, one in a canceled task, and one after a query had been stopped midway all got the same answers. Memory grew by at most 512 KB over 300 repeats. Changing the readings between their check and a query doesn't compile.
- **An importer's proofs.** slow/importer.sh passes. Under `must only panic explicitly`, which README.md recommends, a release refuses the caller's own `interval.upper - interval.lower` as an unproved overflow, though it can't overflow. `checked_sub` passes.

## 2027-01-07, a second review, at 8a64694
**No bug was found.** The three questions above are still open.

### For the owner to decide
1. **If blocks share their readings, an interval is too narrow, with no warning.** Eight blocks had 20 treated plants each, and all borrowed the same 20 untreated ones, from bell curves with a standard deviation of 20 g, in milligrams. `interval(1960)` held the true shift in 65% of 10,000 harvests. It held it in 95% when each block had its own untreated plants, and in 95% when the shared ones went to `Differences` with all 160 treated. That's the ticket's rule, which counts a shared plant once for each block. A comment in field_trial.stet says that blocks can share readings, and README.md doesn't mention it. Should README.md say that each plant has to be in just one block?
   - The check also takes longer with each block that shares them. With a million shared untreated readings, it took 0.14 s for 1,000 blocks, 1 s for 10,000 and 10 s for 100,000.
2. **Two medians can be the same number, and yet not be `==`.** For the blocks [1, 3] / [0] and [2] / [0], `median()` and `median_without(1)` both print "2", but `median() == median_without(1)` is false, since their middle differences are 2 and 2, and 1 and 3. So a program that asks in that way whether a block moves the median is told that it does. Comparing `doubled()` gives true. Should README.md say to compare that, or should `==` mean the same number?

### What was tried
This review looked at the builds and callers that the first one didn't try. Arm, and x86 without AVX2, still haven't been tried.
- **Other builds.** 9,000 new tables and trials, with 95,000 queries, matched an independent model in every value and message. They ran with AVX2, with AVX-512, in development and `--min` builds, and in an importer's release, each on one core and on several. They had gaps at the edge of a tile's 16 bits, floors and ceilings of ties, stray extreme readings, slices that overlap or start partway into a list, and one list as both groups. Valgrind found no bad access in 1,000 of them with AVX2.
- **The project's own checks, built in other ways.** The four scripts in test/ and slow/huge.stet pass with AVX2. The 95 tests that can run as JavaScript and as Wasm pass as both. The demo runs, and a season takes within about a fifth of README.md's times.
- **Slow inputs.** 330 mixes of twelve spreads and sixteen layouts, with up to a million readings in each group, ran on one core with AVX2. For two groups, the slowest median or rank took 0.33 s, and the slowest interval 0.6 s. For blocks they took 1.3 s and 1.5 s, again on readings of every scale (question 3 above). With eight busy programs on four cores, test/million.stet's slowest query took 0.6 s.
- **Other callers.** An HTTP server gave the same answers to eight clients at once, and after others had hung up. So did a library for Python, from eight threads with 96 KB of stack each, and after a fork.
- **Misuse.** These don't compile: reusing one buffer for several blocks, changing a block after the check, returning a `Differences` without its readings, forging one, and calling a private module. Temporary readings and a copied `Differences` give the right answers.
