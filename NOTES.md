# Notes

## Rules that must always hold
1. The difference at a rank is the one I'd get by listing every difference and sorting them, however many are tied.
2. The median is exact. It's never rounded, even when it falls between two differences.
3. No count or difference ever overflows, whatever my readings are.
4. Unsorted readings and impossible ranks are refused, and all others are answered.
5. On four cores, a query on a million readings in each group takes about a second or less, however they're spread or divided into up to about a million blocks, empty ones included. So does their check. One core may take two or three seconds. A reading that blocks share counts once for each block that has it.
6. A query needs almost no memory beyond my readings. A trial in blocks and its queries need under 2 MB beyond what I hand over and what the threads take, however many blocks there are.
7. The check of the readings, and every query, comes to an end.
8. Every answer for a trial in blocks is what I'd get by listing each block's own differences, putting the lists together and sorting. No plant is ever compared with one from another block.
9. A trial in blocks is refused only for unsorted readings, no differences, or more than can be counted. Leaving a block out is refused only if there's no such block, or no differences would be left.
10. My readings are never copied or changed, and leaving a block out doesn't affect a later query.
11. A confidence interval's ends are what I'd get by listing the differences, sorting them and counting k in from each end. k is the largest whole number at or below N/2 − (z/1000) × √(S/12), and nothing is rounded before that. N is the count of differences, and S is the sum of t × u × (t + u + 1) over blocks of t treated and u untreated readings. Two groups count as one block.
12. An interval is refused only if z is zero or less, or else if k is under 1. The refusal says which, and has the z that I gave.
13. The median lies in the interval, ends included, and a larger z never narrows it.
14. If I round every reading to the nearest multiple of a step, neither end of an interval moves by more than that step, for two groups or for blocks. So once I've moved each end out by a step, it contains the interval that the unrounded readings would give.
15. The readings can't show how they were weighed or grown, so nothing is guessed, corrected or refused for a coarse unit, shared plants or unlike spreads. README.md gives each limit beside its call, with what I should do about it.

## Other rules
- If both groups are bad, the failure names the treated one. In a trial in blocks, it names the lowest-numbered bad block, and that block's treated group first.
- An `unsorted` failure gives the index, from 0, of the first reading that's less than the one before it. In a trial in blocks, that's within the block's own group.
- A trial in blocks that's unsorted is refused as unsorted, even if it also has no differences or too many.
