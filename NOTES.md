# Notes

## Rules that must always hold
1. Every answer is what I'd get by listing the differences and sorting them, however many are tied. In a trial in blocks, those are each block's own differences put together, so no plant is ever compared with one from another block. The median is never rounded, even when it falls between two differences. An interval's ends are k in from each end of that list.
2. k is the largest whole number at or below N/2 − (z/1000) × √(S/12), and nothing is rounded before that. N is the count of differences, and S is the sum of t × u × (t + u + 1) over blocks of t treated and u untreated readings. Two groups count as one block.
3. A call is refused for these reasons and no others, and the refusal says which.
   - Two groups are refused if one is empty or unsorted.
   - A trial in blocks is refused for unsorted readings, no differences, or more than can be counted.
   - A rank is refused if it's outside 1 to the count.
   - Leaving a block out is refused if there's no such block, or no differences would be left.
   - An interval is refused if z is zero or less, or else if k is under 1. The refusal has the z that I gave.
4. The check of the readings, and every query, comes to an end, and no count or difference ever overflows, whatever my readings are.
5. On four cores, a query on a million readings in each group takes about a second or less, however they're spread or divided into up to about a million blocks, empty ones included. So does their check. One core may take two or three seconds. A reading that blocks share counts once for each block that has it.
6. A query needs almost no memory beyond my readings. A trial in blocks and its queries need under 2 MB beyond what I hand over and what the threads take, however many blocks there are.
7. My readings are never copied or changed, and leaving a block out doesn't affect a later query.
8. The median lies in the interval, ends included, and a larger z never narrows it.
9. If I round every reading to the nearest multiple of a step, neither end of an interval moves by more than that step, for two groups or for blocks. So once I've moved each end out by a step, it contains the interval that the unrounded readings would give.
10. The readings can't show how they were weighed or grown, so nothing is guessed, corrected or refused for a coarse unit, shared plants or unlike spreads. README.md gives each limit beside its call, with what I should do about it.
