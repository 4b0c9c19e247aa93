# Notes

## Open questions
- Is it all right for a query to use every core? Speed came first, so it does, and `STET_CORES=1` keeps it to one. The threads' runtime takes 1 to 2 MB, and Stet counts any call that may start threads as allocating, so a caller can't write `claim never allocates`.
- Does any caller need a `must not panic` line over its queries? Stet refuses that line in an importer, though it proves the same caller's `claim never panics`. For now the README tells callers to write the claim.

## Rules that must always hold
1. The difference at a rank is the one I'd get by listing every difference and sorting them, however many are tied.
2. The median is exact. It's never rounded, even when it falls between two differences.
3. No count or difference ever overflows, whatever my readings are.
4. Unsorted readings and impossible ranks are refused, and all others are answered.
5. A query on a million readings in each group takes about a second or less, however they're spread.
6. A query needs almost no memory beyond my readings.
7. The check of the readings, and every query, comes to an end.

## Other rules
- If both groups are bad, the failure names the treated one.
- An `unsorted` failure gives the index, from 0, of the first reading that's less than the one before it.
