# shift
A Stet package that finds the kth smallest difference between two sorted arrays, without building the table of differences. A million treated plants and a million untreated ones make a trillion differences, and it finds their exact median (the Hodges-Lehmann shift) in some tens of milliseconds, with no heap memory.

Add it to your project with `stet add PATH/TO/THIS/FOLDER field/shift`.

```stet
import field/shift

fn main() {
  treated = [52, 55, 55, 61]
  untreated = [48, 50, 57]
  differences = shift.Differences(treated, untreated)

  Console.print("{differences.count()}")           // 12
  Console.print("{differences.median()}")          // 4.5
  Console.print("{differences.at_rank(1)}")        // -5
  Console.print("{differences.count_at_most(0)}")  // 3
}
```

| Call | What it does |
|-|-|
| `Differences(treated, untreated)` | Borrows two arrays of Ints, and stands for every `treated[i] - untreated[j]`. It fails with `BadReadings` if one is empty or isn't in ascending order. |
| `count()` | Returns how many differences there are. |
| `at_rank(k)` | Returns the kth smallest. Ranks run from 1 to `count()`, and any other fails with `ImpossibleRank`. |
| `median()` | Returns a `Median`, whose `lower` and `upper` are the two middle differences, or both the middle one. It prints as their exact mean, and `doubled()` is their sum. |
| `count_at_most(value)` | Returns how many differences are at or below a value. |

A reading can be any Int. Differences, counts and ranks are i128s, which hold them all. `Int.of(x)` narrows one, or returns none if it doesn't fit.

The demo makes up a harvest of two million plants, and prints its median and quartiles:

    stet build demo/main.stet -o tmp/demo && tmp/demo

## How it works
The table of differences is ordered along its rows and columns, so the cells above a trial value end at a staircase. One walk along it counts them, and finds the nearest difference on each side, in at most a step for each reading. staircase.stet walks sixteen pieces of it side by side. search.stet picks each trial by interpolating between the counts so far, and falls back on halving, so that a search takes at most 77 walks.

These are the times of a median on one core of a Xeon, with a million readings in each group. A development build is far slower.

| Readings | AVX-512 | AVX2 |
|-|-:|-:|
| Forty values, with many ties | 10 ms | 15 ms |
| A bell curve | 25 ms | 50 ms |
| Heavily skewed | 50 ms | 120 ms |
| Every scale up to 2^63, the slowest that was tried | 160 ms | 280 ms |

## What's proved
- Readings are refused exactly when a group is empty or unsorted, and a rank exactly when it's outside 1 to `count()`, which is the product of the two sizes.
- Nothing overflows silently. The only two subtractions that wrap are proved to give the exact result. All other integer arithmetic, and every index, is proved safe or checked at run time.
- Every query ends, and none allocates. Printing a `Median` does allocate its text.

## What's only tested
- That ranks, medians and `count_at_most` are right, and that no run-time check fails. The tests compare them with listing and sorting every difference: at every rank of small tables, on generated readings, and with many ties and the most extreme Ints.
- The limit of 77 walks, against walks that are as unhelpful as they can be.
- Speed. test/million.stet times queries on a trillion differences, spread in seven ways, and checks each answer by counting another way.

A table of more than 2^63 differences needs billions of readings, and hasn't been run. Only the search has been tested with counts that large.
