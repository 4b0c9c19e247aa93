# shift
A Stet package that finds the kth smallest difference between two sorted arrays, without building the table of differences. A million treated plants and a million untreated ones make a trillion differences, and it finds their exact median (the Hodges-Lehmann shift) in under a millisecond on a typical harvest, with almost no memory beyond the readings.

Add it to your project with `stet add PATH/TO/THIS/FOLDER field/shift`.

```stet
import field/shift

fn main() {
  treated = [52, 55, 55, 61]
  untreated = [48, 50, 57]
  differences = shift.Differences(treated, untreated)

  Console.print("{differences.count()}")           // 12
  Console.print("{differences.median()}")          // 4.5
  Console.print("{differences.at_rank(1)}")        // -5
  Console.print("{differences.count_at_most(0)}")  // 3
  Console.print("{differences.interval(1645)}")    // -5 to 13
}
```

| Call | What it does |
|-|-|
| `Differences(treated, untreated)` | Borrows two arrays of Ints, and stands for every `treated[i] - untreated[j]`. Make it once for any number of queries. It fails with `BadReadings` if one is empty or isn't in ascending order. |
| `count()` | Returns how many differences there are. |
| `at_rank(k)` | Returns the kth smallest. Ranks run from 1 to `count()`, and any other fails with `ImpossibleRank`. |
| `median()` | Returns a `Median`, whose `lower` and `upper` are the two middle differences, or both the middle one. It prints as their exact mean, and `doubled()` is their sum. `==` compares both middle differences, so [compare `doubled()`](#whether-a-block-moves-the-median) to ask whether two medians are the same number. |
| `count_at_most(value)` | Returns how many differences are at or below a value. |
| `interval(z)` | Returns the median's confidence interval, or fails with `NoInterval`. Read [its limits](#a-confidence-interval) before you report one. |

A reading can be any Int. Differences, counts and ranks are i128s, which hold them all. `Int.of(x)` narrows one, or returns none if it doesn't fit.

The demo makes up a harvest of two million plants, and prints its median and quartiles:

    stet build demo/main.stet -o tmp/demo && tmp/demo

## A trial in blocks
Soil varies, so a plant is fairly compared only with plants of its own block. A `FieldTrial` stands for every treated reading minus every untreated reading of the same block, gathered into one collection. Each pair counts once, so a larger block weighs more.

```stet
import field/shift

fn main() {
  blocks = [
    shift.FieldBlock { treated: [12, 13, 15], untreated: [10] },
    shift.FieldBlock { treated: [34], untreated: [30, 31, 33] },
    shift.FieldBlock { treated: [1, 2], untreated: [40, 41, 41] },
  ]
  trial = shift.FieldTrial(blocks)

  Console.print("{trial.count()}")            // 12
  Console.print("{trial.median()}")           // -18.5
  Console.print("{trial.at_rank(12)}")        // 5
  Console.print("{trial.count_at_most(0)}")   // 6
  Console.print("{trial.median_without(2)}")  // 3
  Console.print("{trial.interval(1960)}")     // -40 to 5
}
```

| Call | What it does |
|-|-|
| `FieldBlock { treated, untreated }` | Borrows one block's readings, each group in ascending order. Either or both may be empty. Such a block adds no differences, and keeps its number. |
| `FieldTrial(blocks)` | Borrows an array or a List of any number of blocks, which are numbered from 0. Make it once for any number of queries. It fails with `BadTrial`. |
| `count()`, `at_rank(k)`, `median()`, `count_at_most(value)`, `interval(z)` | Work as they do for `Differences`. |
| `median_without(block)` | Returns the median of the other blocks, and leaves the trial as it was. It fails with `CannotLeaveOut`, which is `:no_such_block(block)`, or `:no_differences_left(block)` if no other block has any. |

**Each plant has to be in just one block, and that isn't checked.** Blocks that share their untreated plants get too narrow an interval. For eight blocks of 20 treated plants that all used the same 20 untreated ones, a "95%" interval held the true shift in 65% of harvests. Join such blocks into one, with all their treated readings in ascending order and the untreated ones just once. That keeps the median, and brought that interval back to 95%.

A `BadTrial` is the first of these that applies:
- `:unsorted(Unsorted { block, group, index })` names the lowest-numbered bad block, its bad group (treated first), and the index in that group of the first reading that's less than the one before it.
- `:no_differences` includes a trial with no blocks.
- `:too_many_differences` means more than 2^112 (about 5 × 10^33), which is the limit.

### Whether a block moves the median
**Two medians can print the same and not be `==`,** since that compares both middle differences. Compare their doubled values instead.

```stet
import field/shift

fn main() {
  blocks = [
    shift.FieldBlock { treated: [1, 3], untreated: [0] },
    shift.FieldBlock { treated: [2], untreated: [0] },
  ]
  trial = shift.FieldTrial(blocks)
  whole = trial.median()             // Its middle differences are 2 and 2.
  without = trial.median_without(1)  // Here they're 1 and 3.
  has_moved = whole.doubled() != without.doubled()

  Console.print("{whole} and {without}")  // 2 and 2
  Console.print("{whole == without}")     // false
  Console.print("{has_moved}")            // false
}
```

## A confidence interval
`interval(z)` takes the usual multiplier in thousandths, as an Int.

| Confidence | z |
|-|-:|
| 90% | 1645 |
| 95% | 1960 |
| 99% | 2576 |

It returns an `Interval`, whose `lower` is the difference at rank `k` and whose `upper` is the one at rank N + 1 − `k`. It prints as its two ends, as in "-2 to 7". `==` compares `k` too, so two intervals can print the same and not be equal. To ask whether they have the same ends, compare `lower` and `upper`.

`k` is the largest whole number at or below N/2 − (z/1000) × √(S/12), and nothing is rounded before that. N is the count of differences, and S is the sum of t × u × (t + u + 1) over blocks of t treated and u untreated readings. Two groups count as one block.

That's the textbook rule for large samples, with no correction for ties or continuity. So **the confidence is approximate for small or heavily tied trials.** It can also be far off, with no warning, since the readings can't show how they were weighed or grown:
- **The weighing step has to be much finer than the interval's width,** or the interval can nearly always miss. More plants make this worse, since they narrow it. A million plants a group with a true shift of 50.4 g, weighed in whole grams, give "50 to 50". If you can't weigh more finely, move each end out by one step, here to 49 and 51. That contains the interval that the unrounded readings would give, and half a step isn't enough. Count the step in the readings' unit, so it's 1000 for whole grams that are written as milligrams.
- **Each plant has to be in just one block,** or the interval is too narrow. [Join the blocks](#a-trial-in-blocks) that have the same untreated plants.
- **Both groups have to be spread alike,** in each block. The interval is too narrow when the smaller group is the more spread, and a little too narrow when their sizes are equal. With 50 treated plants that were three times as spread as 1,000 untreated ones, a "95%" interval held the true shift in 84% of harvests. So compare the spreads first. If they differ, grow at least twice as many plants in the more spread group as in the other, or don't report the confidence.

A `NoInterval` is the first of these that applies:
- `:z_not_positive(z)` means that z is zero or less.
- `:too_few_readings(z)` means that `k` would be under 1, so there are too few readings for that much confidence.

## How it works
The table of differences is ordered along its rows and columns, so the cells above a pivot end at a staircase. One walk along it counts them, and finds the nearest difference on each side, with many of its ties. search.stet narrows in on a rank by such walks. It interpolates between the counts so far, and falls back on halving, so that a search takes at most 77 walks.

The pass that checks large groups also makes a small summary of them (curve.stet), which is one of these:
- **Tallies,** if the readings take few values (tally.stet). A walk then takes a whole run of ties at a step, and never looks at the readings.
- **A sketch** otherwise, unless the readings span most of an Int's range (sketch.stet). On a smooth harvest its guess is so close that one walk usually confirms it.

staircase.stet cuts a long staircase into pieces, and walks them on all cores. Each piece goes by the fastest way that fits it: tiles of 32 by 32 closely spaced readings (tiles.stet), binary searches where one group far outnumbers the other (leaps.stet), or single steps in sixteen lanes (lanes.stet).

A trial in blocks takes the same search. For each value that it tries, kept_blocks.stet walks every block's own staircase and adds up what they find, with the blocks shared among the cores. A small block takes plain steps (short.stet). No block has a summary, so memory doesn't grow with their number.

An interval takes one search for each end. confidence.stet finds its k without a square root, by comparing squares in exact numbers of 300 bits (wide.stet).

## Speed and memory
**With a million readings in each group, a query or the check takes about a second or less.** That's on four cores, and with up to about a million blocks, empty ones included. One core may take two or three seconds. A reading that blocks share counts once for each block that has it.

bench/season.stet times ten trials with a million plants in each group, half weighed in milligrams and half in grams. Each is checked, and asked for its median, eight other ranks and one count. These times are from a shared Xeon, and vary by a fifth with its load. A development build is far slower.

| A season of ten trials | AVX-512 | AVX2 |
|-|-:|-:|
| Four cores | 17 ms | 50 ms |
| One core (`STET_CORES=1`) | 53 ms | 165 ms |

With AVX-512, most of that is the time that memory takes to deliver the readings, once for the check and once for each query in milligrams. A query in grams takes about 10 µs.

bench/shapes.stet times other tables. These are for the check, the median and two other ranks, on four cores.

| Readings in each group | AVX-512 | AVX2 |
|-|-:|-:|
| Four | 1 µs | 1 µs |
| A million, with forty values | 0.5 ms | 0.5 ms |
| A million, on a wide bell curve | 4 ms | 10 ms |
| A million, heavily skewed | 12 ms | 20 ms |
| A million, of every scale up to 2^63, the slowest that was tried | 35 ms | 75 ms |

However many readings there are, a sketch holds at most about 16 KB and tallies 128 KB, and making one takes about twice as much again for a moment. A query keeps its work on the stack. Stet's runtime for threads adds 1 to 2 MB to a program that doesn't have it already. Since these calls may use the heap and start threads, a caller can't claim that it never allocates.

test/blocks.stet times trials with a million readings in each group. These are for the slowest call other than `interval`, on four cores with AVX-512. One core takes up to about four times as long.

| Blocks | Evenly spread | Of every scale up to 2^63 |
|-|-:|-:|
| Eight large ones | 30 ms | 70 ms |
| A thousand middling ones | 50 ms | 220 ms |
| 100,000 of ten and ten | 60 ms | 280 ms |
| A million of one and one | 70 ms | 430 ms |
| One huge one among 100,000 tiny ones | 50 ms | 140 ms |
| 7,751 of 129 and 129, and then a million empty ones | 170 ms | 850 ms |

An interval takes between about one and two times as long as a median, for two groups or for blocks. The slowest that's been found is for the last row, with readings of every scale: about 1 s on four cores, and 1.1 to 2 s on one. Empty blocks take time too, and there they leave one core with all the readings. Without them it takes about 0.25 s on four cores, so drop them unless you need to keep the blocks' numbers.

A trial and its queries take nothing from the heap, apart from what the threads do. The list of blocks is the caller's, at 32 bytes a block.

## What's proved
These hold for two groups, with any number of readings of any value.
- **The answers.** `at_rank`, both ends of `median` and `count_at_most` give what listing every difference and sorting would. listing.stet defines that, and shares no code with the package. `doubled()` is the sum of the two ends, and a median prints as exactly half of it.
- **The refusals.** Readings are refused exactly when a group is empty or unsorted, and a rank exactly when it's outside 1 to `count()`, which is the product of the two sizes. A refusal of readings names the first bad group and, if it's unsorted, the first reading that's out of order. A refusal of a rank has that rank and the count.
- **Every call ends, and none panics.** So every sorted input and every possible rank is answered. A search narrows its range at most 77 times.
- **Nothing overflows.** Ordinary arithmetic always fits. What wraps on purpose is proved to give the exact result wherever it's used: the two subtractions in rectangle.stet, the 16-bit offsets in tiles.stet and the sums modulo 2^64 in curve.stet.
- **Almost no memory is needed.** These parts of that are proved, and [the rest](#whats-only-tested) is only tested.
  - The search for a count, a rank or a median takes nothing from the heap, apart from what it takes to share the work among the cores.
  - Nor does the scan that finds whether the readings are in order. The check as a whole does, to make its summary of them.
  - The finished summary holds at most 128 KB of numbers for tallies, and under 17 KB for a sketch.

These hold for a trial in blocks, with any number of blocks of any sizes.
- **The answers.** `count`, `at_rank`, both ends of `median` and `count_at_most` give what listing each block's own differences, putting the lists together and sorting would. `median_without` gives the same for the other blocks. So no answer compares plants of two blocks.
- **The refusals.** A trial is refused exactly when a group is unsorted, or else it has no differences or more than 2^112, and the refusal says which. If it's unsorted, the refusal names the first bad block, group and index. A rank is refused exactly when it's outside 1 to `count()`. Leaving a block out is refused exactly when there's no such block or no differences would be left, and says which.
- **Every call ends, none panics, and nothing overflows.**

These hold for the interval of two groups or of a trial in blocks, with any z.
- **The answer.** `k` is exactly the formula's. Claims have no square roots, so listing.stet states the formula with both sides squared. The ends are what listing the differences, sorting them and counting `k` in from each end would give, and an interval prints as those two.
- **The refusals.** It's refused exactly when z is zero or less, or else `k` would be under 1. The refusal says which, and has that z.
- **The median lies in the interval,** ends included, and so do both of the middle differences.
- **A larger z never narrows it.** Neither end moves inward, and if a z is answered then so is every smaller one above zero.
- **Rounding moves neither end by more than a step.** If no reading moves by more than half a step, as when each is rounded to the nearest multiple of it, then the same z is answered, with the same `k`, and each end is within a step of where it was.
- **Every call ends, none panics, and nothing overflows.**

facts.stet says what a walk has to find in a rectangle of the table, and each way of walking is proved against that. The lemmas are in proofs/.

The proofs stop at the source code. They assume that Stet's compiler and standard library are right, that a parallel loop gives a plain loop's result, and that memory doesn't run out. Nothing is proved about how good a guess is, which only affects speed.

## What's only tested
- **The rest of the memory for two groups,** which is what sharing work among the cores takes, what making a summary takes for a moment, and the few lines of each public call that lead to the proved code. On a million readings in each group, shift.tests counts the bytes on one thread. test/memory.stet measures the built program with its threads, whose peak may grow by 900 KB once they've started. It grows by about 400 KB.
- **Speed.** test/million.stet times queries on a trillion differences, spread in nine ways, and checks each answer by counting another way.
- **The built vectors and threads.** test/generated.stet compares them with a plain walk, with several queries running at once. The other tests compare the answers, and each way of walking, with listing and sorting.
- **The speed and memory of a trial in blocks.** test/blocks.stet times nine ways of dividing the readings and four of spreading them, checks each answer by counting another way, and runs several queries at once. field_trial.tests finds that no call allocates on one thread, and test/memory.stet holds the built program to the same 900 KB with up to a million blocks.
- **The speed and memory of an interval.** The same tests and scripts time it and measure it, on a million readings in each group.
- **That squaring the formula keeps its meaning.** confidence.tests compares k with a model that takes an exact square root, up to the largest sizes and z.
- **The wording of a refusal's message.**
- **What `==` compares, and what joining blocks does.** interval.tests and field_trial.tests have cases of each.
- **What an importer is told and can prove.** A program that imports the package is told of no unproved guard or loop, and can prove `claim never panics` and `claim terminates` of its own calls. That proves the package's claims again, and takes a few minutes. slow/importer.sh tries it, and runs the three examples above, so run that by hand after changing a proof.
  - A `must not panic` line over those calls doesn't pass yet, so write `must only panic explicitly` with those claims. The script tries neither line.
  - Under that line, a release may refuse your own arithmetic on the answers, such as `interval.upper - interval.lower`, as an unproved overflow. Use `checked_sub` there.

How often an interval really covers the true shift is neither proved nor tested. That rests on the textbook's approximation. The figures for it above, and the advice about unlike spreads, come from made-up harvests on bell curves that were run by hand.

A table of more than 2^63 differences needs billions of readings. The proofs cover it, and slow/huge.stet runs one with each kind of summary. Run that by hand. No machine could check a trial of more than 2^112 differences, so that refusal is proved, and run only with a smaller limit.
