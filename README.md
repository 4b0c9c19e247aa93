# shift
This Stet package tells you how far a treatment shifted a crop's yield. It finds the median of every difference between a treated reading and an untreated one (the Hodges-Lehmann shift), with a confidence interval, or the difference at any other rank. A million plants in each group make a trillion differences, so it counts them without ever listing them.

Add it to your project with `stet add PATH/TO/THIS/FOLDER field/shift`. The example below then runs as your src/main.stet, with `stet run src/main.stet`.

## Two groups
```stet
import field/shift

fn main() {
  treated = [52, 55, 55, 61]
  untreated = [48, 50, 57]
  differences = shift.Differences(treated, untreated)

  Console.print("{differences.count()}")           // 12
  Console.print("{differences.median()}")          // 4.5
  Console.print("{differences.at_rank(1)}")        // -5
  Console.print("{differences.count_at_most(0)}")  // 3
  Console.print("{differences.interval(1645)}")    // -5 to 13
}
```

| Call | What it does |
|-|-|
| `Differences(treated, untreated)` | It borrows two arrays of Ints, each in ascending order. Make it once for any number of queries. |
| `count()` | It returns how many differences there are. |
| `median()` | It returns a `Median`, which prints as the exact mean of the two middle differences, `lower` and `upper`. `doubled()` is their sum. To ask whether two medians are the same number, [compare `doubled()`](#whether-a-block-moves-the-median). |
| `at_rank(k)` | It returns the kth smallest difference. A rank outside 1 to `count()` fails with `ImpossibleRank`, which has that rank and the count. |
| `count_at_most(value)` | It returns how many differences are at or below the value. |
| `interval(z)` | It returns the median's confidence interval. Read [its limits](#a-confidence-interval) before you report one. |

`Differences` fails with `BadReadings` if a group is `:empty` or `:unsorted`, and names the treated group if both are bad. `:unsorted` also gives the index, from 0, of the first reading that's less than the one before it.

A reading can be any Int. Differences, counts and ranks are i128s, and `Int.of(x)` narrows one, or returns none if it doesn't fit.

To try it on a made-up harvest of two million plants, run the demo in this folder:

    stet build demo/main.stet -o tmp/demo && tmp/demo

## A trial in blocks
Soil varies, so a plant is fairly compared only with plants of its own block. A `FieldTrial` gathers each block's own differences into one collection. Each pair counts once, so a larger block weighs more.

```stet
import field/shift

fn main() {
  blocks = [
    shift.FieldBlock { treated: [12, 13, 15], untreated: [10] },
    shift.FieldBlock { treated: [34], untreated: [30, 31, 33] },
    shift.FieldBlock { treated: [1, 2], untreated: [40, 41, 41] },
  ]
  trial = shift.FieldTrial(blocks)

  Console.print("{trial.count()}")            // 12
  Console.print("{trial.median()}")           // -18.5
  Console.print("{trial.at_rank(12)}")        // 5
  Console.print("{trial.count_at_most(0)}")   // 6
  Console.print("{trial.median_without(2)}")  // 3
  Console.print("{trial.interval(1960)}")     // -40 to 5
}
```

A `FieldBlock` borrows one block's readings, with each group in ascending order. A block with an empty group adds no differences, and keeps its number. `FieldTrial(blocks)` borrows an array or a List of any number of blocks, numbered from 0, and has the same queries as `Differences`.

**Each plant has to be in just one block, and that isn't checked.** Blocks that share their untreated plants get too narrow an interval. For eight blocks that shared theirs, a "95%" interval held the true shift in 65% of harvests. Join such blocks into one, with all their treated readings in ascending order and the untreated ones just once. That keeps the median.

`FieldTrial` fails with the first `BadTrial` that applies:
- `:unsorted` names the lowest-numbered bad block, its bad group (treated first) and the index within that group.
- `:no_differences` means that no block has readings in both groups, or that there are no blocks.
- `:too_many_differences` means that there are more than 2^112.

### Whether a block moves the median
`median_without(block)` returns the median of the other blocks, and leaves the trial as it was. It fails with `CannotLeaveOut`, which is `:no_such_block(block)`, or `:no_differences_left(block)` if no other block has any.

**Two medians can print the same and not be `==`,** since that compares both middle differences. Compare their doubled values instead.

```stet
import field/shift

fn main() {
  blocks = [
    shift.FieldBlock { treated: [1, 3], untreated: [0] },
    shift.FieldBlock { treated: [2], untreated: [0] },
  ]
  trial = shift.FieldTrial(blocks)
  whole = trial.median()             // Its middle differences are 2 and 2.
  without = trial.median_without(1)  // Here they're 1 and 3.
  has_moved = whole.doubled() != without.doubled()

  Console.print("{whole} and {without}")  // 2 and 2
  Console.print("{whole == without}")     // false
  Console.print("{has_moved}")            // false
}
```

## A confidence interval
`interval(z)` takes the usual multiplier in thousandths, which is 1645 for 90%, 1960 for 95% and 2576 for 99%. It returns an `Interval`, whose `lower` is the kth smallest difference and whose `upper` is the kth largest. `==` also compares `k`, so compare `lower` and `upper` to ask whether two intervals have the same ends.

`k` is the largest whole number at or below N/2 − (z/1000) × √(S/12), and nothing is rounded before that. N is the count of differences, and S is the sum of t × u × (t + u + 1) over blocks of t treated and u untreated readings. Two groups count as one block. The call fails with `NoInterval`, which is `:z_not_positive(z)` if z is zero or less, or else `:too_few_readings(z)` if `k` would be under 1.

That's the textbook rule for large samples, with no correction for ties or continuity, so **the confidence is approximate for small or heavily tied trials.** It can also be far off, with no warning, since the readings can't show how they were weighed or grown:
- **The weighing step has to be much finer than the interval's width,** or the interval can nearly always miss, and more plants make that worse. A million plants a group with a true shift of 50.4 g, weighed in whole grams, give "50 to 50". If you can't weigh more finely, move each end out by one step, here to 49 and 51. That contains the interval that the unrounded readings would give, and half a step isn't enough. Count the step in the readings' unit, so it's 1000 for whole grams that are written as milligrams.
- **Both groups have to be spread alike,** in each block. The interval is too narrow when the smaller group is the more spread, and a little too narrow when their sizes are equal. With 50 treated plants that were three times as spread as 1,000 untreated ones, a "95%" interval held the true shift in 84% of harvests. So compare the spreads first. If they differ, grow at least twice as many plants in the more spread group as in the other, or don't report the confidence.
- If your blocks share plants, [join them](#a-trial-in-blocks) first.

## What's proved
The compiler proves these for two groups and for a trial in blocks, with any readings, rank and z.
- **Every answer is what listing the differences and sorting them would give.** That covers counts, ranks, both middle differences of a median, with or without a block, and an interval's ends. No answer compares plants of two blocks. listing.stet defines the list, and shares no code with what finds the answers.
- **An interval's `k` is exactly the formula's,** with both of its sides squared, since claims have no square roots.
- **A median prints as exactly half of `doubled()`,** and an interval prints as its two ends.
- **A call is refused exactly when this page says it is,** and the refusal has the reason and the details that are given above.
- **Every call ends, none panics, and no count or difference overflows.**
- **The interval holds the median, and a larger z never narrows it.** If a z is answered, then so is every smaller one above zero.
- **Rounding the readings to a step moves neither end of an interval by more than that step,** and doesn't change its `k` or whether it's answered.
- **For two groups, the search takes nothing from the heap,** apart from what sharing it among the cores takes. The summary that `Differences` keeps of the readings holds at most 128 KB of numbers.

The proofs assume that Stet's compiler and standard library are right, that a parallel loop gives a plain loop's result, and that memory doesn't run out.

## What's only tested
- **With a million readings in each group, a query or the check of the readings takes about a second or less.** That's for a built program on four cores, with up to about a million blocks. One core may take two or three seconds, and a development build is far slower. A reading that blocks share counts once for each block that has it. Empty blocks take time too, so drop them unless you need to keep the blocks' numbers. bench/README.md has the measured times.
- **The calls need almost no memory beyond the readings.** At that size, a built program's peak grows by under 900 KB once its threads have started, and starting them takes 1 to 2 MB. A trial in blocks takes nothing from the heap apart from what its threads do, however many blocks it has. Since the calls may use the heap and start threads, a caller can't claim that it never allocates.
- **The built program's vectors and threads give the right answers,** even with several queries running at once.
- **Squaring the formula for `k` keeps its meaning.** A test compares it with an exact square root, up to the largest sizes and z.
- Tests also cover the wording of each refusal, what `==` compares, and what joining blocks does.
- **A program that imports the package can prove `claim never panics` and `claim terminates` of its own calls,** and is told of no unproved guard or loop. Proving those takes a few minutes. `must not panic` doesn't pass over those calls yet, so write `must only panic explicitly`, though no test tries either line. A release may then refuse your own arithmetic on the answers, such as `interval.upper - interval.lower`, as an unproved overflow, so use `checked_sub` there.

How often an interval really holds the true shift is neither proved nor tested. The figures above, and the advice about unlike spreads, come from made-up harvests on bell curves that were run by hand.

If you're going to change the package, start with DESIGN.md.
