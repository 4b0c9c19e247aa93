import random
import ./test/support/model
import ./test/support/plots { block_a, block_b, block_c, block_of, with_lost_plots }
import ./test/support/spreads

fn expect_interval(interval: Interval, k: i128, printed: Str) {
  expect interval.k == k
  expect "{interval}" == printed
}

test "an interval's ends are k in from each end" {
  differences = Differences([52, 55, 55, 61], [48, 50, 57])
  expect differences.interval(1000) == Interval { lower: -2, upper: 7, k: 3 }
  expect_interval(differences.interval(1000), 3, "-2 to 7")
  expect_interval(differences.interval(1), 5, "4 to 5")
  for z in [1645, 1767] { expect_interval(differences.interval(z), 1, "-5 to 13") }
}

test "a refusal has the z that was given, and doesn't affect a later query" {
  differences = Differences([52, 55, 55, 61], [48, 50, 57])
  for z in [1768, 1960, Int.max_value()] {
    expect differences.interval(z) fails :too_few_readings(named) and named == z
  }

  for z in [0, -1960, Int.min_value()] {
    expect differences.interval(z) fails :z_not_positive(named) and named == z
  }

  expect "{differences.median()}" == "4.5"
}

expect NoInterval.z_not_positive(-1960).text() == "z is -1960, but it has to be more than zero"

expect NoInterval.too_few_readings(2576).text()
  == "there are too few readings for an interval with z = 2576 thousandths"

test "a formula that comes to exactly 3 gives a k of 3" {
  differences = Differences([10, 20], [1, 2, 3, 4, 5, 6])
  expect_interval(differences.interval(1000), 3, "6 to 17")
  expect_interval(differences.interval(1001), 2, "5 to 18")
}

test "ties don't change k" {
  expect_interval(Differences([7, 7, 7, 7, 7], [4, 4, 4, 4, 4]).interval(1960), 3, "3 to 3")
}

test "one difference is too few for any interval, but a bad z is refused as that" {
  expect Differences([5], [3]).interval(1) fails :too_few_readings(1)
  expect Differences([5], [3]).interval(0) fails :z_not_positive(0)
}

test "an interval's ends are exact when they don't fit in an Int" {
  ends = [Int.min_value(), Int.max_value()]
  expect_interval(
    Differences(ends, ends).interval(1),
    1,
    "-18446744073709551615 to 18446744073709551615",
  )
}

// `listed` is the sorted differences, and `sizes` has each block's two sizes.
fn expect_intervals_match(
  listed: [i128],
  sizes: [(Int, Int)],
  median: Median,
  interval_for: fn(Int) -> Interval fails NoInterval,
) {
  var lower = median.lower, upper = median.upper
  for z in [1, 500, 1000, 1645, 1960, 2576, 10_000] {
    k = model.interval_k(sizes, z) else {
      expect interval_for(z) fails :too_few_readings(named) and named == z
      continue
    }

    interval = interval_for(z)
    expect interval
      == Interval { lower: listed[Int(k) - 1], upper: listed[listed.size - Int(k)], k }

    // It holds the median, and the interval of each smaller z.
    expect interval.lower <= lower and upper <= interval.upper
    lower = interval.lower
    upper = interval.upper
  }
}

fn expect_groups_match(treated: [Int], untreated: [Int]) {
  differences = Differences(treated, untreated)
  expect_intervals_match(
    model.sorted_differences(treated, untreated),
    [(treated.size, untreated.size)],
    differences.median(),
    z => differences.interval(z),
  )
}

test "intervals match the listed differences" (
  a: Int,
  more_a: List<Int>,
  b: Int,
  more_b: List<Int>,
) {
  expect_groups_match((more_a + [a]).sorted(), (more_b + [b]).sorted())
}

test "intervals match the listed differences, however the readings are spread" {
  (rows, columns) = each((30, 25), (330, 2))  // The second is tallied, if it has few values.
  treated = spreads.readings(each(spreads.for_small_tables), rows, 1)
  untreated = spreads.readings(each(spreads.for_small_tables), columns, 2)
  expect_groups_match(treated, untreated)
}

test "one block has the intervals and refusals of its two groups" {
  trial = FieldTrial([block_of([52, 55, 55, 61], [48, 50, 57])])
  expect_interval(trial.interval(1000), 3, "-2 to 7")
  expect_interval(trial.interval(1), 5, "4 to 5")
  for z in [1645, 1767] { expect_interval(trial.interval(z), 1, "-5 to 13") }
  for z in [1768, 1960] {
    expect trial.interval(z) fails :too_few_readings(named) and named == z
  }

  for z in [0, -1960] {
    expect trial.interval(z) fails :z_not_positive(named) and named == z
  }

  expect "{trial.median()}" == "4.5"
}

test "a treatment that does harm has a negative shift, as two groups or as one block" {
  (treated, untreated) = ([48, 50, 57], [52, 55, 55, 61])
  differences = Differences(treated, untreated)
  trial = FieldTrial([block_of(treated, untreated)])
  expect "{differences.median()}" == "-4.5" and "{trial.median()}" == "-4.5"
  for (z, k, printed) in [(1000, 3, "-7 to 2"), (1645, 1, "-13 to 5")] {
    expect_interval(differences.interval(z), k, printed)
    expect_interval(trial.interval(z), k, printed)
  }
}

test "a trial's interval can run from the smallest difference that there can be to the largest" {
  (lowest, highest) = ([Int.min_value()], [Int.max_value()])
  (up, down) = (block_of(highest, lowest), block_of(lowest, highest))
  expect FieldTrial([up, down]).interval(1) fails :too_few_readings(1)

  trial = FieldTrial([up, down, up, down])
  most: i128 = 18_446_744_073_709_551_615
  expect trial.interval(1) == Interval { lower: -most, upper: most, k: 1 }
  expect trial.median_without(0) == Median { lower: -most, upper: -most }
  expect trial.median_without(3) == Median { lower: most, upper: most }
}

test "sixteen pairs, whose formula comes to exactly 4, have a k of 4" {
  readings = List.filled_by(16, b => ([1000 * b + b * b], [1000 * b]))
  trial = FieldTrial(readings.map(((treated, untreated)) => block_of(treated, untreated)))
  expect "{trial.median()}" == "56.5"
  expect "{trial.median_without(0)}" == "64" and "{trial.median_without(15)}" == "49"
  expect_interval(trial.interval(2000), 4, "9 to 144")
  expect_interval(trial.interval(2001), 3, "4 to 169")
}

test "a trial's weight is the sum of its blocks' own" {
  trial = FieldTrial([block_a(), block_b(), block_c()])
  expect_interval(trial.interval(1645), 2, "-40 to 4")
  expect_interval(trial.interval(1960), 1, "-40 to 5")
  expect trial.interval(2576) fails :too_few_readings(2576)
}

test "lost plots don't change an interval" {
  expect_interval(FieldTrial(with_lost_plots()).interval(500), 2, "2 to 4")
  expect_interval(FieldTrial([block_a(), block_b()]).interval(500), 2, "2 to 4")
}

test "eight blocks give a narrower interval than one of them" {
  readings = List.filled_by(8000, index => index)
  blocks = List.filled_by(8, b => {
    block_of(readings[1000 * b + 50..1000 * b + 60], readings[1000 * b..1000 * b + 10])
  })

  expect_interval(FieldTrial(blocks).interval(1960), 326, "49 to 51")
  expect_interval(FieldTrial(blocks[..1]).interval(1960), 24, "47 to 53")
  expect_interval(FieldTrial(blocks[..1]).interval(2576), 15, "45 to 55")
}

fn expect_blocks_match(readings: [(List<Int>, List<Int>)]) {
  trial = FieldTrial(readings.map(((treated, untreated)) => block_of(treated, untreated)))
  expect_intervals_match(
    model.sorted_block_differences(readings),
    readings.map(((treated, untreated)) => (treated.size, untreated.size)),
    trial.median(),
    z => trial.interval(z),
  )
}

// The last block makes sure that there's a difference.
test "a trial's intervals match each block's listed differences" (
  readings: List<(List<Int>, List<Int>)>,
  a: Int,
  b: Int,
) {
  var sorted = readings.map(((first, second)) => (first.sorted(), second.sorted()))
  sorted.push(([a], [b]))
  expect_blocks_match(sorted)
}

test "a trial's intervals match the listed differences, however the readings are spread" {
  (first, second) = (each(spreads.for_small_tables), each(spreads.for_small_tables))
  expect_blocks_match([(3, 4), (0, 2), (20, 25), (1, 260), (1, 1)].map(((rows, columns)) => {
    (spreads.readings(first, rows, columns), spreads.readings(second, columns, 100 + rows))
  }))
}

test "a coarse step can miss the whole interval, until each end is moved out by that step" {
  (treated, untreated) = ([2501, 2502, 2503, 2504, 2504], [1996, 1997, 1998, 1999, 2000])
  exact = Differences(treated, untreated).interval(1960)
  expect_interval(exact, 3, "502 to 507")

  expect model.rounded(treated, 10, true) == [2500; 5]
  expect model.rounded(untreated, 10, true) == [2000; 5]
  coarse = Differences([2500; 5], [2000; 5]).interval(1960)
  expect_interval(coarse, 3, "500 to 500")
  expect coarse.upper < exact.lower

  (lower, upper) = (coarse.lower - 10, coarse.upper + 10)
  expect (lower, upper) == (490, 510)
  expect lower <= exact.lower and exact.upper <= upper
}

test "half a step isn't enough on either side" {
  (a, b, printed) = each((2504, 1996, "508 to 508"), (2496, 2004, "492 to 492"))
  expect_interval(Differences([a; 5], [b; 5]).interval(1960), 3, printed)

  (treated, untreated) = (model.rounded([a; 5], 10, true), model.rounded([b; 5], 10, true))
  expect_interval(Differences(treated, untreated).interval(1960), 3, "500 to 500")
}

fn expect_within_a_step(exact: Interval, coarse: Interval, step: Int) {
  expect coarse.k == exact.k
  expect (coarse.lower - exact.lower).abs() <= step
  expect (coarse.upper - exact.upper).abs() <= step
}

test "rounding the readings moves neither end by more than the step" (seed: Int, up: Bool) {
  var rng = random.new(seed)
  step = 1 + rng.below(1 << rng.below(12))
  exact = List.filled_by(6, _ => spreads.readings(:even, rng.between(5, 20), rng.below(1 << 32)))
  coarse = exact.map(group => model.rounded(group, step, up))

  for z in [1, 1000, 1960, 2576] {
    expect_within_a_step(
      FieldTrial(paired(exact)).interval(z),
      FieldTrial(paired(coarse)).interval(z),
      step,
    )
  }

  for z in [1, 1000, 1960] {
    expect_within_a_step(
      Differences(exact[0], exact[1]).interval(z),
      Differences(coarse[0], coarse[1]).interval(z),
      step,
    )
  }
}

// Each two groups make a block.
fn paired(groups: [List<Int>]) -> List<FieldBlock> {
  List.filled_by(groups.size / 2, number => block_of(groups[2 * number], groups[2 * number + 1]))
}

test "blocks that share their untreated plants are accepted, borrowed or copied" {
  untreated: List<Int> = [48, 50, 57]
  copied: List<Int> = [48, 50, 57]
  for second in [untreated[..], copied[..]] {
    trial = FieldTrial([block_of([52, 55], untreated), block_of([55, 61], second)])
    expect "{trial.median()}" == "4.5"
    expect_interval(trial.interval(1500), 2, "-2 to 11")
    expect_interval(trial.interval(1960), 1, "-5 to 13")
  }
}

test "joining those blocks keeps the median, and widens the interval" {
  (treated, untreated) = ([52, 55, 55, 61], [48, 50, 57])
  trial = FieldTrial([block_of(treated, untreated)])
  differences = Differences(treated, untreated)
  expect "{trial.median()}" == "4.5" and "{differences.median()}" == "4.5"
  expect_interval(trial.interval(1500), 1, "-5 to 13")
  expect_interval(differences.interval(1500), 1, "-5 to 13")
  expect trial.interval(1960) fails :too_few_readings(1960)
  expect differences.interval(1960) fails :too_few_readings(1960)
}

test "intervals with the same ends aren't equal if their k differs" {
  differences = Differences([7, 7, 7, 7, 7], [4, 4, 4, 4, 4])
  (surer, looser) = (differences.interval(1960), differences.interval(1000))
  expect_interval(surer, 3, "3 to 3")
  expect_interval(looser, 7, "3 to 3")
  expect surer != looser
  expect (surer.lower, surer.upper) == (looser.lower, looser.upper)
}
