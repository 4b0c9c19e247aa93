import ./model

fn expect_interval(interval: Interval, k: i128, printed: Str) {
  expect interval.k == k
  expect "{interval}" == printed
}

test "an interval's ends are k in from each end" {
  differences = Differences([52, 55, 55, 61], [48, 50, 57])
  expect differences.interval(1000) == Interval { lower: -2, upper: 7, k: 3 }
  expect_interval(differences.interval(1000), 3, "-2 to 7")
  expect_interval(differences.interval(1), 5, "4 to 5")
  for z in [1645, 1767] { expect_interval(differences.interval(z), 1, "-5 to 13") }
}

test "a refusal has the z that was given, and doesn't affect a later query" {
  differences = Differences([52, 55, 55, 61], [48, 50, 57])
  for z in [1768, 1960, Int.max_value()] {
    expect differences.interval(z) fails :too_few_readings(named) and named == z
  }

  for z in [0, -1960, Int.min_value()] {
    expect differences.interval(z) fails :z_not_positive(named) and named == z
  }

  expect "{differences.median()}" == "4.5"
}

expect NoInterval.z_not_positive(-1960).text() == "z is -1960, but it has to be more than zero"

expect NoInterval.too_few_readings(2576).text()
  == "there are too few readings for an interval with z = 2576 thousandths"

test "a formula that comes to exactly 3 gives a k of 3" {
  differences = Differences([10, 20], [1, 2, 3, 4, 5, 6])
  expect_interval(differences.interval(1000), 3, "6 to 17")
  expect_interval(differences.interval(1001), 2, "5 to 18")
}

test "ties don't change k" {
  expect_interval(Differences([7, 7, 7, 7, 7], [4, 4, 4, 4, 4]).interval(1960), 3, "3 to 3")
}

test "one difference is too few for any interval, but a bad z is refused as that" {
  expect Differences([5], [3]).interval(1) fails :too_few_readings(1)
  expect Differences([5], [3]).interval(0) fails :z_not_positive(0)
}

test "an interval's ends are exact when they don't fit in an Int" {
  ends = [Int.min_value(), Int.max_value()]
  expect_interval(
    Differences(ends, ends).interval(1),
    1,
    "-18446744073709551615 to 18446744073709551615",
  )
}

// `listed` is the sorted differences, and `sizes` has each block's two sizes.
fn expect_intervals_match(
  listed: [i128],
  sizes: [(Int, Int)],
  median: Median,
  interval_for: fn(Int) -> Interval fails NoInterval,
) {
  var lower = median.lower, upper = median.upper
  for z in [1, 500, 1000, 1645, 1960, 2576, 10_000] {
    k = model.interval_k(sizes, z) else {
      expect interval_for(z) fails :too_few_readings(named) and named == z
      continue
    }

    interval = interval_for(z)
    expect interval
      == Interval { lower: listed[Int(k) - 1], upper: listed[listed.size - Int(k)], k }

    // It holds the median, and the interval of each smaller z.
    expect interval.lower <= lower and upper <= interval.upper
    lower = interval.lower
    upper = interval.upper
  }
}

fn expect_groups_match(treated: [Int], untreated: [Int]) {
  differences = Differences(treated, untreated)
  expect_intervals_match(
    model.sorted_differences(treated, untreated),
    [(treated.size, untreated.size)],
    differences.median(),
    z => differences.interval(z),
  )
}

test "intervals match the listed differences" (
  a: Int,
  more_a: List<Int>,
  b: Int,
  more_b: List<Int>,
) {
  expect_groups_match((more_a + [a]).sorted(), (more_b + [b]).sorted())
}

test "intervals match the listed differences, however the readings are spread" {
  (rows, columns) = each((30, 25), (330, 2))  // The second is tallied, if it has few values.
  treated = model.readings(each(model.Spread.all), rows, 1)
  untreated = model.readings(each(model.Spread.all), columns, 2)
  expect_groups_match(treated, untreated)
}
