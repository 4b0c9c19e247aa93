import sim
import ./test/support/checks
import ./test/support/model
import ./test/support/spreads { Spread }

test "there is a difference for each pair of readings" {
  expect Differences([1, 1, 5], [2, 3]).count() == 6
}

test "an empty group is refused" {
  expect Differences([], [1]) fails :empty(:treated)
  expect Differences([1], []) fails :empty(:untreated)
}

test "if both groups are bad, the refusal names the treated one" {
  expect Differences([], []) fails :empty(:treated)
  expect Differences([], [2, 1]) fails :empty(:treated)
}

test "unsorted readings are refused, at the first that is out of order" {
  expect Differences([2, 1, 0], [1]) fails :unsorted(:treated, 1)
  expect Differences([1], [1, 1, 3, 2]) fails :unsorted(:untreated, 3)
  expect Differences([Int.max_value(), Int.min_value()], [0]) fails :unsorted(:treated, 1)
}

expect BadReadings.empty(:treated).text() == "there are no treated readings"

expect BadReadings.unsorted(:untreated, 3).text()
  == "the untreated readings are out of order at index 3"

test "a count matches the listed differences" (
  a: Int,
  more_a: List<Int>,
  b: Int,
  more_b: List<Int>,
  value: i128,
) {
  treated = (more_a + [a]).sorted()
  untreated = (more_b + [b]).sorted()
  listed = model.sorted_differences(treated, untreated)
  differences = Differences(treated, untreated)
  for limit in [value, i128(a) - b, i128(a) - b - 1, i128.min_value(), i128.max_value()] {
    expect differences.count_at_most(limit) == listed.count(difference => difference <= limit)
  }
}

test "every count in every small table is right" {
  groups = model.small_groups(-1, 0, 2)
  treated = groups[each(0..34)]
  for untreated in groups {
    listed = model.sorted_differences(treated, untreated)
    differences = Differences(treated, untreated)
    for limit in -4..=4 {
      expect differences.count_at_most(limit) == listed.count(difference => difference <= limit)
    }
  }
}

fn expect_ranks_and_median_match(treated: [Int], untreated: [Int], stride: Int = 1) {
  listed = model.sorted_differences(treated, untreated)
  differences = Differences(treated, untreated)
  for index in 0..listed.size by stride { expect differences.at_rank(index + 1) == listed[index] }

  median = differences.median()
  expect median.lower == listed[(listed.size - 1) / 2]
  expect median.upper == listed[listed.size / 2]
}

test "ranks count from 1, and each tie has its own" {
  differences = Differences([1, 1, 5], [2, 3])
  for index, expected in [-2, -2, -1, -1, 2, 3] {
    expect differences.at_rank(index + 1) == expected
  }
}

test "an impossible rank is refused" {
  rank: i128 = each(i128.min_value(), -1, 0, 7, i128.max_value())
  expect Differences([1, 1, 5], [2, 3]).at_rank(rank) fails ImpossibleRank { count: 6, .. }
}

expect ImpossibleRank { rank: 7, count: 6 }.text()
  == "there is no rank 7, since the ranks run from 1 to 6"

test "differences that don't fit in an Int are exact" {
  ends = [Int.min_value(), Int.max_value()]
  differences = Differences(ends, ends)
  expect differences.at_rank(1) == -18_446_744_073_709_551_615
  expect differences.at_rank(2) == 0
  expect differences.at_rank(4) == 18_446_744_073_709_551_615
}

test "every rank in every small table is right" {
  groups =
    each(model.small_groups(-1, 0, 2), model.small_groups(Int.min_value(), 0, Int.max_value()))
  treated = groups[each(0..34)]
  for untreated in groups { expect_ranks_and_median_match(treated, untreated) }
}

test "ranks match the listed differences, however the readings are spread" {
  treated = spreads.readings(each(spreads.for_small_tables), 30, 1)
  untreated = spreads.readings(each(spreads.for_small_tables), 25, 2)
  expect_ranks_and_median_match(treated, untreated, 53)
}

test "ranks match the listed differences" (a: Int, more_a: List<Int>, b: Int, more_b: List<Int>) {
  treated = (more_a + [a]).sorted()
  untreated = (more_b + [b]).sorted()
  expect_ranks_and_median_match(treated, untreated, 1 + treated.size * untreated.size / 8)
}

test "swapping the groups negates the median" (spread: Spread, seed: Int) {
  first = spreads.readings(spread, 12, seed)
  second = spreads.readings(:even, 9, seed)
  expect Differences(first, second).median().doubled()
    == -Differences(second, first).median().doubled()
}

test "ranks match the listed differences when the readings are tallied" {
  treated = spreads.readings(each(Spread.sevens, Spread.five_values), 330, 1)
  expect Differences(treated, [-1, 3]).summary is :tallies(_)
  expect_ranks_and_median_match(treated, [-1, 3], 13)
  expect_ranks_and_median_match([-1, 3], treated, 13)
}

test "a median is exact when it falls between two tallied values" {
  treated = List.filled(200, 0) + List.filled(200, 5)
  expect Differences(treated, [1]).summary is :tallies(_)
  expect Differences(treated, [1]).median() == Median { lower: -1, upper: 4 }
}

test "a summary is small beside the readings" {
  ties = each(1, 40)  // They are sketched, or tallied.
  readings = List.filled_by(40_000, index => index / ties)
  bytes = sim.bytes_allocated(() => { _ = Differences(readings, readings) })
  expect 0 < bytes < 40_000
}

// Tests run a parallel loop on one thread, so this leaves out what starting the others takes.
test "a query allocates nothing, even on a staircase that is cut into pieces" {
  treated = List.filled_by(17_000, index => 3 * index)
  untreated = List.filled_by(17_000, index => index / 2)
  differences = Differences(treated, untreated)
  expect sim.bytes_allocated(() => {
    _ = differences.median()
    _ = differences.at_rank(1000)
    _ = differences.count_at_most(0)
    _ = differences.interval(1960)
  }) == 0
}

test "a search whose pieces are walked in turn finds the same differences" {
  readings = List.filled_by(17_000, index => index * index)
  differences = Differences(readings, readings)
  expect differences.median_in_turn() == differences.median()
  for rank in [1, 2] {
    expect differences.select<in_turn>(rank).value == differences.at_rank(rank)
  }
}

// test/memory.stet measures the same in the built program, with its threads.
test "a million readings take a small summary, and their queries allocate nothing" {
  set_time_limit(120s)

  // They have the largest tallies that there can be, a sketch, or no summary.
  (ties, gap, max_bytes) = each((61, 1, 400_000), (1, 3, 40_000), (1, 1 << 43, 0))
  readings = List.filled_by(16_384 * 61, index => index / ties * gap)
  expect sim.bytes_allocated(() => { _ = Differences(readings, readings) }) <= max_bytes

  differences = Differences(readings, readings)
  expect (differences.summary is :tallies(_)) == (ties > 1)
  expect sim.bytes_allocated(() => {
    _ = differences.median()
    _ = differences.at_rank(differences.count() / 100)
    _ = differences.count_at_most(0)
    _ = differences.interval(1960)
  }) == 0
}

// A sketch can't span the whole range of an Int.
fn narrower(readings: [Int]) -> List<Int> { readings.map(reading => reading % (1 << 55)).sorted() }

// These groups are large enough for a sketch, which most of the spreads mislead.
test "ranks of large groups match a plain count, however the readings are spread" {
  treated = narrower(spreads.readings(each(spreads.for_small_tables), 2200, 1))
  untreated = narrower(spreads.readings(each(Spread.even, Spread.every_scale), 2000, 2))
  differences = Differences(treated, untreated)
  count = differences.count()
  for rank in [2, count / 100, count / 2, count - 1] {
    expect checks.has_rank(checks.as_one_block(treated, untreated), rank, differences.at_rank(rank))
  }
}

test "large unsorted groups are refused, at the first reading that is out of order" {
  ties = each(1, 100)  // They would be sketched, or tallied.
  sorted = List.filled_by(5000, index => index / ties)
  var unsorted = copy sorted
  unsorted[3000] = 0
  unsorted[4000] = 0
  expect Differences(sorted, unsorted) fails :unsorted(:untreated, 3000)
  expect Differences(unsorted, unsorted) fails :unsorted(:treated, 3000)
  expect Differences(unsorted, []) fails :unsorted(:treated, 3000)
  expect Differences(sorted, []) fails :empty(:untreated)
}
