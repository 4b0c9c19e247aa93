import ./model

test "there is a difference for each pair of readings" {
  expect Differences([1, 1, 5], [2, 3]).count() == 6
}

test "an empty group is refused" {
  expect Differences([], [1]) fails :empty(:treated)
  expect Differences([1], []) fails :empty(:untreated)
}

test "unsorted readings are refused, at the first that is out of order" {
  expect Differences([2, 1, 0], [1]) fails :unsorted(:treated, 1)
  expect Differences([1], [1, 1, 3, 2]) fails :unsorted(:untreated, 3)
  expect Differences([Int.max_value(), Int.min_value()], [0]) fails :unsorted(:treated, 1)
}

expect BadReadings.empty(:treated).text() == "there are no treated readings"

expect BadReadings.unsorted(:untreated, 3).text()
  == "the untreated readings are out of order at index 3"

test "a count matches the listed differences" (
  a: Int,
  more_a: List<Int>,
  b: Int,
  more_b: List<Int>,
  value: i128,
) {
  treated = (more_a + [a]).sorted()
  untreated = (more_b + [b]).sorted()
  listed = model.sorted_differences(treated, untreated)
  differences = Differences(treated, untreated)
  for limit in [value, i128(a) - b, i128(a) - b - 1, i128.min_value(), i128.max_value()] {
    expect differences.count_at_most(limit) == listed.count(difference => difference <= limit)
  }
}

test "every count in every small table is right" {
  groups = model.small_groups(-1, 0, 2)
  treated = groups[each(0..34)]
  for untreated in groups {
    listed = model.sorted_differences(treated, untreated)
    differences = Differences(treated, untreated)
    for limit in -4..=4 {
      expect differences.count_at_most(limit) == listed.count(difference => difference <= limit)
    }
  }
}
