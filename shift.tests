test "there is a difference for each pair of readings" {
  expect Differences([1, 1, 5], [2, 3]).count() == 6
}

test "an empty group is refused" {
  expect Differences([], [1]) fails :empty(:treated)
  expect Differences([1], []) fails :empty(:untreated)
}

test "unsorted readings are refused, at the first that is out of order" {
  expect Differences([2, 1, 0], [1]) fails :unsorted(:treated, 1)
  expect Differences([1], [1, 1, 3, 2]) fails :unsorted(:untreated, 3)
  expect Differences([Int.max_value(), Int.min_value()], [0]) fails :unsorted(:treated, 1)
}

expect BadReadings.empty(:treated).text() == "there are no treated readings"

expect BadReadings.unsorted(:untreated, 3).text()
  == "the untreated readings are out of order at index 3"
