test "the median of an odd count is the middle difference" {
  expect Differences([1, 5, 100], [2]).median() == Median { lower: 3, upper: 3 }
}

test "the median of an even count is halfway between the middle two" {
  median = Differences([1, 5, 8, 100], [2]).median()
  expect median == Median { lower: 3, upper: 6 }
  expect median.doubled() == 9
}

test "a median prints exactly" {
  expect "{Differences([0], [0]).median()}" == "0"
  expect "{Differences([0, 1], [0]).median()}" == "0.5"
  expect "{Differences([0], [0, 1]).median()}" == "-0.5"
  expect "{Differences([0], [2, 4]).median()}" == "-3"
  expect "{Differences([-1, 1], [0]).median()}" == "0"

  lowest = [Int.min_value(), Int.min_value() + 1]
  expect "{Differences(lowest, [Int.max_value()]).median()}" == "-18446744073709551614.5"
}
