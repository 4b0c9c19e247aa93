import ./model

// Tries the first and the last trial in the gaps between neighboring differences.
fn expect_splits_match(rows: [Int], columns: [Int], stride: Int) {
  listed = model.sorted_differences(rows, columns)
  for index in 0..listed.size by stride {
    below = listed[index]
    count = listed.partition_point(difference => difference <= below)
    above = listed.get(count) else return
    expected = Split { count, below, above, ties_below: 1, ties_above: 1 }
    expect split(rows, columns, below) == expected
    expect split(rows, columns, above - 1) == expected
    expect split(rows, columns, below, lane_steps: 2) == expected
  }
}

expect split([10, 20, 30], [1, 5], 16)
  == Split { count: 3, below: 15, above: 19, ties_below: 1, ties_above: 1 }

test "a split matches the listed differences, however the readings are spread" {
  rows = model.readings(each(model.Spread.all), 40, 1)
  columns = model.readings(each(model.Spread.all), 50, 2)
  expect_splits_match(rows, columns, 37)
}

test "a split matches the listed differences in a table of any shape" {
  rows = model.readings(:even, each(1, 2, 15, 70), 3)
  columns = model.readings(:even, each(1, 2, 15, 70), 4)
  expect_splits_match(rows, columns, 1 + rows.size * columns.size / 100)
}
