import ./test/support/model
import ./test/support/spreads
import ./test/support/walks

fn expect_splits_match(rows: [Int], columns: [Int]) {
  walks.expect_match(rows, columns, 30, pivot => {
    var found = Split.empty()
    walk(Rectangle(rows, columns, pivot), edit found)
    found
  })
}

test "a short walk matches the listed differences, however the readings are spread" {
  rows = spreads.readings(each(spreads.for_small_tables), 12, 1)
  columns = spreads.readings(each(spreads.for_small_tables), 15, 2)
  expect_splits_match(rows, columns)
}

test "a short walk matches the listed differences in every small table" {
  groups = model.small_groups(-1, 0, 2)
  rows = groups[each(0..34)]
  for columns in groups { expect_splits_match(rows, columns) }
}
