import ./rectangle { Rectangle }
import ./test/support/model
import ./test/support/spreads
import ./test/support/walks

fn expect_splits_match(rows: [Int], columns: [Int]) {
  walks.expect_match(rows, columns, 30, pivot => {
    var found = Split.empty()
    rectangle = Rectangle(rows, columns, pivot)
    if rectangle.staircase(edit found) is some(stairs) { walk(stairs, edit found) }
    found
  })
}

test "leaps match the listed differences, however the readings are spread" {
  few = spreads.readings(each(spreads.for_small_tables), 37, 1)
  many = spreads.readings(each(spreads.for_small_tables), 70, 2)
  expect_splits_match(few, many)
  expect_splits_match(many, few)
}

test "leaps match the listed differences in every small table" {
  groups = model.small_groups(-1, 0, 2)
  rows = groups[each(0..34)]
  for columns in groups { expect_splits_match(rows, columns) }
}
