import ./rectangle { Rectangle }
import ./test/support/spreads
import ./test/support/walks

fn expect_splits_match(rows: [Int], columns: [Int], pivots: Int) {
  walks.expect_match(rows, columns, pivots, pivot => {
    var found = Split.empty()
    rectangle = Rectangle(rows, columns, pivot)
    if rectangle.staircase(edit found) is some(stairs) { walk(stairs, edit found, lane_steps: 2) }
    found
  })
}

test "a walk in several rounds matches the listed differences, however the readings are spread" {
  rows = spreads.readings(each(spreads.for_small_tables), 60, 1)
  columns = spreads.readings(each(spreads.for_small_tables), 70, 2)
  expect_splits_match(rows, columns, 54)
}

test "a walk in several rounds matches the listed differences in a table of any shape" {
  rows = spreads.readings(:even, each(1, 2, 15, 70), 3)
  columns = spreads.readings(:even, each(1, 2, 15, 70), 4)
  expect_splits_match(rows, columns, 100)
}
