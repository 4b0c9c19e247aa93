import ./test/support/spreads
import ./test/support/walks

fn expect_splits_match(rows: [Int], columns: [Int], pivots: Int) {
  walks.expect_match(rows, columns, pivots, pivot => split<on_all_cores>(rows, columns, pivot))
  walks.expect_match(
    rows,
    columns,
    pivots,
    pivot => split<on_all_cores>(rows, columns, pivot, min_shared_length: 0),
  )
  walks.expect_match(
    rows,
    columns,
    pivots,
    pivot => split<in_turn>(rows, columns, pivot, min_shared_length: 0),
  )
}

expect split<on_all_cores>([10, 20, 30], [1, 5], 16) is Split { count: 3, below: 15, above: 19, .. }

test "a split matches the listed differences, however the readings are spread" {
  rows = spreads.readings(each(spreads.for_small_tables), 40, 1)
  columns = spreads.readings(each(spreads.for_small_tables), 50, 2)
  expect_splits_match(rows, columns, 54)
}

test "a split matches the listed differences in a table of any shape" {
  rows = spreads.readings(:even, each(1, 2, 15, 70), 3)
  columns = spreads.readings(:even, each(1, 2, 15, 70), 4)
  expect_splits_match(rows, columns, 100)
}

test "a split matches the listed differences when tiles have to make a detour" {
  stretches = [0, 1 << 20, 1 << 40].flat_map(start => List.filled_by(400, index => start + index))
  sparse_rows = [0, 1 << 40].flat_map(start => List.filled_by(60, index => start + 6 * index))
  expect_splits_match(sparse_rows, stretches, 10)
  expect_splits_match(stretches, sparse_rows, 10)
}
