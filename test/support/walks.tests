// Compares a way of walking with the listed differences.

import ../../split { Split }
import ./model

// Walks one table at about this many pivots.
pub fn expect_match(rows: [Int], columns: [Int], pivots: Int, walk: fn(i128) -> Split) {
  expect_match_of_list(model.sorted_differences(rows, columns), pivots, walk)
}

// The count and the nearest values have to be exact. The ties may be too few, but never too many.
pub fn expect_match_of_list(listed: [i128], pivots: Int, walk: fn(i128) -> Split) {
  model.for_pivots(listed, 1 + listed.size / pivots, pivot => {
    found = walk(pivot)
    count = count_at_most(listed, pivot)
    expect found.count == count
    if count > 0 {
      expect found.below == listed[count - 1]
      expect 1 <= found.ties_below <= count - count_at_most(listed, found.below - 1)
    } else {
      expect found.ties_below == 0
    }

    if count < listed.size {
      expect found.above == listed[count]
      expect 1 <= found.ties_above <= count_at_most(listed, found.above) - count
    } else {
      expect found.ties_above == 0
    }
  })
}

fn count_at_most(listed: [i128], value: i128) -> Int {
  listed.partition_point(difference => difference <= value)
}
