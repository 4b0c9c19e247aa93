import ./test/support/model
import ./test/support/spreads

fn expect_counts_match(rows: [Int], columns: [Int], stride: Int = 1) {
  listed = model.sorted_differences(rows, columns)
  tallies = of_sorted(rows, columns) else panic("the readings are sorted")
  for offset in 0..=Int(listed[listed.size - 1] - listed[0]) by stride {
    pivot = listed[0] + offset
    expect tallies.split(pivot).count == listed.partition_point(difference => difference <= pivot)
  }
}

test "every count in every small table is right" {
  groups = model.small_groups(-1, 0, 2)
  rows = groups[each(0..34)]
  for columns in groups { expect_counts_match(rows, columns) }
}

test "counts are right when the values take several parts, and most don't occur" {
  expect_counts_match(spreads.readings(:even, 30, 1), spreads.readings(:even, 20, 2), 37)
}

test "counts are right at the ends of an Int's range" {
  lowest = [Int.min_value(), Int.min_value() + 2]
  highest = [Int.max_value() - 3, Int.max_value(), Int.max_value()]
  expect_counts_match(lowest, highest)
  expect_counts_match(highest, lowest)
}

test "a pivot that is far beyond the differences has none or all of them" {
  tallies = of_sorted([1, 1, 2], [0, 3]) else panic("the readings are sorted")
  expect tallies.split(-far).count == 0 and tallies.split(far - 1).count == 6
}

test "only readings with many ties are tallied" {
  tied = spreads.readings(:five_values, 200, 1)
  expect are_worthwhile(tied, tied)
  expect not are_worthwhile(tied, spreads.readings(:even, 200, 2))
  expect not are_worthwhile(tied, spreads.readings(:extremes, 200, 2))
}

test "an area can be larger than 64 bits hold" {
  most = [u32.max_value(); 40]
  expect area(most, most) == i128(40) * u32.max_value() * u32.max_value()
}

test "unsorted readings have no tallies" {
  expect of_sorted([1, 0], [0]) is none
  expect of_sorted([0], [0, 1 << 40, 1]) is none
}
