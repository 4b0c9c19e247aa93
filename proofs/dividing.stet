// Relates a walk's facts to a list of differences, which may be those of several tables.

part of facts

pub spec fn Facts.divide(self, listed: [Int], pivot: Int) -> Bool {
  (below, above) = (@below.nearest, -@above.nearest)
  @count == listing.count_at_most(listed, pivot)
    and below <= pivot < above
    and listing.count_at_most(listed, below) == @count
    and listing.count_at_most(listed, above - 1) == @count
    and listing.count_at_most(listed, below - 1) <= @count - @below.ties
    and listing.count_at_most(listed, above) >= @count + @above.ties
}

pub proof fn table_is_divided(rows: [Int], columns: [Int], pivot: Int) {
  spec all = of(rows, columns, pivot)

  require -far <= pivot < far

  claim all.divide(listing.differences(rows, columns), pivot)

  side_at(rows, columns, pivot, all.below.nearest)
  side_at(columns, rows, -pivot - 1, all.above.nearest)
  sides_have_every_cell(rows, columns, pivot)
  listing.swapping_counts_the_rest(rows, columns, -all.above.nearest - 1)
  listing.swapping_counts_the_rest(rows, columns, -all.above.nearest)
}

pub proof fn sum_divides_both(
  first: Facts,
  second: Facts,
  earlier: [Int],
  later: [Int],
  pivot: Int,
) {
  spec sum = first.plus(second)

  require first.divide(earlier, pivot), second.divide(later, pivot)

  claim sum.divide(earlier + later, pivot)

  level_between(first, earlier, pivot)
  level_between(second, later, pivot)
}

// The count doesn't change between the two nearest differences.
proof fn level_between(found: Facts, listed: [Int], pivot: Int) {
  require found.divide(listed, pivot)
  claim every value in found.below.nearest..-found.above.nearest {
    listing.count_at_most(listed, value) == found.count
  }
}
