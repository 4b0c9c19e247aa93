// Relates a walk's facts to a list of differences, which may be those of several tables.

part of facts

pub spec fn Facts.divide(self, listed: [Int], trial: Int) -> Bool {
  (below, above) = (@below.nearest, -@above.nearest)
  @count == listing.count_at_most(listed, trial)
    and below <= trial < above
    and listing.count_at_most(listed, below) == @count
    and listing.count_at_most(listed, above - 1) == @count
    and listing.count_at_most(listed, below - 1) <= @count - @below.ties
    and listing.count_at_most(listed, above) >= @count + @above.ties
}

pub proof fn table_is_divided(rows: [Int], columns: [Int], trial: Int) {
  spec all = of(rows, columns, trial)

  require -far <= trial < far

  claim all.divide(listing.differences(rows, columns), trial)

  side_at(rows, columns, trial, all.below.nearest)
  side_at(columns, rows, -trial - 1, all.above.nearest)
  sides_have_every_cell(rows, columns, trial)
  listing.swapping_counts_the_rest(rows, columns, -all.above.nearest - 1)
  listing.swapping_counts_the_rest(rows, columns, -all.above.nearest)
}

pub proof fn sum_divides_both(
  first: Facts,
  second: Facts,
  earlier: [Int],
  later: [Int],
  trial: Int,
) {
  spec sum = first.plus(second)

  require first.divide(earlier, trial), second.divide(later, trial)

  claim sum.divide(earlier + later, trial)

  level_between(first, earlier, trial)
  level_between(second, later, trial)
}

// The count doesn't change between the two nearest differences.
proof fn level_between(found: Facts, listed: [Int], trial: Int) {
  require found.divide(listed, trial)
  claim every value in found.below.nearest..-found.above.nearest {
    listing.count_at_most(listed, value) == found.count
  }
}
