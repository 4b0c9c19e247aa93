// Rounding the readings to a step moves neither end of an interval by more than that step. The
// claims compare the real calls.
//
// A reading moves by half a step at most, so a difference moves by a whole one at most. So does the
// difference at any rank, and k depends only on the sizes.

part of shift

// If one is answered then so is the other, since the two can be swapped.
pub proof fn rounding_moves_an_end_a_step_at_most(
  exact: Differences,
  rounded: Differences,
  step: Int,
  z: Int,
) {
  require are_within_half(exact.treated, rounded.treated, step)
  require are_within_half(exact.untreated, rounded.untreated, step)
  claim if exact.interval(z) returns interval { interval.is_within(step, rounded.interval(z)) }

  // Two groups count as one block.
  spec first = [FieldBlock { treated: exact.treated, untreated: exact.untreated }]
  spec second = [FieldBlock { treated: rounded.treated, untreated: rounded.untreated }]
  if exact.interval(z) returns interval {
    ends_are_within(first, second, interval, rounded.interval(z), step, z)
  }
}

pub proof fn rounding_moves_a_trials_end_a_step_at_most(
  exact: FieldTrial,
  rounded: FieldTrial,
  step: Int,
  z: Int,
) {
  require blocks_are_within_half(exact.blocks, rounded.blocks, step)
  claim if exact.interval(z) returns interval { interval.is_within(step, rounded.interval(z)) }

  sizes_are_kept(exact.blocks, rounded.blocks, step)
  if exact.interval(z) returns interval {
    ends_are_within(exact.blocks, rounded.blocks, interval, rounded.interval(z), step, z)
  }
}

// Rounding to the nearest multiple of the step gives this, whichever way halves go.
spec fn are_within_half(exact: [Int], rounded: [Int], step: Int) -> Bool {
  exact.size == rounded.size
    and every i in 0..exact.size { -step <= 2 * (rounded[i] - exact[i]) <= step }
}

spec fn blocks_are_within_half(exact: [FieldBlock], rounded: [FieldBlock], step: Int) -> Bool {
  exact.size == rounded.size and every i in 0..exact.size {
    are_within_half(exact[i].treated, rounded[i].treated, step)
      and are_within_half(exact[i].untreated, rounded[i].untreated, step)
  }
}

spec fn Interval.is_within(self, step: Int, other: Interval) -> Bool {
  @k == other.k and -step <= other.lower - @lower <= step and -step <= other.upper - @upper <= step
}

proof fn ends_are_within(
  first: [FieldBlock],
  second: [FieldBlock],
  one: Interval,
  other: Interval,
  step: Int,
  z: Int,
) {
  require blocks_are_within_half(first, second, step), z > 0
  require one.is_of(listing.within_blocks(first), listing.weight(first), z)
  require other.is_of(listing.within_blocks(second), listing.weight(second), z)
  claim one.is_within(step, other)

  spec (n, s) = (listing.within_blocks(first).size, listing.weight(first))

  // Both have the same formula, which has only one k.
  sizes_are_kept(first, second, step)
  listing.less_stays_within(one.k, other.k + 1, n, s, z, z)
  listing.less_stays_within(other.k, one.k + 1, n, s, z, z)

  rank_is_within(first, second, one.lower, other.lower, one.k, step)
  rank_is_within(first, second, one.upper, other.upper, n + 1 - one.k, step)
}

proof fn sizes_are_kept(first: [FieldBlock], second: [FieldBlock], step: Int) {
  require blocks_are_within_half(first, second, step)
  claim listing.within_blocks(first).size == listing.within_blocks(second).size
  claim listing.weight(first) == listing.weight(second) and listing.weight(first) >= 0

  if first.size > 0 {
    spec last = first.size - 1
    sizes_are_kept(first[..last], second[..last], step)
    listing.next_block(first, last)
    listing.next_block(second, last)  // It adds as many differences as the first does.
  }
}

proof fn rank_is_within(
  first: [FieldBlock],
  second: [FieldBlock],
  one: Int,
  other: Int,
  rank: Int,
  step: Int,
) {
  require blocks_are_within_half(first, second, step)
  require listing.has_rank(listing.within_blocks(first), one, rank)
  require listing.has_rank(listing.within_blocks(second), other, rank)
  claim -step <= other - one <= step

  // Each side has counted `rank` differences by a step past the other's answer.
  blocks_keep_up(first, second, step, one)
  blocks_keep_up(second, first, step, other)
}

// A difference that was at or below a value ends up at most a step above it. The next lemma says
// that of one block.
proof fn blocks_keep_up(first: [FieldBlock], second: [FieldBlock], step: Int, value: Int) {
  require blocks_are_within_half(first, second, step)
  claim listing.count_at_most(listing.within_blocks(first), value)
    <= listing.count_at_most(listing.within_blocks(second), value + step)

  if first.size > 0 {
    spec last = first.size - 1
    spec (a, b) = (first[last], second[last])
    blocks_keep_up(first[..last], second[..last], step, value)
    rows_keep_up(a.treated, a.untreated, b.treated, b.untreated, step, value)
    listing.joining_lists(
      listing.within_blocks(first[..last]),
      listing.differences(a.treated, a.untreated),
      value,
    )
    listing.joining_lists(
      listing.within_blocks(second[..last]),
      listing.differences(b.treated, b.untreated),
      value + step,
    )
  }
}

proof fn rows_keep_up(
  rows: [Int],
  columns: [Int],
  new_rows: [Int],
  new_columns: [Int],
  step: Int,
  value: Int,
) {
  require are_within_half(rows, new_rows, step), are_within_half(columns, new_columns, step)
  claim listing.cells_at_most(rows, columns, value)
    <= listing.cells_at_most(new_rows, new_columns, value + step)

  if rows.size > 0 {
    spec last = rows.size - 1
    rows_keep_up(rows[..last], columns, new_rows[..last], new_columns, step, value)
  }
}
