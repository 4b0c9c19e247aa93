// Lemmas about lists of differences, and about the formula for k.

part of listing

// Counts one table a row at a time, which suits a proof by induction. No public claim uses it.
pub spec fn cells_at_most(rows: [Int], columns: [Int], value: Int) -> Int {
  rows.sum(row => columns.count(column => row - column <= value))
}

// This is why k is the largest rank within the formula, and why a larger z never raises it.
pub proof fn less_stays_within(rank: Int, lower_rank: Int, n: Int, s: Int, z: Int, lower_z: Int) {
  require s >= 0, 0 < lower_z <= z
  claim if lower_rank <= rank and is_within_formula(rank, n, s, z) {
    is_within_formula(lower_rank, n, s, lower_z)
  }
}

// A proof that lists a table's differences gets these three lemmas without asking for them, and
// so does an importer's.
pub proof fn lists_every_cell(rows: [Int], columns: [Int]) {
  about differences(rows, columns)
  claim differences(rows, columns).size == rows.size * columns.size

  if rows.size > 0 { lists_every_cell(rows[..rows.size - 1], columns) }
}

pub proof fn counts_the_list(rows: [Int], columns: [Int], value: Int) {
  about count_at_most(differences(rows, columns), value)
  claim cells_at_most(rows, columns, value) == count_at_most(differences(rows, columns), value)

  if rows.size > 0 { counts_the_list(rows[..rows.size - 1], columns, value) }
}

pub proof fn ranks_the_list(rows: [Int], columns: [Int], value: Int, rank: Int) {
  about has_rank(differences(rows, columns), value, rank)
  claim has_rank(differences(rows, columns), value, rank)
    == (cells_at_most(rows, columns, value - 1) < rank <= cells_at_most(rows, columns, value))
}

// A value that has a rank is the one that sorting the differences puts at that place.
pub proof fn sorting_agrees(listed: [Int], sorted: [Int], value: Int, rank: Int) {
  require is_permutation(sorted, listed), sorted.sorted((a, b) => a < b)
  require has_rank(listed, value, rank)
  claim 1 <= rank <= sorted.size and sorted[rank - 1] == value

  counts_a_prefix(sorted, value, rank - 1)
  counts_a_prefix(sorted, value - 1, rank - 1)
}

// In a sorted list, the items that are at or below a value come first.
pub proof fn counts_a_prefix(items: [Int], value: Int, index: Int) {
  require items.sorted((a, b) => a < b), 0 <= index < items.size
  claim (items[index] <= value) == (index < items.count(item => item <= value))
}

pub proof fn counts_rise(listed: [Int], low: Int, high: Int) {
  claim if low <= high { count_at_most(listed, low) <= count_at_most(listed, high) }
}

pub proof fn counting_by_columns(rows: [Int], columns: [Int], value: Int) {
  claim cells_at_most(rows, columns, value)
    == columns.sum(column => rows.count(row => row - column <= value))
}

// Swapping the groups negates each difference.
pub proof fn swapping_counts_the_rest(rows: [Int], columns: [Int], value: Int) {
  claim cells_at_most(rows, columns, value) + cells_at_most(columns, rows, -value - 1)
    == rows.size * columns.size
}

pub proof fn beyond_the_ends(rows: [Int], columns: [Int], value: Int) {
  spec count = cells_at_most(rows, columns, value)

  require rows.size > 0, columns.size > 0, rows.is_sorted(), columns.is_sorted()

  claim (count == 0) == (value < rows[0] - columns[columns.size - 1])
  claim (count == rows.size * columns.size) == (value >= rows[rows.size - 1] - columns[0])

  none_under_the_smallest(columns, rows, -value - 1)
  swapping_counts_the_rest(rows, columns, value)
}

proof fn none_under_the_smallest(rows: [Int], columns: [Int], value: Int) {
  require rows.size > 0, columns.size > 0, rows.is_sorted(), columns.is_sorted()
  claim (cells_at_most(rows, columns, value) == 0) == (value < rows[0] - columns[columns.size - 1])
}

pub proof fn joining_lists(first: [Int], second: [Int], value: Int) {
  claim count_at_most(first + second, value)
    == count_at_most(first, value) + count_at_most(second, value)
}

pub proof fn more_blocks(blocks: [FieldBlock], from: Int, to: Int) {
  require 0 <= from <= to <= blocks.size
  claim within_blocks(blocks[..to])
    == within_blocks(blocks[..from]) + within_blocks(blocks[from..to])
  claim within_blocks(blocks[..to]).size <= within_blocks(blocks).size
}

pub proof fn next_block(blocks: [FieldBlock], at: Int) {
  require 0 <= at < blocks.size
  claim within_blocks(blocks[..at + 1])
    == within_blocks(blocks[..at]) + differences(blocks[at].treated, blocks[at].untreated)
  claim within_blocks(blocks[..at + 1]).size <= within_blocks(blocks).size
}

pub proof fn ranks_are_in_order(listed: [Int], low: Int, low_rank: Int, high: Int, high_rank: Int) {
  require has_rank(listed, low, low_rank), has_rank(listed, high, high_rank)
  require low_rank <= high_rank
  claim low <= high
}
