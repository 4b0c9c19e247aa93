// Walks the staircase of readings that take few values, such as a million weights in grams.
//
// Nearly every reading is then a tie, so the staircase has a few long steps. Given each step's
// width and height, a walk takes a whole step at a time and never looks at the readings.

part proofs/steps

import cpu/simd512
import ./curve
import ./facts { far }
import ./listing
import ./split { Pivot, Split }

const readings_per_value = 32            // With fewer ties, tallies aren't worth their memory.
const max_values = curve.max_grid_cells  // That keeps the two tallies to 128 KB.

// Each list has an item for every value from its group's lowest reading to its highest.
pub type Tallies {
  corner: i128,        // The lowest row's reading, less the lowest column's.
  heights: List<u32>,  // How many rows are at or below the value.
  widths: List<u32>,   // How many columns equal the value.
} where 0 < heights.size <= max_values and 0 < widths.size <= max_values
  claim -far < @corner < far

pub spec fn Tallies.bytes(self) -> Int { 4 * (@heights.size + @widths.size) }

// Only looks at each group's size and its ends, so the readings needn't have been checked.
pub fn are_worthwhile(rows: [Int], columns: [Int]) -> Bool {
  require rows.size > 0, columns.size > 0
  claim if result { can_tally(rows) and can_tally(columns) }
  claim if result { value_count(rows) + value_count(columns) <= max_values }

  values = value_count(rows) + value_count(columns)
  values <= min((rows.size + columns.size) / readings_per_value, max_values)
    and max(rows.size, columns.size) <= u32.max_value()
}

pub spec fn can_tally(readings: [Int]) -> Bool {
  0 < readings.size <= u32.max_value() and readings[readings.size - 1] - readings[0] < max_values
}

fn value_count(readings: [Int]) -> i128 {
  require readings.size > 0

  (i128(readings[readings.size - 1]) - readings[0]).abs() + 1
}

// Returns none if either group is unsorted.
pub fn of_sorted(rows: [Int], columns: [Int]) -> Tallies? {
  require rows.size > 0, columns.size > 0
  proved require can_tally(rows), can_tally(columns)
  claim (result is not none) == (rows.is_sorted() and columns.is_sorted())
  claim if result is some(tallies) { tallies.describe(rows, columns) }

  // The area of a cell that's one value wide is how many readings are at or below that value.
  (row_counts, column_counts) = try curve.areas_of_both(rows, columns, 1)
  proof areas_are_counts(rows, row_counts)
  proof areas_are_counts(columns, column_counts)

  // A count is at most its group's size, so it fits in a u32.
  prove every count in row_counts { 0 <= count <= rows.size }
  prove every count in column_counts { 0 <= count <= columns.size }
  heights = row_counts.map(count => u32(count))
  var widths = column_counts.map(count => u32(count))
  for i in reverse 1..widths.size {
    invariant widths.size == column_counts.size
    invariant every k in 0..i { widths[k] == column_counts[k] }
    invariant every k in i..widths.size { widths[k] == column_counts[k] - column_counts[k - 1] }

    widths[i] -= widths[i - 1]
  }

  prove every i in 0..widths.size {
    widths[i] == columns.count(column => column == columns[0] + i)
  } by {
    ties_are_a_step(columns, columns[0] + i)
  }

  Tallies { corner: i128(rows[0]) - columns[0], heights, widths }
}

pub spec fn Tallies.describe(self, rows: [Int], columns: [Int]) -> Bool {
  rows.size > 0
    and columns.size > 0
    and @corner == rows[0] - columns[0]
    and @heights.size == rows[rows.size - 1] - rows[0] + 1
    and @widths.size == columns[columns.size - 1] - columns[0] + 1
    and (every i in 0..@heights.size { @heights[i] == rows.count(row => row <= rows[0] + i) })
    and (every i in 0..@widths.size {
      @widths[i] == columns.count(column => column == columns[0] + i)
    })
}

pub fn Tallies.split(self, pivot: Pivot) -> Split {
  claim result == Split.of_count(pivot, result.count)
  claim result.count == @at_most(pivot)
  claim never allocates
  claim terminates

  // The step with `widths[i]` has `heights[i + lag]`.
  lag = pivot - @corner

  // The steps before `first` have no cells at or below the pivot, and those from `end` no others.
  first = Int((-lag).clamp(0, @widths.size))
  end = Int((@heights.size - lag).clamp(first, @widths.size))
  var count = i128(total(@widths[end..])) * @heights[@heights.size - 1]
  if first < end {
    count += area(@widths[first..end], @heights[Int(first + lag)..Int(end + lag)])
  }

  proof three_runs(self, lag, first, end)
  Split.of_count(pivot, count)
}

simd fn total(widths: [u32]) -> u64 {
  require widths.size <= max_values
  claim result == widths.sum()
  claim result < 1 << 48

  var sum: u64 = 0
  for width in widths { sum += width }
  sum
}

// The products' halves are added separately, so that neither sum needs a test for overflow.
simd fn area(widths: [u32], heights: [u32]) -> i128 {
  require widths.size == heights.size, widths.size <= max_values
  claim result == products(widths, heights, widths.size)
  claim 0 <= result < 1 << 97

  simd512.enable()

  var low: u64 = 0, high: u64 = 0
  for i in 0..widths.size {
    // Together, the two sums are the exact total so far.
    invariant high * (1 << 32) + low == products(widths, heights, i)

    product = u64(widths[i]) * u64(heights[i])
    low += product & 0xffff_ffff
    high += product >> 32
  }

  i128(high) * (1 << 32) + low
}
