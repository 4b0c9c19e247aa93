// Lemmas that say why adding up a staircase's steps counts its cells.

part of tally

pub spec fn Tallies.at_most(self, pivot: Int) -> Int { @steps(@widths.size, pivot - @corner) }

// The cells of the first `count` steps that are at or below the pivot.
spec fn Tallies.steps(self, count: Int, lag: Int) -> Int {
  require 0 <= count <= @widths.size

  if count == 0 { return 0 }
  @steps(count - 1, lag) + Int(@widths[count - 1]) * @height(count - 1 + lag)
}

spec fn Tallies.height(self, index: Int) -> Int {
  if index < 0 { 0 } else { Int(@heights[min(index, @heights.size - 1)]) }
}

spec fn products(widths: [u32], heights: [u32], count: Int) -> Int {
  require 0 <= count <= min(widths.size, heights.size)

  if count == 0 { return 0 }
  products(widths, heights, count - 1) + Int(widths[count - 1]) * Int(heights[count - 1])
}

proof fn areas_are_counts(readings: [Int], areas: [Int]) {
  require curve.are_areas(areas, readings, 1)
  claim every i in 0..areas.size {
    areas[i] == readings.count(reading => reading <= readings[0] + i)
  }
}

proof fn ties_are_a_step(readings: [Int], value: Int) {
  claim readings.count(reading => reading == value)
    == readings.count(reading => reading <= value) - readings.count(reading => reading <= value - 1)
}

proof fn three_runs(tallies: Tallies, lag: Int, first: Int, end: Int) {
  spec (widths, heights) = (tallies.widths, tallies.heights)

  require 0 <= first <= end <= widths.size, first == 0 or first + lag <= 0
  require first == end or (0 <= first + lag and end + lag <= heights.size)
  require end == widths.size or heights.size <= end + lag

  claim tallies.steps(widths.size, lag)
    == widths[end..].sum() * heights[heights.size - 1]
      + if first < end {
        products(widths[first..end], heights[first + lag..end + lag], end - first)
      } else {
        0
      }

  if first < end {
    prove every n in first..end + 1 {
      tallies.steps(n, lag)
        == products(widths[first..end], heights[first + lag..end + lag], n - first)
    }
  }

  full_steps(tallies, lag, end, widths.size)
}

proof fn full_steps(tallies: Tallies, lag: Int, from: Int, to: Int) {
  require 0 <= from <= to <= tallies.widths.size, from == to or tallies.heights.size <= from + lag
  claim tallies.steps(to, lag)
    == tallies.steps(from, lag)
      + tallies.widths[from..to].sum() * tallies.heights[tallies.heights.size - 1]

  if from < to { full_steps(tallies, lag, from, to - 1) }
}

// The cells at or below the pivot, in the columns whose reading is less than `end`.
spec fn cells_before(rows: [Int], columns: [Int], pivot: Int, end: Int) -> Int {
  columns.sum(column => if column < end { rows.count(row => row - column <= pivot) } else { 0 })
}

proof fn next_value(rows: [Int], columns: [Int], pivot: Int, value: Int) {
  claim cells_before(rows, columns, pivot, value + 1)
    == cells_before(rows, columns, pivot, value)
      + columns.count(column => column == value) * rows.count(row => row - value <= pivot)

  if columns.size > 0 { next_value(rows, columns[..columns.size - 1], pivot, value) }
}

proof fn height_is_a_count(tallies: Tallies, rows: [Int], columns: [Int], index: Int) {
  require tallies.describe(rows, columns), rows.is_sorted()
  claim tallies.height(index) == rows.count(row => row <= rows[0] + index)
}

proof fn first_steps(tallies: Tallies, rows: [Int], columns: [Int], pivot: Int, count: Int) {
  require tallies.describe(rows, columns), rows.is_sorted(), columns.is_sorted()
  require 0 <= count <= tallies.widths.size
  claim tallies.steps(count, pivot - tallies.corner)
    == cells_before(rows, columns, pivot, columns[0] + count)

  if count > 0 {
    first_steps(tallies, rows, columns, pivot, count - 1)
    next_value(rows, columns, pivot, columns[0] + count - 1)
    height_is_a_count(tallies, rows, columns, count - 1 + pivot - tallies.corner)
  }
}

pub proof fn steps_count_the_cells(tallies: Tallies, rows: [Int], columns: [Int], pivot: Int) {
  require tallies.describe(rows, columns), rows.is_sorted(), columns.is_sorted()
  claim tallies.at_most(pivot) == listing.cells_at_most(rows, columns, pivot)

  first_steps(tallies, rows, columns, pivot, tallies.widths.size)
  listing.counting_by_columns(rows, columns, pivot)
}
