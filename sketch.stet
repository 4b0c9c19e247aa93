// Guesses the difference at a rank from a few kilobytes of curves, so that one walk can confirm it.
//
// On a million smooth readings in each group, an estimated count is within some tens of thousands
// of a trillion. The floats only affect how many walks it takes, never the answer.

import cpu/simd512
import ./curve
import ./facts
import ./floors
import ./listing
import ./rectangle { Rectangle }
import ./search { Search, true_split_narrows }
import ./split { Split, any_table_fits }
import ./staircase

const min_readings = 4096      // With fewer, a guess takes as long as the walks that it saves.
const readings_per_cell = 64   // A grid is no finer than this, on average.
const max_sketch_cells = 1024  // That keeps a sketch to about 16 KB.
const lanes = 16

pub type Sketch { step: Int, rows: List<F64>, columns: List<F64> }
  where step > 0 and rows.size >= 2 and columns.size >= 2

pub spec fn Sketch.bytes(self) -> Int { 8 * (@rows.size + @columns.size) }

// Returns none if either group is unsorted, or if they're too small or too wide for a sketch.
pub fn of_sorted(rows: [Int], columns: [Int]) -> Sketch? {
  require rows.size > 0, columns.size > 0
  claim if result is not none { rows.is_sorted() and columns.is_sorted() }
  claim if result is some(sketch) { sketch.bytes() <= 16 * (max_sketch_cells + 2) }

  if rows.size + columns.size < min_readings { return none }

  cells = min((rows.size + columns.size) / readings_per_cell, max_sketch_cells)
  step = max(max(span(rows), span(columns)), 0) / cells + 1
  if step * max(rows.size, columns.size) > Int.max_value() { return none }

  (row_areas, column_areas) = try curve.areas_of_both(rows, columns, Int(step))
  Sketch {
    step: Int(step),
    rows: points(rows, row_areas, Int(step)),
    columns: points(columns, column_areas, Int(step)),
  }
}

// Returns a 0, the mean count in each cell, and the total, all without the group's floor. A mean is
// far better for guessing than the count at a cell's edge, which jitters from one cell to the next.
fn points(readings: [Int], areas: [Int], step: Int) -> List<F64> {
  floor = floors.size(readings)
  List.filled_by(areas.size + 2, point => {
    if point == 0 { return 0.0 }
    if point > areas.size { return F64(readings.size - floor) }
    F64(areas[point - 1]) / F64(step) - F64(floor)
  })
}

fn span(readings: [Int]) -> i128 {
  require readings.size > 0

  i128(readings[readings.size - 1]) - readings[0]
}

// Walks at the sketch's guesses, for as long as each comes much closer than the one before.
// Tests pass a small `min_shared_length`, to walk a small table as they would a large one.
pub fn Sketch.narrow<sharing>(
  self,
  rows: [Int],
  columns: [Int],
  edit search: Search,
  min_shared_length: Size = staircase.default_min_shared_length,
) {
  spec listed = listing.differences(rows, columns)

  proved require rows.is_sorted(), columns.is_sorted(), rows.size > 0, columns.size > 0
  proved require search.is_among(listed)
  claim search.is_among(listed) and search.rank == old search.rank

  var aim = search.rank, last_miss = 2 * search.total
  while search.answer() is none {
    decreases search.max_width

    // Only real walks narrow the search, so a bad guess can't make it wrong.
    invariant search.is_among(listed) and search.rank == old search.rank

    pivot = search.allowed(@guess(rows, columns, aim))
    found = staircase.split<sharing>(rows, columns, pivot, min_shared_length)
    proof true_split_narrows(search, found, listed, pivot)
    search = search.narrowed(found)

    miss = (found.count - search.rank).abs()
    if search.answer() is not none or 2 * miss >= last_miss { return }

    // The sketch is wrong by nearly the same amount at nearby values.
    error = @estimate(Rectangle(rows, columns, pivot)) - found.count
    (aim, last_miss) = ((search.rank + error).clamp(1, search.total), miss)
  }
}

// Returns the pivot whose count seems closest to the rank. A walk also finds most of the ties on
// either side of its pivot, so it doesn't matter which side the rank is on.
fn Sketch.guess(self, rows: [Int], columns: [Int], rank: i128) -> i128 {
  proved require rows.is_sorted(), columns.is_sorted()
  proved require rows.size > 0, columns.size > 0, 1 <= rank <= rows.size * columns.size
  claim never allocates
  claim terminates

  var search = Search(rows, columns, rank)
  loop {
    decreases search.max_width

    if search.answer() is some(answer) {
      is_nearer = search.up_to_high - rank < rank - search.under_low
      return if is_nearer { answer.value } else { answer.value - 1 }
    }

    pivot = search.pivot()
    search = search.narrowed(Split.of_count(pivot, @estimate(Rectangle(rows, columns, pivot))))
  }
}

// Returns about how many cells are at or below the pivot.
fn Sketch.estimate(self, table: Rectangle) -> i128 {
  proved require table.rows.size > 0, table.columns.size > 0
  claim 0 <= result <= table.rows.size * table.columns.size
  claim never allocates

  var found = Split.empty()
  proof any_table_fits(table.rows, table.columns, table.pivot)
  rest = floors.remove(table, edit found)

  // The curves' points are at the middles of their cells.
  position = (F64(table.pivot - table.cell(0, 0)) - F64(@step - 1) / 2.0) / F64(@step)
  lag = position.floor().to_int_clamped(-2 * max_sketch_cells, 2 * max_sketch_cells)
  var counts = [0.0; 4]
  for k in 0..4 { counts[k] = @blurred_count(lag + k - 1) }
  count = sharpened(counts, position - F64(lag))

  cells = i128(rest.rows.size) * rest.columns.size
  proof facts.sides_have_every_cell(table.rows, table.columns, table.pivot)
  proof facts.sides_have_every_cell(rest.rows, rest.columns, rest.pivot)
  found.count + min(count.round().to_int_clamped(0, Int.max_value()), cells)
}

// Fits a cubic to four blurred counts, and returns its value at `part` of the way from the second
// to the third. The grid blurs a count with a variance of a quarter of a cell squared. That adds an
// eighth of its second derivative, which is taken off here.
fn sharpened(counts: [F64; 4], part: F64) -> F64 {
  share(counts[0], counts[1], counts[2], 1.0 - part) + share(counts[1], counts[2], counts[3], part)
}

fn share(before: F64, count: F64, after: F64, weight: F64) -> F64 {
  bend = before - 2.0 * count + after
  weight * (count + bend * ((weight * weight - 1.0) / 6.0 - 1.0 / 8.0))
}

// Counts along the curves' own staircase, on which the columns' point `i` meets the rows'
// `i + lag`.
fn Sketch.blurred_count(self, lag: Int) -> F64 {
  require -4 * max_sketch_cells <= lag <= 4 * max_sketch_cells

  // The points before `first` meet no rows, and those from `end` meet them all.
  first = (-lag).clamp(1, @columns.size)
  end = (@rows.size - lag).clamp(first, @columns.size)
  beyond = (@columns[@columns.size - 1] - @columns[end - 1]) * @rows[@rows.size - 1]
  if first == end { return beyond }
  beyond + area(@columns[first - 1..end], @rows[first + lag..end + lag])
}

// Adds up each step's width, which is the distance between two of `edges`, times its height.
simd fn area(edges: [F64], heights: [F64]) -> F64 {
  require edges.size == heights.size + 1

  simd512.enable()

  var sums = [0.0; lanes], at: Size = 0
  while at + lanes <= heights.size {
    for k in 0..lanes {
      sums[k] += (edges[at + k + 1] - edges[at + k]) * heights[at + k]
    }

    at += lanes
  }

  var sum = 0.0
  for k in 0..lanes { sum += sums[k] }
  for i in at..heights.size { sum += (edges[i + 1] - edges[i]) * heights[i] }
  sum
}
