// Measures a group's cumulative counts on a grid, in the same pass that checks its order.
//
// Each cell of the grid gets the area under that curve: the sum, over the cell's values, of how
// many readings are at or below each. An area is the difference of two integrals, each the sum of
// how far the readings are below an edge of the cell.
//
// The integrals are kept modulo 2^64. An area is at most the group's size times the grid's step, so
// it comes out exactly if that product fits in an Int.

import parallel
import cpu/simd512
import ./order

pub const max_cells = 1 << 15

const lanes = 8
const stride = 2 * lanes
const prefetch_distance = 1024

// Returns `areas` for each group. Large groups are measured at once, so that no core waits between.
pub fn areas_of_both(rows: [Int], columns: [Int], step: Int) -> (List<Int>, List<Int>)? {
  row_parts = order.part_count(rows.size)
  column_parts = order.part_count(columns.size)
  (of_rows, of_columns) = if min(row_parts, column_parts) > 1 {
    parallel.both_complete(
      () => areas(rows, step, row_parts),
      () => areas(columns, step, column_parts),
    )
  } else {
    (areas(rows, step, row_parts), areas(columns, step, column_parts))
  }

  (try of_rows, try of_columns)
}

// Returns each cell's area, or none unless the readings are sorted. The cells are `step` wide, and
// run from the first reading to the last.
fn areas(readings: [Int], step: Int, parts: Int) -> List<Int>? {
  claim if result is not none { readings.is_sorted() }
  tested claim if readings.is_sorted() { result is not none }
  require readings.size > 0, 1 <= parts <= order.max_parts
  require 0 < i128(step) * readings.size <= Int.max_value()
  require i128(readings[readings.size - 1]) - readings[0]
    < min(i128(step) * max_cells, Int.max_value())

  // A part has the edges that are above its first reading, up to the next part's first.
  var starts = [0; order.max_parts + 1], first_edges = [0; order.max_parts + 1]
  for part in 0..=parts { starts[part] = order.part_start(readings.size, part, parts) }
  for part in 0..parts {
    if readings[starts[part + 1]] < readings[starts[part]] { return none }
  }

  for part in 0..=parts {
    first_edges[part] = (readings[starts[part]] - readings[0]) / step + 1
  }

  cells = first_edges[parts]
  var integrals = List.filled(cells + 1, 0)
  sums = parallel.map_parts(edit integrals, first_edges[..parts + 1], (part, edit own) => {
    grid = Grid { origin: readings[0], step, first_edge: first_edges[part] }
    integrate(readings[starts[part]..starts[part + 1] + 1], starts[part], grid, edit own)
  })

  var sum = 0
  for part in 0..parts {
    invariant readings[..starts[part] + 1].is_sorted()

    for edit integral in integrals[first_edges[part]..first_edges[part + 1]] {
      integral = integral -% sum
    }

    sum = sum +% (try sums[part])
  }

  sum = sum +% readings[readings.size - 1]
  integrals[cells] = readings.size *% (readings[0] +% cells *% step) -% sum

  for cell in 0..cells { integrals[cell] = integrals[cell + 1] -% integrals[cell] }
  integrals.truncate(cells)
  integrals
}

type Grid { origin: Int, step: Int, first_edge: Int }

// Sets each integral as if the `earlier` readings before these were all 0. Returns the sum of all
// but the last reading, or none if they aren't sorted.
simd fn integrate(readings: [Int], earlier: Int, grid: Grid, edit integrals: [Int]) -> Int? {
  claim if result is not none { readings.is_sorted() }

  simd512.enable()

  var pass = Pass {}
  for i, edit integral in integrals {
    invariant pass.has_checked(readings)

    edge = grid.origin + (grid.first_edge + i) * grid.step
    while pass.at + stride < readings.size and readings[pass.at + stride] < edge {
      pass.advance(readings)
    }

    integral = earlier *% edge +% pass.integral(readings, edge)
  }

  while pass.at + stride < readings.size {
    invariant pass.has_checked(readings)

    pass.advance(readings)
  }

  if pass.has_fallen() or not readings[pass.at..].is_sorted() { return none }

  var sum = total(pass.sums)
  for reading in readings[pass.at..readings.size - 1] { sum = sum +% reading }
  sum
}

// The readings before `at` have been added up, and each has been compared with the next.
type Pass { at: Size = 0, sums: [Int; lanes] = [0; lanes], falls: [Int; lanes] = [0; lanes] }

spec fn Pass.has_checked(self, readings: [Int]) -> Bool {
  if every k in 0..lanes { @falls[k] == 0 } {
    every i in 0..@at { i + 1 < readings.size and readings[i] <= readings[i + 1] }
  } else {
    true
  }
}

inline fn Pass.advance(edit self, readings: [Int]) {
  require @at + stride < readings.size
  claim if (old self).has_checked(readings) { @has_checked(readings) }

  for line in 0..stride / lanes {
    at = @at + line * lanes
    readings.prefetch(at + prefetch_distance)
    for k in 0..lanes {
      @sums[k] = @sums[k] +% readings[at + k]
      @falls[k] = if readings[at + k + 1] < readings[at + k] { 1 } else { @falls[k] }
    }
  }

  @at += stride
}

// Returns the sum of how far the readings are below the edge, which is within a stride of `at`.
inline fn Pass.integral(self, readings: [Int], edge: Int) -> Int {
  if @at + stride > readings.size {
    var integral = @at *% edge -% total(@sums)
    for reading in readings[@at..] { integral = integral +% edge -% min(reading, edge) }
    return integral
  }

  var sums = @sums
  for line in 0..stride / lanes {
    for k in 0..lanes {
      sums[k] = sums[k] +% min(readings[@at + line * lanes + k], edge)
    }
  }

  (@at + stride) *% edge -% total(sums)
}

inline fn total(sums: [Int; lanes]) -> Int {
  var sum = 0
  for k in 0..lanes { sum = sum +% sums[k] }
  sum
}

inline fn Pass.has_fallen(self) -> Bool { @falls.any(fall => fall != 0) }
