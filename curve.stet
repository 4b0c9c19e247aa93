// A group's cumulative counts on a coarse grid, made in the same pass that checks its order.
//
// Each point is the mean of the count over a whole cell of the grid, which is hundreds of times
// better for guessing than the count at the cell's edge would be. The means come from integrals: at
// each edge, the sum of how far below it the readings are.
//
// The integrals are kept modulo 2^64, since only the difference of two neighbors is used. That's at
// most the group's size times the grid's step, so it's exact if that product fits.

import parallel
import cpu/simd512
import ./floors
import ./order

pub const max_cells = 1024

const lanes = 8
const stride = 2 * lanes
const prefetch_distance = 256

// Returns none unless the readings are sorted. The grid starts at the first reading, and its cells
// are `step` wide. The result has a 0, each cell's mean, and then the total, and it leaves out the
// readings that equal the first.
pub fn of_sorted(readings: [Int], step: Int, parts: Int) -> List<F64>? {
  tested claim (result is not none) == readings.is_sorted()
  require readings.size > 0, 1 <= parts <= order.max_parts
  require 0 < i128(step) * readings.size <= Int.max_value()
  require i128(readings[readings.size - 1]) - readings[0] < i128(step) * max_cells

  // A part has the edges that are above its first reading, up to the next part's first.
  var starts = [0; order.max_parts + 1], first_edges = [0; order.max_parts + 1]
  for part in 0..=parts { starts[part] = order.part_start(readings.size, part, parts) }
  for part in 0..parts {
    if readings[starts[part + 1]] < readings[starts[part]] { return none }
  }

  for part in 0..=parts {
    first_edges[part] = Int((i128(readings[starts[part]]) - readings[0]) / step) + 1
  }

  cells = first_edges[parts]
  var integrals = List.filled(cells + 1, 0)
  sums = parallel.map_parts(edit integrals, first_edges[..parts + 1], (part, edit own) => {
    grid = Grid { origin: readings[0], step, first_edge: first_edges[part] }
    integrate(readings[starts[part]..starts[part + 1] + 1], starts[part], grid, edit own)
  })

  var sum = 0
  for part in 0..parts {
    for edit integral in integrals[first_edges[part]..first_edges[part + 1]] {
      integral = integral -% sum
    }

    sum = sum +% (try sums[part])
  }

  sum = sum +% readings[readings.size - 1]
  integrals[cells] = readings.size *% (readings[0] +% cells *% step) -% sum

  floor = F64(floors.size(readings))
  List.filled_by(cells + 2, point => {
    if point == 0 { return 0.0 }
    if point > cells { return F64(readings.size) - floor }
    F64(integrals[point] -% integrals[point - 1]) / F64(step) - floor
  })
}

type Grid { origin: Int, step: Int, first_edge: Int }

// Sets each integral as if the `earlier` readings before these were all 0. Returns the sum of all
// but the last reading, or none if they aren't sorted.
simd fn integrate(readings: [Int], earlier: Int, grid: Grid, edit integrals: [Int]) -> Int? {
  simd512.enable()

  var pass = Pass {}
  for i, edit integral in integrals {
    edge = Int(grid.origin + i128(grid.first_edge + i) * grid.step)
    while pass.at + stride < readings.size and readings[pass.at + stride] < edge {
      pass.advance(readings)
    }

    var at = pass.at, sum = pass.sum()
    while readings[at] < edge {
      sum = sum +% readings[at]
      at += 1
    }

    integral = (earlier + at) *% edge -% sum
  }

  while pass.at + stride < readings.size { pass.advance(readings) }
  if pass.has_fallen() or not readings[pass.at..].is_sorted() { return none }

  var sum = pass.sum()
  for reading in readings[pass.at..readings.size - 1] { sum = sum +% reading }
  sum
}

// The readings before `at` have been added up, and each has been compared with the next.
type Pass { at: Size = 0, sums: [Int; lanes] = [0; lanes], falls: [Int; lanes] = [0; lanes] }

inline fn Pass.advance(edit self, readings: [Int]) {
  require @at + stride < readings.size

  for line in 0..stride / lanes {
    at = @at + line * lanes
    readings.prefetch(at + prefetch_distance)
    for k in 0..lanes {
      @sums[k] = @sums[k] +% readings[at + k]
      @falls[k] = if readings[at + k + 1] < readings[at + k] { 1 } else { @falls[k] }
    }
  }

  @at += stride
}

inline fn Pass.sum(self) -> Int {
  var sum = 0
  for k in 0..lanes { sum = sum +% @sums[k] }
  sum
}

inline fn Pass.has_fallen(self) -> Bool {
  var falls = 0
  for k in 0..lanes { falls |= @falls[k] }
  falls != 0
}
