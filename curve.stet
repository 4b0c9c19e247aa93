// Measures a group's cumulative counts on a grid, in the same pass that checks its order.
//
// Each cell of the grid gets the area under that curve: the sum, over the cell's values, of how
// many readings are at or below each. An area is the difference of two integrals, each the sum of
// how far the readings are below an edge of the cell.
//
// The integrals are kept modulo 2^64. An area is at most the group's size times the grid's step, so
// it comes out exactly if that product fits in an Int.

part proofs/integrals

import parallel
import cpu/simd512
import ./order

pub const max_grid_cells = 1 << 15

const lanes = 8
const stride = 2 * lanes
const prefetch_distance = 1024

// An area fits in an Int, and the grid has few enough cells. The readings needn't be sorted.
pub spec fn fit_a_grid(readings: [Int], step: Int) -> Bool {
  readings.size > 0
    and 0 < step * readings.size <= Int.max_value()
    and readings[readings.size - 1] - readings[0] < min(step * max_grid_cells, Int.max_value())
}

// The list has the exact area of each cell, with nothing lost to wrapping.
pub spec fn are_areas(list: [Int], readings: [Int], step: Int) -> Bool {
  readings.size > 0
    and step > 0
    and list.size == (readings[readings.size - 1] - readings[0]) / step + 1
    and every cell in 0..list.size {
      list[cell] == area(readings, readings[0] + cell * step, step)
    }
}

// Each reading counts once for each of the cell's values that it's at or below.
pub spec fn area(readings: [Int], start: Int, step: Int) -> Int {
  readings.sum(reading => max(min(start + step - reading, step), 0))
}

// Returns `areas` for each group. Large groups are measured at once, so that no core waits between.
pub fn areas_of_both(rows: [Int], columns: [Int], step: Int) -> (List<Int>, List<Int>)? {
  proved require fit_a_grid(rows, step), fit_a_grid(columns, step)
  claim (result is not none) == (rows.is_sorted() and columns.is_sorted())
  claim if result is some((of_rows, of_columns)) {
    are_areas(of_rows, rows, step) and are_areas(of_columns, columns, step)
  }

  row_parts = order.part_count(rows.size)
  column_parts = order.part_count(columns.size)
  (of_rows, of_columns) = if min(row_parts, column_parts) > 1 {
    parallel.both_complete(
      () => areas(rows, step, row_parts),
      () => areas(columns, step, column_parts),
    )
  } else {
    (areas(rows, step, row_parts), areas(columns, step, column_parts))
  }

  (try of_rows, try of_columns)
}

// Returns each cell's area, or none unless the readings are sorted. The cells are `step` wide, and
// run from the first reading to the last.
fn areas(readings: [Int], step: Int, parts: Int) -> List<Int>? {
  claim (result is not none) == readings.is_sorted()
  claim if result is some(list) { are_areas(list, readings, step) }
  require readings.size > 0, 1 <= parts <= order.max_parts
  require 0 < i128(step) * readings.size <= Int.max_value()
  require i128(readings[readings.size - 1]) - readings[0]
    < min(i128(step) * max_grid_cells, Int.max_value())

  var list = try integrals_at_edges(readings, step, try Parts.of(readings, step, parts))
  cells = list.size - 1
  for cell in 0..cells {
    // Each integral in turn is replaced by the area that follows it.
    invariant every i in 0..cell { list[i] == area(readings, readings[0] + i * step, step) }

    proof area_is_exact(
      readings,
      step,
      cell,
      list[cell],
      list[cell + 1],
      list[cell + 1] -% list[cell],
    )
    list[cell] = list[cell + 1] -% list[cell]
  }

  list.truncate(cells)
  list
}

// A part has the edges that are above its first reading, up to the next part's first.
type Parts {
  count: Int,
  starts: [Int; order.max_parts + 1],
  first_edges: [Int; order.max_parts + 1],
}

// Returns none if the parts' first readings are out of order.
fn Parts.of(readings: [Int], step: Int, count: Int) -> Parts? {
  proved require fit_a_grid(readings, step), 1 <= count <= order.max_parts
  claim if result is some(parts) { parts.cover(readings, step) } else { not readings.is_sorted() }
  claim never allocates

  var starts = [0; order.max_parts + 1], first_edges = [0; order.max_parts + 1]
  for part in 0..count + 1 { starts[part] = order.part_start(readings.size, part, count) }

  prove every k in 0..count { 0 <= starts[k] <= starts[k + 1] < readings.size }

  for part in 0..count {
    invariant every k in 0..part {
      readings[0] <= readings[starts[k]] <= readings[starts[k + 1]]
    }

    invariant every k in 0..part + 1 {
      readings[0] <= readings[starts[k]] <= readings[starts[part]]
    }

    if readings[starts[part + 1]] < readings[starts[part]] { return none }
  }

  proof quotient_bound(readings[readings.size - 1] - readings[0], step, max_grid_cells)
  for part in 0..count + 1 {
    invariant every k in 0..part { first_edges[k] == first_edge(readings, step, starts[k]) }

    first_edges[part] = (readings[starts[part]] - readings[0]) / step + 1
  }

  prove every k in 0..count {
    1 <= first_edges[k] <= first_edges[k + 1] <= first_edges[count]
  } by {
    edges_rise(readings, step, starts[k], starts[k + 1])
    edges_rise(readings, step, starts[k + 1], starts[count])
  }

  Parts { count, starts, first_edges }
}

// Returns the integral at each edge, from the first reading to the first edge above the last.
fn integrals_at_edges(readings: [Int], step: Int, parts: Parts) -> List<Int>? {
  proved require parts.cover(readings, step)
  claim (result is not none) == readings.is_sorted()
  claim if result is some(integrals) {
    integrals.size == first_edge(readings, step, readings.size - 1) + 1
      and every edge in 0..integrals.size { is_integral(readings, step, edge, integrals[edge]) }
  }

  Parts { count, starts, first_edges } = parts
  cells = first_edges[count]
  var integrals = List.filled(cells + 1, 0)
  sums = integrate_parts(readings, step, parts, edit integrals)
  spec of_parts = integrals

  var sum = 0
  for part in 0..count {
    // `sum` is that of the earlier parts' readings, which this part's integrals left out.
    invariant wraps_to(readings[..starts[part]].sum(), sum)
    invariant if readings.is_sorted() {
      every edge in 0..first_edges[part] { is_integral(readings, step, edge, integrals[edge]) }
    }

    invariant every edge in first_edges[part]..cells { integrals[edge] == of_parts[edge] }

    subtract(edit integrals, first_edges[part], first_edges[part + 1], sum)
    prove if readings.is_sorted() {
      every edge in first_edges[part]..first_edges[part + 1] {
        is_integral(readings, step, edge, integrals[edge])
      }
    } by {
      prove every edge in first_edges[part]..first_edges[part + 1] {
        is_integral(readings, step, edge, integrals[edge])
      } by {
        joining_parts(readings, step, parts, part, edge, of_parts[edge], sum, integrals[edge])
      }
    }

    proof next_part(readings, starts[part], starts[part + 1], sums[part], sum)
    sum = sum +% (try sums[part])
  }

  sum = sum +% readings[readings.size - 1]
  end = readings[0] +% cells *% step
  integrals[cells] = readings.size *% end -% sum
  proof last_edge(readings, step, cells, sum, end, integrals[cells])
  integrals
}

// Integrates each part by itself, on all cores, and returns what `integrate` did for each.
fn integrate_parts(readings: [Int], step: Int, parts: Parts, edit integrals: [Int]) -> List<Int?> {
  proved require parts.cover(readings, step), integrals.size > parts.first_edges[parts.count]
  claim result.size == parts.count and integrals[0] == (old integrals)[0]
  claim every part in 0..parts.count { parts.is_own_sum(readings, step, part, result[part]) }
  claim parts.have_integrated(readings, step, parts.count, integrals)

  parallel.map_parts(edit integrals, parts.first_edges[..parts.count + 1], (part, edit own) => {
    integrate_part(readings, step, parts, part, edit own)
  })
}

fn integrate_part(readings: [Int], step: Int, parts: Parts, part: Int, edit own: [Int]) -> Int? {
  proved require parts.cover(readings, step), 0 <= part < parts.count
  proved require own.size == parts.first_edges[part + 1] - parts.first_edges[part]
  claim never allocates
  claim parts.is_own_sum(readings, step, part, result)
  claim every i in 0..own.size {
    parts.is_own_integral(readings, step, part, parts.first_edges[part] + i, own[i])
  }

  grid = Grid { origin: readings[0], step, first_edge: parts.first_edges[part] }
  integrate(
    readings[parts.starts[part]..parts.starts[part + 1] + 1],
    parts.starts[part],
    grid,
    edit own,
  )
}

inline fn subtract(edit integrals: [Int], from: Int, to: Int, sum: Int) {
  proved require 0 <= from <= to <= integrals.size
  claim every i in 0..integrals.size {
    integrals[i] == if from <= i < to { (old integrals)[i] -% sum } else { (old integrals)[i] }
  }

  for edit integral in integrals[from..to] { integral = integral -% sum }
}

type Grid { origin: Int, step: Int, first_edge: Int }

// Sets each integral as if the `earlier` readings before these were all 0. Returns the sum of all
// but the last reading, or none if they aren't sorted.
simd fn integrate(readings: [Int], earlier: Int, grid: Grid, edit integrals: [Int]) -> Int? {
  proved require readings.size > 0,
    grid.step > 0,
    0 < grid.first_edge <= max_grid_cells,
    integrals.size <= max_grid_cells
  proved require grid.edge(integrals.size - 1) <= min(grid.origin, 0) + Int.max_value()
  claim is_sum(readings, result)
  claim if readings.is_sorted() {
    every i in 0..integrals.size {
      wraps_to(earlier * grid.edge(i) + exact_integral(readings, grid.edge(i)), integrals[i])
    }
  }

  simd512.enable()

  var pass = Pass {}
  for i, edit integral in integrals {
    // The pass never goes beyond the next edge.
    invariant pass.at == 0 or readings[pass.at] < grid.edge(i)
    invariant pass.has_read(readings)
    invariant if readings.is_sorted() {
      every j in 0..i {
        wraps_to(earlier * grid.edge(j) + exact_integral(readings, grid.edge(j)), integrals[j])
      }
    }

    edge = grid.origin + (grid.first_edge + i) * grid.step
    while pass.at + stride < readings.size and readings[pass.at + stride] < edge {
      pass.advance(readings)
    }

    integral = earlier *% edge +% pass.integral(readings, edge)
  }

  while pass.at + stride < readings.size { pass.advance(readings) }

  if pass.has_fallen() or not readings[pass.at..].is_sorted() { return none }

  var sum = total(pass.sums)
  for _i, reading in readings[pass.at..readings.size - 1] {
    invariant wraps_to(readings[..pass.at + _i].sum(), sum)

    sum = sum +% reading
  }

  sum
}

// The readings before `at` have been added up, and each has been compared with the next.
type Pass { at: Size = 0, sums: [Int; lanes] = [0; lanes], falls: [Int; lanes] = [0; lanes] }

spec fn Pass.has_read(self, readings: [Int]) -> Bool { @has_read_to(readings, @at) }

spec fn Pass.has_read_to(self, readings: [Int], end: Int) -> Bool {
  0 <= end < readings.size
    and wraps_to(readings[..end].sum(), @sums.sum())
    and if every k in 0..lanes { @falls[k] == 0 } {
      every i in 0..end { readings[i] <= readings[i + 1] }
    } else {
      not readings.is_sorted()
    }
}

inline fn Pass.advance(edit self, readings: [Int]) {
  require @at + stride < readings.size
  proved require @has_read(readings)
  claim @at == old @at + stride and @has_read(readings)

  for line in 0..stride / lanes {
    at = @at + line * lanes
    readings.prefetch(at + prefetch_distance)
    for k in 0..lanes {
      invariant @has_read_to(readings, at + k)

      @sums[k] = @sums[k] +% readings[at + k]
      @falls[k] = if readings[at + k + 1] < readings[at + k] { 1 } else { @falls[k] }
    }
  }

  @at += stride
}

// Returns the sum of how far the readings are below the edge, which is within a stride of `at`.
inline fn Pass.integral(self, readings: [Int], edge: Int) -> Int {
  proved require @has_read(readings), @at == 0 or readings[@at] < edge
  proved require @at + stride >= readings.size or edge <= readings[@at + stride]
  claim if readings.is_sorted() { wraps_to(exact_integral(readings, edge), result) }

  spec start = readings[..@at].sum()
  if @at + stride > readings.size {
    var integral = @at *% edge -% total(@sums)
    for _i, reading in readings[@at..] {
      invariant wraps_to(
        @at * edge - start + exact_integral(readings[@at..@at + _i], edge),
        integral,
      )

      integral = integral +% edge -% min(reading, edge)
    }

    proof if readings.is_sorted() { only_the_middle_matters(readings, @at, readings.size, edge) }
    return integral
  }

  var sums = @sums
  for line in 0..stride / lanes {
    for k in 0..lanes {
      invariant wraps_to(
        start + capped_sum(readings[@at..@at + line * lanes + k], edge),
        sums.sum(),
      )

      sums[k] = sums[k] +% min(readings[@at + line * lanes + k], edge)
    }
  }

  proof if readings.is_sorted() { only_the_middle_matters(readings, @at, @at + stride, edge) }
  proof capping(readings[@at..@at + stride], edge)
  (@at + stride) *% edge -% total(sums)
}

inline fn total(sums: [Int; lanes]) -> Int {
  claim wraps_to(sums.sum(), result)

  var sum = 0
  for k in 0..lanes {
    invariant wraps_to(sums[..k].sum(), sum)

    sum = sum +% sums[k]
  }

  sum
}

inline fn Pass.has_fallen(self) -> Bool { @falls.any(fall => fall != 0) }
