// The exact integrals, and lemmas that say why keeping them modulo 2^64 loses nothing.

part of curve

spec fn wraps_to(exact: Int, kept: Int) -> Bool { (exact - kept) % (1 << 64) == 0 }

// This is `is_sorted` for a proof's list, whose items needn't fit in an Int.
spec fn is_rising(readings: [Int]) -> Bool {
  every i in 1..readings.size { readings[i - 1] <= readings[i] }
}

// The sum of how far the readings are below the edge.
spec fn exact_integral(readings: [Int], edge: Int) -> Int {
  readings.sum(reading => max(edge - reading, 0))
}

spec fn capped_sum(readings: [Int], edge: Int) -> Int {
  readings.sum(reading => min(reading, edge))
}

spec fn Grid.edge(self, index: Int) -> Int { @origin + (@first_edge + index) * @step }

spec fn is_integral(readings: [Int], step: Int, edge: Int, kept: Int) -> Bool {
  opaque

  readings.size > 0 and wraps_to(exact_integral(readings, readings[0] + edge * step), kept)
}

// The first edge of the grid that's above this reading.
spec fn first_edge(readings: [Int], step: Int, index: Int) -> Int {
  require 0 <= index < readings.size, step > 0

  (readings[index] - readings[0]) / step + 1
}

spec fn Parts.cover(self, readings: [Int], step: Int) -> Bool {
  1 <= @count <= order.max_parts
    and @first_edges[0] == 1
    and @first_edges[@count] <= max_grid_cells
    and (every later in 0..@count + 1 {
      every k in 0..later { @first_edges[k] <= @first_edges[later] }
    })
    and @match_edges(readings, step)
}

spec fn Parts.match_edges(self, readings: [Int], step: Int) -> Bool {
  opaque

  require 1 <= @count <= order.max_parts

  step > 0
    and @starts[0] == 0
    and @starts[@count] == readings.size - 1
    and (every k in 0..@count + 1 {
      0 <= @starts[k] < readings.size
        and 0 <= readings[@starts[k]] - readings[0] < Int.max_value()
        and @first_edges[k] == first_edge(readings, step, @starts[k])
    })
    and every k in 0..@count { @starts[k] <= @starts[k + 1] }
}

proof fn edges_rise(readings: [Int], step: Int, first: Int, second: Int) {
  require 0 <= first < readings.size, 0 <= second < readings.size, step > 0
  require readings[0] <= readings[first] <= readings[second]
  claim 1 <= first_edge(readings, step, first) <= first_edge(readings, step, second)
}

// The sum of all but the last reading, or none if they aren't sorted.
spec fn is_sum(readings: [Int], sum: Int?) -> Bool {
  opaque

  if sum is some(kept) {
    readings.size > 0
      and is_rising(readings)
      and wraps_to(readings[..readings.size - 1].sum(), kept)
  } else {
    not is_rising(readings)
  }
}

proof fn capping(readings: [Int], edge: Int) {
  claim exact_integral(readings, edge) == readings.size * edge - capped_sum(readings, edge)
}

proof fn only_the_middle_matters(readings: [Int], from: Int, to: Int, edge: Int) {
  require 0 <= from <= to <= readings.size, is_rising(readings)
  require from == 0 or readings[from - 1] <= edge, to == readings.size or edge <= readings[to]
  claim exact_integral(readings, edge)
    == from * edge - readings[..from].sum() + exact_integral(readings[from..to], edge)

  capping(readings[..from], edge)
  prove capped_sum(readings[..from], edge) == readings[..from].sum()
}

proof fn area_is_between_integrals(readings: [Int], start: Int, step: Int) {
  require step > 0
  claim area(readings, start, step)
    == exact_integral(readings, start + step) - exact_integral(readings, start)
  claim 0 <= area(readings, start, step) <= step * readings.size
}

// This is where the wrapping is undone. An area fits in an Int, so its low 64 bits are all of it.
proof fn area_is_exact(readings: [Int], step: Int, cell: Int, low: Int, high: Int, kept: Int) {
  require is_integral(readings, step, cell, low), is_integral(readings, step, cell + 1, high)
  require step > 0, step * readings.size <= Int.max_value()
  require wraps_to(high - low, kept), Int.min_value() <= kept <= Int.max_value()
  claim kept == area(readings, readings[0] + cell * step, step)

  area_is_between_integrals(readings, readings[0] + cell * step, step)
}

spec fn Parts.is_own_sum(self, readings: [Int], step: Int, part: Int, sum: Int?) -> Bool {
  opaque

  require @cover(readings, step), 0 <= part < @count

  is_sum(readings[@starts[part]..@starts[part + 1] + 1], sum)
}

// The first `count` parts have set their integrals.
spec fn Parts.have_integrated(
  self,
  readings: [Int],
  step: Int,
  count: Int,
  integrals: [Int],
) -> Bool {
  require @cover(readings, step), 0 <= count <= @count, @first_edges[@count] < integrals.size

  every part in 0..count {
    every edge in @first_edges[part]..@first_edges[part + 1] {
      @is_own_integral(readings, step, part, edge, integrals[edge])
    }
  }
}

// The integral as if the readings before this part were all 0.
spec fn Parts.is_own_integral(
  self,
  readings: [Int],
  step: Int,
  part: Int,
  edge: Int,
  kept: Int,
) -> Bool {
  opaque

  require @cover(readings, step), 0 <= part < @count

  own = readings[@starts[part]..@starts[part + 1] + 1]
  value = readings[0] + edge * step
  not is_rising(own) or wraps_to(@starts[part] * value + exact_integral(own, value), kept)
}

// A part's integral only lacks the sum of the readings before that part.
proof fn joining_parts(
  readings: [Int],
  step: Int,
  parts: Parts,
  part: Int,
  edge: Int,
  kept: Int,
  earlier: Int,
  joined: Int,
) {
  require parts.cover(readings, step), 0 <= part < parts.count, is_rising(readings)
  require parts.first_edges[part] <= edge < parts.first_edges[part + 1]
  require parts.is_own_integral(readings, step, part, edge, kept)
  require wraps_to(readings[..parts.starts[part]].sum(), earlier), wraps_to(kept - earlier, joined)
  claim is_integral(readings, step, edge, joined)

  (from, to) = (parts.starts[part], parts.starts[part + 1] + 1)
  only_the_middle_matters(readings, from, to, readings[0] + edge * step)
}

proof fn next_part(readings: [Int], start: Int, next: Int, sum: Int?, earlier: Int) {
  require 0 <= start <= next < readings.size, is_sum(readings[start..next + 1], sum)
  require is_rising(readings[..start + 1]), wraps_to(readings[..start].sum(), earlier)
  claim if sum is some(kept) {
    is_rising(readings[..next + 1]) and wraps_to(readings[..next].sum(), earlier + kept)
  } else {
    not is_rising(readings)
  }
}

proof fn last_edge(readings: [Int], step: Int, cells: Int, sum: Int, kept_edge: Int, kept: Int) {
  require readings.size > 0, step > 0, is_rising(readings), wraps_to(readings.sum(), sum)
  require cells == first_edge(readings, step, readings.size - 1)
  require wraps_to(readings[0] + cells * step, kept_edge),
    wraps_to(readings.size * kept_edge - sum, kept)
  claim is_integral(readings, step, cells, kept)

  edge = readings[0] + cells * step
  only_the_middle_matters(readings, readings.size, readings.size, edge)
}
